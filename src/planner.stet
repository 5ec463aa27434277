// Decides which plans to test, drives them, and chooses one for the timetable.
import ./choice
import ./course { Course }
import ./flat_out { Drivable, FlatOut }
import ./focus
import ./forks
import ./line { Position }
import ./motion
import ./plain { Recording }
import ./question { Question }
import ./request { Count, Request, Seconds, Timetable, is_asked_by }
import ./runs { Run, TenthsOfKmh }
import ./step { stall_squared }
import ./survey { Survey }
import ./sweep { Found, Grid }

pub data Study {
  grid: Grid,
  arrived: Int,          // how many plans stop at the platform
  trade_off: List<Run>,  // all of it, or the rows of the short table
  quickest: Run,
  timetable: Timetable,
  best: Run?,  // none if no plan is on time
}

// The spec's rules, for a study.
pub spec fn Study.is_right(self, course: Course) -> Bool {
  // Each row is a plan of the grid, with the plain version's time and energy, and is safe.
  (every row in @trade_off {
    sweep.is_tested(row, course, @grid.cruises, @grid.coasting_points)
      and motion.is_driven_safely(course, row.plan)
  })
    and @trade_off.has(@quickest)
    and (if @best is some(best) {
      @trade_off.has(best) and best.seconds <= @timetable.seconds
    } else {
      true
    })
    // No plan of the whole grid does better, whether or not it was driven to the end.
    and every run: Run {
      if sweep.is_tested(run, course, @grid.cruises, @grid.coasting_points) {
        @quickest.seconds <= run.seconds and @is_no_dearer_than(run)
      }
    }
}

// This run doesn't undercut a row's time for less. If it's on time, a plan is chosen that uses no
// more.
spec fn Study.is_no_dearer_than(self, run: Run) -> Bool {
  (every row in @trade_off {
    if run.seconds <= row.seconds { row.joules <= run.joules }
  }) and (run.seconds > @timetable.seconds or (@best is some(best) and best.joules <= run.joules))
}

pub fn survey_for(course: Course, request: Request) -> Survey {
  claim result.is_of(course) and course.are_between_steps(result.points.positions)

  // The more plans there are to sift at each point, the more scouts pay for themselves.
  scouts =
    min(request.cruises, (if request.lists_all { 2 } else { 1 }) * (16 + request.cruises.isqrt()))
  Survey(course, coasting_points(course, request.coasting_points), scouts)
}

pub fn study(
  course: Course,
  fastest: FlatOut,
  survey: Survey,
  request: Request,
  timetable: Timetable,
) -> Study {
  proved require fastest.is_of(course) and survey.is_of(course)
  claim result.timetable == timetable
  claim result.is_right(course) and result.grid.coasting_points == survey.points.positions

  // No time that the table should cover is left without its row.
  claim sweep.misses_nothing(
    result.trade_off,
    course,
    result.grid.cruises,
    result.grid.coasting_points,
    request.question(result.quickest.seconds, timetable.seconds),
  )

  cruises = cruising_speeds(fastest.peak_squared, request.cruises, timetable)
  (question, found) = ask(course, fastest, survey, cruises, request, timetable.seconds)
  trade_off = question.answer(found.trade_off)
  quickest = trade_off.first_where(run => run.seconds == question.quickest)
    else panic("the grid has the flat-out plan, which arrives")
  best = choice.cheapest_within(found.trade_off, timetable.seconds)
  grid = Grid { cruises, coasting_points: survey.points.positions }
  made = Study { grid, arrived: found.arrived, trade_off, quickest, timetable, best }
  prove every row in made.trade_off { motion.is_driven_safely(course, row.plan) } by {
    motion.real_runs_are_safe(course, row)
  }

  prove every run: Run {
    if question.can_do_without(run, found.trade_off) { made.is_no_dearer_than(run) }
  } by {
    unfold question.can_do_without(run, found.trade_off)
    prove question.asks_for(timetable.seconds)
    prove every row in made.trade_off {
      if run.seconds <= row.seconds { row.joules <= run.joules }
    } by {
      question.row_is_cheapest(row, found.trade_off, run)
    }
  }

  made
}

// What's asked depends on the quickest time. That's the flat-out run's, unless rounding or fierce
// drag lets another plan beat it.
fn ask(
  course: Course,
  fastest: FlatOut,
  survey: Survey,
  cruises: [TenthsOfKmh],
  request: Request,
  timetable: Seconds,
) -> (Question, Found) {
  proved require fastest.is_of(course) and survey.is_of(course)
  spec positions = survey.points.positions
  claim result.0 == request.question(result.0.quickest, timetable)
    and is_asked_by(timetable, result.0)
  claim sweep.are_tested(result.1.trade_off, course, cruises, positions)
  claim choice.is_trade_off(result.1.trade_off)
  claim sweep.misses_nothing(result.1.trade_off, course, cruises, positions, result.0)
  claim every run: Run {
    if sweep.is_tested(run, course, cruises, positions) { result.0.quickest <= run.seconds }
  }

  question = request.question(fastest.seconds, timetable)
  found = sweep.search(course, fastest, survey, cruises, question)
  quickest = min(found.trade_off.first()?.seconds else fastest.seconds, fastest.seconds)
  prove every run: Run {
    if question.can_do_without(run, found.trade_off) { quickest <= run.seconds }
  } by {
    prove question.asks_for(run.seconds)
  }

  if quickest == fastest.seconds { return (question, found) }
  again = request.question(quickest, timetable)
  (again, sweep.search(course, fastest, survey, cruises, again))
}

// Returns the cheapest run that keeps the timetable, or else the quickest.
pub fn best_effort(
  course: Course,
  fastest: FlatOut,
  survey: Survey,
  request: Request,
  timetable: Timetable,
) -> Run {
  proved require fastest.is_of(course) and survey.is_of(course)
  claim is_best_effort(result, course, fastest, survey.points.positions, request, timetable)

  cruises = cruising_speeds(fastest.peak_squared, request.cruises, timetable)
  chosen = focus.best_effort(course, fastest, survey, cruises, timetable.seconds)
  proof motion.real_runs_are_safe(course, chosen)
  chosen
}

pub spec fn is_best_effort(
  chosen: Run,
  course: Course,
  fastest: FlatOut,
  positions: [Position],
  request: Request,
  timetable: Timetable,
) -> Bool {
  cruises = cruising_speeds(fastest.peak_squared, request.cruises, timetable)
  focus.is_best_effort(chosen, course, cruises, positions, timetable.seconds)
    and motion.is_driven_safely(course, chosen.plan)
}

// One leg's whole trade between time and energy.
pub type Trade { pub readonly course: Course, pub readonly grid: Grid, pub readonly found: Found }
  claim choice.is_trade_off(@found.trade_off)

pub fn Trade.new(take course: Course, take grid: Grid, take found: Found) -> Trade {
  proved require choice.is_trade_off(found.trade_off)

  Trade { course, grid, found }
}

pub spec fn Trade.has_tested(self, run: Run) -> Bool {
  sweep.is_tested(run, @course, @grid.cruises, @grid.coasting_points)
}

// Its runs are the grid's, and every plan of the grid has one that's as quick and as cheap.
pub spec fn Trade.is_right(self) -> Bool {
  @course.are_between_steps(@grid.coasting_points)
    and (every run in @found.trade_off { @has_tested(run) })
    and every run: Run {
      if @has_tested(run) { choice.has_within(@found.trade_off, run.seconds, run.joules) }
    }
}

pub fn whole_trade(leg: Drivable, request: Request, timetable: Timetable) -> Trade {
  claim result.is_right() and identical(result.course, leg.course)

  Drivable { course, fastest } = leg
  survey = survey_for(course, request)
  cruises = cruising_speeds(fastest.peak_squared, request.cruises, timetable)
  question = Question.whole_trade(fastest.seconds)
  found = sweep.search(course, fastest, survey, cruises, question)
  Trade(course, Grid { cruises, coasting_points: survey.points.positions }, found)
}

// The lanes keep no speeds, so the plain version drives a chosen plan again, which also checks
// them.
pub fn replay(course: Course, run: Run, keeps_samples: Bool = true) -> Recording {
  claim if succeeds { result.run == run }

  recording = plain.drive(course, run.plan, keeps_samples) catch _ {
    panic("the plain version stalled")
  }

  if recording.run != run { panic("the lanes and the plain version disagree") }
  recording
}

// Goes down from the most that the train reaches to half of that, or further for a slow timetable.
pub fn cruising_speeds(peak: F32, count: Count, timetable: Timetable) -> List<TenthsOfKmh> {
  highest = (10.0 * F64(peak).sqrt()).ceil().to_int() else panic("a peak is within the limits")
  var lowest = highest / 2
  if timetable.average_speed() is some(average) { lowest = min(lowest, average) }
  spread(highest, max(lowest, 1), count).map(speed => TenthsOfKmh(speed))
}

// The last point is the platform, so that plan never coasts.
pub fn coasting_points(course: Course, count: Count) -> List<Position> {
  claim course.are_between_steps(result)

  evenly = spread(earliest_coast(course), course.platform_m(), count)
  var points = evenly.map(at_m => next_boundary(course, at_m))
  points.dedup()
  points
}

// Returns the first place from `at_m` on where a step starts, or else the platform.
fn next_boundary(course: Course, at_m: Position) -> Position {
  claim course.is_between_steps(result)

  cutoff = forks.cutoff_at(course, at_m)
  if course.steps.get(cutoff) is some(step) { step.from_m } else { course.platform_m() }
}

// Returns about where a train that coasts from any earlier must stall, however fast it's going.
fn earliest_coast(course: Course) -> Position {
  var needed: F32 = 0.0
  for step in reverse course.steps {
    if needed > step.ceiling { return step.to_m() }
    at_end = max(needed, stall_squared)
    needed = at_end + step.loss(course.rates(step), at_end)
  }

  course.start_m()
}

// Returns up to `count` different numbers that are evenly spaced, and include both ends.
fn spread(first: Int, last: Int, count: Count) -> List<Int> {
  var numbers = List.filled_by(count, i => first + (last - first) * i / (count - 1))
  numbers.dedup()
  numbers
}
