// Decides which plans to test on one leg, and searches them.
import ./choice
import ./course { Course }
import ./flat_out { Drivable, FlatOut }
import ./focus
import ./forks
import ./line { Position }
import ./motion
import ./plain { Recording }
import ./question { Question }
import ./request { Count, Request, Timetable }
import ./runs { Run, TenthsOfKmh }
import ./step { stall_squared }
import ./survey { Survey }
import ./sweep { Found, Grid }

// What a search of one leg's grid found of its trade between time and energy.
pub type Trade { pub readonly course: Course, pub readonly grid: Grid, pub readonly found: Found }
  claim choice.is_trade_off(@found.trade_off)

pub fn Trade.new(take course: Course, take grid: Grid, take found: Found) -> Trade {
  proved require choice.is_trade_off(found.trade_off)

  Trade { course, grid, found }
}

pub spec fn Trade.has_tested(self, run: Run) -> Bool {
  sweep.is_tested(run, @course, @grid.cruises, @grid.coasting_points)
}

// Its runs are the grid's, with the plain version's time and energy.
pub spec fn Trade.is_real(self) -> Bool {
  @course.are_between_steps(@grid.coasting_points)
    and every run in @found.trade_off { @has_tested(run) }
}

// Every plan of the grid has a run that's as quick and as cheap.
pub spec fn Trade.is_whole(self) -> Bool {
  every run: Run {
    if @has_tested(run) { choice.has_within(@found.trade_off, run.seconds, run.joules) }
  }
}

// It has the run for each row of the report, if this leg is the whole journey.
pub spec fn Trade.has_rows_for(self, request: Request, timetable: Timetable) -> Bool {
  quickest = @found.trade_off.first() else return false
  question = request.question(quickest.seconds, timetable.seconds)
  sweep.misses_nothing(@found.trade_off, @course, @grid.cruises, @grid.coasting_points, question)
}

pub fn survey_for(course: Course, request: Request) -> Survey {
  claim result.is_of(course) and course.are_between_steps(result.points.positions)

  // The more plans there are to sift at each point, the more scouts pay for themselves.
  scouts =
    min(request.cruises, (if request.lists_all { 2 } else { 1 }) * (16 + request.cruises.isqrt()))
  Survey(course, coasting_points(course, request.coasting_points), scouts)
}

pub fn whole_trade(leg: Drivable, request: Request, timetable: Timetable) -> Trade {
  claim result.is_real() and result.is_whole() and identical(result.course, leg.course)

  Drivable { course, fastest } = leg
  survey = survey_for(course, request)
  cruises = cruising_speeds(fastest.peak_squared, request.cruises, timetable)
  question = Question.whole_trade(fastest.seconds)
  found = sweep.search(course, fastest, survey, cruises, question)
  Trade(course, Grid { cruises, coasting_points: survey.points.positions }, found)
}

// Searches a line with no stops. Its table needs only a few runs, unless it lists them all.
pub fn trade_for_rows(
  course: Course,
  fastest: FlatOut,
  survey: Survey,
  request: Request,
  timetable: Timetable,
) -> Trade {
  proved require fastest.is_of(course) and survey.is_of(course)
  proved require course.are_between_steps(survey.points.positions)
  claim result.is_real() and result.has_rows_for(request, timetable)
  claim identical(result.course, course) and result.grid.coasting_points == survey.points.positions

  cruises = cruising_speeds(fastest.peak_squared, request.cruises, timetable)
  var question = request.question(fastest.seconds, timetable.seconds)
  var found = sweep.search(course, fastest, survey, cruises, question)

  // What's asked depends on the quickest time. That's the flat-out run's, unless rounding or fierce
  // drag lets another plan beat it.
  if found.trade_off.first()?.seconds is some(quickest) and quickest < fastest.seconds {
    question = request.question(quickest, timetable.seconds)
    found = sweep.search(course, fastest, survey, cruises, question)
  }

  if found.trade_off.first()?.seconds != question.quickest {
    panic("the grid has the flat-out plan, which arrives")
  }

  Trade(course, Grid { cruises, coasting_points: survey.points.positions }, found)
}

// Returns the cheapest run that keeps the timetable, or else the quickest.
pub fn best_effort(
  course: Course,
  fastest: FlatOut,
  survey: Survey,
  request: Request,
  timetable: Timetable,
) -> Run {
  proved require fastest.is_of(course) and survey.is_of(course)
  claim is_best_effort(result, course, fastest, survey.points.positions, request, timetable)

  cruises = cruising_speeds(fastest.peak_squared, request.cruises, timetable)
  chosen = focus.best_effort(course, fastest, survey, cruises, timetable.seconds)
  proof motion.real_runs_are_safe(course, chosen)
  chosen
}

pub spec fn is_best_effort(
  chosen: Run,
  course: Course,
  fastest: FlatOut,
  positions: [Position],
  request: Request,
  timetable: Timetable,
) -> Bool {
  cruises = cruising_speeds(fastest.peak_squared, request.cruises, timetable)
  focus.is_best_effort(chosen, course, cruises, positions, timetable.seconds)
    and motion.is_driven_safely(course, chosen.plan)
}

// The lanes keep no speeds, so the plain version drives a chosen plan again, which also checks
// them.
pub fn replay(course: Course, run: Run, keeps_samples: Bool = true) -> Recording {
  claim if succeeds { result.run == run }

  recording = plain.drive(course, run.plan, keeps_samples) catch _ {
    panic("the plain version stalled")
  }

  if recording.run != run { panic("the lanes and the plain version disagree") }
  recording
}

// Goes down from the most that the train reaches to half of that, or further for a slow timetable.
pub fn cruising_speeds(peak: F32, count: Count, timetable: Timetable) -> List<TenthsOfKmh> {
  highest = (10.0 * F64(peak).sqrt()).ceil().to_int() else panic("a peak is within the limits")
  var lowest = highest / 2
  if timetable.average_speed() is some(average) { lowest = min(lowest, average) }
  spread(highest, max(lowest, 1), count).map(speed => TenthsOfKmh(speed))
}

// The last point is the platform, so that plan never coasts.
pub fn coasting_points(course: Course, count: Count) -> List<Position> {
  claim course.are_between_steps(result)

  evenly = spread(earliest_coast(course), course.platform_m(), count)
  var points = evenly.map(at_m => next_boundary(course, at_m))
  points.dedup()
  points
}

// Returns the first place from `at_m` on where a step starts, or else the platform.
fn next_boundary(course: Course, at_m: Position) -> Position {
  claim course.is_between_steps(result)

  cutoff = forks.cutoff_at(course, at_m)
  if course.steps.get(cutoff) is some(step) { step.from_m } else { course.platform_m() }
}

// Returns about where a train that coasts from any earlier must stall, however fast it's going.
fn earliest_coast(course: Course) -> Position {
  var needed: F32 = 0.0
  for step in reverse course.steps {
    if needed > step.ceiling { return step.to_m() }
    at_end = max(needed, stall_squared)
    needed = at_end + step.loss(course.rates(step), at_end)
  }

  course.start_m()
}

// Returns up to `count` different numbers that are evenly spaced, and include both ends.
fn spread(first: Int, last: Int, count: Count) -> List<Int> {
  var numbers = List.filled_by(count, i => first + (last - first) * i / (count - 1))
  numbers.dedup()
  numbers
}
