// Tests every plan of a grid, on all cores, and drives few of them to the end.
//
// The lanes drive each cruising speed along the line. At each coasting point, a plan's speed tells
// whether it arrives (reach.stet), and the least that it can still cost (outlook.stet). It's only
// driven further if no run that's been driven beats that (bar.stet).
import parallel
import ./bar { Bar }
import ./choice
import ./course { Course }
import ./flat_out { FlatOut }
import ./forks { Fork, Points }
import ./lanes { Lanes }
import ./line { Position }
import ./lists
import ./motion
import ./outlook { Band, Finder, Outlook }
import ./question { Question }
import ./reach { Reach }
import ./runs { Run, TenthsOfKmh }
import ./shortlist { Guess, Shortlist }
import ./sieve { Sifted }
import ./survey { Survey }

// These only affect how long a search takes.
const pilot_points = 64
const first_narrowing_scouts = 200
const max_scouts_per_cruise = 4

pub type Effort {
  pilot_cruises: Int,
  batches_per_group: Int,
  scout_factor: Int,
  few_enough_to_drive: Int = 128,
  enough_to_narrow_twice: Int = 20_000,
}

// The whole trade has a row for nearly every second, so far more plans come close to the bar.
const few_deadlines = Effort { pilot_cruises: 128, batches_per_group: 8, scout_factor: 5 }
const whole_trade = Effort { pilot_cruises: 384, batches_per_group: 4, scout_factor: 12 }

// There's a plan for each cruising speed with each coasting point.
pub data Grid { cruises: List<TenthsOfKmh>, coasting_points: List<Position> }
  where coasting_points.is_sorted()

pub fn Grid.plan_count(self) -> Int { @cruises.size * @coasting_points.size }

pub data Found {
  arrived: Int,          // how many plans stop at the platform
  trade_off: List<Run>,  // of the runs that were driven, which include all that were asked for
}

// All that the stages of a search share.
type Search {
  course: read Course,
  fastest: read FlatOut,
  question: read Question,
  points: read Points,
  reaches: [Reach],
  effort: Effort,
  cruise_count: Int,
}
  claim @fastest.is_of(@course) and @points.are_on(@course.steps)

// Up to a lane's width of cruising speeds, and their trains at the first coasting point.
data Batch { cruises: List<TenthsOfKmh>, trains: Lanes }

spec fn Search.is_set_off(self, batch: Batch) -> Bool {
  batch.trains.are_for(batch.cruises)
    and batch.trains.have_cruised(@course, @points.stops.first() else 0)
}

// Tries each of the cruising speeds with each of the survey's points.
pub fn search(
  course: Course,
  fastest: FlatOut,
  survey: Survey,
  cruises: [TenthsOfKmh],
  question: Question,
  chosen_effort: Effort? = none,
) -> Found {
  proved require fastest.is_of(course) and survey.is_of(course)
  claim motion.are_real(course, result.trade_off)

  effort = chosen_effort else if question.deadlines is none { whole_trade } else { few_deadlines }
  shared = Search {
    course,
    fastest,
    question,
    points: survey.points,
    reaches: survey.reaches,
    effort,
    cruise_count: cruises.size,
  }

  batches = parallel.map(lists.cut(cruises, lanes.width), few => shared.set_off(few))
  outlook = survey.rough
  known = shared.pilot(batches, outlook)
  bar = Bar(course, question, known)
  groups = lists.cut(batches, effort.batches_per_group)
  var parts = parallel.map(groups, group => shared.test_group(group, outlook, bar, known))

  parts.push(Found { arrived: 0, trade_off: known })
  join(parts)
}

fn Search.set_off(self, cruises: [TenthsOfKmh]) -> Batch {
  claim @is_set_off(result) and result.cruises == cruises

  var trains = Lanes.at_rest(cruises)
  trains.cruise(@course, @fastest.strides, 0, @points.stops.first() else 0)
  Batch { cruises, trains }
}

// Looks at a sample of the grid, and returns the trade-off of its most promising plans.
fn Search.pilot(self, batches: [Batch], outlook: Outlook) -> List<Run> {
  proved require every batch in batches { @is_set_off(batch) }
  claim motion.are_real(@course, result)

  every_nth = max((batches.size * lanes.width).ceil_div(@effort.pilot_cruises), 1)
  var sample = List<Batch>()
  for at in 0..batches.sum(batch => batch.cruises.size) by every_nth {
    invariant every batch in sample { @is_set_off(batch) }

    (source, lane) = (batches[at / lanes.width], at % lanes.width)
    if at / every_nth % lanes.width == 0 {
      sample.push(Batch { cruises: [], trains: source.trains })
    }

    edit target = sample[sample.size - 1]
    target.trains.copy_lane(target.cruises.size, source.trains, lane)
    target.cruises.push(source.cruises[lane])
  }

  shortlists = parallel.map(sample, batch => @guess_from(batch, outlook))
  trade_off(@drive_best(shortlists))
}

spec fn Search.are_real_guesses(self, guesses: [Guess]) -> Bool {
  every guess in guesses { guess.fork.is_real(@course, @points) }
}

fn Search.drive_best(self, shortlists: [List<Guess>]) -> List<Run> {
  proved require every guesses in shortlists { @are_real_guesses(guesses) }
  claim motion.are_real(@course, result)

  forks.finish(@course, @points, shortlist.best_of(shortlists.flatten()))
}

fn Search.guess_from(self, batch: Batch, outlook: Outlook) -> List<Guess> {
  proved require @is_set_off(batch)
  claim @are_real_guesses(result)

  every_nth = @points.stops.size.ceil_div(pilot_points)
  var guesses = Shortlist(@course, @question, outlook)
  var trains = copy batch.trains
  var at = @points.stops.first() else 0
  for point, stop in @points.stops {
    invariant trains.are_for(batch.cruises) and trains.have_cruised(@course, at)
    invariant every later in point..@points.stops.size { at <= @points.stops[later] }
    invariant @are_real_guesses(guesses.guesses)

    if (@points.stops.size - 1 - point) % every_nth != 0 { continue }
    trains.cruise(@course, @fastest.strides, at, stop)
    at = stop
    for lane, cruise in batch.cruises {
      invariant @are_real_guesses(guesses.guesses)

      if trains.has_stalled(lane) { continue }
      fork = Fork.of(point, cruise, trains.progress(lane))
      proof fork.is_real_from(@course, @points, trains, batch.cruises, point, lane)
      guesses.consider(fork)
    }
  }

  guesses.finish()
}

fn Search.test_group(self, group: [Batch], outlook: Outlook, bar: Bar, known: [Run]) -> Found {
  proved require every batch in group { @is_set_off(batch) }
  proved require motion.are_real(@course, known)
  claim motion.are_real(@course, result.trade_off)

  @settle(parallel.map(group, batch => @sift(batch, outlook, bar)), known)
}

spec fn Search.has_real_forks(self, part: Sifted) -> Bool {
  forks.are_real(part.hopeful, @course, @points) and forks.are_real(part.doubtful, @course, @points)
}

proof fn Search.stay_real(
  self,
  now: [Fork],
  before: [Fork],
  trains: Lanes,
  cruises: [TenthsOfKmh],
  point: Int,
) {
  require sieve.only_adds(now, before, trains, cruises, point) and trains.are_for(cruises)
  require @points.stops.get(point) is some(stop) and trains.have_cruised(@course, stop)
  require forks.are_real(before, @course, @points)
  claim forks.are_real(now, @course, @points)

  prove every fork in now {
    every lane in 0..lanes.width {
      if fork.is_from(trains, cruises, point, lane) { fork.is_real(@course, @points) }
    }
  } by {
    fork.is_real_from(@course, @points, trains, cruises, point, lane)
  }
}

fn Search.sift(self, batch: Batch, outlook: Outlook, bar: Bar) -> Sifted {
  proved require @is_set_off(batch)
  claim @has_real_forks(result)

  var sifted = Sifted {}, trains = copy batch.trains, at = @points.stops.first() else 0
  for point, stop in @points.stops {
    invariant trains.are_for(batch.cruises) and trains.have_cruised(@course, at)
    invariant every later in point..@points.stops.size { at <= @points.stops[later] }
    invariant @has_real_forks(sifted)

    trains.cruise(@course, @fastest.strides, at, stop)
    at = stop
    spec before = sifted
    sifted.add(trains, batch.cruises, point, @reaches[point], outlook.at(point), bar)
    proof @stay_real(sifted.hopeful, before.hopeful, trains, batch.cruises, point)
    proof @stay_real(sifted.doubtful, before.doubtful, trains, batch.cruises, point)
  }

  sifted
}

// Narrows the hopeful plans down, and drives those that are left.
fn Search.settle(self, take parts: List<Sifted>, known: [Run]) -> Found {
  proved require motion.are_real(@course, known) and every part in parts { @has_real_forks(part) }
  claim motion.are_real(@course, result.trade_off)

  var driven = copy known
  if parts.sum(part => part.hopeful.size) > @effort.enough_to_narrow_twice {
    @narrow(edit parts, edit driven, first_narrowing_scouts)
  }

  // The more plans there are, the more scouts pay for themselves.
  count = parts.sum(part => part.hopeful.size)
  if count > @effort.few_enough_to_drive {
    @narrow(edit parts, edit driven, @effort.scout_factor * count.isqrt())
  }

  var left = List<Fork>(), arrived = 0
  for part in take parts {
    invariant forks.are_real(left, @course, @points)

    left.extend(part.hopeful)
    left.extend(part.doubtful)
    arrived += part.sure_to_arrive - part.hopeful.size
  }

  left.sort_by_int(fork => fork.point)
  finished = forks.finish(@course, @points, left)
  Found { arrived: arrived + finished.size, trade_off: trade_off(driven + finished) }
}

// Sends a closer fan of scouts through just the hopeful plans, raises the bar with the most
// promising, and drops those that miss it. `scouts` is how many would span every speed.
fn Search.narrow(self, edit parts: [Sifted], edit driven: List<Run>, scouts: Int) {
  proved require motion.are_real(@course, driven) and every part in parts { @has_real_forks(part) }
  claim motion.are_real(@course, driven) and every part in parts { @has_real_forks(part) }

  // Noting many more scouts than plans at each point would cost more than it saves.
  gap = @fastest.peak_squared / F32(min(scouts, max_scouts_per_cruise * @cruise_count))
  outlook = Outlook(@course, @points, @bands_around(parts), gap)
  drop_beaten(edit parts, outlook, Bar(@course, @question, driven))
  shortlists = parallel.map(parts, part => @guess_among(part.hopeful, outlook))
  driven = trade_off(driven + @drive_best(shortlists))
  drop_beaten(edit parts, outlook, Bar(@course, @question, driven))
}

fn Search.guess_among(self, hopeful: [Fork], outlook: Outlook) -> List<Guess> {
  proved require forks.are_real(hopeful, @course, @points)
  claim @are_real_guesses(result)

  var guesses = Shortlist(@course, @question, outlook)
  for fork in hopeful {
    invariant @are_real_guesses(guesses.guesses)

    guesses.consider(fork)
  }

  guesses.finish()
}

fn Search.bands_around(self, parts: [Sifted]) -> List<Band> {
  var bands =
    @reaches.map(each => Band { floor: each.arrives_from, low: F32.infinity(), high: 0.0 })
  for part in parts {
    for fork in part.hopeful {
      edit band = bands[fork.point]
      if fork.squared < band.low { band.low = fork.squared }
      if fork.squared > band.high { band.high = fork.squared }
    }
  }

  bands
}

fn drop_beaten(edit parts: [Sifted], outlook: Outlook, bar: Bar) {
  claim every i, part in parts { part.is_part_of((old parts)[i]) }

  parts.parallel_each((_, edit part) => part.drop_beaten(outlook, bar))
}

pub fn join(parts: [Found]) -> Found {
  claim every run in result.trade_off {
    any part in parts { part.trade_off.has(run) }
  }

  Found {
    arrived: parts.sum(part => part.arrived),
    trade_off: trade_off(parts.flat_map(part => part.trade_off)),
  }
}

// Of plans that cost the same, it keeps the one that coasts first, and then the faster.
fn trade_off(take found: List<Run>) -> List<Run> {
  claim every run in result { found.has(run) }

  found.sort_by(run => (run.plan.coast_from_m, -run.plan.cruise))
  choice.trade_off(found)
}
