// Tests every plan of a grid, on all cores, and drives few of them to the end.
//
// The lanes drive each cruising speed along the line. At each coasting point, a plan's speed tells
// whether it arrives (reach.stet), and the least that it can still cost (outlook.stet). It's only
// driven further if no run that's been driven beats that (bar.stet).
import parallel
import ./bar { Bar }
import ./choice
import ./course { Course }
import ./flat_out { FlatOut }
import ./forks { Fork, Points }
import ./lanes { Lanes }
import ./line { Position }
import ./outlook { Band, Outlook }
import ./question { Question }
import ./reach { Reach }
import ./runs { Run, TenthsOfKmh }
import ./shortlist { Shortlist }
import ./sieve { Sifted }
import ./survey { Survey }

// These only affect how long a search takes.
const pilot_cruises = 128
const pilot_points = 64
const batches_per_group = 8
const few_enough_to_drive = 128

// There's a plan for each cruising speed with each coasting point.
pub data Grid { cruises: List<TenthsOfKmh>, coasting_points: List<Position> }
  where coasting_points.is_sorted()

pub fn Grid.plan_count(self) -> Int { @cruises.size * @coasting_points.size }

pub data Found {
  arrived: Int,          // how many plans stop at the platform
  trade_off: List<Run>,  // of the runs that were driven, which include all that were asked for
}

// All that the stages of a search share.
type Search {
  course: read Course,
  fastest: read FlatOut,
  question: read Question,
  points: read Points,
  reaches: [Reach],
}

// Up to a lane's width of cruising speeds, and their trains at the first coasting point.
data Batch { cruises: List<TenthsOfKmh>, trains: Lanes }

// Tries each of the cruising speeds with each of the survey's points.
pub fn search(
  course: Course,
  fastest: FlatOut,
  survey: Survey,
  cruises: [TenthsOfKmh],
  question: Question,
) -> Found {
  shared = Search { course, fastest, question, points: survey.points, reaches: survey.reaches }
  batches = parallel.map(cruises.chunks(lanes.width).list(), few => shared.set_off(few))
  outlook = survey.rough
  known = shared.pilot(batches, outlook)
  bar = Bar(course, question, known)
  groups = batches.chunks(batches_per_group).list()
  var parts =
    parallel.map(groups, group => shared.settle(shared.sift_all(group, outlook, bar), known))
  parts.push(Found { arrived: 0, trade_off: known })
  join(parts)
}

fn Search.set_off(self, cruises: [TenthsOfKmh]) -> Batch {
  var trains = Lanes.at_rest(cruises)
  trains.cruise(@course, @fastest.strides, 0, @points.stops.first() else 0)
  Batch { cruises, trains }
}

// Looks at a sample of the grid, and returns the trade-off of its most promising plans.
fn Search.pilot(self, batches: [Batch], outlook: Outlook) -> List<Run> {
  every_nth = max((batches.size * lanes.width).ceil_div(pilot_cruises), 1)
  var sample = List<Batch>()
  for at in 0..batches.sum(batch => batch.cruises.size) by every_nth {
    (source, lane) = (batches[at / lanes.width], at % lanes.width)
    if at / every_nth % lanes.width == 0 {
      sample.push(Batch { cruises: [], trains: source.trains })
    }

    edit target = sample[sample.size - 1]
    target.trains.copy_lane(target.cruises.size, source.trains, lane)
    target.cruises.push(source.cruises[lane])
  }

  var guesses = Shortlist()
  for more in parallel.map(sample, batch => @guess_from(batch, outlook)) { guesses.add_all(more) }
  trade_off(forks.finish(@course, @points, guesses.forks()))
}

fn Search.guess_from(self, batch: Batch, outlook: Outlook) -> Shortlist {
  every_nth = @points.stops.size.ceil_div(pilot_points)
  var guesses = Shortlist(), trains = copy batch.trains, at = @points.stops.first() else 0
  for point, stop in @points.stops {
    if (@points.stops.size - 1 - point) % every_nth != 0 { continue }
    trains.cruise(@course, @fastest.strides, at, stop)
    at = stop
    for lane, cruise in batch.cruises {
      if trains.has_stalled(lane) { continue }
      fork = Fork.of(point, cruise, trains.progress(lane))
      guesses.consider(@course, @question, fork, outlook.at(point))
    }
  }

  guesses
}

fn Search.sift_all(self, batches: [Batch], outlook: Outlook, bar: Bar) -> Sifted {
  var all = Sifted {}
  for part in take parallel.map(batches, batch => @sift(batch, outlook, bar)) {
    all.sure_to_arrive += part.sure_to_arrive
    all.hopeful.extend(part.hopeful)
    all.doubtful.extend(part.doubtful)
  }

  all
}

fn Search.sift(self, batch: Batch, outlook: Outlook, bar: Bar) -> Sifted {
  var sifted = Sifted {}, trains = copy batch.trains, at = @points.stops.first() else 0
  for point, stop in @points.stops {
    trains.cruise(@course, @fastest.strides, at, stop)
    at = stop
    sifted.add(trains, batch.cruises, point, @reaches[point], outlook.at(point), bar)
  }

  sifted
}

// Narrows the hopeful plans down, and drives those that are left.
fn Search.settle(self, take sifted: Sifted, known: [Run]) -> Found {
  var left = take sifted.hopeful, driven = copy known
  left.sort_by_int(fork => fork.point)
  if left.size > few_enough_to_drive { @narrow(edit left, edit driven) }
  counted_twice = left.size
  left.extend(sifted.doubtful)
  left.sort_by_int(fork => fork.point)
  arrived = forks.finish(@course, @points, left)
  Found {
    arrived: sifted.sure_to_arrive + arrived.size - counted_twice,
    trade_off: trade_off(driven + arrived),
  }
}

// Sends a closer fan of scouts through just these plans, raises the bar with the most promising,
// and drops those that miss it.
fn Search.narrow(self, edit hopeful: List<Fork>, edit driven: List<Run>) {
  var bands =
    @reaches.map(each => Band { floor: each.arrives_from, low: F32.infinity(), high: 0.0 })
  for fork in hopeful {
    edit band = bands[fork.point]
    (band.low, band.high) = (min(band.low, fork.squared), max(band.high, fork.squared))
  }

  // The more plans there are, the more scouts pay for themselves.
  outlook = Outlook(@course, @points, bands, @fastest.peak_squared / F32(6 * hopeful.size.isqrt()))
  var guesses = Shortlist()
  for fork in hopeful {
    guesses.consider(@course, @question, fork, outlook.at(fork.point))
  }

  driven = trade_off(driven + forks.finish(@course, @points, guesses.forks()))

  bar = Bar(@course, @question, driven)
  hopeful.retain(fork => {
    tail = outlook.tail_of(fork.point, fork.squared) else panic("the bands cover every fork")
    bar.may_be_met(F32(fork.seconds), F32(fork.drawn), tail.seconds, tail.drawn)
  })
}

pub fn join(parts: [Found]) -> Found {
  Found {
    arrived: parts.sum(part => part.arrived),
    trade_off: trade_off(parts.flat_map(part => part.trade_off)),
  }
}

// Of plans that cost the same, it keeps the one that coasts first, and then the faster.
fn trade_off(take found: List<Run>) -> List<Run> {
  found.sort_by(run => (run.plan.coast_from_m, -run.plan.cruise))
  choice.trade_off(found)
}
