// Bounds a whole range of cruising speeds with two lanes, so that a search for one deadline can
// leave most ranges undriven.
//
// One lane cruises at the range's highest speed, with a slight push, and the other at its lowest,
// with as slight a drag. Every train in the range stays between the two (pushing.stet).
part proofs/brackets

import parallel
import ./course { Course }
import ./lanes { Lanes, Row }
import ./line { Position }
import ./motion { Progress }
import ./outlook { Finder }
import ./pushing
import ./runs { Plan, Run, TenthsOfKmh }
import ./survey { Survey }
import ./sweep
import ./tails { Tail }

const ranges_per_block = lanes.width / 2

// More than the error of the sums and the tails.
const rounding = 1.0 / 1_048_576.0

// Each of the range's runs that keeps the deadline uses at least this much.
pub spec fn is_bound(
  least: F64,
  course: Course,
  range: [TenthsOfKmh],
  positions: [Position],
  deadline: Int,
) -> Bool {
  opaque
  every run: Run {
    if sweep.is_tested(run, course, range, positions) { allows(least, run, deadline) }
  }
}

pub spec fn allows(least: F64, run: Run, deadline: Int) -> Bool {
  run.seconds > deadline or is_at_most(least, run.joules)
}

pub spec fn is_at_most(least: F64, joules: Int) -> Bool {
  least < F64.infinity() and every more: Int {
    if joules < more { least <= F64(more) }
  }
}

// Returns for each range the least joules of its plans that take at most `deadline` seconds, or a
// little less. That's infinite if there are sure to be none.
pub fn least_joules(
  course: Course,
  survey: Survey,
  ranges: [[TenthsOfKmh]],
  deadline: Int,
) -> List<F64> {
  proved require survey.is_of(course)
  claim result.size == ranges.size and every k, range in ranges {
    is_bound(result[k], course, range, survey.points.positions, deadline)
  }

  push = pushing.push_for(course) else return List.filled(ranges.size, -F64.infinity())
  blocks = parallel.filled_by(ranges.size.ceil_div(ranges_per_block), block => {
    bound_block(course, survey, ranges, block * ranges_per_block, deadline, push)
  })

  List.filled_by(ranges.size, k => blocks[k / ranges_per_block][k % ranges_per_block])
}

// Bounds as many ranges as the lanes hold, from `first` on.
fn bound_block(
  course: Course,
  survey: Survey,
  all_ranges: [[TenthsOfKmh]],
  first: Size,
  deadline: Int,
  push: F32,
) -> List<F64> {
  proved require survey.is_of(course) and pushing.is_push(push, course)
  claim result.size == min(ranges_per_block, all_ranges.size - first)
    and every k in first..first + result.size {
      is_bound(result[k - first], course, all_ranges[k], survey.points.positions, deadline)
    }

  ranges = all_ranges[first..].first_items(ranges_per_block)
  pushes = alternating(push)
  var trains = pairs_for(course, ranges)
  var at: Size = 0
  var least = List.filled(ranges.size, F64.infinity())
  var finder = Finder(survey.rough)
  proof start_pushed(course, trains, pushes, push)
  for point, cutoff in survey.points.cutoffs {
    trains.cruise_pushed(course, at, cutoff, pushes)
    at = cutoff
    for k in 0..ranges.size {
      invariant every j, range in ranges {
        bounds_up_to(
          least[j],
          course,
          survey,
          range,
          if j < k { point + 1 } else { point },
          deadline,
        )
      }

      pair = Pair { fast: moving(trains, 2 * k), slow: moving(trains, 2 * k + 1), push }
      joules = pair.least_from(course, survey, point, deadline, edit finder)
      proof pair.is_in_lanes(course, trains, pushes, ranges, k, cutoff)
      proof pair.bounds_one_more(least[k], joules, course, survey, ranges[k], point, deadline)
      if joules < least[k] { least[k] = joules }
    }
  }

  prove every k, range in ranges {
    is_bound(least[k], course, range, survey.points.positions, deadline)
  } by {
    bounds_every_point(least[k], course, survey, range, deadline)
  }

  least
}

fn alternating(push: F32) -> Row {
  claim are_alternating(result, push)

  var pushes = [push; lanes.width]
  for lane in 0..lanes.width {
    pushes[lane] = if lane % 2 == 0 { push } else { -push }
  }

  pushes
}

// Returns two lanes for each range, at its highest speed and its lowest.
fn pairs_for(course: Course, ranges: [[TenthsOfKmh]]) -> Lanes {
  claim are_pairs(result.cruise_squared, ranges)
  claim result.have_cruised(course, 0)

  var ends = List<TenthsOfKmh>()
  for done, range in ranges {
    invariant ends.size == 2 * done and every k in 0..done {
      every cruise in ranges[k] { ends[2 * k + 1] <= cruise <= ends[2 * k] }
    }

    ends.push(range.max() else panic("no range is empty"))
    ends.push(range.min() else panic("no range is empty"))
  }

  prove every a in ends {
    every b: TenthsOfKmh { are_squared_in_order(a, b) and are_squared_in_order(b, a) }
  } by {
    squares_keep_order(a, b)
  }

  Lanes.at_start(course, ends)
}

inline fn moving(trains: Lanes, lane: Int) -> Progress? {
  claim identical(result, trains.train(lane))

  if trains.has_stalled(lane) { none } else { trains.progress(lane) }
}

// A range's two trains at a coasting point. Either is none if it has stalled.
data Pair { fast: Progress?, slow: Progress?, push: F32 }

// Returns the least joules of a punctual plan that's between the two, and coasts from this point.
inline fn Pair.least_from(
  self,
  course: Course,
  survey: Survey,
  point: Int,
  deadline: Int,
  edit finder: Finder,
) -> F64 {
  proved require survey.is_of(course)
    and identical(finder.outlook, survey.rough)
    and 0 <= point < survey.points.cutoffs.size
  claim identical(finder.outlook, survey.rough)
    and @bounds(result, course, survey.points.cutoffs[point], deadline)

  cutoff = survey.points.cutoffs[point]
  proof @rules_out(course, survey, point, deadline)
  fast = @fast else return F64.infinity()
  if fast.squared <= survey.reaches[point].stalls_up_to { return F64.infinity() }

  tail = finder.find(point, fast.squared)
  proof @bounds_by(tail, fast, course, cutoff, deadline)
  @least_by(tail, fast, course, cutoff, deadline)
}

inline fn Pair.least_by(
  self,
  tail: Tail?,
  fast: Progress,
  course: Course,
  cutoff: Size,
  deadline: Int,
) -> F64 {
  seconds = least_seconds(fast.seconds, tail?.seconds else 0.0)
  if seconds > F64(deadline) { return F64.infinity() }
  (some(slow), some(left)) = (@slow, tail) else return -F64.infinity()

  // The slow lane has worked against its drag, and each step's rounding may count too.
  drawn = least_drawn(slow.drawn - 3.0 * (F64(@push) * F64(cutoff)), left.drawn)
  just_under(drawn * course.joules_per_squared + seconds * course.auxiliary_watts)
}

fn just_under(joules: F64) -> F64 { joules - joules.abs() * rounding - 1.0 }

fn least_seconds(so_far: F64, left: F32) -> F64 {
  (so_far + F64(left)) * (1.0 - rounding) - rounding
}

fn least_drawn(so_far: F64, left: F32) -> F64 {
  so_far + F64(left) - (so_far.abs() + F64(left).abs() + 1.0) * rounding
}
