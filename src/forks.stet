// Plans with the same cruising speed are the same until they coast. So that part is driven once,
// and each plan forks from it at its coasting point.
import parallel
import ./course { Course }
import ./lanes { Lanes }
import ./line { Position }
import ./lists
import ./motion { Progress, is_real, is_cutoff }
import ./runs { Plan, Run, TenthsOfKmh }
import ./step { Step }

// The grid's coasting points, and each one's cutoff, which is the first step that has no power.
pub data Points { positions: List<Position>, cutoffs: List<Size> }

pub spec fn Points.are_on(self, steps: [Step]) -> Bool {
  @cutoffs.size == @positions.size
    and (every j in 0..@cutoffs.size {
      every i in 0..j { @cutoffs[i] <= @cutoffs[j] }
    })
    and every point, cutoff in @cutoffs { is_cutoff(steps, @positions[point], cutoff) }
}

pub fn Points.new(course: Course, take positions: List<Position>) -> Points {
  claim result.positions == positions and result.are_on(course.steps)

  cutoffs = positions.map(at_m => cutoff_at(course, at_m))
  if not cutoffs.is_sorted() { panic("the positions are in order") }
  Points { positions, cutoffs }
}

pub fn cutoff_at(course: Course, at_m: Position) -> Size {
  claim is_cutoff(course.steps, at_m, result)

  course.steps.partition_point(step => step.from_m < at_m)
}

// A plan at its coasting point. `point` is an index, and `cruise` is in tenths of a km/h.
pub data Fork { point: u16, cruise: u16, squared: F32, seconds: F64, drawn: F64 }

pub fn Fork.of(point: Int, cruise: Int, progress: Progress) -> Fork {
  Progress { squared, seconds, drawn } = progress
  Fork { point: u16(point), cruise: u16(cruise), squared, seconds, drawn }
}

pub fn Fork.progress(self) -> Progress {
  Progress { squared: @squared, seconds: @seconds, drawn: @drawn }
}

// This is really its plan's train at that point.
pub spec fn Fork.is_real(self, course: Course, points: Points) -> Bool {
  opaque
  1 <= @cruise <= 10_000
    and points.cutoffs.get(@point) is some(cutoff)
    and identical(motion.cruised(course, runs.squared_speed(@cruise), cutoff), some(@progress()))
}

pub spec fn are_real(forks: [Fork], course: Course, points: Points) -> Bool {
  every fork in forks { fork.is_real(course, points) }
}

// This is the plan that forks from a lane at this point.
pub spec fn Fork.is_from(
  self,
  trains: Lanes,
  cruises: [TenthsOfKmh],
  point: Int,
  lane: Int,
) -> Bool {
  0 <= lane < cruises.size
    and @point == point
    and @cruise == cruises[lane]
    and identical(trains.train(lane), some(@progress()))
}

pub proof fn Fork.is_real_from(
  self,
  course: Course,
  points: Points,
  trains: Lanes,
  cruises: [TenthsOfKmh],
  point: Int,
  lane: Int,
) {
  require @is_from(trains, cruises, point, lane) and trains.are_for(cruises)
  require points.cutoffs.get(point) is some(cutoff) and trains.have_cruised(course, cutoff)
  claim @is_real(course, points)
}

// The run of the plan that has this cruising speed and coasts from this point, if it arrives.
pub spec fn Points.outcome(self, course: Course, point: Int, cruise: Int) -> Run? {
  opaque

  claim if result is some(run) {
    is_real(course, run)
      and run.plan.cruise == cruise
      and @positions.get(point) == run.plan.coast_from_m
  }

  coast_from_m = @positions.get(point) else return none
  if 1 <= cruise <= 10_000 { motion.outcome(course, Plan { cruise, coast_from_m }) } else { none }
}

pub spec fn Fork.outcome(self, course: Course, points: Points) -> Run? {
  points.outcome(course, @point, @cruise)
}

// A plan's run is that of its train, cruised up to its point and rolled from there, if it sets off.
pub proof fn Points.forks_there(self, course: Course, point: Int, cruise: TenthsOfKmh) {
  require @are_on(course.steps) and 0 <= point < @cutoffs.size

  (plan, cutoff) = (Plan { cruise, coast_from_m: @positions[point] }, @cutoffs[point])
  at_cutoff = motion.cruised(course, runs.squared_speed(cruise), cutoff)
  claim match motion.rolled(course, at_cutoff, cutoff, course.steps.size) {
    some(end) if course.sets_off(plan.coast_from_m) =>
      @outcome(course, point, cruise) == runs.billed(course, plan, end.seconds, end.drawn)
    else => @outcome(course, point, cruise) is none
  }

  motion.cruises_and_rolls(course, plan, cutoff, course.steps.size)
}

// These are the runs of those forks that arrive.
pub spec fn are_runs_of(arrived: [Run], course: Course, points: Points, forks: [Fork]) -> Bool {
  (every run in arrived {
    any fork in forks { fork.outcome(course, points) == run }
  })
    and every fork in forks {
      if fork.outcome(course, points) is some(run) { arrived.has(run) }
    }
}

// Coasts from each fork, and returns the runs that stop at the platform. The forks are in the order
// of their points.
pub fn finish(course: Course, points: Points, forks: [Fork]) -> List<Run> {
  proved require points.are_on(course.steps) and are_real(forks, course, points)
  claim are_runs_of(result, course, points, forks)

  blocks = lists.cut(forks, lanes.width)
  arrived = parallel.map(blocks, few => finish_together(course, points, few))
  arrived.flatten()
}

// Each fork joins the lanes when they come to its point.
fn finish_together(course: Course, points: Points, forks: [Fork]) -> List<Run> {
  require forks.size <= lanes.width
  proved require points.are_on(course.steps) and are_real(forks, course, points)
  claim are_runs_of(result, course, points, forks)

  var trains = Lanes.empty(), at = points.cutoffs[forks[0].point]
  for lane, fork in forks {
    cutoff = points.cutoffs[fork.point]
    spec before = trains
    if at != cutoff { trains.coast(course, at, cutoff) }
    proof if at != cutoff {
      keep_rolling(before, trains, course, points, forks[..lane], at, cutoff)
    }

    trains.place(lane, fork.progress())
    at = cutoff
  }

  spec last_joined = trains
  trains.coast(course, at, course.steps.size)
  proof keep_rolling(last_joined, trains, course, points, forks, at, course.steps.size)

  var arrived = List<Run>()
  for lane, fork in forks {
    invariant are_runs_of(arrived, course, points, forks[..lane])

    proof lane_has_outcome(trains, course, points, forks, lane)
    plan = Plan { cruise: fork.cruise, coast_from_m: points.positions[fork.point] }
    if trains.has_stalled(lane) or not course.sets_off(plan.coast_from_m) { continue }
    arrived.push(runs.finished(course, plan, trains.seconds[lane], trains.drawn[lane]))
  }

  arrived
}

// Each fork's lane has its train, rolled on to step `at`.
spec fn are_rolling(trains: Lanes, course: Course, points: Points, forks: [Fork], at: Int) -> Bool {
  forks.size <= lanes.width and every lane, fork in forks {
    points.cutoffs.get(fork.point) is some(cutoff)
      and cutoff <= at
      and identical(trains.train(lane), motion.rolled(course, fork.progress(), cutoff, at))
  }
}

proof fn keep_rolling(
  before: Lanes,
  after: Lanes,
  course: Course,
  points: Points,
  forks: [Fork],
  from: Int,
  to: Int,
) {
  require from <= to and are_rolling(before, course, points, forks, from)
  require after.have_rolled(before, course, from, to)
  claim are_rolling(after, course, points, forks, to)

  prove every lane, fork in forks {
    identical(
      after.train(lane),
      motion.rolled(course, fork.progress(), points.cutoffs[fork.point], to),
    )
  } by {
    motion.rolls_on(course, fork.progress(), points.cutoffs[fork.point], from, to)
  }
}

proof fn lane_has_outcome(trains: Lanes, course: Course, points: Points, forks: [Fork], lane: Int) {
  require points.are_on(course.steps)
    and are_rolling(trains, course, points, forks, course.steps.size)
  require 0 <= lane < forks.size and forks[lane].is_real(course, points)

  fork = forks[lane]
  claim 1 <= fork.cruise <= 10_000 and match trains.train(lane) {
    some(end) if course.sets_off(points.positions[fork.point]) => {
      plan = Plan { cruise: fork.cruise, coast_from_m: points.positions[fork.point] }
      fork.outcome(course, points) == runs.billed(course, plan, end.seconds, end.drawn)
    }
    else => fork.outcome(course, points) is none
  }

  points.forks_there(course, fork.point, fork.cruise)
}
