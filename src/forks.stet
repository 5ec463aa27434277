// Plans with the same cruising speed are the same until they coast. So that part is driven once,
// and each plan forks from it at its coasting point.
import parallel
import ./course { Course, Step }
import ./lanes { Lanes }
import ./line { Position }
import ./motion { Progress }
import ./runs { Plan, Run }

// The grid's coasting points, and for each, the first step that has no power.
pub data Points { positions: List<Position>, stops: List<Size> }

spec fn is_stop(steps: [Step], at_m: Int, stop: Int) -> Bool {
  0 <= stop <= steps.size and every i, step in steps { (i < stop) == (step.from_m < at_m) }
}

pub spec fn Points.are_on(self, steps: [Step]) -> Bool {
  @stops.size == @positions.size
    and (every j in 0..@stops.size {
      every i in 0..j { @stops[i] <= @stops[j] }
    })
    and every point, stop in @stops { is_stop(steps, @positions[point], stop) }
}

pub fn Points.new(course: Course, take positions: List<Position>) -> Points {
  claim result.positions == positions and result.are_on(course.steps)

  stops = positions.map(at_m => stop_at(course, at_m))
  if not stops.is_sorted() { panic("the positions are in order") }
  Points { positions, stops }
}

fn stop_at(course: Course, at_m: Position) -> Size {
  claim is_stop(course.steps, at_m, result)

  prove every j in 0..course.steps.size {
    every i in 0..j { course.steps[i].from_m < course.steps[j].from_m }
  }

  course.steps.partition_point(step => step.from_m < at_m)
}

// A plan at its coasting point. `point` is an index, and `cruise` is in tenths of a km/h.
pub data Fork { point: u16, cruise: u16, squared: F32, seconds: F64, drawn: F64 }

pub fn Fork.of(point: Int, cruise: Int, progress: Progress) -> Fork {
  Progress { squared, seconds, drawn } = progress
  Fork { point: u16(point), cruise: u16(cruise), squared, seconds, drawn }
}

// Coasts from each fork, and returns the runs that stop at the platform. The forks are in the order
// of their points.
pub fn finish(course: Course, points: Points, forks: [Fork]) -> List<Run> {
  parallel
    .map(forks.chunks(lanes.width).list(), few => finish_together(course, points, few))
    .flatten()
}

// Each fork joins the lanes when they come to its point.
fn finish_together(course: Course, points: Points, forks: [Fork]) -> List<Run> {
  var trains = Lanes.empty(), at = points.stops[forks[0].point]
  for lane, fork in forks {
    stop = points.stops[fork.point]
    if at != stop { trains.coast(course, at, stop) }
    trains.place(lane, Progress { squared: fork.squared, seconds: fork.seconds, drawn: fork.drawn })
    at = stop
  }

  trains.coast(course, at, course.steps.size)
  var arrived = List<Run>()
  for lane, fork in forks {
    if trains.has_stalled(lane) { continue }
    plan = Plan { cruise: fork.cruise, coast_from_m: points.positions[fork.point] }
    arrived.push(runs.finished(course, plan, trains.seconds[lane], trains.drawn[lane]))
  }

  arrived
}
