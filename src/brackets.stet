// Bounds a whole range of cruising speeds with two lanes, so that a search for one deadline can
// leave most ranges undriven.
//
// One lane cruises at the range's highest speed, with a slight push that outweighs any rounding, so
// no train in the range overtakes it. The other cruises at the lowest, with as slight a drag, so it
// overtakes none. A train between them takes at least as long as the first. It has at least the
// speed, the drag and the braking of the second, which add up to the energy that it has drawn.
import parallel
import ./bar { unbounded }
import ./course { Course }
import ./lanes { Lanes }
import ./outlook { Finder }
import ./pushing
import ./runs { TenthsOfKmh }
import ./survey { Survey }

const ranges_per_block = lanes.width / 2

// Far more than the error of the sums and the tails.
const rounding = 1.0 / 1_048_576.0

// Returns for each range the least joules of its plans that take at most `deadline` seconds, or a
// little less. That's infinite if there are sure to be none.
pub fn least_joules(
  course: Course,
  survey: Survey,
  ranges: [[TenthsOfKmh]],
  deadline: Int,
) -> List<F64> {
  push = pushing.push_for(course) else return List.filled(ranges.size, -F64.infinity())
  blocks = ranges.chunks(ranges_per_block).list()
  parallel.map(blocks, block => bound_together(course, survey, block, deadline, push)).flatten()
}

fn bound_together(
  course: Course,
  survey: Survey,
  ranges: [[TenthsOfKmh]],
  deadline: Int,
  push: F32,
) -> List<F64> {
  var ends = List<TenthsOfKmh>()
  for range in ranges {
    ends.push(range.max() else panic("no range is empty"))
    ends.push(range.min() else panic("no range is empty"))
  }

  var pushes = [push; lanes.width]
  for lane in 1..lanes.width by 2 { pushes[lane] = -push }

  var trains = Lanes.at_rest(ends), at: Size = 0, least = List.filled(ranges.size, F64.infinity())
  var finder = Finder(survey.rough)
  for point, stop in survey.points.stops {
    trains.cruise_pushed(course, at, stop, pushes)
    at = stop

    // The slow lane has worked against its drag, and each step's rounding may count too.
    excess = 3.0 * F64(push) * F64(stop)
    for k, edit joules in least {
      (fast, slow) = (trains.progress(2 * k), trains.progress(2 * k + 1))
      if trains.has_stalled(2 * k) or fast.squared <= survey.reaches[point].stalls_up_to {
        continue
      }

      tail = finder.find(point, fast.squared) else unbounded
      seconds = (fast.seconds + F64(tail.seconds)) * (1.0 - rounding)
      if seconds > F64(deadline) { continue }

      so_far = if trains.has_stalled(2 * k + 1) { -F64.infinity() } else { slow.drawn - excess }
      drawn = so_far + F64(tail.drawn) - (so_far.abs() + F64(tail.drawn).abs()) * rounding
      joules =
        min(joules, drawn * course.joules_per_squared + seconds * course.auxiliary_watts - 1.0)
    }
  }

  least
}
