// Drives every plan of a grid, on all cores. Plans with the same cruising speed are the same until
// they coast, so that part is driven once, and each coasting point carries on from a copy of it.
import parallel
import ./course { Course }
import ./lanes { Lanes }
import ./line { Position }
import ./runs { Plan, Run, TenthsOfKmh }

// There's a plan for each cruising speed with each coasting point.
pub data Grid { cruises: List<TenthsOfKmh>, coasting_points: List<Position> }
  where coasting_points.is_sorted()

pub fn Grid.plan_count(self) -> Int { @cruises.size * @coasting_points.size }

// Returns the runs that stop at the platform, by coasting point and then by cruising speed.
pub fn drive_all(course: Course, grid: Grid) -> List<Run> {
  first_coasted =
    grid.coasting_points.map(point => { course.steps.partition_point(step => step.from_m < point) })

  batches = grid.cruises.chunks(lanes.width).list()
  forks = parallel.map(batches, cruises => cruise_to_each(course, cruises, first_coasted))
  by_point = parallel.filled_by(grid.coasting_points.size, point => {
    var arrived = List<Run>()
    for batch, cruises in batches {
      var trains = copy forks[batch][point]
      trains.coast(course, course.steps[first_coasted[point]..])
      for lane, cruise in cruises {
        if trains.has_stalled(lane) { continue }
        plan = Plan { cruise, coast_from_m: grid.coasting_points[point] }
        arrived.push(runs.finished(course, plan, trains.seconds[lane], trains.drawn[lane]))
      }
    }

    arrived
  })

  var all = List<Run>()
  all.reserve(by_point.sum(arrived => arrived.size))
  for arrived in take by_point { all.append(arrived) }
  all
}

// Returns the lanes as they are before each of the steps in `stops`, which are in order.
fn cruise_to_each(course: Course, cruises: [TenthsOfKmh], stops: [Int]) -> List<Lanes> {
  // A spare lane cruises at 0, so it stalls where a real one would, or sooner.
  var trains = Lanes { cruise_squared: [0.0; lanes.width] }
  for lane, cruise in cruises { trains.cruise_squared[lane] = runs.squared_speed(cruise) }

  var copies = List<Lanes>(), done = 0
  for stop in stops {
    trains.cruise(course, course.steps[done..stop])
    copies.push(trains)
    done = stop
  }

  copies
}
