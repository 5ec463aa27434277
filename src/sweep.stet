// Tests every plan of a grid, on all cores.
import parallel
import ./choice
import ./course { Course }
import ./flat_out { FlatOut }
import ./forks { Fork, Points }
import ./lanes { Lanes }
import ./line { Position }
import ./reach { Reach }
import ./runs { Run, TenthsOfKmh }

// There's a plan for each cruising speed with each coasting point.
pub data Grid { cruises: List<TenthsOfKmh>, coasting_points: List<Position> }
  where coasting_points.is_sorted()

pub fn Grid.plan_count(self) -> Int { @cruises.size * @coasting_points.size }

pub data Found {
  arrived: Int,  // how many plans stop at the platform
  trade_off: List<Run>,
}

pub fn search(course: Course, fastest: FlatOut, grid: Grid) -> Found {
  points = Points(course, grid.coasting_points)
  reaches = reach.at_stops(course, points.stops)
  batches = grid.cruises.chunks(lanes.width).list()
  join(parallel.map(batches, cruises => search_batch(course, fastest, points, reaches, cruises)))
}

fn search_batch(
  course: Course,
  fastest: FlatOut,
  points: Points,
  reaches: [Reach],
  cruises: [TenthsOfKmh],
) -> Found {
  var trains = Lanes.at_rest(cruises), at: Size = 0, hopeful = List<Fork>()
  for point, stop in points.stops {
    trains.cruise(course, fastest.strides, at, stop)
    at = stop
    for lane, cruise in cruises {
      if trains.has_stalled(lane) or trains.squared[lane] <= reaches[point].stalls_up_to {
        continue
      }

      hopeful.push(Fork.of(point, cruise, trains.progress(lane)))
    }
  }

  arrived = forks.finish(course, points, hopeful)
  Found { arrived: arrived.size, trade_off: trade_off(arrived) }
}

fn join(parts: [Found]) -> Found {
  Found {
    arrived: parts.sum(part => part.arrived),
    trade_off: trade_off(parts.flat_map(part => part.trade_off)),
  }
}

// Of plans that cost the same, it keeps the one that coasts first, and then the faster.
fn trade_off(take found: List<Run>) -> List<Run> {
  found.sort_by(run => (run.plan.coast_from_m, -run.plan.cruise))
  choice.trade_off(found)
}
