import sim
import ./fixtures { plain_drive_all }
import ./flat_out
import ./motion { Stride }
import ./sweep { Grid }

// Drives every plan to its end in the lanes.
fn drive_all(course: Course, grid: Grid) -> List<Run> {
  points = Points(course, grid.coasting_points)

  // If the flat-out run stalls, the lanes get strides that they're never on.
  nowhere = Stride { squared: -1.0, seconds: 0.0, drawn: 0.0 }
  strides = flat_out.drive(course).strides catch _ { List.filled(course.steps.size, nowhere) }
  var forks = List<Fork>()
  for cruises in grid.cruises.chunks(lanes.width) {
    var trains = Lanes.at_start(course, cruises), at: Size = 0
    for point, cutoff in points.cutoffs {
      trains.cruise(course, strides, at, cutoff)
      at = cutoff
      for lane, cruise in cruises {
        if not trains.has_stalled(lane) {
          forks.push(Fork.of(point, cruise, trains.progress(lane)))
        }
      }
    }
  }

  finish(course, points, forks.sorted_by(fork => fork.point))
}

test "on the sample, the lanes give the plain version's runs exactly" {
  train = fixtures.sample_train()
  course = Course(train, fixtures.sample_line()).with_motors_out(train, each(0, 1))
  grid = Grid {
    cruises: List.filled_by(70, i => 3200 - 25 * i),
    coasting_points: [0, 92_000, 100_000, 140_005, 170_000, 180_000],
  }

  arrived = drive_all(course, grid)
  expect arrived == plain_drive_all(course, grid)

  // Near the summit, only the faster trains get over, so some lanes stall beside others that
  // arrive.
  expect 0 < arrived.count(run => run.plan.coast_from_m == 92_000) < 70
}

test "on any line, the lanes give the plain version's runs exactly" (_run: u16) {
  (train, line) = fixtures.any_train_and_line()
  course = Course(train, line).with_motors_out(train, Sim.below(2)) catch _ { return }
  points = List.filled_by(Sim.below(4), _ => Position(Sim.below(line.length_m))).sorted()
  grid = Grid {
    cruises: List.filled_by(sim.one_of([3, 0, 1, 64, 65]), _ => 1 + Sim.below(1500)),
    coasting_points: points + [line.length_m],
  }

  expect drive_all(course, grid) == plain_drive_all(course, grid)
}

test "lanes with nearly the same speed, which often skip ahead together, are exact" (_run: u16) {
  (train, line) = fixtures.any_train_and_line()
  course = Course(train, line) catch _ { return }
  lowest = 1 + Sim.below(sim.one_of([1500, 300, 8]))
  grid = Grid {
    cruises: [lowest + 7, lowest + 1, lowest],
    coasting_points: [Position(Sim.below(line.length_m)), line.length_m],
  }

  expect drive_all(course, grid) == plain_drive_all(course, grid)
}
