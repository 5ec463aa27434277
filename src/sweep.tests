import sim
import ./fixtures
import ./flat_out

fn plain_search(course: Course, grid: Grid) -> Found {
  arrived = fixtures.plain_drive_all(course, grid)
  Found { arrived: arrived.size, trade_off: choice.trade_off(arrived) }
}

test "on any line, the search finds what driving every plan does" (_run: u16) {
  train = fixtures.any_train()
  line = fixtures.any_line()
  course = Course(train, line).with_motors_out(train, Sim.below(2)) catch _ { return }
  points = List.filled_by(Sim.below(8), _ => Position(Sim.below(line.length_m))).sorted()
  grid = Grid {
    cruises: List.filled_by(sim.one_of([3, 1, 32, 33]), i => 1500 - 45 * i),
    coasting_points: points + [line.length_m],
  }

  fastest = flat_out.drive(course) catch _ { return }
  expect search(course, fastest, grid) == plain_search(course, grid)
}
