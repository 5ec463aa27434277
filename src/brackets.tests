import sim
import ./fixtures
import ./sweep { Grid }

// Returns what `least_joules` bounds.
fn plain_least_joules(
  course: Course,
  range: [TenthsOfKmh],
  points: [Position],
  deadline: Int,
) -> F64 {
  arrived =
    fixtures.plain_drive_all(course, Grid { cruises: copy range, coasting_points: copy points })
  arrived.filter(run => run.seconds <= deadline).map(run => F64(run.joules)).min()
    else F64.infinity()
}

test "on the sample, a narrow range's bound is close, and a slow one's is infinite" {
  course = Course(fixtures.sample_train(), fixtures.sample_line())
  points: List<Position> = [150_000, 160_000, 180_000]
  cruises: List<TenthsOfKmh> = [2801, 2800, 2001, 2000]
  bounds = least_joules(course, Survey(course, points, 128), cruises.chunks(2).list(), 2750)
  actual = plain_least_joules(course, cruises[..2], points, 2750)
  expect 0.99 * actual < bounds[0] <= actual and bounds[1] == F64.infinity()
}

test "on any line, no punctual plan in a range costs less than its bound" (_run: u16) {
  (train, line) = fixtures.any_train_and_line()
  course = Course(train, line).with_motors_out(train, Sim.below(2)) catch _ { return }
  points: List<Position> = [Sim.below(line.length_m), line.length_m]
  (lowest, spacing) = (1 + Sim.below(sim.one_of([1000, 10])), sim.one_of([1, 20]))
  cruises = List.filled_by(sim.one_of([6, 18]), i => TenthsOfKmh(lowest + spacing * i))
  ranges = cruises.chunks(sim.one_of([3, 1])).list()

  // A deadline that one of the plans only just keeps is the hardest.
  arrived = fixtures.plain_drive_all(course, Grid { cruises, coasting_points: points })
  deadline = if arrived.is_empty() { 1000 } else { arrived[Sim.below(arrived.size)].seconds }
  for k, bound in least_joules(course, Survey(course, points, 8), ranges, deadline) {
    expect bound <= plain_least_joules(course, ranges[k], points, deadline)
  }
}
