import sim
import ./fixtures
import ./sweep { Grid }

test "on any line, it finds what driving every plan does, with or without brackets" (_run: u16) {
  (train, line) = fixtures.any_train_and_line()
  course = Course(train, line).with_motors_out(train, Sim.below(2)) catch _ { return }
  fastest = flat_out.drive(course) catch _ { return }
  top = fixtures.top_cruise(fastest)
  spacing = sim.one_of([1 + top / 80, 1])
  points = List.filled_by(3, _ => Position(Sim.below(line.length_m))).sorted()
  grid = Grid {
    cruises: List.filled_by(min(top, sim.one_of([40, 5])), i => top - spacing * i),
    coasting_points: points + [line.length_m],
  }

  timetable = fastest.seconds * (95 + Sim.below(50)) / 100
  whole = choice.trade_off(fixtures.plain_drive_all(course, grid))
  survey = Survey(course, grid.coasting_points, grid.cruises.size)
  for least_to_bracket in [0, 200] {
    found = best_effort(course, fastest, survey, grid.cruises, timetable, least_to_bracket)
    expect found == (choice.cheapest_within(whole, timetable) else whole[0])
  }
}
