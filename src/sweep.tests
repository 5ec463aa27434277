import sim
import ./fixtures

// Compares three questions' answers with those from driving every plan.
fn expect_plain_answers(course: Course, grid: Grid, late_by: Int) {
  fastest = flat_out.drive(course) catch _ { return }
  arrived = fixtures.plain_drive_all(course, grid)
  whole = choice.trade_off(arrived)
  quickest = whole.first()?.seconds else fastest.seconds
  survey = Survey(course, grid.coasting_points, grid.cruises.size)
  for question in [
    Question.whole_trade(quickest),
    Question.highlights(quickest, quickest + late_by),
    Question.best_effort(quickest, quickest + late_by),
  ] {
    found = search(course, fastest, survey, grid.cruises, question)
    expect found.arrived == arrived.size
    expect question.answer(found.trade_off) == question.answer(whole)
  }
}

test "on the sample, the search finds what driving every plan does" {
  set_time_limit(120s)
  grid = Grid {
    cruises: List.filled_by(36, i => 3000 - 20 * i),
    coasting_points: [92_000] + List.filled_by(16, i => Position(150_000 + 2000 * i)),
  }

  expect_plain_answers(Course(fixtures.sample_train(), fixtures.sample_line()), grid, 130)
}

test "on any line, the search finds what driving every plan does" (_run: u16) {
  train = fixtures.any_train()
  line = fixtures.any_line()
  course = Course(train, line).with_motors_out(train, Sim.below(2)) catch _ { return }
  points = List.filled_by(Sim.below(8), _ => Position(Sim.below(line.length_m))).sorted()
  grid = Grid {
    cruises: List.filled_by(sim.one_of([3, 1, 32, 33]), i => 1500 - 45 * i),
    coasting_points: points + [line.length_m],
  }

  expect_plain_answers(course, grid, Sim.below(40) - 2)
}

test "on a close grid, where many plans need a second look, it's the same" (_run: u16) {
  line = fixtures.any_line()
  course = Course(fixtures.any_train(), line) catch _ { return }
  fastest = flat_out.drive(course) catch _ { return }
  top = (10.0 * F64(fastest.peak_squared).sqrt()).ceil().to_int() else panic("it's finite")
  grid = Grid {
    cruises: List.filled_by(min(top, 20), i => top - i),
    coasting_points: List.filled_by(20, i => Position(line.length_m - 5 * (19 - i))),
  }

  expect_plain_answers(course, grid, Sim.below(3))
}
