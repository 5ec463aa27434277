import sim
import ./fixtures
import ./line { Limit }
import ./overtaking
import ./train { Drag, Train }

// This gives a small grid what a fine one has: several groups of batches, each narrowed twice.
const every_stage = Effort {
  pilot_cruises: 8,
  batches_per_group: 1,
  scout_factor: 5,
  few_enough_to_drive: 0,
  enough_to_narrow_twice: 0,
}

// Compares three questions' answers with those from driving every plan.
fn expect_plain_answers(course: Course, grid: Grid, late_by: Int) {
  fastest = flat_out.drive(course) catch _ { return }
  arrived = fixtures.plain_drive_all(course, grid)
  whole = choice.trade_off(arrived)
  quickest = whole.first()?.seconds else fastest.seconds
  survey = Survey(course, grid.coasting_points, grid.cruises.size)
  for question in [
    Question.whole_trade(quickest),
    Question.highlights(quickest, quickest + late_by),
    Question.best_effort(quickest, quickest + late_by),
  ] {
    for effort in [none, some(every_stage)] {
      found = search(course, fastest, survey, grid.cruises, question, effort)
      expect found.arrived == arrived.size
      expect question.answer(found.trade_off) == question.answer(whole)
    }
  }
}

test "on the sample, the search finds what driving every plan does" {
  set_time_limit(120s)
  grid = Grid {
    cruises: List.filled_by(36, i => 3000 - 20 * i),
    coasting_points: [92_000] + List.filled_by(16, i => Position(150_000 + 2000 * i)),
  }

  expect_plain_answers(Course(fixtures.sample_train(), fixtures.sample_line()), grid, 130)
}

test "on any line, the search finds what driving every plan does" (_run: u16) {
  (train, line) = fixtures.any_train_and_line()
  course = Course(train, line).with_motors_out(train, Sim.below(2)) catch _ { return }
  points = [0] + List.filled_by(Sim.below(8), _ => Position(Sim.below(line.length_m))).sorted()
  grid = Grid {
    cruises: List.filled_by(sim.one_of([3, 1, 32, 33]), i => 1500 - 45 * i),
    coasting_points: points + [line.length_m],
  }

  expect_plain_answers(course, grid, Sim.below(40) - 2)
}

test "on a long line, with three batches, it's the same" (_run: u16) {
  set_time_limit(120s)
  train = fixtures.any_train()
  line = fixtures.with_any_start(train, fixtures.any_long_line())
  course = Course(train, line) catch _ { return }
  fastest = flat_out.drive(course) catch _ { return }
  top = fixtures.top_cruise(fastest)
  points = List.filled_by(3, _ => Position(line.length_m - Sim.below(line.length_m))).sorted()
  grid = Grid {
    cruises: List.filled_by(min(top, 66), i => top - i * max(top / 132, 1)),
    coasting_points: points + [line.length_m],
  }

  expect_plain_answers(course, grid, Sim.below(100))
}

test "on a close grid, where many plans need a second look, it's the same" (_run: u16) {
  (train, line) = fixtures.any_train_and_line()
  course = Course(train, line) catch _ { return }
  fastest = flat_out.drive(course) catch _ { return }
  top = fixtures.top_cruise(fastest)
  grid = Grid {
    cruises: List.filled_by(min(top, 20), i => top - i),
    coasting_points: List.filled_by(20, i => Position(line.length_m - 5 * (19 - i))),
  }

  expect_plain_answers(course, grid, Sim.below(3))
}

test "if drag is too fierce for any bound, every plan is driven" {
  drag = Drag { constant_n: 0.0, n_per_kmh: 100.0, n_per_kmh_squared: 0.5 }
  train = Train { ..fixtures.sample_train(), mass_t: 20.0, drag }
  course = Course(train, fixtures.hill(1500, 0, 1500, -30.0))
  expect overtaking.rounding_allowance(course.harshest) is none
  grid = Grid {
    cruises: List.filled_by(40, i => 3200 - 70 * i),
    coasting_points: [0, 700, 1400, 1490, 1500],
  }

  expect_plain_answers(course, grid, 5)
}

test "if many plans tie, the first to coast is kept, and then the fastest" {
  // With no drag, coasting is the same as cruising, and every speed above the limit is the same.
  grid = Grid {
    cruises: List.filled_by(40, i => 730 - i),
    coasting_points: List.filled_by(11, i => Position(200 * i)),
  }

  line = fixtures.level_line(2000, [Limit { from_m: 0, to_m: 2000, kmh: 72 }])
  expect_plain_answers(Course(fixtures.ideal_train(), line), grid, 2)
}

test "a journey of two seconds is searched like any other" {
  train = Train {
    ..fixtures.sample_train(),
    mass_t: 20.0,
    top_speed_kmh: 1000,
    pulling_force_kn: 10_000.0,
    power_kw: 200_000.0,
    brake_force_kn: 10_000.0,
  }

  course = Course(train, fixtures.level_line(100))
  expect flat_out.drive(course).seconds == 2
  grid = Grid { cruises: List.filled_by(40, i => 6000 - 140 * i), coasting_points: [10, 50, 100] }
  expect_plain_answers(course, grid, 1)
}
