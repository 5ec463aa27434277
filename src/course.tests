import ./fixtures { hill, ideal_train, level_line }
import ./line { Limit, Tunnel }
import ./train { Drag }

fn Course.step_to(self, at_m: Int) -> Step {
  @steps.first_where(step => step.to_m() == at_m) else panic("no step ends there")
}

fn Course.has_ceiling(self, at_m: Int, kmh: F32) -> Bool {
  (@step_to(at_m).ceiling.sqrt() - kmh).abs() < 0.01
}

test "the braking curve leads down to each limit and to the platform" {
  course = Course(ideal_train(), level_line(9000, [Limit { from_m: 3000, to_m: 3500, kmh: 108 }]))
  expect course.has_ceiling(1400, 180.0)
  expect course.has_ceiling(2300, 144.0)  // 40² - 30² = 2 × 0.5 × 700
  expect course.has_ceiling(3000, 108.0) and course.has_ceiling(3700, 108.0)
  expect course.has_ceiling(3710, 180.0)
  expect course.has_ceiling(8900, 36.0) and course.has_ceiling(9000, 0.0)
}

// Under full brakes, the ideal train still gains 0.0884 m/s² on 60 per mille.
test "a descent that beats the brakes is entered slowly" {
  course = Course(ideal_train(), hill(30_000, 1000, 12_000, -60.0))
  gained = course.step_to(10_000).ceiling - course.step_to(2000).ceiling
  expect (gained - 2.0 * 0.0884 * 8000.0 * 3.6 * 3.6).abs() < 5.0
}

test "only the first leg starts at speed, and a motor out doesn't change that" {
  (train, line) = (ideal_train(), fixtures.calling_at(level_line(9000), [4000, 4100], 0))
  courses = line.legs().map(leg => Course.of_leg(train, Line { ..line, start_kmh: 100 }, leg))
  expect courses.map(course => course.with_motors_out(train, each(0, 1)).start_squared)
    == [10_000.0, 0.0, 0.0]
}

test "a tunnel adds drag in proportion to the part of the train that's inside" {
  tunnels = [Tunnel { from_m: 1005, to_m: 2000, drag_factor: 3.0 }]
  course = Course(fixtures.sample_train(), Line { ..level_line(3000), tunnels })
  open_air = course.step_to(1000).loss_per_squared
  (at_m, factor) = each((1110, F32(2)), (1500, F32(3)), (2210, F32(1)))
  expect (course.step_to(at_m).loss_per_squared / open_air - factor).abs() < 0.0001
}

test "the corners of a train's and a line's ranges are within a course's" {
  (is_light, is_strong, has_drag) = (each(true, false), each(true, false), each(true, false))
  fierce = Drag { constant_n: 1e6, n_per_kmh: 1000.0, n_per_kmh_squared: 10.0 }
  train = Train {
    ..ideal_train(),
    mass_t: if is_light { 20.0 } else { 100_000.0 },
    rotating_mass_percent: if is_light { 0.0 } else { 100.0 },
    efficiency_percent: if is_light { 100.0 } else { 1.0 },
    top_speed_kmh: 1000,
    motors: each(1, 2),
    pulling_force_kn: if is_strong { 10_000.0 } else { 1.0 },
    power_kw: if is_strong { 200_000.0 } else { 10.0 },
    brake_force_kn: 10_000.0,
    drag: if has_drag { fierce } else { ideal_train().drag },
    regeneration_percent: 100.0,
    auxiliary_kw: 20_000.0,
  }

  tunnels = [Tunnel { from_m: 0, to_m: 505, drag_factor: 10.0 }]
  per_mille = if is_light and not has_drag { -200.0 } else { 200.0 }
  course = Course(train, Line { ..hill(505, 0, 505, per_mille), tunnels })
  expect course.with_motors_out(train, 1).platform_m() == 505
}
