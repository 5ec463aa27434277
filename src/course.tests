import ./fixtures { hill, ideal_train, level_line }
import ./line { Limit, Tunnel }

fn Course.step_to(self, at_m: Int) -> Step {
  @steps.first_where(step => step.span.to_m == at_m) else panic("no step ends there")
}

fn Course.has_ceiling(self, at_m: Int, kmh: F32) -> Bool {
  (@step_to(at_m).ceiling.sqrt() - kmh).abs() < 0.01
}

test "the braking curve leads down to each limit and to the platform" {
  course = Course(ideal_train(), level_line(9000, [Limit { from_m: 3000, to_m: 3500, kmh: 108 }]))
  expect course.has_ceiling(1400, 180.0)
  expect course.has_ceiling(2300, 144.0)  // 40² - 30² = 2 × 0.5 × 700
  expect course.has_ceiling(3000, 108.0) and course.has_ceiling(3700, 108.0)
  expect course.has_ceiling(3710, 180.0)
  expect course.has_ceiling(8900, 36.0) and course.has_ceiling(9000, 0.0)
}

// Under full brakes, the ideal train still gains 0.0884 m/s² on 60 per mille.
test "a descent that beats the brakes is entered slowly" {
  course = Course(ideal_train(), hill(30_000, 1000, 12_000, -60.0))
  gained = course.step_to(10_000).ceiling - course.step_to(2000).ceiling
  expect (gained - 2.0 * 0.0884 * 8000.0 * 3.6 * 3.6).abs() < 5.0
}

test "a descent that's too long for that is refused" {
  // From rest, it passes its top speed of 50 m/s in 14,140 m.
  expect Course(ideal_train(), hill(30_000, 1000, 20_000, -60.0)) fails Runaway { at_m: 5870 }
}

test "a tunnel adds drag in proportion to the part of the train that's inside" {
  tunnels = [Tunnel { from_m: 1005, to_m: 2000, drag_factor: 3.0 }]
  course = Course(fixtures.sample_train(), Line { ..level_line(3000), tunnels })
  open_air = course.step_to(1000).loss_per_squared
  (at_m, factor) = each((1110, F32(2)), (1500, F32(3)), (2210, F32(1)))
  expect (course.step_to(at_m).loss_per_squared / open_air - factor).abs() < 0.0001
}
