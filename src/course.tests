import sim
import ./fixtures { hill, ideal_train, level_line, plain_mean, plain_slopes }
import ./line { Gradient, Limit, Tunnel }
import ./train { Drag, gravity }

fn Course.step_to(self, at_m: Int) -> Step {
  @steps.first_where(step => step.to_m() == at_m) else panic("no step ends there")
}

fn Course.has_ceiling(self, at_m: Int, kmh: F32) -> Bool {
  (@step_to(at_m).ceiling.sqrt() - kmh).abs() < 0.01
}

test "the braking curve leads down to each limit and to the platform" {
  course = Course(ideal_train(), level_line(9000, [Limit { from_m: 3000, to_m: 3500, kmh: 108 }]))
  expect course.has_ceiling(1400, 180.0)
  expect course.has_ceiling(2300, 144.0)  // 40² - 30² = 2 × 0.5 × 700
  expect course.has_ceiling(3000, 108.0) and course.has_ceiling(3700, 108.0)
  expect course.has_ceiling(3710, 180.0)
  expect course.has_ceiling(8900, 36.0) and course.has_ceiling(9000, 0.0)
}

// Under full brakes, the ideal train still gains 0.0884 m/s² on 60 per mille.
test "a descent that beats the brakes is entered slowly" {
  course = Course(ideal_train(), hill(30_000, 1000, 12_000, -60.0))
  gained = course.step_to(10_000).ceiling - course.step_to(2000).ceiling
  expect (gained - 2.0 * 0.0884 * 8000.0 * 3.6 * 3.6).abs() < 5.0
}

test "a descent that's too long for that is refused" {
  expect Course(ideal_train(), hill(30_000, 1000, 20_000, -60.0)) fails Runaway { from_m: 1000 }
}

test "if it's listed in two parts, the first that's under the train is blamed" {
  // From rest, it passes its top speed of 50 m/s in 14,140 m. So the brakes fall short in the step
  // from 5,870 m, halfway through which the tail is at 5,675 m.
  (cut_m, from_m) = each((5675, 5675), (5676, 1000))
  gradients = [
    Gradient { from_m: cut_m, to_m: 20_000, per_mille: -60.0 },
    Gradient { from_m: 1000, to_m: cut_m, per_mille: -60.0 },
  ]

  expect Course(ideal_train(), Line { ..level_line(30_000), gradients }) fails Runaway { from_m }
}

test "a train may start as fast as its top speed, the limits and its brakes allow, and no faster" {
  (line, most_kmh) = each(
    (level_line(9000), 180),
    (level_line(9000, [Limit { from_m: 0, to_m: 1, kmh: 100 }]), 100),
    (level_line(9000, [Limit { from_m: 701, to_m: 900, kmh: 108 }]), 144),  // 40² - 30² = 700
    (level_line(9000, [Limit { from_m: 699, to_m: 900, kmh: 108 }]), 143),
    (level_line(401), 72),  // It stops from 20 m/s in 400 m.
    (level_line(399), 71),
    (hill(30_000, 0, 12_000, -60.0), 79),  // It gains 2,007 of its 50² under full brakes.
  )

  expect Course(ideal_train(), Line { ..line, start_kmh: most_kmh }).start_squared.sqrt()
    == F32(most_kmh)
  for start_kmh in [most_kmh + 1, 1000] {
    expect Course(ideal_train(), Line { ..line, start_kmh }) fails TooFast { most_kmh }
  }
}

test "only the first leg starts at speed, and a motor out doesn't change that" {
  (train, line) = (ideal_train(), fixtures.calling_at(level_line(9000), [4000, 4100], 0))
  courses = line.legs().map(leg => Course.of_leg(train, Line { ..line, start_kmh: 100 }, leg))
  expect courses.map(course => course.with_motors_out(train, each(0, 1)).start_squared)
    == [10_000.0, 0.0, 0.0]
}

// Returns where the nose is when the brakes fall short, working back from the platform.
fn plain_shortfall(train: Train, line: Line, leg: Leg) -> F64? {
  slope = plain_mean(plain_slopes(line), F64(leg.to_m - train.length_m), F64(leg.to_m))
  holding_n = 1000.0 * train.brake_force_kn + train.drag.constant_n
  if holding_n <= -slope * train.mass_t * gravity { return F64(leg.to_m) }

  rates_by_length = layout.rates_for(train, motors_out: 0)
  var allowed: F32 = 0.0
  for step in reverse layout.lay_out(train, line, leg) {
    limit = square(step.limit_kmh)
    entry =
      brakeable_entry(Step { ..step, ceiling: min(allowed, limit) }, rates_by_length[step.metres])
    if entry < stall_squared { return F64(step.from_m + step.to_m()) / 2.0 }
    allowed = min(entry, limit)
  }

  none
}

test "the descent that's blamed is the steepest under the train, and then the first" (_run: u16) {
  mass_t = sim.one_of([100_000.0, 450.0])
  train = Train { ..fixtures.any_train(), mass_t, brake_force_kn: sim.one_of([1.0, 40.0]) }
  var line = fixtures.any_line()
  for edit each in line.gradients { each.per_mille = sim.one_of([F64(each.per_mille), -30.0]) }
  leg = fixtures.any_leg(line)
  _ = Course.of_leg(train, line, leg) catch refusal {
    Runaway(runaway) = refusal else return
    nose_m = plain_shortfall(train, line, leg) else panic("the brakes are enough")
    under =
      line.gradients.filter(each => F64(each.from_m) < nose_m < F64(each.to_m + train.length_m))
    blamed = under.first_where(each => each.from_m == runaway.from_m)
      else panic("nothing under the train begins there")
    expect blamed.per_mille < 0.0
    expect under.all(each => (blamed.per_mille, blamed.from_m) <= (each.per_mille, each.from_m))
    return
  }
}

test "a tunnel adds drag in proportion to the part of the train that's inside" {
  tunnels = [Tunnel { from_m: 1005, to_m: 2000, drag_factor: 3.0 }]
  course = Course(fixtures.sample_train(), Line { ..level_line(3000), tunnels })
  open_air = course.step_to(1000).loss_per_squared
  (at_m, factor) = each((1110, F32(2)), (1500, F32(3)), (2210, F32(1)))
  expect (course.step_to(at_m).loss_per_squared / open_air - factor).abs() < 0.0001
}

test "the corners of a train's and a line's ranges are within a course's" {
  (is_light, is_strong, has_drag) = (each(true, false), each(true, false), each(true, false))
  fierce = Drag { constant_n: 1e6, n_per_kmh: 1000.0, n_per_kmh_squared: 10.0 }
  train = Train {
    ..ideal_train(),
    mass_t: if is_light { 20.0 } else { 100_000.0 },
    rotating_mass_percent: if is_light { 0.0 } else { 100.0 },
    efficiency_percent: if is_light { 100.0 } else { 1.0 },
    top_speed_kmh: 1000,
    motors: each(1, 2),
    pulling_force_kn: if is_strong { 10_000.0 } else { 1.0 },
    power_kw: if is_strong { 200_000.0 } else { 10.0 },
    brake_force_kn: 10_000.0,
    drag: if has_drag { fierce } else { ideal_train().drag },
    regeneration_percent: 100.0,
    auxiliary_kw: 20_000.0,
  }

  tunnels = [Tunnel { from_m: 0, to_m: 505, drag_factor: 10.0 }]
  per_mille = if is_light and not has_drag { -200.0 } else { 200.0 }
  course = Course(train, Line { ..hill(505, 0, 505, per_mille), tunnels })
  expect course.with_motors_out(train, 1).platform_m() == 505
}
