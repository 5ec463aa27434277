import sim
import ./course { Course }
import ./fixtures { hill, ideal_train, level_line, plain_mean, plain_slopes }
import ./layout
import ./line { Gradient, Leg, Limit }
import ./train { gravity }

test "a descent that beats the brakes for too long is refused" {
  expect Course(ideal_train(), hill(30_000, 1000, 20_000, -60.0)) fails Refusal.runaway(1000)
}

test "if it's listed in two parts, the first that's under the train is blamed" {
  // From rest, it passes its top speed of 50 m/s in 14,140 m. So the brakes fall short in the step
  // from 5,870 m, halfway through which the tail is at 5,675 m.
  (cut_m, from_m) = each((5675, 5675), (5676, 1000))
  gradients = [
    Gradient { from_m: cut_m, to_m: 20_000, per_mille: -60.0 },
    Gradient { from_m: 1000, to_m: cut_m, per_mille: -60.0 },
  ]

  expect Course(ideal_train(), Line { ..level_line(30_000), gradients }) fails Refusal.runaway(
    from_m
  )
}

test "a train may start as fast as its top speed, the limits and its brakes allow, and no faster" {
  (line, most_kmh) = each(
    (level_line(9000), 180),
    (level_line(9000, [Limit { from_m: 0, to_m: 1, kmh: 100 }]), 100),
    (level_line(9000, [Limit { from_m: 701, to_m: 900, kmh: 108 }]), 144),  // 40² - 30² = 700
    (level_line(9000, [Limit { from_m: 699, to_m: 900, kmh: 108 }]), 143),
    (level_line(401), 72),  // It stops from 20 m/s in 400 m.
    (level_line(399), 71),
    (hill(30_000, 0, 12_000, -60.0), 79),  // It gains 2,007 of its 50² under full brakes.
  )

  expect Course(ideal_train(), Line { ..line, start_kmh: most_kmh }).start_squared.sqrt()
    == F32(most_kmh)
  for start_kmh in [most_kmh + 1, 1000] {
    expect Course(ideal_train(), Line { ..line, start_kmh }) fails Refusal.too_fast(most_kmh)
  }
}

// Returns where the nose is when the brakes fall short, working back from the platform.
fn plain_shortfall(train: Train, line: Line, leg: Leg) -> F64? {
  slope = plain_mean(plain_slopes(line), F64(leg.to_m - train.length_m), F64(leg.to_m))
  holding_n = 1000.0 * train.brake_force_kn + train.drag.constant_n
  if holding_n <= -slope * train.mass_t * gravity { return F64(leg.to_m) }

  rates_by_length = layout.rates_for(train, motors_out: 0)
  var allowed: F32 = 0.0
  for step in reverse layout.lay_out(train, line, leg) {
    limit = square(step.limit_kmh)
    entry =
      brakeable_entry(Step { ..step, ceiling: min(allowed, limit) }, rates_by_length[step.metres])
    if entry < stall_squared { return F64(step.from_m + step.to_m()) / 2.0 }
    allowed = min(entry, limit)
  }

  none
}

test "the descent that's blamed is the steepest under the train, and then the first" (_run: u16) {
  mass_t = sim.one_of([100_000.0, 450.0])
  train = Train { ..fixtures.any_train(), mass_t, brake_force_kn: sim.one_of([1.0, 40.0]) }
  var line = fixtures.any_line()
  for edit each in line.gradients { each.per_mille = sim.one_of([F64(each.per_mille), -30.0]) }
  leg = fixtures.any_leg(line)
  _ = Course.of_leg(train, line, leg) catch refusal {
    :runaway(from_m) = refusal else return
    nose_m = plain_shortfall(train, line, leg) else panic("the brakes are enough")
    under =
      line.gradients.filter(each => F64(each.from_m) < nose_m < F64(each.to_m + train.length_m))
    blamed = under.first_where(each => each.from_m == from_m)
      else panic("nothing under the train begins there")
    expect blamed.per_mille < 0.0
    expect under.all(each => (blamed.per_mille, blamed.from_m) <= (each.per_mille, each.from_m))
    return
  }
}
