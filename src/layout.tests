import ./fixtures { plain_mean, plain_slopes }

fn expect_plain_steps(train: Train, line: Line, leg: Leg) {
  var posts = List.filled_by(line.length_m.ceil_div(10), i => 10 * i) + [leg.from_m, leg.to_m]
  for limit in line.limits {
    posts.extend([limit.from_m, min(limit.to_m + train.length_m, line.length_m)])
  }

  posts.retain(at_m => leg.from_m <= at_m <= leg.to_m)
  posts.sort()
  posts.dedup()
  slopes = plain_slopes(line)
  tunnels = line.tunnels.map(each => (Int(each.from_m), Int(each.to_m), each.drag_factor - 1.0))
  steps = lay_out(train, line, leg)
  expect steps.size == posts.size - 1
  for i, step in steps {
    (from_m, to_m) = (posts[i], posts[i + 1])
    var lowest = train.top_speed_kmh
    for limit in line.limits {
      if to_m > limit.from_m and from_m - train.length_m < limit.to_m {
        lowest = min(lowest, limit.kmh)
      }
    }

    expect step.from_m == from_m and step.to_m() == to_m and step.limit_kmh == lowest

    per_newton = F64(to_m - from_m) / joules_per_squared(train)
    nose_m = F64(from_m + to_m) / 2.0
    tail_m = nose_m - F64(train.length_m)
    slope_n = train.mass_t * gravity * plain_mean(slopes, tail_m, nose_m)
    air_drag = train.drag.n_per_kmh_squared * (1.0 + plain_mean(tunnels, tail_m, nose_m))
    expect step.constant_loss == F32((train.drag.constant_n + slope_n) * per_newton)
    expect step.loss_per_squared == F32(air_drag * per_newton)
  }
}

test "the sample's steps are the same as if each were worked out alone" {
  line = fixtures.sample_line()
  expect_plain_steps(fixtures.sample_train(), line, line.end_to_end())
}

test "any line's steps are the same as if each were worked out alone" (_run: u16) {
  (train, line) = (fixtures.any_train(), fixtures.any_line())
  for leg in [line.end_to_end(), fixtures.any_leg(line)] { expect_plain_steps(train, line, leg) }
}
