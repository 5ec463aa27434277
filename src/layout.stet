// Cuts a leg into steps, and works out what the forces on a train add or take in each.
import parallel
import ./line { Leg, Line }
import ./profile { Profile, Stretch, Window }
import ./step { Rates, RatesByLength, Step, is_unbroken, max_step_m, middle_m }
import ./track { Span }
import ./train { Train, gravity }

const kmh_per_metre_per_second = 3.6

pub spec fn covers(steps: [Step], from_m: Int, to_m: Int) -> Bool {
  steps.size > 0
    and steps[0].from_m == from_m
    and steps[steps.size - 1].to_m() == to_m
    and is_unbroken(steps)
}

pub spec fn obeys_limits(step: Step, train: Train, line: Line) -> Bool {
  track.obeys_limits(step.from_m, step.to_m(), step.limit_kmh, train, line)
}

pub fn joules_per_squared(train: Train) -> F64 {
  inertia_kg = 1000.0 * train.mass_t * (1.0 + train.rotating_mass_percent / 100.0)
  inertia_kg / 2.0 / kmh_per_metre_per_second.powi(2)
}

pub fn rates_for(train: Train, motors_out: Size) -> RatesByLength {
  motor_share = F64(train.motors - motors_out) / F64(train.motors)
  none_at_all = Rates {
    loss_per_kmh: 0.0,
    force_gain: 0.0,
    power_gain: 0.0,
    brake_loss: 0.0,
    pace: 0.0,
  }

  var by_length = [none_at_all; max_step_m + 1]
  for metres in 1..=max_step_m {
    per_newton = F64(metres) / joules_per_squared(train)
    pull_per_kilonewton = 1000.0 * motor_share * per_newton
    by_length[metres] = Rates {
      loss_per_kmh: F32(train.drag.n_per_kmh * per_newton),
      force_gain: F32(train.pulling_force_kn * pull_per_kilonewton),
      power_gain: F32(train.power_kw * kmh_per_metre_per_second * pull_per_kilonewton),
      brake_loss: F32(1000.0 * train.brake_force_kn * per_newton),
      pace: F32(2.0 * F64(metres) * kmh_per_metre_per_second),
    }
  }

  by_length
}

// Cuts the spans at every multiple of 10 m. The steps have no ceilings yet.
pub fn lay_out(train: Train, line: Line, leg: Leg) -> List<Step> {
  claim covers(result, leg.from_m, leg.to_m)
  claim every step in result { obeys_limits(step, train, line) }

  spans = track.spans(train, line, leg)
  var bounds: List<Int> = [0], count = 0
  for k, span in spans {
    invariant bounds.size == k + 1 and bounds[0] == 0 and bounds[k] == count
    invariant every j in 0..k { bounds[j + 1] == bounds[j] + steps_in(spans[j]) }

    count += steps_in(span)
    bounds.push(count)
  }

  (slopes, extra_drag) = profiles(line)
  blank = Step {
    from_m: 0,
    metres: 0,
    limit_kmh: 1,
    constant_loss: 0.0,
    loss_per_squared: 0.0,
    ceiling: 0.0,
  }

  var steps = List.filled(count, blank)
  parallel.parts(edit steps, bounds, (k, edit part) => {
    invariant every i in 0..bounds[k] {
      obeys_limits(steps[i], train, line) and steps[i].metres > 0
    }

    invariant every i in 1..bounds[k] { steps[i - 1].to_m() == steps[i].from_m }
    invariant if k > 0 {
      bounds[k] > 0
        and steps[0].from_m == leg.from_m
        and steps[bounds[k] - 1].to_m() == spans[k - 1].to_m
    }

    lay_out_span(edit part, spans[k], train, slopes, extra_drag)
  })

  steps
}

fn steps_in(span: Span) -> Int { span.to_m.ceil_div(max_step_m) - span.from_m / max_step_m }

fn lay_out_span(
  edit steps: [Step],
  span: Span,
  train: Train,
  slopes: Profile,
  extra_drag: Profile,
) {
  proved require span.from_m < span.to_m and steps.size == steps_in(span)
  claim covers(steps, span.from_m, span.to_m)
  claim every step in steps {
    span.from_m <= step.from_m and step.to_m() <= span.to_m and step.limit_kmh == span.limit_kmh
  }

  (start_m, length_m) = (F64(span.from_m), F64(train.length_m))
  var slope = Window(slopes, start_m - length_m, start_m)
  var tunnel = Window(extra_drag, start_m - length_m, start_m)
  joules = joules_per_squared(train)
  var from_m: Int = span.from_m
  for i, edit step in steps {
    invariant from_m
      == if i == 0 {
        span.from_m
      } else {
        min((span.from_m / max_step_m + i) * max_step_m, span.to_m)
      }

    invariant if i > 0 { covers(steps[..i], span.from_m, from_m) }

    metres = min(max_step_m - from_m % max_step_m, span.to_m - from_m)
    per_newton = F64(metres) / joules
    nose_m = middle_m(from_m, metres)
    slope_n = train.mass_t * gravity * slope.mean(nose_m - length_m, nose_m)
    air_drag = train.drag.n_per_kmh_squared * (1.0 + tunnel.mean(nose_m - length_m, nose_m))
    step = Step {
      from_m: u32(from_m),
      metres: u8(metres),
      limit_kmh: u16(span.limit_kmh),
      constant_loss: F32((train.drag.constant_n + slope_n) * per_newton),
      loss_per_squared: F32(air_drag * per_newton),
      ceiling: 0.0,
    }

    from_m += metres
  }
}

// Returns the gradient in per mille, and the share by which tunnels raise the air drag.
fn profiles(line: Line) -> (Profile, Profile) {
  slopes = line.gradients.map(gradient => {
    Stretch { from_m: F64(gradient.from_m), to_m: F64(gradient.to_m), value: gradient.per_mille }
  })

  extra_drag = line.tunnels.map(tunnel => {
    Stretch { from_m: F64(tunnel.from_m), to_m: F64(tunnel.to_m), value: tunnel.drag_factor - 1.0 }
  })

  (Profile(slopes), Profile(extra_drag))
}
