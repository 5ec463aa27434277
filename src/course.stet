// All that one train meets on one line and that no driving plan can change: what each step takes
// from the train, what its motors can add, and the braking curve.
//
// The simulation's state is the square of the speed in km/h, which stands for kinetic energy. A
// force adds or takes a fixed amount of it in a step, and a limit's square is exact in an F32.
import ./line { Line, Position }
import ./profile { Profile, Stretch }
import ./track { Span }
import ./train { Kmh, Train }

const gravity = 9.80665
const kmh_per_metre_per_second = 3.6

// A train that can't keep up 0.5 km/h has stalled.
pub const stall_squared: F32 = 0.25

// Each loss and gain is a change in the squared speed over the whole step.
pub data Step {
  span: Span,
  constant_loss: F32,  // to rolling and the gradient, so it's negative on a steep descent
  loss_per_kmh: F32,
  loss_per_squared: F32,  // to the air
  force_gain: F32,        // at full pulling force
  power_gain: F32,        // at full power, when it's divided by the speed
  brake_loss: F32,
  pace: F32,  // the step's seconds, when it's divided by the sum of the speeds at its ends
  // The highest squared speed at the step's end from which the brakes can meet every limit ahead,
  // and stop at the platform.
  ceiling: F32,
}

pub fn Step.loss(self, squared: F32) -> F32 {
  @constant_loss + @loss_per_squared * squared + @loss_per_kmh * squared.sqrt()
}

// Even from a standstill here, a descent carries the train past a limit or the platform.
pub data Runaway { at_m: Position }

pub type Course {
  pub readonly steps: List<Step>,
  pub readonly joules_per_squared: F64,  // drawn from the wire to add 1 to the squared speed
  pub readonly refund: F32,  // the share of that which returns when the brakes take it away
  pub readonly auxiliary_watts: F64,
}
  claim every i in 0..@steps.size { is_safe(@steps, i, @steps[i].ceiling) }

spec fn is_within(squared: F32, span: Span) -> Bool {
  squared <= F32(span.limit_kmh * span.limit_kmh)
}

// A squared speed at the end of step i is within the limits of the steps on both sides, or is a
// standstill if that's the platform.
pub spec fn is_safe(steps: [Step], i: Int, squared: F32) -> Bool {
  if not (0 <= i < steps.size and is_within(squared, steps[i].span)) { return false }
  if i + 1 < steps.size { is_within(squared, steps[i + 1].span) } else { squared == 0.0 }
}

fn square(kmh: Kmh) -> F32 { F32(kmh * kmh) }

pub fn Course.new(train: Train, line: Line, motors_out: Size = 0) -> Course {
  require motors_out <= train.motors

  claim if succeeds {
    every step in result.steps { track.obeys_limits(step.span, train, line) }
  }

  inertia_kg = 1000.0 * train.mass_t * (1.0 + train.rotating_mass_percent / 100.0)
  joules_per_squared = inertia_kg / 2.0 / kmh_per_metre_per_second.powi(2)
  motor_share = F64(train.motors - motors_out) / F64(train.motors)
  (slopes, extra_drag) = profiles(line)
  var steps = track.spans(train, line).map(span => {
    metres = F64(span.to_m - span.from_m)
    per_newton = metres / joules_per_squared
    nose_m = F64(span.from_m) + metres / 2.0
    tail_m = nose_m - F64(train.length_m)
    slope_n = train.mass_t * gravity * slopes.mean(tail_m, nose_m)
    air_drag = train.drag.n_per_kmh_squared * (1.0 + extra_drag.mean(tail_m, nose_m))
    pull_per_kilonewton = 1000.0 * motor_share * per_newton
    Step {
      span,
      constant_loss: F32((train.drag.constant_n + slope_n) * per_newton),
      loss_per_kmh: F32(train.drag.n_per_kmh * per_newton),
      loss_per_squared: F32(air_drag * per_newton),
      force_gain: F32(train.pulling_force_kn * pull_per_kilonewton),
      power_gain: F32(train.power_kw * kmh_per_metre_per_second * pull_per_kilonewton),
      brake_loss: F32(1000.0 * train.brake_force_kn * per_newton),
      pace: F32(2.0 * metres * kmh_per_metre_per_second),
      ceiling: 0.0,
    }
  })

  set_ceilings(edit steps)
  efficiency = train.efficiency_percent / 100.0
  Course {
    steps,
    joules_per_squared: joules_per_squared / efficiency,
    refund: F32(efficiency * train.regeneration_percent / 100.0),
    auxiliary_watts: 1000.0 * train.auxiliary_kw,
  }
}

pub fn Course.length_m(self) -> Position { @steps[@steps.size - 1].span.to_m }

// Returns the gradient in per mille, and the share by which tunnels raise the air drag.
fn profiles(line: Line) -> (Profile, Profile) {
  slopes = line.gradients.map(gradient => {
    Stretch { from_m: F64(gradient.from_m), to_m: F64(gradient.to_m), value: gradient.per_mille }
  })

  extra_drag = line.tunnels.map(tunnel => {
    Stretch { from_m: F64(tunnel.from_m), to_m: F64(tunnel.to_m), value: tunnel.drag_factor - 1.0 }
  })

  (Profile(slopes), Profile(extra_drag))
}

// Draws the braking curve, backward from a standstill at the platform.
fn set_ceilings(edit steps: [Step]) {
  claim if succeeds {
    every i in 0..steps.size { is_safe(steps, i, steps[i].ceiling) }
  }

  claim every i in 0..steps.size { steps[i].span == (old steps)[i].span }

  var at_end: F32 = 0.0
  for i in reverse 0..steps.size {
    invariant if i < steps.size { is_within(at_end, steps[i].span) } else { at_end == 0.0 }
    invariant every done in i..steps.size { is_safe(steps, done, steps[done].ceiling) }

    limit = square(steps[i].span.limit_kmh)
    steps[i].ceiling = if at_end < limit { at_end } else { limit }
    at_start = brakeable_entry(steps[i])
    if not (at_start >= stall_squared) { fail Runaway { at_m: steps[i].span.from_m } }
    at_end = if at_start < limit { at_start } else { limit }
  }
}

// Returns the highest squared speed at a step's start that full brakes bring down to its ceiling.
fn brakeable_entry(step: Step) -> F32 {
  // Drag helps the brakes, so count on no more of it than there is at the lowest possible answer.
  braked = step.ceiling + step.brake_loss
  braked + step.loss(max(braked + step.constant_loss, 0.0))
}
