// The braking curve: how fast a train may be at the end of each step, for the brakes that it has.
part proofs/braking

import ./step { Rates, RatesByLength, Step, is_within, loss_is_bounded, square, stall_squared }

// Even a train that entered this step as slowly as it could would overrun a limit or the platform.
pub data Shortfall { step: Step }

// A squared speed at the end of step i is within the limits of the steps on both sides, or is a
// standstill if that's the platform.
pub spec fn is_safe(steps: [Step], i: Int, squared: F32) -> Bool {
  if not (0 <= i < steps.size and is_within(squared, steps[i])) { return false }
  if i + 1 < steps.size { is_within(squared, steps[i + 1]) } else { squared == 0.0 }
}

// A train may enter step i faster than a stall, but no faster than its brakes can deal with.
pub spec fn is_brakeable(steps: [Step], i: Int, rates_by_length: RatesByLength) -> Bool {
  require 0 <= i < steps.size

  entry: F32 = if i == 0 { stall_squared } else { steps[i - 1].ceiling }
  stall_squared <= entry <= brakeable_entry(steps[i], rates_by_length[steps[i].metres])
}

// A train may enter the first step this fast, as far as its limit and the brakes go.
pub spec fn can_start(squared: F32, first: Step, rates: Rates) -> Bool {
  is_within(squared, first) and squared <= brakeable_entry(first, rates)
}

// Full brakes bring a train from this squared speed down to the step's ceiling. Rounding may leave
// them short by a millionth of that speed and of the step's constant loss.
pub spec fn has_brakes_for(step: Step, rates: Rates, squared: F32) -> Bool {
  needed = F64(squared - step.loss(rates, squared)) - F64(step.ceiling)
  needed <= F64(rates.brake_loss) + 1e-6 * (F64(squared) + F64(step.constant_loss).abs())
}

spec fn is_same_span(a: Step, b: Step) -> Bool {
  a.from_m == b.from_m and a.metres == b.metres and a.limit_kmh == b.limit_kmh
}

// Draws the braking curve, backward from a standstill at the platform.
pub fn set_ceilings(edit steps: [Step], rates_by_length: RatesByLength) {
  claim if succeeds {
    every i in 0..steps.size {
      is_safe(steps, i, steps[i].ceiling) and is_brakeable(steps, i, rates_by_length)
    }
  }

  claim every i in 0..steps.size { is_same_span(steps[i], (old steps)[i]) }

  var at_end: F32 = 0.0, at_start: F32 = 0.0
  for i in reverse 0..steps.size {
    invariant if i < steps.size { is_within(at_end, steps[i]) } else { at_end == 0.0 }
    invariant every done in i..steps.size { is_safe(steps, done, steps[done].ceiling) }
    invariant every done in i + 1..steps.size { is_brakeable(steps, done, rates_by_length) }
    invariant if i < steps.size {
      stall_squared <= at_end <= at_start
        and at_start == brakeable_entry(steps[i], rates_by_length[steps[i].metres])
    }

    limit = square(steps[i].limit_kmh)
    steps[i].ceiling = if at_end < limit { at_end } else { limit }
    if i + 1 == steps.size or not steps[i].is_like(steps[i + 1]) {
      at_start = brakeable_entry(steps[i], rates_by_length[steps[i].metres])
    } else {
      proof like_steps_brake_alike(steps[i], steps[i + 1], rates_by_length[steps[i].metres])
    }

    if not (at_start >= stall_squared) { fail Shortfall { step: steps[i] } }
    at_end = if at_start < limit { at_start } else { limit }
  }
}

// Returns the highest squared speed at a step's start that full brakes bring down to its ceiling.
pub fn brakeable_entry(step: Step, rates: Rates) -> F32 {
  // Drag helps the brakes, so count on no more of it than there is at the lowest possible answer.
  braked = step.ceiling + rates.brake_loss
  braked + step.loss(rates, max(braked + step.constant_loss, 0.0))
}
