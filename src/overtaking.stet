// Why a coasting train never overtakes a faster one, given an allowance for rounding. The bounds
// that pass plans over rest on this.
part proofs/overtaking

import ./step { Harshest, Rates, Step, loss_is_bounded, stall_squared }

// Returns a loss that's more than twice what rounding can do to any step's, or none if drag is so
// fierce that even without rounding, a slower train might end a step faster.
pub fn rounding_allowance(most: Harshest) -> F32? {
  claim if result is some(allowance) { is_allowance(allowance, most) }

  if most.loss_per_squared + most.loss_per_kmh > 0.9 { return none }
  8.0 * F32.epsilon() * (most.loss() + 0.1)
}

pub spec fn is_allowance(allowance: F32, most: Harshest) -> Bool {
  opaque
  most.loss_per_squared + most.loss_per_kmh <= 0.9
    and identical(allowance, 8.0 * F32.epsilon() * (most.loss() + 0.1))
}

// The slower train ends the step no faster, if the other's loss is less by the allowance or its own
// is more.
pub proof fn never_happens(
  step: Step,
  rates: Rates,
  most: Harshest,
  allowance: F32,
  slow: F32,
  fast: F32,
) {
  require most.covers(step, rates) and is_allowance(allowance, most)
  require stall_squared <= slow <= fast <= most.squared
  claim 0.0 <= allowance <= 10.0
  claim slow - step.loss(rates, slow) <= fast - (step.loss(rates, fast) - allowance)
  claim slow - (step.loss(rates, slow) + allowance) <= fast - step.loss(rates, fast)

  (drag, size) = (most.loss_per_squared + most.loss_per_kmh, most.loss() + 0.1)
  unfold is_allowance(allowance, most)
  size_is_bounded(most)
  loss_is_bounded(step, rates, slow)
  loss_is_bounded(step, rates, fast)
  losses_are_close(step, rates, most, slow, fast)
  share_is_small(drag, F64(fast) - F64(slow))
  allowance_is_enough(slow, fast, step.loss(rates, slow), step.loss(rates, fast), size)
}

// A faster train loses more, but only by a share of its lead. `size` bounds any loss.
pub proof fn losses_are_close(step: Step, rates: Rates, most: Harshest, slow: F32, fast: F32) {
  (drag, size) = (most.loss_per_squared + most.loss_per_kmh, F64(most.loss() + 0.1))

  require most.covers(step, rates) and drag <= 0.9 and stall_squared <= slow <= fast <= most.squared

  (less, more) = (F64(step.loss(rates, slow)), F64(step.loss(rates, fast)))
  claim more - less <= 1.05 * (F64(drag) * (F64(fast) - F64(slow))) + 7.2e-7 * size
  claim less - more <= 7e-7 * size
  claim less.abs() <= 1.01 * size and more.abs() <= 1.01 * size

  (air, linear, lead) = (step.loss_per_squared, rates.loss_per_kmh, F64(fast) - F64(slow))
  prove air + linear <= drag
  terms_are_small(step, rates, most, slow)
  terms_are_small(step, rates, most, fast)
  air_drag_grows_slowly(air, slow, fast)
  root_grows_slowly(slow, fast)
  linear_drag_grows_slowly(linear, slow.sqrt(), fast.sqrt(), lead)
  rates_add_up(air, linear, drag, lead)
  loss_grows_slowly(
    step.constant_loss,
    air * slow,
    linear * slow.sqrt(),
    air * fast,
    linear * fast.sqrt(),
    most.loss() + 0.1,
    F64(drag) * lead,
  )
  terms_grow(air, linear, slow, fast)
  loss_hardly_falls(
    step.constant_loss,
    air * slow,
    linear * slow.sqrt(),
    air * fast,
    linear * fast.sqrt(),
    most.loss() + 0.1,
  )
}

pub proof fn size_is_bounded(most: Harshest) {
  require most.loss_per_squared + most.loss_per_kmh <= 0.9
  claim 0.1 <= most.loss() + 0.1 <= 2e6 and most.constant_loss <= most.loss() + 0.1

  prove most.loss_per_squared <= 0.9 and most.loss_per_kmh <= 0.9
}
