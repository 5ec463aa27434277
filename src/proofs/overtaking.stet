// Follows the rounding through a step's loss. `lead` is how much more squared speed one train has.
part of overtaking

// These are a loss's three terms, and their sizes come to no more than about `size`.
spec fn are_terms(constant: F32, air: F32, linear: F32, size: F32) -> Bool {
  constant.abs() <= 1e5
    and 0.0 <= air <= 1e6
    and 0.0 <= linear <= 1e3
    and 0.1 <= size <= 2e6
    and F64(constant.abs()) + F64(air) + F64(linear) <= 1.001 * F64(size)
}

proof fn terms_are_small(step: Step, rates: Rates, most: Harshest, squared: F32) {
  require most.covers(step, rates) and most.loss_per_squared + most.loss_per_kmh <= 0.9
  require stall_squared <= squared <= most.squared

  (air, linear) = (step.loss_per_squared * squared, rates.loss_per_kmh * squared.sqrt())
  claim are_terms(step.constant_loss, air, linear, most.loss() + 0.1)

  prove most.loss_per_squared <= 0.9 and most.loss_per_kmh <= 0.9
  prove 0.0 <= air <= most.loss_per_squared * most.squared
  prove F64(squared.sqrt()) <= F64(most.squared.sqrt()) * 1.00000025
  prove 0.0 <= linear <= most.loss_per_kmh * squared.sqrt()
  prove F64(most.loss_per_kmh * squared.sqrt())
    <= F64(most.loss_per_kmh * most.squared.sqrt()) * 1.0001 + 1e-20
}

proof fn air_drag_grows_slowly(rate: F32, slow: F32, fast: F32) {
  require 0.25 <= slow <= fast <= 1e6 and 0.0 <= rate <= 1.0
  claim F64(rate * fast) - F64(rate * slow)
    <= F64(rate) * (F64(fast) - F64(slow)) + 1.3e-7 * F64(rate * fast) + 1e-20
}

proof fn root_grows_slowly(slow: F32, fast: F32) {
  require 0.25 <= slow <= fast <= 1e6
  claim F64(fast.sqrt()) - F64(slow.sqrt())
    <= 1.02 * (F64(fast) - F64(slow)) + 3e-7 * F64(fast.sqrt())

  (low, high) = (F64(slow).sqrt(), F64(fast).sqrt())
  prove (F64(fast.sqrt()) - high).abs() <= high * 1.21e-7
  wide_root_grows_slowly(F64(slow), F64(fast), low, high)
}

proof fn wide_root_grows_slowly(slow: F64, fast: F64, low: F64, high: F64) {
  require 0.25 <= slow <= fast <= 1e6 and 0.499 <= low <= 1001.0 and 0.499 <= high <= 1001.0
  require (low * low - slow).abs() <= 1e-9 and (high * high - fast).abs() <= 1e-9
  claim high - low <= 1.01 * (fast - slow) + 1e-8

  if low <= high {
    prove high - low <= 1.005 * ((high - low) * (high + low)) + 1e-10
  }
}

proof fn linear_drag_grows_slowly(rate: F32, low: F32, high: F32, lead: F64) {
  require 0.4 <= low <= 1001.0
    and 0.4 <= high <= 1001.0
    and 0.0 <= rate <= 1.0
    and 0.0 <= lead <= 1e6
  require F64(high) - F64(low) <= 1.02 * lead + 3e-7 * F64(high)
  claim F64(rate * high) - F64(rate * low)
    <= 1.03 * (F64(rate) * lead) + 4.4e-7 * F64(rate * high) + 1e-20
}

proof fn rates_add_up(air: F32, linear: F32, drag: F32, lead: F64) {
  require 0.0 <= air <= 1.0
    and 0.0 <= linear <= 1.0
    and air + linear <= drag <= 0.9
    and 0.0 <= lead <= 1e6
  claim F64(air) * lead + 1.03 * (F64(linear) * lead) <= 1.035 * (F64(drag) * lead) + 1e-20
}

proof fn share_is_small(drag: F32, lead: F64) {
  require 0.0 <= drag <= 0.9 and 0.0 <= lead <= 1e6
  claim 1.05 * (F64(drag) * lead) <= 0.946 * lead + 1e-20
}

proof fn terms_grow(air: F32, linear: F32, slow: F32, fast: F32) {
  require 0.0 <= air <= 1.0 and 0.0 <= linear <= 1.0 and 0.25 <= slow <= fast <= 1e6
  claim air * slow <= air * fast
  claim F64(linear * slow.sqrt()) <= F64(linear * fast.sqrt()) * 1.0000004 + 1e-20
}

proof fn loss_hardly_falls(
  constant: F32,
  air: F32,
  linear: F32,
  more_air: F32,
  more_linear: F32,
  size: F32,
) {
  require are_terms(constant, air, linear, size)
    and are_terms(constant, more_air, more_linear, size)
  require air <= more_air and F64(linear) <= F64(more_linear) * 1.0000004 + 1e-20
  claim F64(constant + air + linear) - F64(constant + more_air + more_linear) <= 7e-7 * F64(size)
}

proof fn loss_grows_slowly(
  constant: F32,
  air: F32,
  linear: F32,
  more_air: F32,
  more_linear: F32,
  size: F32,
  lead: F64,
) {
  require are_terms(constant, air, linear, size)
    and are_terms(constant, more_air, more_linear, size)
  require 0.0 <= lead <= 1e6
  require (F64(more_air) - F64(air)) + (F64(more_linear) - F64(linear))
    <= 1.04 * lead + 4.5e-7 * F64(size)

  (less, more) = (constant + air + linear, constant + more_air + more_linear)
  claim F64(more) - F64(less) <= 1.05 * lead + 7.2e-7 * F64(size)
  claim F64(less).abs() <= 1.01 * F64(size) and F64(more).abs() <= 1.01 * F64(size)
}

proof fn allowance_is_enough(slow: F32, fast: F32, less: F32, more: F32, size: F32) {
  require 0.25 <= slow <= fast <= 1e6
    and 0.1 <= size <= 2e6
    and less.abs() <= 1e9
    and more.abs() <= 1e9
  require F64(less).abs() <= 1.01 * F64(size) and F64(more).abs() <= 1.01 * F64(size)
  require F64(more) - F64(less) <= 0.95 * (F64(fast) - F64(slow)) + 7.3e-7 * F64(size)

  allowance = 8.0 * F32.epsilon() * size
  claim slow - less <= fast - (more - allowance) and slow - (less + allowance) <= fast - more

  allowance_survives_rounding(more, allowance, size)
  allowance_survives_rounding(less, allowance, size)
}

proof fn allowance_survives_rounding(loss: F32, allowance: F32, size: F32) {
  require 0.1 <= size <= 2e6 and loss.abs() <= 1e9 and 0.0 <= allowance <= 10.0
  require F64(loss).abs() <= 1.01 * F64(size)
  require 9.5e-7 * F64(size) <= F64(allowance) <= 1e-6 * F64(size)
  claim F64(loss - allowance) <= F64(loss) - 8.8e-7 * F64(size) by { cases loss - allowance >= 0.0 }
  claim F64(loss + allowance) >= F64(loss) + 8.8e-7 * F64(size) by { cases loss + allowance >= 0.0 }
}
