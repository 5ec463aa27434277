// Why the braking curve asks no more of the brakes than they have.
part of braking

proof fn like_steps_brake_alike(a: Step, b: Step, rates: Rates) {
  require a.is_like(b)
  claim brakeable_entry(a, rates) == brakeable_entry(b, rates)
}

pub proof fn brakeable_entry_is_right(step: Step, rates: Rates, squared: F32) {
  require squared == 0.0 or stall_squared <= squared <= 1e6
  require squared <= brakeable_entry(step, rates) and stall_squared <= brakeable_entry(step, rates)
  claim has_brakes_for(step, rates, squared)

  braked = step.ceiling + rates.brake_loss
  lowest = max(braked + step.constant_loss, 0.0)
  (constant, loss) = (step.constant_loss, step.loss(rates, squared))
  loss_is_bounded(step, rates, squared)
  prove lowest == braked + constant
  if loss > squared {
    prove squared - loss <= 0.0
  } else if squared == 0.0 {
    prove squared - loss <= braked and squared - loss <= -constant
  } else if squared <= lowest {
    braking_is_bounded(step.ceiling, rates.brake_loss, constant, squared, loss, constant)
  } else {
    loss_is_bounded(step, rates, lowest)
    loss_grows(step, rates, lowest, squared)
    braking_is_bounded(
      step.ceiling,
      rates.brake_loss,
      constant,
      squared,
      loss,
      step.loss(rates, lowest),
    )
  }
}

// A slower train loses no more, apart from rounding.
proof fn loss_grows(step: Step, rates: Rates, slow: F32, fast: F32) {
  require 0.0 <= slow <= fast and stall_squared <= fast <= 1e6 and step.loss(rates, fast) <= fast
  claim F64(step.loss(rates, slow))
    <= F64(step.loss(rates, fast)) + 7e-7 * (F64(fast) + F64(step.constant_loss).abs())

  prove step.loss_per_squared * slow <= step.loss_per_squared * fast
  prove F64(slow.sqrt()) <= F64(fast.sqrt()) * 1.00000025
  prove F64(rates.loss_per_kmh * slow.sqrt())
    <= F64(rates.loss_per_kmh * fast.sqrt()) * 1.0000004 + 1e-20

  sum_grows(
    step.constant_loss,
    step.loss_per_squared * slow,
    step.loss_per_squared * fast,
    rates.loss_per_kmh * slow.sqrt(),
    rates.loss_per_kmh * fast.sqrt(),
    fast,
  )
}

proof fn sum_grows(
  constant: F32,
  air: F32,
  more_air: F32,
  linear: F32,
  more_linear: F32,
  squared: F32,
) {
  require constant.abs() <= 1e5 and 0.0 <= air <= more_air <= 2e8 and 0.25 <= squared <= 1e6
  require 0.0 <= more_linear <= 1e6
    and 0.0 <= linear <= 1e6
    and F64(linear) <= F64(more_linear) * 1.0000004 + 1e-20
  require constant + more_air + more_linear <= squared
  claim F64(constant + air + linear)
    <= F64(constant + more_air + more_linear) + 7e-7 * (F64(squared) + F64(constant).abs())

  (less, more) = (constant + air, constant + more_air)
  cases linear <= more_linear, more + more_linear >= 0.0, more + linear >= 0.0
}

// `counted` is the loss that the braking curve counted on.
proof fn braking_is_bounded(
  ceiling: F32,
  brakes: F32,
  constant: F32,
  squared: F32,
  loss: F32,
  counted: F32,
) {
  require 0.0 <= ceiling <= 1e6 and 0.0 <= brakes <= 1e6 and constant.abs() <= 1e5
  require constant <= loss <= squared and constant <= counted <= 2e8
  require 0.25 <= squared <= 1e6 and squared <= ceiling + brakes + counted
  require F64(counted) <= F64(loss) + 7e-7 * (F64(squared) + F64(constant).abs())
  claim F64(squared - loss) - F64(ceiling)
    <= F64(brakes) + 1e-6 * (F64(squared) + F64(constant).abs())
}
