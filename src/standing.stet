// The forces on a train at rest, in newtons. A step has the gradient of its middle, so it can't say
// what a train does that's standing at one of its ends.
import ./line { Gradient, Line, Position }
import ./train { Train, gravity }

// Forces that are this close differ only by rounding.
const tie_n = 1e-6

pub fn exceeds(force_n: F64, other_n: F64) -> Bool {
  claim if result { force_n > other_n }

  force_n - other_n > tie_n
}

// At rest, the motors' power is no limit.
pub fn pull_n(train: Train, motors_out: Size) -> F64 {
  1000.0 * train.pulling_force_kn * F64(train.motors - motors_out) / F64(train.motors)
}

// The constant drag plus the gradient, so it's negative where a descent would roll the train away.
pub fn resistance_n(train: Train, line: Line, nose_m: Position) -> F64 {
  tail_m = nose_m - train.length_m
  var rise_mm = 0.0
  for gradient in line.gradients {
    if gradient.to_m <= tail_m or nose_m <= gradient.from_m { continue }
    rise_mm += gradient.per_mille * F64(min(gradient.to_m, nose_m) - max(gradient.from_m, tail_m))
  }

  train.drag.constant_n + train.mass_t * gravity * rise_mm / F64(train.length_m)
}

// The brakes keep the train from rolling on. A climb is no trouble, however steep.
pub fn is_held(train: Train, line: Line, nose_m: Position) -> Bool {
  claim if result {
    1000.0 * train.brake_force_kn > -resistance_n(train, line, nose_m)
  }

  exceeds(1000.0 * train.brake_force_kn, -resistance_n(train, line, nose_m))
}
