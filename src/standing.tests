import ./fixtures { hill, ideal_train }

// The ideal train is 200 m long, and 50 per mille under all of it is worth 196,133 N.
test "only the part of a gradient that's under the train counts" {
  (nose_m, share) =
    each((1000, 0.0), (1050, 0.25), (1200, 1.0), (2000, 1.0), (2199, 0.005), (2200, 0.0))
  found = resistance_n(ideal_train(), hill(3000, 1000, 2000, 50.0), nose_m)
  expect (found - share * 196_133.0).abs() < 1e-9
}

test "a pull that just equals the resistance isn't more, however the floats round" {
  per_mille = each(1..=200)
  train = Train { ..ideal_train(), pulling_force_kn: F64(392_266 * per_mille) / 100_000.0 }
  resistance = resistance_n(train, hill(3000, 0, 3000, F64(per_mille)), 1000)
  expect not exceeds(pull_n(train, 0), resistance) and exceeds(pull_n(train, 0) + 0.001, resistance)
}

test "the brakes and the constant drag together have to be more than a descent's push" {
  (constant_n, per_mille, holds) =
    each((133.0, -50.0, false), (134.0, -50.0, true), (0.0, 200.0, true))
  var train = Train { ..ideal_train(), brake_force_kn: 196.0 }
  train.drag.constant_n = constant_n
  expect is_held(train, hill(3000, 0, 3000, per_mille), 1000) == holds
}
