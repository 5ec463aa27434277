// A quantity that varies along the line, such as the gradient, and its mean under a train.

pub data Stretch { from_m: F64, to_m: F64, value: F64 }

// The value is 0 outside the stretches. `totals[i]` is its integral up to stretch i.
pub type Profile { stretches: List<Stretch>, totals: List<F64> }

// The stretches may be in any order, but mustn't overlap.
pub fn Profile.new(take stretches: List<Stretch>) -> Profile {
  stretches.sort_by(stretch => stretch.from_m)
  var totals = List<F64>(), total = 0.0
  for stretch in stretches {
    totals.push(total)
    total += stretch.value * (stretch.to_m - stretch.from_m)
  }

  Profile { stretches, totals }
}

fn Profile.integral_to(self, at_m: F64) -> F64 {
  begun = @stretches.partition_point(stretch => stretch.from_m < at_m)
  if begun == 0 { return 0.0 }
  last = @stretches[begun - 1]
  @totals[begun - 1] + last.value * (min(at_m, last.to_m) - last.from_m)
}

pub fn Profile.mean(self, from_m: F64, to_m: F64) -> F64 {
  require from_m < to_m

  (@integral_to(to_m) - @integral_to(from_m)) / (to_m - from_m)
}

test "a mean weighs each stretch by the length that's in it" {
  hills = Profile([
    Stretch { from_m: 300.0, to_m: 400.0, value: -10.0 },
    Stretch { from_m: 0.0, to_m: 200.0, value: 20.0 },
  ])

  expect hills.mean(-100.0, 0.0) == 0.0
  expect hills.mean(-50.0, 50.0) == 10.0
  expect hills.mean(50.0, 150.0) == 20.0
  expect hills.mean(150.0, 350.0) == 2.5
  expect hills.mean(400.0, 900.0) == 0.0
  expect Profile([]).mean(0.0, 1.0) == 0.0
}
