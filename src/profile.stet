// A quantity that varies along the line, such as the gradient, and its mean under a train.

pub data Stretch { from_m: F64, to_m: F64, value: F64 }

// The value is 0 outside the stretches. `totals[i]` is its integral up to stretch i.
pub type Profile { stretches: List<Stretch>, totals: List<F64> }

// The stretches may be in any order, but mustn't overlap.
pub fn Profile.new(take stretches: List<Stretch>) -> Profile {
  stretches.sort_by(stretch => stretch.from_m)
  var totals = List<F64>(), total = 0.0
  for stretch in stretches {
    totals.push(total)
    total += stretch.value * (stretch.to_m - stretch.from_m)
  }

  Profile { stretches, totals }
}

// Reads the integral at places that never go back, so only the first needs a search.
type Cursor { profile: read Profile, begun: Size }

fn Cursor.new(profile: Profile, at_m: F64) -> Cursor {
  Cursor { profile, begun: profile.stretches.partition_point(stretch => stretch.from_m < at_m) }
}

inline fn Cursor.integral_to(edit self, at_m: F64) -> F64 {
  stretches = @profile.stretches
  while @begun < stretches.size and stretches[@begun].from_m < at_m { @begun += 1 }
  if @begun == 0 { return 0.0 }
  last = stretches[@begun - 1]
  end_m = if at_m < last.to_m { at_m } else { last.to_m }
  @profile.totals[@begun - 1] + last.value * (end_m - last.from_m)
}

// The part of a profile that's under a train, which only moves forward.
pub type Window { tail: Cursor, nose: Cursor }

pub fn Window.new(profile: Profile, tail_m: F64, nose_m: F64) -> Window {
  Window { tail: Cursor(profile, tail_m), nose: Cursor(profile, nose_m) }
}

pub inline fn Window.mean(edit self, tail_m: F64, nose_m: F64) -> F64 {
  (@nose.integral_to(nose_m) - @tail.integral_to(tail_m)) / (nose_m - tail_m)
}

test "a mean weighs each stretch by the length that's in it" {
  hills = Profile([
    Stretch { from_m: 300.0, to_m: 400.0, value: -10.0 },
    Stretch { from_m: 0.0, to_m: 200.0, value: 20.0 },
  ])

  var window = Window(hills, -100.0, 0.0)
  expect window.mean(-100.0, 0.0) == 0.0
  expect window.mean(-50.0, 50.0) == 10.0
  expect window.mean(50.0, 150.0) == 20.0
  expect window.mean(150.0, 350.0) == 2.5
  expect window.mean(400.0, 900.0) == 0.0

  level = Profile([])
  var on_the_level = Window(level, 0.0, 1.0)
  expect on_the_level.mean(0.0, 1.0) == 0.0
}
