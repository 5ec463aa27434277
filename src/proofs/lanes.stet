// Why each lane does just what motion.stet says, to the bit.
part of lanes

spec fn are_roots(speed: Row, squared: Row) -> Bool {
  opaque
  every k in 0..width { identical(speed[k], squared[k].sqrt()) }
}

spec fn are_sums(sums: Sums, before: Sums, added: Row) -> Bool {
  opaque
  every k in 0..width { identical(sums[k], before[k] + F64(added[k])) }
}

spec fn are_lesser(least: Row, a: Row, b: Row) -> Bool {
  opaque
  every k in 0..width { identical(least[k], lesser(a[k], b[k])) }
}

spec fn are_coasted(coasted: Row, step: Step, rates: Rates, squared: Row) -> Bool {
  opaque
  every k in 0..width {
    identical(coasted[k], squared[k] - step.loss(rates, squared[k]))
  }
}

spec fn are_pushed(coasted: Row, step: Step, rates: Rates, squared: Row, pushes: Row) -> Bool {
  opaque
  every k in 0..width {
    identical(coasted[k], squared[k] - (step.loss(rates, squared[k]) - pushes[k]))
  }
}

spec fn are_ended(
  step: Step,
  rates: Rates,
  refund: F32,
  was: Row,
  coasted: Row,
  wanted: Row,
  squared: Row,
  increments: Increments,
) -> Bool {
  opaque
  every k in 0..width {
    gain = squared[k] - coasted[k]
    identical(squared[k], lesser(wanted[k], step.ceiling))
      and identical(increments.seconds[k], rates.pace / (was[k].sqrt() + squared[k].sqrt()))
      and identical(increments.drawn[k], if gain < 0.0 { gain * refund } else { gain })
  }
}

spec fn has_power_in_hand(rates: Rates, coasted: F32, speed: F32, cruise: F32) -> Bool {
  needed = cruise - coasted
  not (needed > 0.99 * rates.force_gain) and not (needed * speed > 0.99 * rates.power_gain)
}

// What `with_power` gives a lane, with or without its shortcut.
spec fn is_powered(wanted: F32, rates: Rates, coasted: F32, speed: F32, cruise: F32) -> Bool {
  pulled = lesser(coasted + motion.pull(rates, speed), cruise)
  identical(wanted, if coasted < pulled { pulled } else { coasted })
    or (has_power_in_hand(rates, coasted, speed, cruise)
      and identical(wanted, if coasted < cruise { cruise } else { coasted }))
}

proof fn shortcut_is_exact(wanted: F32, rates: Rates, coasted: F32, speed: F32, cruise: F32) {
  require is_powered(wanted, rates, coasted, speed, cruise)
  require coasted.abs() <= 1e9 and 0.009 <= cruise <= 1e6
  require identical(speed, 0.0) or 0.4 <= speed <= 1001.0
  claim wanted == motion.powered(rates, coasted, speed, cruise)

  prove 0.0 <= motion.pull(rates, speed) <= 1e8
  prove coasted + motion.pull(rates, speed) >= coasted

  if coasted < cruise and has_power_in_hand(rates, coasted, speed, cruise) {
    prove coasted + rates.force_gain >= cruise
    prove rates.force_gain > 0.0
    prove rates.power_gain >= 1e-9
    if speed > 0.0 { prove coasted + rates.power_gain / speed >= cruise }

    prove coasted + motion.pull(rates, speed) >= cruise
  }
}

spec fn are_wanted(wanted: Row, course: Course, step: Step, trains: Lanes) -> Bool {
  opaque
  every k in 0..width {
    if trains.slowest[k] >= stall_squared {
      wanted[k]
        == motion.unbraked(step, course.rates(step), trains.cruise_squared[k], trains.squared[k])
    }
  }
}

proof fn lane_is_possible(course: Course, at: Int, trains: Lanes, k: Int) {
  require trains.have_cruised(course, at) and 0 <= k < width
  claim 0 <= at <= course.steps.size
  claim 0.009 <= trains.least_cruise_squared <= trains.cruise_squared[k] <= 1e6
  claim identical(trains.train(k), motion.cruised(course, trains.cruise_squared[k], at))
  claim if trains.slowest[k] >= stall_squared { motion.is_possible(course, at, trains.squared[k]) }
}

proof fn power_is_right(
  course: Course,
  at: Int,
  trains: Lanes,
  speed: Row,
  coasted: Row,
  wanted: Row,
) {
  require trains.have_cruised(course, at) and 0 <= at < course.steps.size

  step = course.steps[at]
  rates = course.rates(step)

  require are_roots(speed, trains.squared) and are_coasted(coasted, step, rates, trains.squared)
  require every k in 0..width {
    is_powered(wanted[k], rates, coasted[k], speed[k], trains.cruise_squared[k])
  }

  claim are_wanted(wanted, course, step, trains)

  prove every k in 0..width {
    if trains.slowest[k] >= stall_squared {
      wanted[k] == motion.unbraked(step, rates, trains.cruise_squared[k], trains.squared[k])
    }
  } by {
    lane_is_possible(course, at, trains, k)
    loss_is_bounded(step, rates, trains.squared[k])
    prove identical(speed[k], trains.squared[k].sqrt())
    prove identical(coasted[k], trains.squared[k] - step.loss(rates, trains.squared[k]))
    prove coasted[k].abs() <= 1e9
    if trains.squared[k] == 0.0 {
      prove identical(speed[k], F32(0.0).sqrt())
    } else {
      prove 0.4 <= speed[k] <= 1001.0
    }

    shortcut_is_exact(wanted[k], rates, coasted[k], speed[k], trains.cruise_squared[k])
  }
}

// A lane that's still moving went from `was` to `squared` in this step, with these increments.
spec fn are_strides(
  course: Course,
  step: Step,
  cruise: Row,
  slowest: Row,
  was: Row,
  squared: Row,
  increments: Increments,
) -> Bool {
  opaque
  every k in 0..width {
    taken = Stride {
      squared: squared[k],
      seconds: increments.seconds[k],
      drawn: increments.drawn[k],
    }

    if slowest[k] >= stall_squared {
      identical(motion.stride(course, step, cruise[k], was[k]), some(taken))
    }
  }
}

spec fn is_step(
  course: Course,
  step: Step,
  before: Lanes,
  coasted: Row,
  wanted: Row,
  increments: Increments,
  after: Lanes,
) -> Bool {
  are_coasted(coasted, step, course.rates(step), before.squared)
    and is_end_of_step(course, step, before, coasted, wanted, increments, after)
}

spec fn is_end_of_step(
  course: Course,
  step: Step,
  before: Lanes,
  coasted: Row,
  wanted: Row,
  increments: Increments,
  after: Lanes,
) -> Bool {
  are_ended(
    step,
    course.rates(step),
    course.refund,
    before.squared,
    coasted,
    wanted,
    after.squared,
    increments,
  )
    and are_lesser(after.slowest, wanted, before.slowest)
    and are_sums(after.seconds, before.seconds, increments.seconds)
    and are_sums(after.drawn, before.drawn, increments.drawn)
}

// What the rows do in a step is, for any one lane, what the model does.
proof fn lane_takes_a_step(
  course: Course,
  step: Step,
  before: Lanes,
  coasted: Row,
  wanted: Row,
  increments: Increments,
  after: Lanes,
  k: Int,
  cruise: F32?,
) {
  require 0 <= k < width and is_step(course, step, before, coasted, wanted, increments, after)
  require if before.slowest[k] >= stall_squared {
    unbraked = motion.unbraked(step, course.rates(step), cruise, before.squared[k])
    wanted[k] == unbraked or identical(wanted[k], unbraked)
  }

  taken = Stride {
    squared: after.squared[k],
    seconds: increments.seconds[k],
    drawn: increments.drawn[k],
  }

  claim identical(after.train(k), motion.advanced(course, step, cruise, before.train(k)))
  claim if after.slowest[k] >= stall_squared {
    identical(motion.stride(course, step, cruise, before.squared[k]), some(taken))
  }
}

proof fn cruises_a_step(
  course: Course,
  at: Int,
  before: Lanes,
  coasted: Row,
  wanted: Row,
  increments: Increments,
  after: Lanes,
) {
  require before.have_cruised(course, at) and 0 <= at < course.steps.size

  (step, cruise) = (course.steps[at], before.cruise_squared)

  require are_wanted(wanted, course, step, before)
  require is_step(course, step, before, coasted, wanted, increments, after)
  require identical(after.cruise_squared, cruise)
  require identical(after.least_cruise_squared, before.least_cruise_squared)

  claim after.have_cruised(course, at + 1)
  claim are_strides(course, step, cruise, after.slowest, before.squared, after.squared, increments)

  prove every k in 0..width {
    taken = Stride {
      squared: after.squared[k],
      seconds: increments.seconds[k],
      drawn: increments.drawn[k],
    }

    after.lane_has_cruised(k, course, at + 1)
      and if after.slowest[k] >= stall_squared {
        identical(motion.stride(course, step, cruise[k], before.squared[k]), some(taken))
      }
  } by {
    lane_takes_a_step(course, step, before, coasted, wanted, increments, after, k, cruise[k])
  }
}

proof fn joins_flat_out(course: Course, strides: [Stride], at: Int, trains: Lanes) {
  require flat_out.is_run_of(course, strides) and 0 < at <= strides.size

  leader = strides[at - 1].squared

  require trains.have_cruised(course, at) and every k in 0..width { trains.squared[k] == leader }

  joined = Lanes { ..trains, squared: [leader; width] }
  claim joined.have_cruised(course, at)
}

proof fn follows_flat_out(
  course: Course,
  strides: [Stride],
  at: Int,
  before: Lanes,
  seconds: Sums,
  drawn: Sums,
) {
  require flat_out.is_run_of(course, strides) and 0 < at < strides.size
  require before.have_cruised(course, at)
    and identical(before.squared, [strides[at - 1].squared; width])
  require stall_squared <= before.least_cruise_squared
    and strides[at].squared <= before.least_cruise_squared
  require are_sums(seconds, before.seconds, [strides[at].seconds; width])
  require are_sums(drawn, before.drawn, [strides[at].drawn; width])

  after = Lanes { ..before, squared: [strides[at].squared; width], seconds, drawn }
  claim after.have_cruised(course, at + 1)

  prove every k in 0..width { after.lane_has_cruised(k, course, at + 1) } by {
    if before.slowest[k] >= stall_squared {
      flat_out.is_followed(course, strides, at, before.cruise_squared[k])
    }
  }
}

spec fn Lanes.are_steady(self, course: Course, step: Step, increments: Increments) -> Bool {
  are_strides(course, step, @cruise_squared, @slowest, @squared, @squared, increments)
}

proof fn becomes_steady(
  course: Course,
  at: Int,
  step: Step,
  was: Row,
  increments: Increments,
  trains: Lanes,
) {
  require trains.have_cruised(course, at) and at > 0
  require are_strides(
    course, step, trains.cruise_squared, trains.slowest, was, trains.squared, increments,
  )
  require every k in 0..width { trains.squared[k] == was[k] }
  claim if at < course.steps.size { trains.are_steady(course, step, increments) }

  prove every k in 0..width {
    if at < course.steps.size and trains.slowest[k] >= stall_squared {
      identical(trains.squared[k], was[k])
    }
  } by {
    lane_is_possible(course, at, trains, k)
  }
}

proof fn stays_steady(
  course: Course,
  taken: Int,
  at: Int,
  before: Lanes,
  increments: Increments,
  seconds: Sums,
  drawn: Sums,
) {
  require 0 <= taken < at < course.steps.size and course.steps[at].is_like(course.steps[taken])
  require before.have_cruised(course, at)
    and before.are_steady(course, course.steps[taken], increments)
  require are_sums(seconds, before.seconds, increments.seconds)
    and are_sums(drawn, before.drawn, increments.drawn)

  after = Lanes { ..before, seconds, drawn }
  claim after.have_cruised(course, at + 1)

  prove every k in 0..width { after.lane_has_cruised(k, course, at + 1) } by {
    lane_is_possible(course, at, before, k)
    if before.slowest[k] >= stall_squared {
      motion.like_steps_are_alike(
        course,
        course.steps[at],
        course.steps[taken],
        before.cruise_squared[k],
        before.squared[k],
      )
    }
  }
}

proof fn rolls_a_step(
  course: Course,
  start: Lanes,
  from: Int,
  at: Int,
  before: Lanes,
  coasted: Row,
  increments: Increments,
  after: Lanes,
) {
  require 0 <= from <= at < course.steps.size and before.have_rolled(start, course, from, at)

  step = course.steps[at]

  require is_step(course, step, before, coasted, coasted, increments, after)

  claim after.have_rolled(start, course, from, at + 1)
}

proof fn glides_a_step(
  course: Course,
  allowance: F32,
  start: Lanes,
  from: Int,
  at: Int,
  before: Lanes,
  coasted: Row,
  increments: Increments,
  after: Lanes,
) {
  require 0 <= from <= at < course.steps.size
    and before.have_glided(start, course, allowance, from, at)

  step = course.steps[at]
  rates = course.rates(step)

  require are_pushed(coasted, step, rates, before.squared, [allowance; width])
  require is_end_of_step(course, step, before, coasted, coasted, increments, after)

  claim after.have_glided(start, course, allowance, from, at + 1)
}

spec fn Lanes.have_moved(
  self,
  start: Lanes,
  course: Course,
  allowance: F32?,
  from: Int,
  to: Int,
) -> Bool {
  match allowance {
    some(push) => @have_glided(start, course, push, from, to)
    none => @have_rolled(start, course, from, to)
  }
}

proof fn stay_stalled(
  course: Course,
  allowance: F32?,
  start: Lanes,
  from: Int,
  at: Int,
  to: Int,
  trains: Lanes,
) {
  require from <= at <= to and trains.have_moved(start, course, allowance, from, at)
  require every k in 0..width { not (trains.slowest[k] >= stall_squared) }
  decreases to - at
  claim trains.have_moved(start, course, allowance, from, to)

  if at < to {
    stay_stalled(course, allowance, start, from, at, to - 1, trains)
  }
}

proof fn pushes_a_step(
  course: Course,
  pushes: Row,
  at: Int,
  before: Lanes,
  speed: Row,
  coasted: Row,
  wanted: Row,
  increments: Increments,
  after: Lanes,
) {
  require 0 <= at < course.steps.size and before.have_been_pushed(course, pushes, at)

  (step, cruise) = (course.steps[at], before.cruise_squared)
  rates = course.rates(step)

  require are_roots(speed, before.squared)
    and are_pushed(coasted, step, rates, before.squared, pushes)
  require every k in 0..width {
    is_powered(wanted[k], rates, coasted[k], speed[k], cruise[k])
  }

  require is_end_of_step(course, step, before, coasted, wanted, increments, after)
    and identical(after.cruise_squared, cruise)

  claim after.have_been_pushed(course, pushes, at + 1)

  prove every k in 0..width { after.lane_has_been_pushed(k, course, pushes, at + 1) } by {
    was = before.squared[k]
    prove before.lane_has_been_pushed(k, course, pushes, at)
    prove identical(coasted[k], was - (step.loss(rates, was) - pushes[k]))
    if before.slowest[k] >= stall_squared {
      pushed_power_is_right(step, rates, was, pushes[k], cruise[k], wanted[k])
    }
  }
}

proof fn pushed_power_is_right(
  step: Step,
  rates: Rates,
  was: F32,
  push: F32,
  cruise: F32,
  wanted: F32,
) {
  require identical(was, 0.0) or stall_squared <= was <= 1e6

  coasted = was - (step.loss(rates, was) - push)

  require -10.0 <= push <= 10.0
    and 0.009 <= cruise <= 1e6
    and is_powered(wanted, rates, coasted, was.sqrt(), cruise)

  claim wanted == motion.powered(rates, coasted, was.sqrt(), cruise)

  loss_is_bounded(step, rates, was)
  prove coasted.abs() <= 1e9
  if was == 0.0 {
    prove identical(was.sqrt(), F32(0.0).sqrt())
  } else {
    prove 0.4 <= was.sqrt() <= 1001.0
  }

  shortcut_is_exact(wanted, rates, coasted, was.sqrt(), cruise)
}
