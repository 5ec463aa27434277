// Why a cruising train stays between two others: a faster one with a slight push that outweighs any
// rounding, and a slower one with as slight a drag.
//
// It takes at least as long as the first. It has at least the speed, the drag and the braking of
// the second, which add up to the energy that it has drawn.
part proofs/pushing

import ./course { Course }
import ./motion { Progress, Stride }
import ./overtaking
import ./step { Harshest, Rates, Step, loss_is_bounded, stall_squared }
import ./tails

// Returns more than twice what rounding can do to a squared speed in a step with the power on, or
// none if even without rounding, a slower train might end a step faster.
pub fn push_for(course: Course) -> F32? {
  claim if result is some(push) { is_push(push, course) }

  (most, force) = (course.harshest, course.longest_rates().force_gain)
  if not course.rates_by_length.all(rates => is_gentle(rates, most, force)) { return none }
  push_over(most, force)
}

fn push_over(most: Harshest, force: F32) -> F32 {
  F32.epsilon() * (3.0 * most.squared + 8.0 * (most.loss() + 0.1) + 6.0 * force)
}

// Drag and fading power together take less from a faster train than its lead.
fn is_gentle(rates: Rates, most: Harshest, force: F32) -> Bool {
  rates.force_gain <= force <= 1e6
    and most.loss_per_squared + most.loss_per_kmh + fading(rates) <= 0.9
}

// The most that the pull falls by, for each 1 that's added to the squared speed.
fn fading(rates: Rates) -> F32 {
  if rates.force_gain == 0.0 { return 0.0 }
  ratio = F64(rates.force_gain) / F64(rates.power_gain)
  F32(F64(rates.force_gain) / 2.0 * (ratio * ratio))
}

pub spec fn is_push(push: F32, course: Course) -> Bool {
  opaque
  force = course.longest_rates().force_gain
  identical(push, push_over(course.harshest, force))
    and every rates in course.rates_by_length { is_gentle(rates, course.harshest, force) }
}

// A step with the power on, for a train that would coast through it to `coasted`.
pub spec fn stride_from(
  course: Course,
  step: Step,
  cruise: F32,
  from: F32,
  coasted: F32,
) -> Stride? {
  opaque
  rates = course.rates(step)
  wanted = motion.powered(rates, coasted, from.sqrt(), cruise)
  if wanted < stall_squared { return none }
  squared: F32 = if wanted < step.ceiling { wanted } else { step.ceiling }
  gain = squared - coasted
  Stride {
    squared,
    seconds: rates.pace / (from.sqrt() + squared.sqrt()),
    drawn: if gain < 0.0 { gain * course.refund } else { gain },
  }
}

// A train that has cruised for `count` steps, each with its loss less by `push`.
pub spec fn pushed(course: Course, cruise: F32, push: F32, count: Int) -> Progress? {
  decreases count

  if count <= 0 { return motion.at_start(course) }
  step = course.steps.get(count - 1) else return none
  now = pushed(course, cruise, push, count - 1) else return none
  coasted = now.squared - (step.loss(course.rates(step), now.squared) - push)
  next = stride_from(course, step, cruise, now.squared, coasted) else return none
  now.after(next)
}

pub proof fn push_is_small(push: F32, course: Course) {
  require is_push(push, course)
  claim 1e-8 <= push <= 10.0
}

pub proof fn stays_possible(course: Course, cruise: F32, push: F32, count: Int) {
  require 0 <= count <= course.steps.size and -10.0 <= push <= 10.0
  claim if pushed(course, cruise, push, count) is some(now) { motion.can_be_at(course, count, now) }

  if count > 0 and pushed(course, cruise, push, count - 1) is some(now) {
    step = course.steps[count - 1]
    stays_possible(course, cruise, push, count - 1)
    loss_is_bounded(step, course.rates(step), now.squared)
    stride_is_possible(
      course,
      count - 1,
      cruise,
      now,
      now.squared - (step.loss(course.rates(step), now.squared) - push),
    )
  }
}

pub proof fn fast_one_leads(course: Course, cruise: F32, faster: F32, push: F32, count: Int) {
  require is_push(push, course)
    and 0.0 <= cruise <= faster <= 1e6
    and 0 <= count <= course.steps.size
  decreases count
  claim if motion.cruised(course, cruise, count) is some(train) {
    pushed(course, faster, push, count) is some(fast)
      and train.squared <= fast.squared
      and is_no_later(fast.seconds, train.seconds, count)
  }

  if count > 0 {
    fast_one_leads(course, cruise, faster, push, count - 1)
    push_is_small(push, course)
    motion.cruising_is_possible(course, cruise, count - 1)
    stays_possible(course, faster, push, count - 1)
    if motion.cruised(course, cruise, count - 1) is some(train)
        and pushed(course, faster, push, count - 1) is some(fast) {
      keeps_leading(course, cruise, faster, push, count - 1, train, fast)
    }
  }
}

pub spec fn is_no_later(seconds: F64, other: F64, count: Int) -> Bool {
  opaque
  0 <= count <= 10_000_000
    and seconds <= other * (1.00000056 + F64(count) * 4e-15) + F64(count) * 1e-20
}

pub proof fn slow_one_trails(course: Course, slower: F32, cruise: F32, push: F32, count: Int) {
  require is_push(push, course)
    and 0.0 <= slower <= cruise <= 1e6
    and 0 <= count <= course.steps.size
  decreases count
  claim if pushed(course, slower, -push, count) is some(slow) {
    motion.cruised(course, cruise, count) is some(train)
      and slow.squared <= train.squared
      and has_spent_less(slow, train, F64(push) * F64(count))
  }

  push_is_small(push, course)
  if count > 0 {
    slow_one_trails(course, slower, cruise, push, count - 1)
    motion.cruising_is_possible(course, cruise, count - 1)
    stays_possible(course, slower, -push, count - 1)
    if motion.cruised(course, cruise, count - 1) is some(train)
        and pushed(course, slower, -push, count - 1) is some(slow) {
      keeps_trailing(course, slower, cruise, push, count - 1, slow, train)
    }
  }
}

// The slow one has worked against its drag, and each step's rounding may count too.
pub spec fn has_spent_less(slow: Progress, train: Progress, dragged: F64) -> Bool {
  opaque
  slow.drawn - F64(slow.squared) - 2.9 * dragged <= train.drawn - F64(train.squared)
    and slow.drawn.abs() <= 4e6 * dragged
    and train.drawn.abs() <= 4e6 * dragged
}
