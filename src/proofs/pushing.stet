// Follows the rounding through a step with the power on.
part of pushing

// The sizes of a course's numbers: its highest ceiling, its greatest loss and pull, and the push.
spec data Scale { top: F64, loss: F64, force: F64, push: F64 }

spec fn Scale.of(course: Course, push: F32) -> Scale {
  Scale {
    top: F64(course.harshest.squared),
    loss: F64(course.harshest.loss() + 0.1),
    force: F64(course.longest_rates().force_gain),
    push: F64(push),
  }
}

spec fn Scale.is_valid(self) -> Bool {
  0.25 <= @top <= 1e6
    and 0.09 <= @loss <= 2e6
    and 0.0 <= @force <= 1e6
    and 2e-8 <= @push <= 9.0
    and 3.57e-7 * @top + 9.5e-7 * @loss + 7.1e-7 * @force <= @push
}

// No squared speed, or change in one, is larger.
spec fn Scale.span(self) -> F64 { 1.001 * @top + 1.03 * @loss + 1.02 * @push }

proof fn is_scaled(push: F32, course: Course, at: Int) {
  require is_push(push, course) and 0 <= at < course.steps.size

  (most, rates) = (course.harshest, course.rates(course.steps[at]))
  claim 1e-8 <= push <= 10.0 and Scale.of(course, push).is_valid()
  claim most.covers(course.steps[at], rates)
    and is_gentle(rates, most, course.longest_rates().force_gain)
  claim most.loss_per_squared + most.loss_per_kmh <= 0.9 and 0.0 <= fading(rates) <= 0.9

  unfold is_push(push, course)
  prove is_gentle(rates, most, course.longest_rates().force_gain)
  prove 0.0 <= fading(rates) <= 1e37
  prove most.loss_per_squared + most.loss_per_kmh <= 0.9
  overtaking.size_is_bounded(most)
  course.ceilings_leave_room(0)
  prove most.squared >= 0.25
}

// Both are at rest, or both are moving.
spec fn are_in_order(slow: F32, fast: F32, top: F32) -> Bool {
  (identical(slow, 0.0) and identical(fast, 0.0)) or stall_squared <= slow <= fast <= top <= 1e6
}

spec fn full_share(speed: F64) -> F64 {
  if speed > 1.0 { 1.0 / speed } else { 1.0 }
}

// Here a speed is a multiple of the one where the power runs out.
proof fn share_fades_slowly(low: F64, high: F64) {
  require 1e-20 <= low <= high <= 1e20
  claim full_share(low) - full_share(high)
    <= (high * high - low * low) / 2.0 + 1e-14 * (high * high)

  if high > 1.0 {
    from = if low > 1.0 { low } else { 1.0 }
    inverse_falls_slowly(from, high)
  } else {
    prove low * low <= high * high
  }
}

proof fn inverse_falls_slowly(low: F64, high: F64) {
  require 1.0 <= low <= high <= 1e20
  claim 1.0 / low - 1.0 / high <= (high * high - low * low) / 2.0 + 5e-15 * (high * high)

  prove 1.0 <= low * high and low * low <= high * high and high <= high * high
  prove (high - low) / (low * high) <= high - low
}

spec fn is_root(root: F64, squared: F32) -> Bool {
  0.25 <= squared <= 1e6
    and 0.499 <= root <= 1001.0
    and (root * root - F64(squared)).abs() <= 2e-9
    and (F64(squared.sqrt()) - root).abs() <= 1.22e-7 * root
}

proof fn pull_is_close(rates: Rates, squared: F32, root: F64) {
  require 1e-9 <= rates.force_gain <= 1e6 and is_root(root, squared)

  force = F64(rates.force_gain)
  ratio = force / F64(rates.power_gain)
  claim (F64(motion.pull(rates, squared.sqrt())) - force * full_share(ratio * root)).abs()
    <= 3e-7 * force

  least_is_close(rates.force_gain, rates.power_gain / squared.sqrt(), 1.0 / (ratio * root))
}

proof fn least_is_close(force: F32, by_power: F32, share: F64) {
  require 1e-9 <= force <= 1e6 and 0.0 <= by_power <= 1e9 and 1e-20 <= share <= 1e20
  require F64(force) * share * 0.99999973 <= F64(by_power) <= F64(force) * share * 1.00000027

  pull = if by_power < force { by_power } else { force }
  claim if share <= 1.0 { (F64(pull) - F64(force) * share).abs() <= 3e-7 * F64(force) }
  claim if share >= 1.0 { (F64(pull) - F64(force) * 1.0).abs() <= 3e-7 * F64(force) }
}

proof fn exact_pull_fades(force: F64, ratio: F64, low: F64, high: F64, lead: F64) {
  require 1e-10 <= force <= 1e6 and 1e-18 <= ratio <= 1e16 and 0.499 <= low <= high <= 1001.0

  slope = force / 2.0 * (ratio * ratio)

  require slope <= 1.0 and 0.0 <= lead <= 1e6 and high * high - low * low <= lead + 5e-9

  claim force * full_share(ratio * low) - force * full_share(ratio * high)
    <= 1.001 * (slope * lead) + 3e-8 + 1e-9 * force

  (a, b) = (ratio * low, ratio * high)
  share_fades_slowly(a, b)
  fade_scales(force, full_share(a), full_share(b), (b * b - a * a) / 2.0 + 1e-14 * (b * b))
  prove force * ((b * b - a * a) / 2.0 + 1e-14 * (b * b))
    <= slope * (high * high - low * low + 2.3e-8)
  prove slope * (high * high - low * low + 2.3e-8) <= slope * (lead + 2.9e-8)
  prove slope * (lead + 2.9e-8) <= 1.0001 * (slope * lead) + 2.95e-8
}

proof fn fade_scales(force: F64, more: F64, less: F64, fall: F64) {
  require 1e-10 <= force <= 1e6
    and 0.0 <= more <= 1.0
    and 0.0 <= less <= 1.0
    and more - less <= fall <= 1e50
  claim force * more - force * less <= force * fall + 1e-10 * force
}

proof fn fade_survives_rounding(
  more: F32,
  less: F32,
  exact_more: F64,
  exact_less: F64,
  force: F64,
  exact_fade: F64,
  fade: F64,
) {
  require 0.0 <= more <= 1e6 and 0.0 <= less <= 1e6 and 0.0 <= force <= 1e6
  require 0.0 <= exact_more <= 1e7
    and 0.0 <= exact_less <= 1e7
    and 0.0 <= exact_fade <= 1e7
    and 0.0 <= fade <= 1e7
  require (F64(more) - exact_more).abs() <= 3e-7 * force
    and (F64(less) - exact_less).abs() <= 3e-7 * force
  require exact_more - exact_less <= 1.001 * exact_fade + 3e-8 + 1e-9 * force
    and exact_fade <= 1.001 * fade + 1e-20
  claim F64(more) - F64(less) <= 1.01 * fade + 6.2e-7 * force + 3.2e-8
}

proof fn pull_fades_slowly(rates: Rates, slow: F32, fast: F32, top: F32) {
  require are_in_order(slow, fast, top) and rates.force_gain <= 1e6 and 0.0 <= fading(rates) <= 0.9

  (more, less) = (motion.pull(rates, slow.sqrt()), motion.pull(rates, fast.sqrt()))
  claim 0.0 <= more <= rates.force_gain and 0.0 <= less <= rates.force_gain
  claim F64(more) - F64(less)
    <= 1.01 * (F64(fading(rates)) * (F64(fast) - F64(slow)))
      + 6.2e-7 * F64(rates.force_gain)
      + 3.2e-8

  if slow > 0.0 {
    prove 0.4 <= slow.sqrt() <= 1001.0 and 0.4 <= fast.sqrt() <= 1001.0
  } else {
    prove identical(slow.sqrt(), F32(0.0).sqrt()) and identical(fast.sqrt(), F32(0.0).sqrt())
  }

  motion.pull_is_bounded(rates, slow.sqrt())
  motion.pull_is_bounded(rates, fast.sqrt())
  prove F64(fading(rates)) * (F64(fast) - F64(slow)) >= 0.0
  if slow > 0.0 and rates.force_gain > 0.0 {
    (force, lead) = (F64(rates.force_gain), F64(fast) - F64(slow))
    ratio = force / F64(rates.power_gain)
    low = F64(slow).sqrt()
    high = if F64(fast).sqrt() > low { F64(fast).sqrt() } else { low }
    roots_are_in_order(slow, fast)
    pull_is_close(rates, slow, low)
    pull_is_close(rates, fast, high)
    exact_pull_fades(force, ratio, low, high, lead)
    slope = force / 2.0 * (ratio * ratio)
    slope_is_close(slope, lead)
    prove identical(fading(rates), F32(slope))
    fade_survives_rounding(
      more,
      less,
      force * full_share(ratio * low),
      force * full_share(ratio * high),
      force,
      slope * lead,
      F64(F32(slope)) * lead,
    )
  }
}

proof fn roots_are_in_order(slow: F32, fast: F32) {
  require 0.25 <= slow <= fast <= 1e6

  low = F64(slow).sqrt()
  high = if F64(fast).sqrt() > low { F64(fast).sqrt() } else { low }
  claim is_root(low, slow) and is_root(high, fast)
  claim high * high - low * low <= F64(fast) - F64(slow) + 5e-9
}

proof fn slope_is_close(slope: F64, lead: F64) {
  require 0.0 <= slope <= 1.0 and 0.0 <= lead <= 1e6
  claim slope * lead <= 1.001 * (F64(F32(slope)) * lead) + 1e-20
}

// This is a train's loss in a step, with or without a push.
spec fn Scale.is_loss(self, loss: F32) -> Bool {
  -3e6 <= loss <= 3e6 and F64(loss).abs() <= 1.02 * @loss + 1.01 * @push
}

proof fn Scale.push_survives(self, loss: F32, push: F32) {
  require @is_valid() and loss.abs() <= 3e8 and F64(loss).abs() <= 1.01 * @loss
  require -10.0 <= push <= 10.0 and F64(push).abs() == @push
  claim @is_loss(loss) and @is_loss(loss - push)
  claim (F64(loss - push) - (F64(loss) - F64(push))).abs() <= 6.2e-8 * @loss + 1e-7 * @push

  cases loss - push >= 0.0, push >= 0.0
}

proof fn Scale.coasting_is_close(self, from: F32, loss: F32) {
  require @is_valid() and @is_loss(loss) and 0.0 <= from <= 1e6 and F64(from) <= @top
  claim (F64(from - loss) - (F64(from) - F64(loss))).abs() <= 6e-8 * @span()
  claim @top - @span() <= F64(from - loss) <= @span() and -5e6 <= from - loss <= 5e6

  cases from - loss >= 0.0
}

proof fn Scale.spans(self, from: F32, loss: F32, ceiling: F32) {
  require @is_valid() and @is_loss(loss) and 0.0 <= from <= 1e6 and F64(from) <= @top
  require 0.0 <= ceiling <= 1e6 and F64(ceiling) <= @top
  claim -5e6 <= from - loss <= 5e6 and 0.25 <= @span() <= 1e7
  claim F64(ceiling) - @span() <= F64(from - loss) <= @span()

  @coasting_is_close(from, loss)
}

// How two trains' losses and pulls compare in a step. `drag` and `fade` are the shares of the
// faster one's lead that those take.
spec fn Scale.compares(
  self,
  rates: Rates,
  step: Step,
  slow: F32,
  fast: F32,
  drag: F64,
  fade: F64,
) -> Bool {
  (less, more) = (step.loss(rates, slow), step.loss(rates, fast))
  less.abs() <= 3e8
    and more.abs() <= 3e8
    and F64(less).abs() <= 1.01 * @loss
    and F64(more).abs() <= 1.01 * @loss
    and F64(more) - F64(less) <= 1.05 * drag + 7.2e-7 * @loss
    and F64(less) - F64(more) <= 7e-7 * @loss
    and @compares_pulls(
      motion.pull(rates, slow.sqrt()),
      motion.pull(rates, fast.sqrt()),
      slow,
      fast,
      drag,
      fade,
    )
}

spec fn Scale.compares_pulls(
  self,
  more: F32,
  less: F32,
  slow: F32,
  fast: F32,
  drag: F64,
  fade: F64,
) -> Bool {
  0.0 <= slow <= fast <= 1e6
    and F64(fast) <= @top
    and 0.0 <= drag <= 1e6
    and 0.0 <= fade <= 1e6
    and drag + fade <= 0.91 * (F64(fast) - F64(slow)) + 1e-20
    and 0.0 <= more <= 1e6
    and 0.0 <= less <= 1e6
    and F64(more) - F64(less) <= 1.01 * fade + 6.3e-7 * @force + 3.3e-8
}

spec fn drag_between(course: Course, slow: F32, fast: F32) -> F64 {
  F64(course.harshest.loss_per_squared + course.harshest.loss_per_kmh) * (F64(fast) - F64(slow))
}

spec fn fade_between(rates: Rates, slow: F32, fast: F32) -> F64 {
  F64(fading(rates)) * (F64(fast) - F64(slow))
}

proof fn shares_add_up(drag: F32, fade: F32, lead: F64) {
  require 0.0 <= drag <= 1.0 and 0.0 <= fade <= 1.0 and drag + fade <= 0.9 and 0.0 <= lead <= 1e6
  claim 0.0 <= F64(drag) * lead <= 1e6 and 0.0 <= F64(fade) * lead <= 1e6
  claim F64(drag) * lead + F64(fade) * lead <= 0.91 * lead + 1e-20
}

// What holds for one step's force holds for the course's greatest.
proof fn Scale.pulls_compare(self, more: F32, less: F32, force: F32, fade: F64) {
  require @is_valid() and 0.0 <= force <= 1e6 and F64(force) <= @force and 0.0 <= fade <= 1e6
  require 0.0 <= more <= force and 0.0 <= less <= force
  require F64(more) - F64(less) <= 1.01 * fade + 6.2e-7 * F64(force) + 3.2e-8
  claim F64(more) - F64(less) <= 1.01 * fade + 6.3e-7 * @force + 3.3e-8
}

proof fn trains_compare(course: Course, push: F32, at: Int, slow: F32, fast: F32) {
  require is_push(push, course) and 0 <= at < course.steps.size and slow <= fast
  require motion.is_possible(course, at, slow) and motion.is_possible(course, at, fast)

  (step, scale, most) = (course.steps[at], Scale.of(course, push), course.harshest)
  rates = course.rates(step)
  claim 1e-8 <= push <= 10.0 and scale.is_valid()
  claim scale.compares(
    rates,
    step,
    slow,
    fast,
    drag_between(course, slow, fast),
    fade_between(rates, slow, fast),
  )

  is_scaled(push, course, at)
  prove are_in_order(slow, fast, most.squared)
  loss_is_bounded(step, rates, slow)
  loss_is_bounded(step, rates, fast)
  pull_fades_slowly(rates, slow, fast, most.squared)
  shares_add_up(most.loss_per_squared + most.loss_per_kmh, fading(rates), F64(fast) - F64(slow))
  scale.pulls_compare(
    motion.pull(rates, slow.sqrt()),
    motion.pull(rates, fast.sqrt()),
    rates.force_gain,
    fade_between(rates, slow, fast),
  )

  if slow > 0.0 {
    overtaking.losses_are_close(step, rates, most, slow, fast)
  } else {
    prove step.loss(rates, slow) == step.constant_loss
  }
}

proof fn Scale.keeps_order(
  self,
  slow: F32,
  fast: F32,
  slows: F32,
  fasts: F32,
  more: F32,
  less: F32,
  drag: F64,
  fade: F64,
) {
  require @is_valid()
    and @compares_pulls(more, less, slow, fast, drag, fade)
    and @is_loss(slows)
    and @is_loss(fasts)
  require F64(fasts) - F64(slows) <= 1.06 * drag + 7.9e-7 * @loss - 0.999 * @push
  claim slow - slows <= fast - fasts and slow - slows + more <= fast - fasts + less
  claim slow - slows <= slow - slows + more and fast - fasts <= fast - fasts + less

  @coasting_is_close(slow, slows)
  @coasting_is_close(fast, fasts)
}

proof fn stride_is_possible(course: Course, at: Int, cruise: F32, now: Progress, coasted: F32) {
  require 0 <= at < course.steps.size and motion.can_be_at(course, at, now) and coasted.abs() <= 3e8

  step = course.steps[at]
  claim if stride_from(course, step, cruise, now.squared, coasted) is some(next) {
    motion.can_be_at(course, at + 1, now.after(next))
      and 0.0 <= next.seconds <= 250.0
      and next.drawn.abs() <= 5e8
  }

  course.ceilings_leave_room(at)
  unfold stride_from(course, step, cruise, now.squared, coasted)
  if stride_from(course, step, cruise, now.squared, coasted) is some(next) {
    motion.time_is_bounded(course.rates(step), now.squared, next.squared)
    motion.drawn_is_bounded(next.squared, coasted, course.refund)
    motion.sums_grow(at, now.seconds, now.drawn, next)
  }
}

proof fn stride_is_plain(course: Course, step: Step, cruise: F32, from: F32) {
  coasted = from - step.loss(course.rates(step), from)
  claim identical(
    motion.stride(course, step, cruise, from),
    stride_from(course, step, cruise, from, coasted),
  )
}

proof fn strides_keep_order(
  course: Course,
  step: Step,
  slower: F32,
  faster: F32,
  slow: F32,
  fast: F32,
  low: F32,
  high: F32,
) {
  rates = course.rates(step)
  (more, less) = (motion.pull(rates, slow.sqrt()), motion.pull(rates, fast.sqrt()))

  require slower <= faster
    and low <= high
    and low + more <= high + less
    and low <= low + more
    and high <= high + less

  claim if stride_from(course, step, slower, slow, low) is some(behind) {
    stride_from(course, step, faster, fast, high) is some(ahead)
      and behind.squared <= ahead.squared
      and identical(behind.seconds, rates.pace / (slow.sqrt() + behind.squared.sqrt()))
      and identical(ahead.seconds, rates.pace / (fast.sqrt() + ahead.squared.sqrt()))
  }

  prove motion.powered(rates, low, slow.sqrt(), slower)
    <= motion.powered(rates, high, fast.sqrt(), faster)
}

proof fn stays_no_later(fast: F64, train: F64, fasts: F32, trains: F32, count: Int) {
  require 0.0 <= fast <= 1e10
    and 0.0 <= train <= 1e10
    and 0.0 <= fasts <= 250.0
    and 0.0 <= trains <= 250.0
  require 0 <= count < 10_000_000
    and is_no_later(fast, train, count)
    and tails.costs_no_less(trains, fasts)
  claim is_no_later(fast + F64(fasts), train + F64(trains), count + 1)
}

proof fn keeps_leading(
  course: Course,
  cruise: F32,
  faster: F32,
  push: F32,
  at: Int,
  train: Progress,
  fast: Progress,
) {
  require is_push(push, course) and cruise <= faster and 0 <= at < course.steps.size
  require motion.can_be_at(course, at, train) and motion.can_be_at(course, at, fast)
  require train.squared <= fast.squared and is_no_later(fast.seconds, train.seconds, at)

  (step, scale) = (course.steps[at], Scale.of(course, push))
  rates = course.rates(step)
  (own, fasts) = (step.loss(rates, train.squared), step.loss(rates, fast.squared) - push)
  claim if motion.advanced(course, step, cruise, train) is some(later) {
    stride_from(course, step, faster, fast.squared, fast.squared - fasts) is some(next)
      and later.squared <= next.squared
      and is_no_later(fast.after(next).seconds, later.seconds, at + 1)
  }

  trains_compare(course, push, at, train.squared, fast.squared)
  scale.push_keeps_order(
    rates,
    step,
    train.squared,
    fast.squared,
    push,
    drag_between(course, train.squared, fast.squared),
    fade_between(rates, train.squared, fast.squared),
  )
  stride_is_plain(course, step, cruise, train.squared)
  strides_keep_order(
    course,
    step,
    cruise,
    faster,
    train.squared,
    fast.squared,
    train.squared - own,
    fast.squared - fasts,
  )
  stride_is_possible(course, at, cruise, train, train.squared - own)
  stride_is_possible(course, at, faster, fast, fast.squared - fasts)
  if motion.stride(course, step, cruise, train.squared) is some(behind)
      and stride_from(course, step, faster, fast.squared, fast.squared - fasts) is some(ahead) {
    if at > 0 {
      tails.slower_takes_longer(rates, train.squared, behind.squared, fast.squared, ahead.squared)
    } else {
      tails.slower_takes_longer(rates, behind.squared, train.squared, ahead.squared, fast.squared)
    }

    stays_no_later(fast.seconds, train.seconds, ahead.seconds, behind.seconds, at)
  }
}

spec fn end_in_order(rates: Rates, slow: F32, fast: F32, slows: F32, fasts: F32) -> Bool {
  (low, high) = (slow - slows, fast - fasts)
  (more, less) = (motion.pull(rates, slow.sqrt()), motion.pull(rates, fast.sqrt()))
  -5e6 <= low <= high <= 5e6 and low <= low + more <= high + less and high <= high + less
}

proof fn Scale.push_keeps_order(
  self,
  rates: Rates,
  step: Step,
  slow: F32,
  fast: F32,
  push: F32,
  drag: F64,
  fade: F64,
) {
  require @is_valid()
    and @compares(rates, step, slow, fast, drag, fade)
    and 1e-8 <= push <= 10.0
    and F64(push) == @push

  (slows, fasts) = (step.loss(rates, slow), step.loss(rates, fast))
  claim end_in_order(rates, slow, fast, slows, fasts - push)
    and end_in_order(rates, slow, fast, slows - -push, fasts)
  claim @is_loss(slows - -push)
    and @is_loss(fasts)
    and F64(slows - -push) - F64(fasts) <= 7.7e-7 * @loss + 1.001 * @push

  (more, less) = (motion.pull(rates, slow.sqrt()), motion.pull(rates, fast.sqrt()))
  @push_survives(fasts, push)
  @push_survives(slows, -push)
  @keeps_order(slow, fast, slows, fasts - push, more, less, drag, fade)
  @keeps_order(slow, fast, slows - -push, fasts, more, less, drag, fade)
}

// What the brakes take and don't give back.
spec fn waste(coasted: F32, ceiling: F32, refund: F32) -> F64 {
  if coasted > ceiling { (F64(coasted) - F64(ceiling)) * (1.0 - F64(refund)) } else { 0.0 }
}

proof fn waste_grows(low: F32, high: F32, ceiling: F32, refund: F32) {
  require -5e6 <= low <= high <= 5e6 and 0.0 <= ceiling <= 1e6 and 0.0 <= refund <= 1.0
  claim 0.0 <= waste(low, ceiling, refund) <= waste(high, ceiling, refund) <= 1e7

  (less, more, lost) = (F64(low) - F64(ceiling), F64(high) - F64(ceiling), 1.0 - F64(refund))
  if low > ceiling {
    share_grows(less, more, lost)
  } else if high > ceiling {
    share_grows(0.0, more, lost)
  }
}

proof fn share_grows(less: F64, more: F64, share: F64) {
  require 0.0 <= less <= more <= 9e6 and 0.0 <= share <= 1.01
  claim 0.0 <= less * share and less * share <= more * share and more * share <= 1e7
}

// A stride draws what it adds to the coasted speed, and what it wastes.
spec fn draws(next: Stride, coasted: F32, wasted: F64, span: F64) -> Bool {
  0.0 <= next.squared <= 1e6
    and next.drawn.abs() <= 1e7
    and F64(next.drawn).abs() <= 1.01 * span
    and (F64(next.drawn) - (F64(next.squared) - F64(coasted) + wasted)).abs() <= 1.3e-7 * span
}

proof fn drawn_adds_up(
  course: Course,
  step: Step,
  cruise: F32,
  from: F32,
  coasted: F32,
  span: F64,
) {
  require -5e6 <= coasted <= 5e6
    and 0.25 <= span <= 1e7
    and F64(step.ceiling) - span <= F64(coasted) <= span
  require 0.0 <= cruise and coasted <= coasted + motion.pull(course.rates(step), from.sqrt())
  claim if stride_from(course, step, cruise, from, coasted) is some(next) {
    draws(next, coasted, waste(coasted, step.ceiling, course.refund), span)
  }

  unfold stride_from(course, step, cruise, from, coasted)
  prove motion.powered(course.rates(step), coasted, from.sqrt(), cruise) >= coasted
  if stride_from(course, step, cruise, from, coasted) is some(next) {
    gain_adds_up(next, coasted, step.ceiling, course.refund, span)
  }
}

proof fn gain_adds_up(next: Stride, coasted: F32, ceiling: F32, refund: F32, span: F64) {
  require -5e6 <= coasted <= 5e6 and 0.25 <= span <= 1e7 and 0.0 <= refund <= 1.0
  require 0.0 <= next.squared <= ceiling <= 1e6 and F64(ceiling) - span <= F64(coasted) <= span
  require if coasted > ceiling { identical(next.squared, ceiling) } else { next.squared >= coasted }

  gain = next.squared - coasted

  require identical(next.drawn, if gain < 0.0 { gain * refund } else { gain })

  claim draws(next, coasted, waste(coasted, ceiling, refund), span)
}

proof fn Scale.spends_less(
  self,
  slow: Progress,
  train: Progress,
  slows: Stride,
  own: Stride,
  dragged: F64,
  next_dragged: F64,
) {
  require @is_valid() and has_spent_less(slow, train, dragged)
  require 0.0 <= dragged <= 1e9
    and dragged + 0.999 * @push <= next_dragged <= 1.001e7 * @push
    and next_dragged <= 1e9
  require every each in [slow, train] { 0.0 <= each.squared <= 1e6 and -1e17 <= each.drawn <= 1e17 }
  require every each in [slows, own] {
    0.0 <= each.squared <= 1e6 and each.drawn.abs() <= 1e7 and F64(each.drawn).abs() <= 3e6 * @push
  }

  require spent(slow.squared, slows) <= spent(train.squared, own) + 2.4 * @push
  claim has_spent_less(slow.after(slows), train.after(own), next_dragged)

  total_moves_by(slow, slows, dragged, next_dragged, @push)
  total_moves_by(train, own, dragged, next_dragged, @push)
  totals_keep_order(
    all_spent(slow),
    all_spent(train),
    all_spent(slow.after(slows)),
    all_spent(train.after(own)),
    spent(slow.squared, slows),
    spent(train.squared, own),
    dragged,
    next_dragged,
    @push,
  )
}

// What a stride, or a whole run so far, has drawn that isn't in its speed.
spec fn spent(from: F32, next: Stride) -> F64 { F64(next.drawn) - (F64(next.squared) - F64(from)) }
spec fn all_spent(train: Progress) -> F64 { train.drawn - F64(train.squared) }

spec fn moves_by(before: F64, after: F64, change: F64, push: F64) -> Bool {
  -1e18 <= before <= 1e18
    and -1e18 <= after <= 1e18
    and -1e8 <= change <= 1e8
    and before.abs() <= 1e14 * push
    and after.abs() <= 1e14 * push
    and (after - before - change).abs() <= 0.1 * push
}

proof fn total_moves_by(now: Progress, next: Stride, dragged: F64, next_dragged: F64, push: F64) {
  require 1.5e-7 <= push <= 9.0
    and 0.0 <= dragged <= 1e9
    and dragged + 0.999 * push <= next_dragged <= 1.001e7 * push
    and next_dragged <= 1e9
  require 0.0 <= now.squared <= 1e6
    and -1e17 <= now.drawn <= 1e17
    and now.drawn.abs() <= 4e6 * dragged
  require 0.0 <= next.squared <= 1e6
    and next.drawn.abs() <= 1e7
    and F64(next.drawn).abs() <= 3e6 * push
  claim now.after(next).drawn.abs() <= 4e6 * next_dragged
  claim moves_by(all_spent(now), all_spent(now.after(next)), spent(now.squared, next), push)

  cases now.after(next).drawn >= 0.0, all_spent(now) >= 0.0, all_spent(now.after(next)) >= 0.0
}

proof fn totals_keep_order(
  slow: F64,
  train: F64,
  next_slow: F64,
  next_train: F64,
  slows: F64,
  own: F64,
  dragged: F64,
  next_dragged: F64,
  push: F64,
) {
  require 1.5e-7 <= push <= 9.0
    and 0.0 <= dragged <= 1e9
    and dragged + 0.999 * push <= next_dragged <= 1.001e7 * push
    and next_dragged <= 1e9
  require moves_by(slow, next_slow, slows, push) and moves_by(train, next_train, own, push)
  require slow - 2.9 * dragged <= train and slows <= own + 2.4 * push
  claim next_slow - 2.9 * next_dragged <= next_train
}

proof fn Scale.stride_spends_less(
  self,
  slow: F32,
  fast: F32,
  slows: F32,
  fasts: F32,
  behind: Stride,
  ahead: Stride,
  less: F64,
  more: F64,
) {
  require @is_valid()
    and @is_loss(slows)
    and @is_loss(fasts)
    and 0.0 <= slow <= fast <= 1e6
    and F64(fast) <= @top
  require F64(slows) - F64(fasts) <= 7.7e-7 * @loss + 1.001 * @push and 0.0 <= less <= more <= 1e7
  require draws(behind, slow - slows, less, @span()) and draws(ahead, fast - fasts, more, @span())
  claim spent(slow, behind) <= spent(fast, ahead) + 2.4 * @push
  claim F64(behind.drawn).abs() <= 3e6 * @push and F64(ahead.drawn).abs() <= 3e6 * @push

  @spends_its_loss(slow, slows, behind, less)
  @spends_its_loss(fast, fasts, ahead, more)
}

proof fn Scale.spends_its_loss(self, from: F32, loss: F32, next: Stride, wasted: F64) {
  require @is_valid() and @is_loss(loss) and 0.0 <= from <= 1e6 and F64(from) <= @top
  require 0.0 <= wasted <= 1e7 and draws(next, from - loss, wasted, @span())
  claim (spent(from, next) - (F64(loss) + wasted)).abs() <= 1.91e-7 * @span() + 7e-9

  @coasting_is_close(from, loss)
}

proof fn keeps_trailing(
  course: Course,
  slower: F32,
  cruise: F32,
  push: F32,
  at: Int,
  slow: Progress,
  train: Progress,
) {
  require is_push(push, course) and 0.0 <= slower <= cruise and 0 <= at < course.steps.size
  require motion.can_be_at(course, at, train) and motion.can_be_at(course, at, slow)
  require slow.squared <= train.squared and has_spent_less(slow, train, F64(push) * F64(at))

  (step, scale) = (course.steps[at], Scale.of(course, push))
  rates = course.rates(step)
  (slows, own) = (step.loss(rates, slow.squared) - -push, step.loss(rates, train.squared))
  (low, high) = (slow.squared - slows, train.squared - own)
  claim if stride_from(course, step, slower, slow.squared, low) is some(next) {
    motion.advanced(course, step, cruise, train) is some(later)
      and next.squared <= later.squared
      and has_spent_less(slow.after(next), later, F64(push) * F64(at + 1))
  }

  trains_compare(course, push, at, slow.squared, train.squared)
  scale.push_keeps_order(
    rates,
    step,
    slow.squared,
    train.squared,
    push,
    drag_between(course, slow.squared, train.squared),
    fade_between(rates, slow.squared, train.squared),
  )
  stride_is_plain(course, step, cruise, train.squared)
  strides_keep_order(course, step, slower, cruise, slow.squared, train.squared, low, high)
  if stride_from(course, step, slower, slow.squared, low) is some(behind)
      and motion.stride(course, step, cruise, train.squared) is some(ahead) {
    scale.spans(slow.squared, slows, step.ceiling)
    scale.spans(train.squared, own, step.ceiling)
    drawn_adds_up(course, step, slower, slow.squared, low, scale.span())
    drawn_adds_up(course, step, cruise, train.squared, high, scale.span())
    waste_grows(low, high, step.ceiling, course.refund)
    scale.stride_spends_less(
      slow.squared,
      train.squared,
      slows,
      own,
      behind,
      ahead,
      waste(low, step.ceiling, course.refund),
      waste(high, step.ceiling, course.refund),
    )
    drag_adds_up(F64(push), at)
    scale.spends_less(slow, train, behind, ahead, F64(push) * F64(at), F64(push) * F64(at + 1))
  }
}

proof fn drag_adds_up(push: F64, count: Int) {
  require 1e-8 <= push <= 10.0 and 0 <= count < 10_000_000

  (dragged, next) = (push * F64(count), push * F64(count + 1))
  claim 0.0 <= dragged <= 1e9 and dragged + 0.999 * push <= next <= 1.001e7 * push and next <= 1e9
}
