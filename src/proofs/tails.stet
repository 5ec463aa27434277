// Follows the rounding through a scout's sums and a train's. `left` is a count of steps.
part of tails

// The share of a sum that its additions may get wrong.
spec fn drift_share(left: Int) -> F64 {
  opaque

  claim 3.9e-15 <= result <= 4.1e-8

  F64(left.clamp(0, 10_000_000) + 1) * 4e-15
}

spec fn drift(now: F64, end: F64, left: Int) -> F64 {
  drift_share(left) * ((end - now).abs() + end.abs() + 1.0)
}

// No less than the exact sum of the strides that took a sum from `now` to `end`.
spec fn at_most(now: F64, end: F64, left: Int) -> F64 {
  opaque
  end - now + drift(now, end, left)
}

// No more than it, even if each stride is cut by what its own rounding may have added.
spec fn at_least(now: F64, end: F64, left: Int) -> F64 {
  opaque
  end - now - 5.5e-7 * (end - now).abs() - drift(now, end, left)
}

spec fn Totals.leave_less(
  self,
  scout: Progress,
  train: Progress,
  end: Progress,
  left: Int,
) -> Bool {
  at_least(scout.seconds, @seconds, left) <= at_most(train.seconds, end.seconds, left)
    and at_least(scout.drawn, @drawn, left) <= at_most(train.drawn, end.drawn, left)
}

proof fn Totals.apply(self, course: Course, at: Int, scout: Progress, train: Progress) {
  require @suit(course, at, scout)
  claim scout.seconds <= @seconds and @drawn <= scout.drawn
  claim if end_from(course, at, scout.squared, train) is some(end) {
    @leave_less(scout, train, end, course.steps.size - at)
  }
}

spec fn is_sum(sum: F64) -> Bool { -1e17 <= sum <= 1e17 }

// A sum goes from `now` to `end` in one direction, and starts with this stride.
spec fn is_on_the_way(now: F64, stride: F32, end: F64) -> Bool {
  is_sum(now)
    and is_sum(end)
    and stride.abs() <= 5e8
    and ((stride >= 0.0 and now + F64(stride) <= end)
      or (stride <= 0.0 and now + F64(stride) >= end))
}

proof fn drift_grows(now: F64, stride: F32, end: F64, left: Int) {
  require is_on_the_way(now, stride, end) and 0 <= left < 10_000_000

  (next, size) = (now + F64(stride), (end - now).abs() + end.abs() + 1.0)
  claim is_sum(next) and drift(now, end, left + 1) >= drift(next, end, left) + 3e-15 * size

  prove drift_share(left + 1) >= drift_share(left) + 3.9e-15 by {
    unfold drift_share(left)
    unfold drift_share(left + 1)
  }

  prove now <= next <= end or now >= next >= end
  prove (end - next).abs() <= (end - now).abs()
  prove (end - next).abs() + end.abs() + 1.0 <= size
  product_grows(
    drift_share(left),
    drift_share(left + 1),
    (end - next).abs() + end.abs() + 1.0,
    size,
  )
}

proof fn product_grows(share: F64, more_share: F64, size: F64, more_size: F64) {
  require 0.0 <= share <= 1e-7
    and share + 3.9e-15 <= more_share <= 1e-7
    and 1.0 <= size <= more_size <= 1e18
  claim more_share * more_size >= share * size + 3e-15 * more_size
}

proof fn stride_splits_off(now: F64, stride: F32, end: F64, left: Int) {
  require is_on_the_way(now, stride, end) and 0 <= left < 10_000_000

  (next, cut) = (now + F64(stride), F64(stride) - 5.5e-7 * F64(stride).abs())
  claim at_most(now, end, left + 1) >= at_most(next, end, left) + F64(stride)
  claim at_least(now, end, left + 1) <= at_least(next, end, left) + cut
  claim at_most(next, end, left).abs() <= 1e18 and at_least(next, end, left).abs() <= 1e18

  drift_grows(now, stride, end, left)
  drift_covers_a_stride(now, stride, end, drift(now, end, left + 1), drift(next, end, left))
}

proof fn drift_covers_a_stride(now: F64, stride: F32, end: F64, before: F64, after: F64) {
  (next, size) = (now + F64(stride), (end - now).abs() + end.abs() + 1.0)

  require is_on_the_way(now, stride, end) and 0.0 <= after <= 1e11 and 0.0 <= before <= 1e11
  require after + 3e-15 * size <= before <= 4.2e-8 * size

  claim end - now + before >= end - next + after + F64(stride)
  claim end - now - 5.5e-7 * (end - now).abs() - before
    <= end - next - 5.5e-7 * (end - next).abs() - after + (F64(stride) - 5.5e-7 * F64(stride).abs())

  cases stride >= 0.0 and next <= end, end >= 0.0, next >= 0.0
}

proof fn one_sum_keeps_up(
  scout: F64,
  scouts: F32,
  total: F64,
  train: F64,
  trains: F32,
  end: F64,
  left: Int,
) {
  require is_on_the_way(scout, scouts, total)
    and is_on_the_way(train, trains, end)
    and 0 <= left < 10_000_000
  require costs_no_less(trains, scouts)
  require at_least(scout + F64(scouts), total, left) <= at_most(train + F64(trains), end, left)
  claim at_least(scout, total, left + 1) <= at_most(train, end, left + 1)

  stride_splits_off(scout, scouts, total, left)
  stride_splits_off(train, trains, end, left)
  sums_keep_order(
    at_least(scout + F64(scouts), total, left),
    at_most(train + F64(trains), end, left),
    F64(scouts) - 5.5e-7 * F64(scouts).abs(),
    F64(trains),
  )
}

proof fn sums_keep_order(a: F64, more_a: F64, b: F64, more_b: F64) {
  require -1e18 <= a <= more_a <= 1e18 and -1e18 <= b <= more_b <= 1e18
  claim a + b <= more_a + more_b
}

pub spec fn costs_no_less(trains: F32, scouts: F32) -> Bool {
  F64(trains) >= F64(scouts) - 5.5e-7 * F64(scouts).abs()
}

pub proof fn slower_takes_longer(rates: Rates, from: F32, to: F32, fast_from: F32, fast_to: F32) {
  require stall_squared <= from <= fast_from <= 1e6 and 0.0 <= to <= fast_to <= 1e6
  require to == 0.0 or to >= stall_squared

  (slow, fast) = (from.sqrt() + to.sqrt(), fast_from.sqrt() + fast_to.sqrt())
  claim costs_no_less(rates.pace / slow, rates.pace / fast)

  prove F64(from.sqrt()) <= F64(fast_from.sqrt()) * 1.00000025
  prove F64(to.sqrt()) <= F64(fast_to.sqrt()) * 1.00000025
}

spec fn refunded(coasted: F32, ceiling: F32, refund: F32) -> F32 {
  gain = (if coasted < ceiling { coasted } else { ceiling }) - coasted
  if gain < 0.0 { gain * refund } else { gain }
}

proof fn slower_gets_less_back(slow: F32, fast: F32, ceiling: F32, refund: F32) {
  require 0.0 <= slow <= fast <= 2e6 and 0.0 <= ceiling <= 1e6 and 0.0 <= refund <= 1.0
  claim -3e6 <= refunded(fast, ceiling, refund) <= refunded(slow, ceiling, refund) <= 0.0
  claim costs_no_less(refunded(slow, ceiling, refund), refunded(fast, ceiling, refund))

  prove -3e6 <= refunded(fast, ceiling, refund) <= refunded(slow, ceiling, refund) <= 0.0
}

spec fn is_glide(course: Course, allowance: F32, at: Int, scout: Progress, next: Stride) -> Bool {
  overtaking.is_allowance(allowance, course.harshest)
    and 0 < at < course.steps.size
    and can_scout(course, at, scout)
    and identical(glide_stride(course, course.steps[at], allowance, scout.squared), some(next))
}

proof fn glide_is_bounded(course: Course, allowance: F32, at: Int, scout: Progress, next: Stride) {
  require is_glide(course, allowance, at, scout, next)

  later = scout.after(next)
  claim 0.0 <= next.seconds <= 250.0 and -3e6 <= next.drawn <= 0.0
  claim can_scout(course, at + 1, later)
    and later.seconds >= scout.seconds
    and later.drawn <= scout.drawn

  step = course.steps[at]
  coasted = scout.squared - (step.loss(course.rates(step), scout.squared) - allowance)
  overtaking.never_happens(
    step,
    course.rates(step),
    course.harshest,
    allowance,
    scout.squared,
    scout.squared,
  )
  loss_is_bounded(step, course.rates(step), scout.squared)
  course.ceilings_leave_room(at)
  prove -3e8 <= coasted <= 2e6
  unfold glide_stride(course, step, allowance, scout.squared)
  slower_gets_less_back(coasted, coasted, step.ceiling, course.refund)
  motion.time_is_bounded(course.rates(step), scout.squared, next.squared)
  motion.sums_grow(at, scout.seconds, scout.drawn, next)
}

proof fn train_stays_behind(
  course: Course,
  allowance: F32,
  at: Int,
  scout: Progress,
  next: Stride,
  squared: F32,
  own: Stride,
) {
  require is_glide(course, allowance, at, scout, next) and stall_squared <= squared <= scout.squared
  require identical(motion.stride(course, course.steps[at], none, squared), some(own))
  claim own.squared <= next.squared and 0.0 <= own.seconds <= 250.0 and -3e6 <= own.drawn <= 0.0
  claim costs_no_less(own.seconds, next.seconds) and costs_no_less(own.drawn, next.drawn)

  step = course.steps[at]
  rates = course.rates(step)
  (slow, fast) = (
    squared - step.loss(rates, squared),
    scout.squared - (step.loss(rates, scout.squared) - allowance),
  )
  overtaking.never_happens(step, rates, course.harshest, allowance, squared, scout.squared)
  loss_is_bounded(step, rates, scout.squared)
  course.ceilings_leave_room(at)
  prove fast <= 2e6
  unfold glide_stride(course, step, allowance, scout.squared)
  unfold motion.stride(course, step, none, squared)
  slower_gets_less_back(slow, fast, step.ceiling, course.refund)
  motion.time_is_bounded(rates, squared, own.squared)
  slower_takes_longer(rates, squared, own.squared, scout.squared, next.squared)
}

proof fn train_keeps_up(
  course: Course,
  allowance: F32,
  at: Int,
  scout: Progress,
  next: Stride,
  totals: Totals,
  train: Progress,
  end: Progress,
) {
  require is_glide(course, allowance, at, scout, next)
    and totals.suit(course, at + 1, scout.after(next))
  require identical(end_from(course, at, scout.squared, train), some(end))
  claim totals.leave_less(scout, train, end, course.steps.size - at)

  (step, left) = (course.steps[at], course.steps.size - at - 1)
  glide_is_bounded(course, allowance, at, scout, next)
  motion.rolls_on(course, train, at, at + 1, course.steps.size)
  motion.can_advance(course, at, none, train)
  prove identical(
    motion.rolled(course, train, at, at + 1),
    motion.advanced(course, step, none, train),
  )
  if motion.stride(course, step, none, train.squared) is some(own) {
    train_stays_behind(course, allowance, at, scout, next, train.squared, own)
    motion.can_roll(course, train.after(own), at + 1, course.steps.size)
    prove identical(end_from(course, at + 1, next.squared, train.after(own)), some(end))
    totals.apply(course, at + 1, scout.after(next), train.after(own))
    one_sum_keeps_up(
      scout.seconds, next.seconds, totals.seconds, train.seconds, own.seconds, end.seconds, left,
    )
    one_sum_keeps_up(scout.drawn, next.drawn, totals.drawn, train.drawn, own.drawn, end.drawn, left)
  }
}

proof fn one_stride_suits(
  course: Course,
  allowance: F32,
  at: Int,
  scout: Progress,
  next: Stride,
  totals: Totals,
) {
  require is_glide(course, allowance, at, scout, next)

  later = scout.after(next)
  claim can_scout(course, at + 1, later)
  claim if totals.suit(course, at + 1, later) { totals.suit(course, at, scout) }

  glide_is_bounded(course, allowance, at, scout, next)
  if totals.suit(course, at + 1, later) {
    prove every train: Progress {
      if end_from(course, at, scout.squared, train) is some(end) {
        totals.leave_less(scout, train, end, course.steps.size - at)
      }
    } by {
      if end_from(course, at, scout.squared, train) is some(last) {
        train_keeps_up(course, allowance, at, scout, next, totals, train, last)
      }
    }
  }
}

proof fn nothing_is_least(scout: F64, now: F64, end: F64, left: Int) {
  require is_sum(scout) and is_sum(now) and is_sum(end) and now <= end
  claim at_least(scout, scout, left) <= 0.0 <= at_most(now, end, left)
}

// A scout's sums start at 0, and go one way.
spec fn is_part_of(part: F64, total: F64) -> Bool {
  is_sum(total) and (0.0 <= part <= total or total <= part <= 0.0)
}

proof fn handing_over_leaves_less(from: F64, to: F64, total: F64, joined: F64, left: Int) {
  require is_sum(from) and is_sum(joined) and is_part_of(to, total)
  require joined == from + (just_under(total) - to)
  claim at_least(from, joined, left) <= at_least(to, total, left)

  margin_covers_a_handover(from, to, total, joined, drift(from, joined, left))
}

proof fn margin_covers_a_handover(from: F64, to: F64, total: F64, joined: F64, drifted: F64) {
  require is_sum(from) and is_sum(joined) and is_part_of(to, total)
  require joined == from + (just_under(total) - to)
  require 3.8e-15 * ((joined - from).abs() + joined.abs() + 1.0) <= drifted <= 1e11
  claim joined - from - 5.5e-7 * (joined - from).abs() - drifted
    <= total - to - 7e-7 * (total.abs() + 1.0)

  cases 0.0 <= to <= total, joined >= 0.0, joined - from >= 0.0
}

proof fn tail_is_gained(scout: F64, total: F64, now: F64, end: F64, left: Int) {
  require is_part_of(scout, total) and is_sum(now) and is_sum(end)
  require at_least(scout, total, left) <= at_most(now, end, left)

  least = F32(just_under(total) - F64(F32(scout)))
  claim gains(now, end, least)
}
