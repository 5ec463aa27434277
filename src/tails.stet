// What a scout's run says about a coasting train's.
//
// A train that's no faster than a scout never overtakes it. So it takes at least as long, and gets
// no more back from its brakes. A scout has the rounding allowance in its favor, and its sums are
// cut a little, which makes that true of the floats too.
part proofs/tails

import ./course { Course }
import ./motion { Progress, Stride, can_be_at }
import ./overtaking
import ./step { Rates, Step, loss_is_bounded, stall_squared }

// The least that's left for a train that coasts from this squared speed or a lower one.
pub data Tail { squared: F32, seconds: F32, drawn: F32 }

type Sum = F64 where -1e17 <= it <= 1e17

// A scout's time and energy at the platform.
pub data Totals { seconds: Sum, drawn: Sum }

pub fn Totals.of(scout: Progress) -> Totals {
  Totals { seconds: scout.seconds, drawn: scout.drawn }
}

// Until a scout has arrived, its tail has the time and energy so far.
pub inline fn Tail.begun(scout: Progress) -> Tail {
  Tail { squared: scout.squared, seconds: F32(scout.seconds), drawn: F32(scout.drawn) }
}

pub inline fn Tail.completed(self, totals: Totals) -> Tail {
  Tail {
    squared: @squared,
    seconds: F32(just_under(totals.seconds) - F64(@seconds)),
    drawn: F32(just_under(totals.drawn) - F64(@drawn)),
  }
}

// Returns the totals of a scout that left the rest of its way to the one that has these.
pub fn Totals.handed_over(self, to_so_far: Totals, from_so_far: Totals) -> Totals {
  claim result.are_handed_over(self, to_so_far, from_so_far)

  seconds_left = just_under(@seconds) - to_so_far.seconds
  Totals {
    seconds: if seconds_left > 0.0 {
      from_so_far.seconds + seconds_left
    } else {
      from_so_far.seconds
    },
    drawn: from_so_far.drawn + (just_under(@drawn) - to_so_far.drawn),
  }
}

// Takes off more than rounding can have added to a sum, or to a part of it that's kept as an F32.
fn just_under(sum: F64) -> F64 { sum - (sum.abs() + 1.0) / 1_048_576.0 }

// A sum gains at least `least` on its way from `start` to `end`, to a part in ten million.
pub spec fn gains(start: F64, end: F64, least: F32) -> Bool {
  opaque
  least.abs() <= 1e18 and start + F64(least) <= end + 1e-7 * (start.abs() + end.abs())
}

// Where a train ends up if it coasts from step `at`, at no more than this squared speed.
pub spec fn end_from(course: Course, at: Int, squared: F32, train: Progress) -> Progress? {
  if not (at > 0 and can_be_at(course, at, train) and train.squared <= squared) { return none }
  motion.rolled(course, train, at, course.steps.size)
}

// No train that coasts from step `at` at this speed or less is quicker or cheaper from there on.
pub spec fn Tail.is_sound(self, course: Course, at: Int) -> Bool {
  opaque
  at > 0 and every train: Progress {
    if end_from(course, at, @squared, train) is some(end) {
      gains(train.seconds, end.seconds, @seconds) and gains(train.drawn, end.drawn, @drawn)
    }
  }
}

// The same of what's left between a scout at step `at` and these totals, with less to spare.
pub spec fn Totals.suit(self, course: Course, at: Int, scout: Progress) -> Bool {
  opaque
  scout.seconds <= @seconds and @drawn <= scout.drawn and every train: Progress {
    if end_from(course, at, scout.squared, train) is some(end) {
      @leave_less(scout, train, end, course.steps.size - at)
    }
  }
}

pub spec fn can_scout(course: Course, at: Int, scout: Progress) -> Bool {
  at > 0 and can_be_at(course, at, scout) and scout.drawn <= 0.0
}

pub spec fn glide_stride(course: Course, step: Step, allowance: F32, from: F32) -> Stride? {
  opaque
  rates = course.rates(step)
  coasted = from - (step.loss(rates, from) - allowance)
  if coasted < stall_squared { return none }
  squared: F32 = if coasted < step.ceiling { coasted } else { step.ceiling }
  gain = squared - coasted
  Stride {
    squared,
    seconds: rates.pace / (from.sqrt() + squared.sqrt()),
    drawn: if gain < 0.0 { gain * course.refund } else { gain },
  }
}

// A scout that has taken steps `from..to`, each with its loss less by the allowance.
pub spec fn glided(
  course: Course,
  allowance: F32,
  scout: Progress?,
  from: Int,
  to: Int,
) -> Progress? {
  decreases to - from
  claim if scout is none { result is none }

  if to <= from { return scout }
  step = course.steps.get(to - 1) else return none
  now = glided(course, allowance, scout, from, to - 1) else return none
  next = glide_stride(course, step, allowance, now.squared) else return none
  now.after(next)
}

// The rest work back from the platform, through all that can happen to a scout.

pub proof fn arriving_suits(course: Course, scout: Progress) {
  require can_scout(course, course.steps.size, scout)
  claim Totals.of(scout).suit(course, course.steps.size, scout)
}

pub proof fn gliding_suits(
  course: Course,
  allowance: F32,
  scout: Progress,
  from: Int,
  to: Int,
  totals: Totals,
) {
  require overtaking.is_allowance(allowance, course.harshest)
  require from <= to <= course.steps.size and can_scout(course, from, scout)
  decreases to - from
  claim if glided(course, allowance, scout, from, to) is some(later) {
    can_scout(course, to, later)
      and if totals.suit(course, to, later) { totals.suit(course, from, scout) }
  }

  if from < to {
    gliding_suits(course, allowance, scout, from, to - 1, totals)
    if glided(course, allowance, scout, from, to - 1) is some(now)
        and glide_stride(course, course.steps[to - 1], allowance, now.squared) is some(next) {
      one_stride_suits(course, allowance, to - 1, now, next, totals)
    }
  }
}

// A scout that's made faster is still a bound for the points that it has passed.
pub proof fn boosting_suits(
  course: Course,
  at: Int,
  scout: Progress,
  squared: F32,
  totals: Totals,
) {
  require scout.squared <= squared and totals.suit(course, at, Progress { ..scout, squared })
  claim totals.suit(course, at, scout)
}

pub proof fn handing_over_suits(
  course: Course,
  at: Int,
  from: Progress,
  to: Progress,
  totals: Totals,
  joined: Totals,
) {
  require can_scout(course, at, from) and can_scout(course, at, to) and from.squared <= to.squared
  require totals.suit(course, at, to)
    and joined.are_handed_over(totals, Totals.of(to), Totals.of(from))
  claim joined.suit(course, at, from)

  left = course.steps.size - at
  totals.apply(course, at, to, to)
  unfold joined.are_handed_over(totals, Totals.of(to), Totals.of(from))
  prove just_under(totals.drawn) - to.drawn <= 0.0
  prove from.seconds <= joined.seconds and joined.drawn <= from.drawn
  handing_over_leaves_less(from.drawn, to.drawn, totals.drawn, joined.drawn, left)
  if just_under(totals.seconds) - to.seconds > 0.0 {
    handing_over_leaves_less(from.seconds, to.seconds, totals.seconds, joined.seconds, left)
  }

  prove every train: Progress {
    if end_from(course, at, from.squared, train) is some(end) {
      joined.leave_less(from, train, end, left)
    }
  } by {
    totals.apply(course, at, to, train)
    motion.can_roll(course, train, at, course.steps.size)
    if end_from(course, at, from.squared, train) is some(last) {
      nothing_is_least(from.seconds, train.seconds, last.seconds, left)
    }
  }
}

pub spec fn Totals.are_handed_over(
  self,
  totals: Totals,
  to_so_far: Totals,
  from_so_far: Totals,
) -> Bool {
  opaque
  seconds_left = just_under(totals.seconds) - to_so_far.seconds
  seconds: F64 = if seconds_left > 0.0 {
    from_so_far.seconds + seconds_left
  } else {
    from_so_far.seconds
  }

  identical(F64(@seconds), seconds)
    and identical(F64(@drawn), from_so_far.drawn + (just_under(totals.drawn) - to_so_far.drawn))
}

pub proof fn tail_is_sound(course: Course, at: Int, scout: Progress, totals: Totals) {
  require can_scout(course, at, scout) and totals.suit(course, at, scout)

  tail = Tail.begun(scout).completed(totals)
  claim tail.is_sound(course, at)

  prove every train: Progress {
    if end_from(course, at, scout.squared, train) is some(end) {
      gains(train.seconds, end.seconds, tail.seconds) and gains(train.drawn, end.drawn, tail.drawn)
    }
  } by {
    motion.can_roll(course, train, at, course.steps.size)
    if end_from(course, at, scout.squared, train) is some(last) {
      tail_is_gained(
        scout.seconds,
        totals.seconds,
        train.seconds,
        last.seconds,
        course.steps.size - at,
      )
      tail_is_gained(scout.drawn, totals.drawn, train.drawn, last.drawn, course.steps.size - at)
    }
  }
}
