// Tells whether a coasting train will reach the platform, from its speed alone.
//
// A faster train stays ahead of a slower one, so at each place there's one speed that divides those
// that arrive from those that stall. Rounding blurs it, so there are two speeds here, a hair apart,
// and a train that's between them has to be driven.
import ./course { Course }
import ./motion { Progress }
import ./overtaking
import ./step { Harshest, Rates, Step, stall_squared }

// Both are squared speeds at the start of a step.
pub data Reach { stalls_up_to: F32, arrives_from: F32 }

const just_stalled = stall_squared.nextafter(0.0)
const unknown = Reach { stalls_up_to: -1.0, arrives_from: F32.infinity() }

// Both speeds are right about any train that coasts from step `at`.
pub spec fn Reach.is_right(self, course: Course, at: Int) -> Bool {
  opaque
  every train: Progress { @is_right_about(course, at, train) }
}

pub spec fn Reach.is_right_about(self, course: Course, at: Int, train: Progress) -> Bool {
  if not motion.is_possible(course, at, train.squared) { return true }
  arrives = motion.rolled(course, train, at, course.steps.size) is not none
  if arrives { not (train.squared <= @stalls_up_to) } else { not (train.squared >= @arrives_from) }
}

pub spec fn are_right(reaches: [Reach], course: Course, cutoffs: [Size]) -> Bool {
  reaches.size == cutoffs.size
    and every i, cutoff in cutoffs { reaches[i].is_right(course, cutoff) }
}

// Returns the reach before each of the steps in `cutoffs`, which are in order.
pub fn at_cutoffs(course: Course, cutoffs: [Size]) -> List<Reach> {
  claim are_right(result, course, cutoffs)

  var found = List.filled(cutoffs.size, unknown)
  allowance = overtaking.rounding_allowance(course.harshest) else return found
  var reach = Reach { stalls_up_to: -1.0, arrives_from: 0.0 }, at: Size = course.steps.size
  var loss: F32 = 0.0
  for i, cutoff in reverse cutoffs {
    // The reach has been worked back from the platform as far as step `at`.
    invariant at <= course.steps.size and reach.is_right(course, at)

    // At the very start, a train may be below the speeds that the allowance is good for, and may
    // not set off at all.
    if cutoff == 0 { break }
    for offset, step in reverse course.steps[cutoff..at] {
      spec later = reach
      reach = reach.before(step, course.rates(step), course.harshest, allowance, edit loss)
      proof reach.works_back(later, course, cutoff + offset)
    }

    found[i] = reach
    at = cutoff
  }

  found
}

// Works back through a step. `loss` is about that of a train that just arrives, and the last step's
// is the first guess at this one's.
inline fn Reach.before(
  self,
  step: Step,
  rates: Rates,
  most: Harshest,
  allowance: F32,
  edit loss: F32,
) -> Reach {
  proved require most.covers(step, rates) and overtaking.is_allowance(allowance, most)
  claim every squared: F32 {
    if stall_squared <= squared <= most.squared {
      result.leads_to(self, step, squared - step.loss(rates, squared), squared)
    }
  }

  if step.ceiling <= @stalls_up_to { return Reach { ..unknown, stalls_up_to: F32.infinity() } }
  too_slow = if @stalls_up_to > just_stalled { @stalls_up_to } else { just_stalled }
  loss = step.loss(rates, max(too_slow + loss, stall_squared))
  stalls_up_to = entry_for_at_most(too_slow, step, rates, most, allowance, loss)
  if not (step.ceiling >= @arrives_from) { return Reach { ..unknown, stalls_up_to } }

  enough = if @arrives_from > stall_squared { @arrives_from } else { stall_squared }
  Reach {
    stalls_up_to,
    arrives_from: entry_for_at_least(enough, step, rates, most, allowance, loss),
  }
}

// Returns a squared speed up to which a train coasts through the step to `end` or less. Here and
// below, the guess is nearly always right to the last bit, and is then checked.
inline fn entry_for_at_most(
  end: F32,
  step: Step,
  rates: Rates,
  most: Harshest,
  allowance: F32,
  loss: F32,
) -> F32 {
  proved require most.covers(step, rates) and overtaking.is_allowance(allowance, most)
  claim every squared: F32 {
    if stall_squared <= squared <= result { squared - step.loss(rates, squared) <= end }
  }

  guess = end + (step.loss(rates, max(end + loss, stall_squared)) - allowance)
  var entry: F32 = if guess < most.squared { guess } else { most.squared }
  var nudge = F32.epsilon() * entry / 2.0
  while stall_squared <= entry <= most.squared {
    if entry - (step.loss(rates, entry) - allowance) <= end {
      prove every squared: F32 {
        if stall_squared <= squared <= entry { squared - step.loss(rates, squared) <= end }
      } by {
        overtaking.never_happens(step, rates, most, allowance, squared, entry)
      }

      return entry
    }

    entry -= nudge
    nudge *= 2.0
  }

  -1.0
}

// Returns a squared speed from which a train coasts through the step to `end` or more.
inline fn entry_for_at_least(
  end: F32,
  step: Step,
  rates: Rates,
  most: Harshest,
  allowance: F32,
  loss: F32,
) -> F32 {
  proved require most.covers(step, rates) and overtaking.is_allowance(allowance, most)
  claim every squared: F32 {
    if result <= squared <= most.squared { squared - step.loss(rates, squared) >= end }
  }

  guess = end + (step.loss(rates, max(end + loss, stall_squared)) + allowance)
  var entry = max(guess, stall_squared)
  var nudge = F32.epsilon() * entry / 2.0
  while stall_squared <= entry <= most.squared {
    if entry - (step.loss(rates, entry) + allowance) >= end {
      prove every squared: F32 {
        if entry <= squared <= most.squared { squared - step.loss(rates, squared) >= end }
      } by {
        overtaking.never_happens(step, rates, most, allowance, entry, squared)
      }

      return entry
    }

    entry += nudge
    nudge *= 2.0
  }

  F32.infinity()
}

// If this reach decides for a train that enters the step at `squared`, so does the one after it.
spec fn Reach.leads_to(self, later: Reach, step: Step, coasted: F32, squared: F32) -> Bool {
  next: F32 = if coasted < step.ceiling { coasted } else { step.ceiling }
  (not (squared <= @stalls_up_to) or coasted < stall_squared or next <= later.stalls_up_to)
    and (not (squared >= @arrives_from)
      or (coasted >= stall_squared and next >= later.arrives_from))
}

proof fn Reach.works_back(self, later: Reach, course: Course, at: Int) {
  require 0 < at < course.steps.size and later.is_right(course, at + 1)

  step = course.steps[at]

  require every squared: F32 {
    if stall_squared <= squared <= course.harshest.squared {
      @leads_to(later, step, squared - step.loss(course.rates(step), squared), squared)
    }
  }

  claim @is_right(course, at)

  prove every train: Progress { @is_right_about(course, at, train) } by {
    motion.rolls_on(course, train, at, at + 1, course.steps.size)
    if motion.advanced(course, step, none, train) is some(next) {
      prove later.is_right_about(course, at + 1, next)
    }
  }
}
