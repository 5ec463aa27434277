// Tells whether a coasting train will reach the platform, from its speed alone.
//
// A faster train stays ahead of a slower one, so at each place there's one speed that divides those
// that arrive from those that stall. Rounding blurs it, so there are two speeds here, a hair apart,
// and a train that's between them has to be driven.
import ./course { Course, Rates, Step, stall_squared }

// Both are squared speeds at the start of a step.
pub data Reach { stalls_up_to: F32, arrives_from: F32 }

const unknown = Reach { stalls_up_to: -1.0, arrives_from: F32.infinity() }

// Returns a loss that's more than twice what rounding can do to any step's. If it's taken off a
// train's loss, no slower train can end the step faster, and if it's added, no faster train can end
// it slower. Returns none if drag is so fierce that even without rounding, a slower train might.
pub fn rounding_allowance(course: Course) -> F32? {
  most = course.harshest
  if most.loss_per_squared + most.loss_per_kmh > 0.9 { return none }
  8.0 * F32.epsilon() * most.loss()
}

// Returns the reach before each of the steps in `stops`, which are in order.
pub fn at_stops(course: Course, stops: [Size]) -> List<Reach> {
  var found = List.filled(stops.size, unknown)
  allowance = rounding_allowance(course) else return found
  var reach = Reach { stalls_up_to: -1.0, arrives_from: 0.0 }, at: Size = course.steps.size
  var loss: F32 = 0.0
  for i, stop in reverse stops {
    // At the very start, a train is below the speeds that the allowance is good for.
    if stop == 0 { break }
    for step in reverse course.steps[stop..at] {
      reach = reach.before(step, course.rates(step), allowance, edit loss)
    }

    found[i] = reach
    at = stop
  }

  found
}

// Works back through a step. `loss` is about that of a train that just arrives, and the last step's
// is the first guess at this one's.
inline fn Reach.before(self, step: Step, rates: Rates, allowance: F32, edit loss: F32) -> Reach {
  if step.ceiling <= @stalls_up_to { return Reach { ..unknown, stalls_up_to: F32.infinity() } }
  too_slow = max(@stalls_up_to, stall_squared.nextafter(0.0))
  enough = max(@arrives_from, stall_squared)
  loss = step.loss(rates, max(too_slow + loss, stall_squared))

  // Each guess is nearly always right to the last bit, and is then checked.
  var stalls_up_to = too_slow + (step.loss(rates, max(too_slow + loss, stall_squared)) - allowance)
  var nudge = F32.epsilon() * stalls_up_to / 2.0
  while stalls_up_to >= stall_squared
      and stalls_up_to - (step.loss(rates, stalls_up_to) - allowance) > too_slow {
    stalls_up_to -= nudge
    nudge *= 2.0
  }

  if stalls_up_to < stall_squared { stalls_up_to = -1.0 }
  if step.ceiling < @arrives_from { return Reach { ..unknown, stalls_up_to } }

  guess = enough + (step.loss(rates, max(enough + loss, stall_squared)) + allowance)
  var arrives_from = max(guess, stall_squared)
  nudge = F32.epsilon() * arrives_from / 2.0
  while arrives_from - (step.loss(rates, arrives_from) + allowance) < enough {
    arrives_from += nudge
    nudge *= 2.0
  }

  Reach { stalls_up_to, arrives_from }
}
