// The energy that a plan has to match, by its journey time, to be worth driving to the end.
//
// The bar is only ever set by runs that have really been driven, and is only compared with what a
// plan must at least cost. So a plan that misses it has been beaten, and can't be in the answer.
import ./course { Course }
import ./question { Question }
import ./runs { Run }
import ./tails { Tail }

// A slot is a second wide unless the quickest run is longer than this, and the slots reach to four
// times as long.
const quickest_slots = 32_768
const max_slots = 4 * quickest_slots

// Several times the error of the few F32 operations below.
const rounding: F32 = 1.0 / 1_048_576.0

// The tail of a train that's faster than every scout.
pub const unbounded = Tail { squared: F32.infinity(), seconds: 0.0, drawn: -F32.infinity() }

pub type Bar {
  start_seconds: F32,
  slots_per_second: F32,
  // The first slot is for times that beat the quickest, and the last goes on forever.
  joules: List<F32>,
  joules_per_squared: F32,
  auxiliary_watts: F32,
}

// `known` is the trade-off of the runs so far.
pub fn Bar.new(course: Course, question: Question, known: [Run]) -> Bar {
  var width = 1
  while width * quickest_slots < question.quickest { width *= 2 }
  last_change = if question.deadlines is some(deadlines) {
    deadlines.last()
  } else {
    known.last()?.seconds
  }

  var joules: List<F32> = [F32.infinity()], kept: Size = 0, seconds = question.quickest
  while joules.size < max_slots {
    deadline = question.deadline_for(seconds) else {
      joules.push(-F32.infinity())
      break
    }

    while kept < known.size and known[kept].seconds <= deadline { kept += 1 }
    joules.push(if kept == 0 { F32.infinity() } else { just_over(known[kept - 1].joules) })
    if seconds > (last_change else 0) { break }
    seconds += width
  }

  Bar {
    start_seconds: F32(question.quickest - 1 - width),
    slots_per_second: 1.0 / F32(width),
    joules,
    joules_per_squared: F32(course.joules_per_squared),
    auxiliary_watts: F32(course.auxiliary_watts),
  }
}

// A plan that ties with the best so far has to be driven too, since it may come first.
fn just_over(joules: Int) -> F32 { F32(joules) + F32(joules).abs() * rounding + 1.0 }

// Returns false only if a plan that has cost this much, and has at least this tail left, is beaten.
pub inline fn Bar.may_be_met(
  self,
  seconds: F32,
  drawn: F32,
  tail_seconds: F32,
  tail_drawn: F32,
) -> Bool {
  least_seconds = (seconds + tail_seconds) * (1.0 - rounding)
  least_drawn = drawn + tail_drawn - (drawn.abs() + tail_drawn.abs()) * rounding
  least_joules = least_drawn * @joules_per_squared + least_seconds * @auxiliary_watts
  least_joules <= @joules[@slot(least_seconds)]
}

inline fn Bar.slot(self, seconds: F32) -> u32 {
  (slot, last) = (((seconds - @start_seconds) * @slots_per_second).floor(), F32(@joules.size - 1))
  within = if slot < last { slot } else { last }

  // From 2^23 up, an F32's low bits are its value. Unlike `to_int`, this works on whole vectors.
  (8_388_608.0 + if within > 0.0 { within } else { 0.0 }).bits() & 0x7f_ffff
}
