// The energy that a plan has to match, by its journey time, to be worth driving to the end.
//
// The bar is only ever set by runs that have really been driven, and is only compared with what a
// plan must at least cost. So a plan that misses it has been beaten, and can't be in the answer.
part proofs/bar

import ./course { Course }
import ./motion { Progress }
import ./question { Question }
import ./runs { Plan, Run }
import ./tails { Tail }

// A slot is a second wide unless the quickest run is longer than this, and the slots reach to four
// times as long.
const quickest_slots = 32_768
const max_slots = 4 * quickest_slots

// Far longer than the longest line takes at a crawl.
const max_seconds = 10_000_000_000

// Several times the error of the few F32 operations below.
const rounding: F32 = 1.0 / 1_048_576.0

// The tail of a train that's faster than every scout.
pub const unbounded = Tail { squared: F32.infinity(), seconds: 0.0, drawn: -F32.infinity() }

pub type Bar {
  start_seconds: F32,
  slots_per_second: F32,
  slot_seconds: ProofOnly<Int>,
  // The first slot is for times that beat the quickest, and the last goes on forever.
  joules: List<F32>,
  joules_per_squared: F32,
  auxiliary_watts: F32,
}

// If this bar rejects a train by sound tails, the question doesn't need that train's run.
pub proof fn Bar.only_rejects_the_beaten(
  self,
  course: Course,
  question: Question,
  known: [Run],
  plan: Plan,
  at: Int,
  train: Progress,
  found: [Tail],
) {
  require @is_set_by(course, question, known) and motion.can_be_at(course, at, train)
  require every tail in found { tail.is_sound(course, at) }
  require @rejects_by_any(train, found)
  claim if motion.rolled(course, train, at, course.steps.size) is some(end) {
    question.can_do_without(runs.billed(course, plan, end.seconds, end.drawn), known)
  }

  motion.can_roll(course, train, at, course.steps.size)
  @never_rejects_the_unbounded(course, question, known, train)
  if motion.rolled(course, train, at, course.steps.size) is some(end)
      and found.first_where(each => train.squared <= each.squared and @rejects(train, each))
        is some(tail) {
    prove tail.is_sound(course, at)
    unfold tail.is_sound(course, at)
    @rejects_by_a_lower_bound(course, question, known, plan, train, end, tail)
  }
}

// It rejects this train by one of these tails that the train is no faster than.
pub spec fn Bar.rejects_by_any(self, train: Progress, found: [Tail]) -> Bool {
  @rejects(train, unbounded)
    or any tail in found { train.squared <= tail.squared and @rejects(train, tail) }
}

pub spec fn Bar.rejects(self, train: Progress, tail: Tail) -> Bool {
  @rejects_at(F32(train.seconds), F32(train.drawn), tail.seconds, tail.drawn)
}

pub spec fn Bar.rejects_at(
  self,
  seconds: F32,
  drawn: F32,
  tail_seconds: F32,
  tail_drawn: F32,
) -> Bool {
  opaque
  time = least_seconds(seconds, tail_seconds)
  joules = least_drawn(drawn, tail_drawn) * @joules_per_squared + time * @auxiliary_watts
  any slot in 0..@joules.size { @has_reached(slot, time) and not (joules <= @joules[slot]) }
}

spec fn Bar.has_reached(self, slot: Int, seconds: F32) -> Bool {
  slot == 0
    or (0 < slot <= max_slots and F32(slot) <= (seconds - @start_seconds) * @slots_per_second)
}

pub spec fn Bar.is_set_by(self, course: Course, question: Question, known: [Run]) -> Bool {
  opaque
  0 <= question.quickest <= max_seconds
    and 1 <= @slot_seconds <= max_seconds
    and identical(@start_seconds, F32(max(question.quickest - 1 - @slot_seconds, 0)))
    and identical(@slots_per_second, 1.0 / F32(@slot_seconds))
    and identical(@joules_per_squared, F32(course.joules_per_squared))
    and identical(@auxiliary_watts, F32(course.auxiliary_watts))
    and are_fair(@joules, @slot_seconds, question, known)
}

// `known` is the trade-off of the runs so far.
pub fn Bar.new(course: Course, question: Question, known: [Run]) -> Bar {
  require 0 <= question.quickest <= max_seconds
  claim result.is_set_by(course, question, known)

  var width = 1
  while width * quickest_slots < question.quickest { width *= 2 }
  last_change = if question.deadlines is some(deadlines) {
    deadlines.last()
  } else {
    known.last()?.seconds
  }

  var joules: List<F32> = [F32.infinity()], kept: Size = 0, seconds = question.quickest
  while joules.size < max_slots {
    level = level_for(seconds, question, known, edit kept)
    proof stay_fair(joules, level, width, seconds, question, known)
    joules.push(level)
    if seconds > (last_change else 0) { break }
    seconds += width
  }

  Bar {
    start_seconds: F32(max(question.quickest - 1 - width, 0)),
    slots_per_second: 1.0 / F32(width),
    slot_seconds: proof_only(width),
    joules,
    joules_per_squared: F32(course.joules_per_squared),
    auxiliary_watts: F32(course.auxiliary_watts),
  }
}

// `kept` counts the known runs that keep the deadline, and goes on from the slot before.
inline fn level_for(seconds: Int, question: Question, known: [Run], edit kept: Size) -> F32 {
  claim if seconds >= question.quickest { is_fair(result, seconds, question, known) }

  deadline = question.deadline_for(seconds) else return -F32.infinity()
  while kept < known.size and known[kept].seconds <= deadline { kept += 1 }
  if known.get(kept - 1) is some(rival) and rival.seconds <= deadline {
    just_over(rival.joules)
  } else {
    F32.infinity()
  }
}

// A plan that ties with the best so far has to be driven too, since it may come first.
fn just_over(joules: Int) -> F32 { F32(joules) + F32(joules).abs() * rounding + 1.0 }

// Returns false only if a plan that has cost this much, and has at least this tail left, is beaten.
pub inline fn Bar.may_be_met(
  self,
  seconds: F32,
  drawn: F32,
  tail_seconds: F32,
  tail_drawn: F32,
) -> Bool {
  claim result or @rejects_at(seconds, drawn, tail_seconds, tail_drawn)

  time = least_seconds(seconds, tail_seconds)
  joules = least_drawn(drawn, tail_drawn) * @joules_per_squared + time * @auxiliary_watts
  joules <= @joules[@slot(time)]
}

inline fn least_seconds(so_far: F32, left: F32) -> F32 { (so_far + left) * (1.0 - rounding) }

inline fn least_drawn(so_far: F32, left: F32) -> F32 {
  so_far + left - (so_far.abs() + left.abs()) * rounding
}

inline fn Bar.slot(self, seconds: F32) -> u32 {
  claim @has_reached(result, seconds)

  (slot, last) = ((seconds - @start_seconds) * @slots_per_second, F32(@joules.size - 1))
  within = if slot < last { slot.floor() } else { last }

  // From 2^23 up, an F32's low bits are its value. Unlike `to_int`, this works on whole vectors. A
  // proof can't follow it, so it's checked, and the first slot would let any plan through.
  found = (8_388_608.0 + if within > 0.0 { within } else { 0.0 }).bits() % max_slots
  if F32(found) <= slot { found } else { 0 }
}
