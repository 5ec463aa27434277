// What a plan does to a train, a step at a time. Only claims use this: the plain version and the
// lanes are each proved to follow it, and the rules about a run are proved of it.
import ./braking { has_brakes_for, is_safe }
import ./course { Course }
import ./line { Leg, Limit, Line }
import ./runs { Plan, Run }
import ./standing
import ./step { Rates, Step, is_within, loss_is_bounded, stall_squared }
import ./train { Train }

// One train between two steps, with its time and energy so far.
pub data Progress { squared: F32, seconds: F64, drawn: F64 }

// The squared speed at the end of a step, and what the step adds to the time and the energy.
pub data Stride { squared: F32, seconds: F32, drawn: F32 }

// The speed that a train brings with it costs nothing.
pub spec fn at_start(course: Course) -> Progress {
  Progress { squared: course.start_squared, seconds: 0.0, drawn: 0.0 }
}

// The squared speed at a step's end, before any braking. `cruise` is none if the power is off.
pub spec fn unbraked(step: Step, rates: Rates, cruise: F32?, squared: F32) -> F32 {
  coasted = squared - step.loss(rates, squared)
  if cruise is some(target) { powered(rates, coasted, squared.sqrt(), target) } else { coasted }
}

pub spec fn powered(rates: Rates, coasted: F32, speed: F32, cruise: F32) -> F32 {
  pulled = coasted + pull(rates, speed)
  if coasted >= cruise { coasted } else if pulled < cruise { pulled } else { cruise }
}

// The most that the motors can add in a step.
pub spec fn pull(rates: Rates, speed: F32) -> F32 {
  by_power = rates.power_gain / speed
  if by_power < rates.force_gain { by_power } else { rates.force_gain }
}

pub proof fn pull_is_bounded(rates: Rates, speed: F32) {
  require identical(speed, 0.0) or 0.4 <= speed <= 1001.0
  claim 0.0 <= pull(rates, speed) <= rates.force_gain
}

// Here and below, none stands for a stall.
pub spec fn stride(course: Course, step: Step, cruise: F32?, from: F32) -> Stride? {
  opaque
  wanted = unbraked(step, course.rates(step), cruise, from)
  if wanted < stall_squared { none } else { braked(course, step, from, wanted) }
}

// Brakes from `wanted` if need be, and works out what the step has cost.
pub spec fn braked(course: Course, step: Step, from: F32, wanted: F32) -> Stride {
  rates = course.rates(step)
  squared: F32 = if wanted < step.ceiling { wanted } else { step.ceiling }
  gain = squared - (from - step.loss(rates, from))
  Stride {
    squared,
    seconds: rates.pace / (from.sqrt() + squared.sqrt()),
    drawn: if gain < 0.0 { gain * course.refund } else { gain },
  }
}

pub spec fn advanced(course: Course, step: Step, cruise: F32?, train: Progress?) -> Progress? {
  now = train else return none
  next = stride(course, step, cruise, now.squared) else return none
  now.after(next)
}

pub spec fn Progress.after(self, next: Stride) -> Progress {
  Progress {
    squared: next.squared,
    seconds: @seconds + F64(next.seconds),
    drawn: @drawn + F64(next.drawn),
  }
}

// The train that has followed a plan for `count` steps.
pub spec fn followed(course: Course, plan: Plan, count: Int) -> Progress? {
  require count <= course.steps.size
  decreases count

  if count <= 0 { return at_start(course) }
  step = course.steps[count - 1]
  cruise = if step.from_m < plan.coast_from_m {
    some(runs.squared_speed(plan.cruise))
  } else {
    none
  }

  advanced(course, step, cruise, followed(course, plan, count - 1))
}

// The train that has had its power on for all of `count` steps.
pub spec fn cruised(course: Course, cruise: F32, count: Int) -> Progress? {
  decreases count

  if count <= 0 { return at_start(course) }
  step = course.steps.get(count - 1) else return none
  advanced(course, step, cruise, cruised(course, cruise, count - 1))
}

// A train that has taken steps `from..to` with its power off.
pub spec fn rolled(course: Course, train: Progress?, from: Int, to: Int) -> Progress? {
  decreases to - from
  claim if train is none { result is none }

  if to <= from { return train }
  step = course.steps.get(to - 1) else return none
  advanced(course, step, none, rolled(course, train, from, to - 1))
}

// A plan's run, or none if it stalls, where it stands or in a step.
pub spec fn outcome(course: Course, plan: Plan) -> Run? {
  opaque
  if not course.sets_off(plan.coast_from_m) { return none }
  end = followed(course, plan, course.steps.size) else return none
  runs.billed(course, plan, end.seconds, end.drawn)
}

// This is what its plan really takes and costs.
pub spec fn is_real(course: Course, run: Run) -> Bool { outcome(course, run.plan) == run }

// A train can have this squared speed after `count` steps.
pub spec fn is_possible(course: Course, count: Int, squared: F32) -> Bool {
  if count == 0 { return identical(squared, course.start_squared) }
  0 < count <= course.steps.size
    and 0.0 <= squared <= course.steps[count - 1].ceiling
    and (count == course.steps.size or squared >= stall_squared)
}

pub proof fn stays_possible(course: Course, i: Int, cruise: F32?, train: Progress?) {
  require 0 <= i < course.steps.size
  claim if advanced(course, course.steps[i], cruise, train) is some(next) {
    train is not none and is_possible(course, i + 1, next.squared)
  }
}

pub proof fn is_always_possible(course: Course, plan: Plan, count: Int) {
  require 0 <= count <= course.steps.size
  claim if followed(course, plan, count) is some(now) {
    is_possible(course, count, now.squared)
      and every i in 0..count { followed(course, plan, i) is not none }
  }

  if count > 0 { is_always_possible(course, plan, count - 1) }
}

// Its time and energy are possible too. The bounds are loose, and only keep the floats finite.
pub spec fn can_be_at(course: Course, count: Int, train: Progress) -> Bool {
  is_possible(course, count, train.squared) and has_sums_for(count, train.seconds, train.drawn)
}

pub spec fn has_sums_for(count: Int, seconds: F64, drawn: F64) -> Bool {
  opaque

  claim if result { 0.0 <= seconds <= 1e10 and -1e17 <= drawn <= 1e17 }

  0 <= count <= 10_000_000
    and 0.0 <= seconds <= F64(count) * 300.0
    and drawn.abs() <= F64(count) * 1e9
}

pub proof fn sums_grow(count: Int, seconds: F64, drawn: F64, next: Stride) {
  require has_sums_for(count, seconds, drawn) and count < 10_000_000
  require 0.0 <= next.seconds <= 250.0 and next.drawn.abs() <= 5e8
  claim has_sums_for(count + 1, seconds + F64(next.seconds), drawn + F64(next.drawn))
  claim seconds + F64(next.seconds) >= seconds
  claim if next.drawn <= 0.0 { drawn + F64(next.drawn) <= drawn }
}

pub proof fn time_is_bounded(rates: Rates, from: F32, to: F32) {
  require 0.0 <= from <= 1e6 and 0.0 <= to <= 1e6 and (from >= stall_squared or to >= stall_squared)
  claim 0.0 <= rates.pace / (from.sqrt() + to.sqrt()) <= 250.0
}

pub proof fn drawn_is_bounded(squared: F32, coasted: F32, refund: F32) {
  require 0.0 <= squared <= 1e6 and coasted.abs() <= 3e8 and 0.0 <= refund <= 1.0

  gain = squared - coasted
  drawn = if gain < 0.0 { gain * refund } else { gain }
  claim drawn.abs() <= 5e8 and (gain > 0.0 or drawn <= 0.0)
}

pub proof fn can_advance(course: Course, i: Int, cruise: F32?, train: Progress) {
  require 0 <= i < course.steps.size and can_be_at(course, i, train)

  step = course.steps[i]
  claim if advanced(course, step, cruise, train) is some(next) {
    can_be_at(course, i + 1, next)
      and next.seconds >= train.seconds
      and (cruise is not none or next.drawn <= train.drawn)
  }

  stays_possible(course, i, cruise, train)
  loss_is_bounded(step, course.rates(step), train.squared)
  if stride(course, step, cruise, train.squared) is some(next) {
    time_is_bounded(course.rates(step), train.squared, next.squared)
    coasted = train.squared - step.loss(course.rates(step), train.squared)
    prove coasted.abs() <= 3e8
    unfold stride(course, step, cruise, train.squared)
    drawn_is_bounded(next.squared, coasted, course.refund)
    prove next.drawn.abs() <= 5e8
    if cruise is none {
      prove next.squared <= coasted
      prove next.squared - coasted <= 0.0
      prove next.drawn <= 0.0
    }

    sums_grow(i, train.seconds, train.drawn, next)
  }
}

pub proof fn can_roll(course: Course, train: Progress, from: Int, to: Int) {
  require 0 <= from <= to <= course.steps.size and can_be_at(course, from, train)
  decreases to - from
  claim if rolled(course, train, from, to) is some(end) {
    can_be_at(course, to, end) and end.seconds >= train.seconds and end.drawn <= train.drawn
  }

  if from < to {
    can_roll(course, train, from, to - 1)
    if rolled(course, train, from, to - 1) is some(now) { can_advance(course, to - 1, none, now) }
  }
}

pub proof fn cruising_is_possible(course: Course, cruise: F32, count: Int) {
  require 0 <= count <= course.steps.size
  claim if cruised(course, cruise, count) is some(now) { can_be_at(course, count, now) }

  if count > 0 {
    cruising_is_possible(course, cruise, count - 1)
    if cruised(course, cruise, count - 1) is some(now) {
      can_advance(course, count - 1, cruise, now)
    }
  }
}

pub proof fn rolls_on(course: Course, train: Progress?, from: Int, at: Int, to: Int) {
  require from <= at <= to
  decreases to - at
  claim identical(
    rolled(course, train, from, to),
    rolled(course, rolled(course, train, from, at), at, to),
  )

  if at < to { rolls_on(course, train, from, at, to - 1) }
}

// `cutoff` is the first step that starts at or after `at_m`.
pub spec fn is_cutoff(steps: [Step], at_m: Int, cutoff: Int) -> Bool {
  0 <= cutoff <= steps.size and every i, step in steps { (i < cutoff) == (step.from_m < at_m) }
}

pub proof fn cruises_and_rolls(course: Course, plan: Plan, cutoff: Int, count: Int) {
  require is_cutoff(course.steps, plan.coast_from_m, cutoff) and 0 <= count <= course.steps.size
  decreases count

  at_cutoff = cruised(course, runs.squared_speed(plan.cruise), min(cutoff, count))
  claim identical(followed(course, plan, count), rolled(course, at_cutoff, cutoff, count))

  if count > 0 { cruises_and_rolls(course, plan, cutoff, count - 1) }
}

// The motors play no part in coasting.
pub proof fn rolls_alike(a: Course, b: Course, train: Progress, from: Int, to: Int) {
  require a.coasts_like(b)
  decreases to - from
  claim identical(rolled(a, train, from, to), rolled(b, train, from, to))

  if from < to and a.steps.get(to - 1) is some(step) {
    rolls_alike(a, b, train, from, to - 1)
    if rolled(a, train, from, to - 1) is some(now) {
      prove identical(stride(a, step, none, now.squared), stride(b, step, none, now.squared))
    }
  }
}

pub proof fn like_steps_are_alike(course: Course, a: Step, b: Step, cruise: F32, from: F32) {
  require a.is_like(b) and b.ceiling >= stall_squared and stall_squared <= from <= 1e6
  claim identical(stride(course, a, cruise, from), stride(course, b, cruise, from))

  rates = course.rates(a)
  prove identical(from - a.loss(rates, from), from - b.loss(rates, from))
}

// The train starts within the first step's limit, ends each step within that step's limit and the
// next one's, ends the last at a standstill, and always has the brakes to do so.
pub spec fn is_driven_safely(course: Course, plan: Plan) -> Bool {
  opaque
  is_within(course.start_squared, course.steps[0]) and every i, step in course.steps {
    followed(course, plan, i) is some(start)
      and followed(course, plan, i + 1) is some(end)
      and is_safe(course.steps, i, end.squared)
      and has_brakes_for(step, course.rates(step), start.squared)
  }
}

// Every run that arrives was driven safely.
pub proof fn real_runs_are_safe(course: Course, run: Run) {
  require is_real(course, run)
  claim is_driven_safely(course, run.plan)

  unfold outcome(course, run.plan)
  prove every i, step in course.steps {
    followed(course, run.plan, i) is some(start)
      and followed(course, run.plan, i + 1) is some(end)
      and is_safe(course.steps, i, end.squared)
      and has_brakes_for(step, course.rates(step), start.squared)
  } by {
    is_always_possible(course, run.plan, i + 1)
    if followed(course, run.plan, i) is some(start) { course.brakes_suffice(i, start.squared) }
  }
}

// Whatever the plan, the clock starts as the nose passes km 0 at the line's speed, or leaves a stop
// from rest, and nothing has been drawn for that speed. `driven` may have motors out.
pub proof fn starts_as_given(
  the_train: Train,
  the_line: Line,
  leg: Leg,
  course: Course,
  driven: Course,
  plan: Plan,
) {
  require course.is_laid_out_for(the_train, the_line, leg) and driven.coasts_like(course)

  kmh = if leg.from_m == 0 { Int(the_line.start_kmh) } else { 0 }
  claim driven.steps[0].from_m == leg.from_m
  claim followed(driven, plan, 0) is some(start)
    and start.squared == F32(kmh * kmh)
    and start.seconds == 0.0
    and start.drawn == 0.0
}

// No run that arrives has set off from rest where the train couldn't move.
pub proof fn only_leaves_if_it_can(
  the_train: Train,
  the_line: Line,
  leg: Leg,
  course: Course,
  motors_out: Size,
  driven: Course,
  run: Run,
) {
  require course.is_laid_out_for(the_train, the_line, leg) and driven.coasts_like(course)
  require driven.pulls_like(the_train, motors_out) and is_real(driven, run)
  require leg.from_m > 0 or the_line.start_kmh == 0

  is_coasting = run.plan.coast_from_m <= leg.from_m
  pull_n = if is_coasting { 0.0 } else { standing.pull_n(the_train, motors_out) }
  claim pull_n > standing.resistance_n(the_train, the_line, leg.from_m)
}

// The limits, from the track's side: while any metre of a limit is under the train, it's in some
// step, and is within that limit at both of the step's ends. The metre may be behind the leg's
// start.
pub proof fn never_speeds(
  the_train: Train,
  the_line: Line,
  leg: Leg,
  course: Course,
  run: Run,
  limit: Limit,
  metre: Int,
  nose_m: Int,
) {
  require course.is_laid_out_for(the_train, the_line, leg) and is_real(course, run)
  require the_line.limits.has(limit) and limit.from_m <= metre < limit.to_m
  require leg.from_m <= nose_m < leg.to_m and nose_m - the_train.length_m <= metre <= nose_m

  most = F32(limit.kmh * limit.kmh)
  claim any i, step in course.steps {
    step.from_m <= nose_m < step.to_m()
      and followed(course, run.plan, i) is some(start)
      and start.squared <= most
      and followed(course, run.plan, i + 1) is some(end)
      and end.squared <= most
  }

  real_runs_are_safe(course, run)
  if course.steps.find_where(each => nose_m < each.to_m()) is some(at) {
    kmh = Int(course.steps[at].limit_kmh)
    prove course.steps[at].from_m <= nose_m and kmh <= limit.kmh
    prove 0.0 <= F32(kmh * kmh) <= most
  }
}
