// The fast version: drives 32 trains side by side, one in each SIMD lane. They all take the same
// step at once, so a step's numbers are broadcast and nothing is gathered.
//
// Each lane does plain.drive's float operations in the same order. That gives identical answers
// even for a train that barely clears a summit, where a rounding can be worth many seconds.
part proofs/lanes

import masks
import cpu/simd512
import ./course { Course }
import ./flat_out
import ./motion { Progress, Stride }
import ./pushing
import ./runs { TenthsOfKmh }
import ./step { Rates, Step, loss_is_bounded, stall_squared }
import ./tails

// Two AVX-512 vectors are enough to keep the divider busy while each waits for its square root.
pub const width = 32

const steps_between_stall_checks = 128

pub type Row = [F32; width]
pub type Sums = [F64; width]

pub data Lanes {
  cruise_squared: Row = [0.0; width],
  least_cruise_squared: F32 = 0.0,
  squared: Row = [0.0; width],
  // The least squared speed that a lane has been left with before braking. After a stall, the
  // lane's other numbers mean nothing, and may be NaN.
  slowest: Row = [stall_squared; width],
  seconds: Sums = [0.0; width],
  drawn: Sums = [0.0; width],
}

// The train in a lane, or none if it has stalled.
pub spec fn Lanes.train(self, lane: Int) -> Progress? {
  if not (0 <= lane < width and @slowest[lane] >= stall_squared) { return none }
  Progress { squared: @squared[lane], seconds: @seconds[lane], drawn: @drawn[lane] }
}

// Each lane has the train that has held its cruising speed for `count` steps.
pub spec fn Lanes.have_cruised(self, course: Course, count: Int) -> Bool {
  opaque
  0 <= count <= course.steps.size and every k in 0..width { @lane_has_cruised(k, course, count) }
}

spec fn Lanes.lane_has_cruised(self, k: Int, course: Course, count: Int) -> Bool {
  0 <= k < width
    and 0.009 <= @least_cruise_squared <= @cruise_squared[k] <= 1e6
    and identical(@train(k), motion.cruised(course, @cruise_squared[k], count))
}

pub spec fn Lanes.have_rolled(self, start: Lanes, course: Course, from: Int, to: Int) -> Bool {
  opaque
  every k in 0..width {
    identical(@train(k), motion.rolled(course, start.train(k), from, to))
  }
}

pub spec fn Lanes.have_glided(
  self,
  start: Lanes,
  course: Course,
  allowance: F32,
  from: Int,
  to: Int,
) -> Bool {
  opaque
  every k in 0..width {
    identical(@train(k), tails.glided(course, allowance, start.train(k), from, to))
  }
}

pub spec fn Lanes.have_been_pushed(self, course: Course, pushes: Row, count: Int) -> Bool {
  opaque
  every k in 0..width { @lane_has_been_pushed(k, course, pushes, count) }
}

pub spec fn Lanes.lane_has_been_pushed(
  self,
  k: Int,
  course: Course,
  pushes: Row,
  count: Int,
) -> Bool {
  0 <= k < width
    and 0.009 <= @cruise_squared[k] <= 1e6
    and -10.0 <= pushes[k] <= 10.0
    and identical(@train(k), pushing.pushed(course, @cruise_squared[k], pushes[k], count))
}

// The first lanes have these cruising speeds.
pub spec fn Lanes.are_for(self, cruises: [TenthsOfKmh]) -> Bool {
  cruises.size <= width
    and every k, cruise in cruises { identical(@cruise_squared[k], runs.squared_speed(cruise)) }
}

// Returns lanes that have no trains, and count as stalled.
pub fn Lanes.empty() -> Lanes { Lanes { slowest: [0.0; width] } }

// Returns trains at the start of the course. A spare lane does the same as the last real one.
pub fn Lanes.at_start(course: Course, cruises: [TenthsOfKmh]) -> Lanes {
  require 1 <= cruises.size <= width
  claim result.are_for(cruises)
  claim result.have_cruised(course, 0)

  var trains = Lanes { squared: [course.start_squared; width] }
  for lane in 0..width {
    trains.cruise_squared[lane] = runs.squared_speed(cruises[min(lane, cruises.size - 1)])
  }

  trains.least_cruise_squared = trains.cruise_squared.min() else panic("there are lanes")
  trains
}

pub fn Lanes.has_stalled(self, lane: Int) -> Bool { not (@slowest[lane] >= stall_squared) }

pub fn Lanes.progress(self, lane: Int) -> Progress {
  Progress { squared: @squared[lane], seconds: @seconds[lane], drawn: @drawn[lane] }
}

// Puts a moving train in a lane, in place of whatever was there.
pub fn Lanes.place(edit self, lane: Int, progress: Progress) {
  claim every k in 0..width {
    identical(@train(k), if k == lane { some(progress) } else { (old self).train(k) })
  }

  @squared[lane] = progress.squared
  @slowest[lane] = stall_squared
  @seconds[lane] = progress.seconds
  @drawn[lane] = progress.drawn
}

pub fn Lanes.copy_lane(edit self, lane: Int, source: Lanes, source_lane: Int) {
  claim identical(
    @cruise_squared[..],
    (old @cruise_squared).with_item_at(lane, source.cruise_squared[source_lane]),
  )
  claim every course: Course {
    every count: Size {
      if (old self).have_cruised(course, count) and source.have_cruised(course, count) {
        @have_cruised(course, count)
      }
    }
  }

  @place(lane, source.progress(source_lane))
  @slowest[lane] = source.slowest[source_lane]
  @cruise_squared[lane] = source.cruise_squared[source_lane]
  @least_cruise_squared = min(@least_cruise_squared, source.least_cruise_squared)
}

// Takes steps `from..to` with the power on. `strides` are those of the course's flat-out run.
pub simd fn Lanes.cruise(edit self, course: Course, strides: [Stride], from: Size, to: Size) {
  proved require flat_out.is_run_of(course, strides) and @have_cruised(course, from) and from <= to
  claim @have_cruised(course, to) and identical(@cruise_squared, old @cruise_squared)

  simd512.enable()
  (steps, cruise, least_cruise) = (course.steps[..to], @cruise_squared, @least_cruise_squared)
  var squared = in_registers(@squared), slowest = in_registers(@slowest)
  var seconds = in_registers(@seconds), drawn = in_registers(@drawn)
  var speed = square_roots(squared), at = from
  while at < steps.size {
    // Each lane is the model's train, however it got here: by a step, or by either shortcut.
    invariant Lanes { ..self, squared, slowest, seconds, drawn }.have_cruised(course, at)

    spec before = Lanes { ..self, squared, slowest, seconds, drawn }
    step = steps[at]
    rates = course.rates(step)
    coasted = coasted_through(step, rates, squared, speed, none)
    wanted = with_power(rates, coasted, speed, cruise)
    was = squared
    proof power_is_right(course, at, before, speed, coasted, wanted)
    increments = end_step(step, rates, course.refund, coasted, wanted, edit squared, edit speed)
    note_slowest(edit slowest, wanted)
    increments.add_to(edit seconds, edit drawn)
    spec after = Lanes { ..self, squared, slowest, seconds, drawn }
    proof cruises_a_step(course, at, before, coasted, wanted, increments, after)

    leader = strides[at].squared
    spec taken = at
    at += 1
    if masks.bitmask_x32(k => squared[k] != leader) == 0 and least_cruise >= stall_squared {
      // They're all on the flat-out run, and stay on it until one has to hold back.
      proof joins_flat_out(course, strides, at, after)
      while at < steps.size and strides[at].squared <= least_cruise {
        spec behind = Lanes { ..after, squared: [strides[at - 1].squared; width], seconds, drawn }
        add_stride(strides[at], edit seconds, edit drawn)
        proof follows_flat_out(course, strides, at, behind, seconds, drawn)
        at += 1
      }

      squared = [strides[at - 1].squared; width]
      speed = [strides[at - 1].squared.sqrt(); width]
    } else if masks.bitmask_x32(k => squared[k] != was[k]) == 0 {
      // They've all kept their speed, and will for as long as the line is the same.
      proof becomes_steady(course, at, step, was, increments, after)
      while at < steps.size and steps[at].is_like(step) {
        spec behind = Lanes { ..after, seconds, drawn }
        increments.add_to(edit seconds, edit drawn)
        proof stays_steady(course, taken, at, behind, increments, seconds, drawn)
        at += 1
      }
    }
  }

  (@squared, @slowest, @seconds, @drawn) = (squared, slowest, seconds, drawn)
}

// Takes steps `from..to` with the power on, and each lane's loss less by its push.
pub simd fn Lanes.cruise_pushed(edit self, course: Course, from: Size, to: Size, pushes: Row) {
  proved require @have_been_pushed(course, pushes, from)
  claim @have_been_pushed(course, pushes, to) and identical(@cruise_squared, old @cruise_squared)

  simd512.enable()
  var squared = in_registers(@squared), slowest = in_registers(@slowest)
  var seconds = in_registers(@seconds), drawn = in_registers(@drawn)
  var speed = square_roots(squared)
  for offset, step in course.steps[from..to] {
    spec before = Lanes { ..self, squared, slowest, seconds, drawn }
    rates = course.rates(step)
    coasted = coasted_through(step, rates, squared, speed, pushes)
    wanted = with_power(rates, coasted, speed, @cruise_squared)
    spec entry_speed = speed
    increments = end_step(step, rates, course.refund, coasted, wanted, edit squared, edit speed)
    note_slowest(edit slowest, wanted)
    increments.add_to(edit seconds, edit drawn)
    spec after = Lanes { ..self, squared, slowest, seconds, drawn }
    proof pushes_a_step(
      course,
      pushes,
      from + offset,
      before,
      entry_speed,
      coasted,
      wanted,
      increments,
      after,
    )
  }

  (@squared, @slowest, @seconds, @drawn) = (squared, slowest, seconds, drawn)
}

// Takes steps `from..to` with the power off.
pub simd fn Lanes.coast(edit self, course: Course, from: Size, to: Size) {
  claim from <= to and @have_rolled(old self, course, from, to)

  simd512.enable()
  @roll(course, from, to, none)
}

// The same, but each step's loss is less by `allowance`.
pub simd fn Lanes.glide(edit self, course: Course, from: Size, to: Size, allowance: F32) {
  claim @have_glided(old self, course, allowance, from, to)

  simd512.enable()
  @roll(course, from, to, allowance)
}

inline fn Lanes.roll(edit self, course: Course, from: Size, to: Size, allowance: F32?) {
  require from <= to <= course.steps.size
  claim @have_moved(old self, course, allowance, from, to)

  pushes: Row? = if allowance is some(push) { [push; width] } else { none }
  var squared = in_registers(@squared), slowest = in_registers(@slowest)
  var seconds = in_registers(@seconds), drawn = in_registers(@drawn)
  var speed = square_roots(squared), first = from
  while first < to and masks.bitmask_x32(k => slowest[k] >= stall_squared) != 0 {
    end = Size(min(first + steps_between_stall_checks, to))
    for at in first..end {
      spec before = Lanes { ..self, squared, slowest, seconds, drawn }
      step = course.steps[at]
      rates = course.rates(step)
      coasted = coasted_through(step, rates, squared, speed, pushes)
      increments = end_step(step, rates, course.refund, coasted, coasted, edit squared, edit speed)
      note_slowest(edit slowest, coasted)
      increments.add_to(edit seconds, edit drawn)
      spec after = Lanes { ..self, squared, slowest, seconds, drawn }
      proof if allowance is some(push) {
        glides_a_step(course, push, self, from, at, before, coasted, increments, after)
      } else {
        rolls_a_step(course, self, from, at, before, coasted, increments, after)
      }
    }

    first = end
  }

  proof if first < to {
    stay_stalled(course, allowance, self, from, first, to, Lanes {
      ..self,
      squared,
      slowest,
      seconds,
      drawn,
    })
  }

  (@squared, @slowest, @seconds, @drawn) = (squared, slowest, seconds, drawn)
}

// A plain copy of a field would be stored back to it at every step.
inline fn in_registers<T: Plain>(row: [T; width]) -> [T; width] {
  claim identical(result, row)

  var copied = [row[0]; width]
  for k in 0..width { copied[k] = row[k] }
  copied
}

inline fn square_roots(squared: Row) -> Row {
  claim are_roots(result, squared)

  var speed = squared
  for k in 0..width { speed[k] = squared[k].sqrt() }
  speed
}

inline fn coasted_through(step: Step, rates: Rates, squared: Row, speed: Row, pushes: Row?) -> Row {
  claim if are_roots(speed, squared) {
    if pushes is some(less) {
      are_pushed(result, step, rates, squared, less)
    } else {
      are_coasted(result, step, rates, squared)
    }
  }

  var coasted = squared
  for k in 0..width {
    loss = step.constant_loss + step.loss_per_squared * squared[k] + rates.loss_per_kmh * speed[k]
    coasted[k] = squared[k] - if pushes is some(less) { loss - less[k] } else { loss }
  }

  coasted
}

inline fn with_power(rates: Rates, coasted: Row, speed: Row, cruise: Row) -> Row {
  claim every k in 0..width {
    is_powered(result[k], rates, coasted[k], speed[k], cruise[k])
  }

  // If the motors have 1% in hand for every lane, there's no need to divide their power by its
  // speed.
  (ample_force, ample_power) = (0.99 * rates.force_gain, 0.99 * rates.power_gain)
  lacking = masks.bitmask_x32(k => {
    needed = cruise[k] - coasted[k]
    (needed > ample_force) | (needed * speed[k] > ample_power)
  })

  var wanted = cruise
  if lacking != 0 {
    for k in 0..width {
      pulled = coasted[k] + lesser(rates.power_gain / speed[k], rates.force_gain)
      wanted[k] = lesser(pulled, cruise[k])
    }
  }

  for k in 0..width {
    wanted[k] = if coasted[k] < wanted[k] { wanted[k] } else { coasted[k] }
  }

  wanted
}

// What one step adds to each lane.
data Increments { seconds: Row, drawn: Row }

// Brakes if need be, and updates the speeds.
inline fn end_step(
  step: Step,
  rates: Rates,
  refund: F32,
  coasted: Row,
  wanted: Row,
  edit squared: Row,
  edit speed: Row,
) -> Increments {
  claim are_roots(speed, squared)
  claim if are_roots(old speed, old squared) {
    are_ended(step, rates, refund, old squared, coasted, wanted, squared, result)
  }

  var seconds = [F32(0); width], drawn = [F32(0); width]
  for k in 0..width {
    squared[k] = lesser(wanted[k], step.ceiling)
    next_speed = squared[k].sqrt()
    gain = squared[k] - coasted[k]
    seconds[k] = rates.pace / (speed[k] + next_speed)
    drawn[k] = if gain < 0.0 { gain * refund } else { gain }
    speed[k] = next_speed
  }

  Increments { seconds, drawn }
}

// In `end_step`'s loop, these F64s would halve the width of its square root and its division.
inline fn Increments.add_to(self, edit seconds: Sums, edit drawn: Sums) {
  claim are_sums(seconds, old seconds, @seconds) and are_sums(drawn, old drawn, @drawn)

  for k in 0..width {
    seconds[k] += F64(@seconds[k])
    drawn[k] += F64(@drawn[k])
  }
}

inline fn add_stride(stride: Stride, edit seconds: Sums, edit drawn: Sums) {
  claim are_sums(seconds, old seconds, [stride.seconds; width])
  claim are_sums(drawn, old drawn, [stride.drawn; width])

  for k in 0..width { seconds[k] += F64(stride.seconds) }
  for k in 0..width { drawn[k] += F64(stride.drawn) }
}

inline fn note_slowest(edit slowest: Row, wanted: Row) {
  claim are_lesser(slowest, wanted, old slowest)

  for k in 0..width { slowest[k] = lesser(wanted[k], slowest[k]) }
}

// Unlike `min`, this is one instruction, and returns `b` if `a` is NaN.
inline fn lesser(a: F32, b: F32) -> F32 {
  if a < b { a } else { b }
}
