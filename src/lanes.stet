// The fast version: drives 32 trains side by side, one in each SIMD lane. They all take the same
// step at once, so a step's numbers are broadcast and nothing is gathered.
//
// Each lane does plain.drive's float operations in the same order. That gives identical answers
// even for a train that barely clears a summit, where a rounding can be worth many seconds.
import masks
import cpu/simd512
import ./course { Course, Rates, Step, stall_squared }
import ./flat_out { Stride }
import ./motion { Progress }
import ./runs { TenthsOfKmh }

// Two AVX-512 vectors are enough to keep the divider busy while each waits for its square root.
pub const width = 32

const steps_between_stall_checks = 128

pub type Row = [F32; width]

pub data Lanes {
  cruise_squared: Row = [0.0; width],
  least_cruise_squared: F32 = 0.0,
  squared: Row = [0.0; width],
  // The least squared speed that a lane has been left with before braking. After a stall, the
  // lane's other numbers mean nothing, and may be NaN.
  slowest: Row = [stall_squared; width],
  seconds: [F64; width] = [0.0; width],
  drawn: [F64; width] = [0.0; width],
}

// Returns lanes that have no trains, and count as stalled.
pub fn Lanes.empty() -> Lanes { Lanes { slowest: [0.0; width] } }

// Returns trains at the start of the line. A spare lane does the same as the last real one.
pub fn Lanes.at_rest(cruises: [TenthsOfKmh]) -> Lanes {
  require 1 <= cruises.size <= width

  var trains = Lanes {}
  for lane in 0..width {
    trains.cruise_squared[lane] = runs.squared_speed(cruises[min(lane, cruises.size - 1)])
  }

  trains.least_cruise_squared = trains.cruise_squared.min() else panic("there are lanes")
  trains
}

pub fn Lanes.has_stalled(self, lane: Int) -> Bool { @slowest[lane] < stall_squared }

pub fn Lanes.progress(self, lane: Int) -> Progress {
  Progress { squared: @squared[lane], seconds: @seconds[lane], drawn: @drawn[lane] }
}

// Puts a moving train in a lane, in place of whatever was there.
pub fn Lanes.place(edit self, lane: Int, progress: Progress) {
  @squared[lane] = progress.squared
  @slowest[lane] = stall_squared
  @seconds[lane] = progress.seconds
  @drawn[lane] = progress.drawn
}

pub fn Lanes.copy_lane(edit self, lane: Int, source: Lanes, source_lane: Int) {
  @place(lane, source.progress(source_lane))
  @slowest[lane] = source.slowest[source_lane]
  @cruise_squared[lane] = source.cruise_squared[source_lane]
  @least_cruise_squared = min(@least_cruise_squared, source.least_cruise_squared)
}

// Takes steps `from..to` with the power on. `strides` are those of the course's flat-out run.
pub simd fn Lanes.cruise(edit self, course: Course, strides: [Stride], from: Size, to: Size) {
  simd512.enable()
  (steps, cruise, least_cruise) = (course.steps[..to], @cruise_squared, @least_cruise_squared)
  var squared = in_registers(@squared), slowest = in_registers(@slowest)
  var seconds = in_registers(@seconds), drawn = in_registers(@drawn)
  var speed = square_roots(squared), at = from
  while at < steps.size {
    step = steps[at]
    rates = course.rates(step)
    coasted = coasted_through(step, rates, squared, speed, none)
    wanted = with_power(rates, coasted, speed, cruise)
    was = squared
    cost = end_step(step, rates, course.refund, coasted, wanted, edit squared, edit speed)
    for k in 0..width { slowest[k] = lesser(wanted[k], slowest[k]) }
    cost.add_to(edit seconds, edit drawn)

    leader = strides[at].squared
    at += 1
    if masks.bitmask_x32(k => squared[k] != leader) == 0 and least_cruise >= stall_squared {
      // They're all on the flat-out run, and stay on it until one has to hold back.
      while at < steps.size and strides[at].squared <= least_cruise {
        for k in 0..width { seconds[k] += F64(strides[at].seconds) }
        for k in 0..width { drawn[k] += F64(strides[at].drawn) }
        at += 1
      }

      squared = [strides[at - 1].squared; width]
      speed = [strides[at - 1].squared.sqrt(); width]
    } else if masks.bitmask_x32(k => squared[k] != was[k]) == 0 {
      // They've all kept their speed, and will for as long as the line is the same.
      while at < steps.size and steps[at].is_like(step) {
        cost.add_to(edit seconds, edit drawn)
        at += 1
      }
    }
  }

  (@squared, @slowest, @seconds, @drawn) = (squared, slowest, seconds, drawn)
}

// Takes steps `from..to` with the power on, and each lane's loss less by its push.
pub simd fn Lanes.cruise_pushed(edit self, course: Course, from: Size, to: Size, pushes: Row) {
  simd512.enable()
  var squared = in_registers(@squared), slowest = in_registers(@slowest)
  var seconds = in_registers(@seconds), drawn = in_registers(@drawn)
  var speed = square_roots(squared)
  for step in course.steps[from..to] {
    rates = course.rates(step)
    coasted = coasted_through(step, rates, squared, speed, pushes)
    wanted = with_power(rates, coasted, speed, @cruise_squared)
    cost = end_step(step, rates, course.refund, coasted, wanted, edit squared, edit speed)
    for k in 0..width { slowest[k] = lesser(wanted[k], slowest[k]) }
    cost.add_to(edit seconds, edit drawn)
  }

  (@squared, @slowest, @seconds, @drawn) = (squared, slowest, seconds, drawn)
}

// Takes steps `from..to` with the power off.
pub simd fn Lanes.coast(edit self, course: Course, from: Size, to: Size) {
  simd512.enable()
  @roll(course, from, to, none)
}

// The same, but each step's loss is less by `allowance`.
pub simd fn Lanes.glide(edit self, course: Course, from: Size, to: Size, allowance: F32) {
  simd512.enable()
  @roll(course, from, to, [allowance; width])
}

inline fn Lanes.roll(edit self, course: Course, from: Size, to: Size, pushes: Row?) {
  var squared = in_registers(@squared), slowest = in_registers(@slowest)
  var seconds = in_registers(@seconds), drawn = in_registers(@drawn)
  var speed = square_roots(squared)
  for stretch in course.steps[from..to].chunks(steps_between_stall_checks) {
    if masks.bitmask_x32(k => slowest[k] >= stall_squared) == 0 { break }
    for step in stretch {
      rates = course.rates(step)
      coasted = coasted_through(step, rates, squared, speed, pushes)
      cost = end_step(step, rates, course.refund, coasted, coasted, edit squared, edit speed)
      for k in 0..width { slowest[k] = lesser(coasted[k], slowest[k]) }
      cost.add_to(edit seconds, edit drawn)
    }
  }

  (@squared, @slowest, @seconds, @drawn) = (squared, slowest, seconds, drawn)
}

// A plain copy of a field would be stored back to it at every step.
inline fn in_registers<T: Plain>(row: [T; width]) -> [T; width] {
  var copied = [row[0]; width]
  for k in 0..width { copied[k] = row[k] }
  copied
}

inline fn square_roots(squared: Row) -> Row {
  var speed = squared
  for k in 0..width { speed[k] = squared[k].sqrt() }
  speed
}

inline fn coasted_through(step: Step, rates: Rates, squared: Row, speed: Row, pushes: Row?) -> Row {
  var coasted = squared
  for k in 0..width {
    loss = step.constant_loss + step.loss_per_squared * squared[k] + rates.loss_per_kmh * speed[k]
    coasted[k] = squared[k] - if pushes is some(less) { loss - less[k] } else { loss }
  }

  coasted
}

inline fn with_power(rates: Rates, coasted: Row, speed: Row, cruise: Row) -> Row {
  // If the motors have 1% in hand for every lane, there's no need to divide their power by its
  // speed.
  (ample_force, ample_power) = (0.99 * rates.force_gain, 0.99 * rates.power_gain)
  lacking = masks.bitmask_x32(k => {
    needed = cruise[k] - coasted[k]
    (needed > ample_force) | (needed * speed[k] > ample_power)
  })

  var wanted = cruise
  if lacking != 0 {
    for k in 0..width {
      pulled = coasted[k] + lesser(rates.power_gain / speed[k], rates.force_gain)
      wanted[k] = lesser(pulled, cruise[k])
    }
  }

  for k in 0..width {
    wanted[k] = if coasted[k] < wanted[k] { wanted[k] } else { coasted[k] }
  }

  wanted
}

// What one step adds to each lane.
data Cost { seconds: Row, drawn: Row }

// Brakes if need be, and updates the speeds.
inline fn end_step(
  step: Step,
  rates: Rates,
  refund: F32,
  coasted: Row,
  wanted: Row,
  edit squared: Row,
  edit speed: Row,
) -> Cost {
  var seconds = [F32(0); width], drawn = [F32(0); width]
  for k in 0..width {
    squared[k] = lesser(wanted[k], step.ceiling)
    next_speed = squared[k].sqrt()
    gain = squared[k] - coasted[k]
    seconds[k] = rates.pace / (speed[k] + next_speed)
    drawn[k] = if gain < 0.0 { gain * refund } else { gain }
    speed[k] = next_speed
  }

  Cost { seconds, drawn }
}

// In `end_step`'s loop, these F64s would halve the width of its square root and its division.
inline fn Cost.add_to(self, edit seconds: [F64; width], edit drawn: [F64; width]) {
  for k in 0..width {
    seconds[k] += F64(@seconds[k])
    drawn[k] += F64(@drawn[k])
  }
}

// Unlike `min`, this is one instruction, and returns `b` if `a` is NaN.
inline fn lesser(a: F32, b: F32) -> F32 {
  if a < b { a } else { b }
}
