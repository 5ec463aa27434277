// The fast version: drives 32 trains side by side, one in each SIMD lane. They all take the same
// step at once, so a step's numbers are broadcast and nothing is gathered.
//
// Each lane does plain.drive's float operations in the same order. That gives identical answers
// even for a train that barely clears a summit, where a rounding can be worth many seconds.
import cpu/simd512
import ./course { Course, Step, stall_squared }
import ./runs { TenthsOfKmh }

// Two AVX-512 vectors are enough to keep the divider busy while each waits for its square root.
pub const width = 32

const steps_between_stall_checks = 128

// One train between two steps, with its time and energy so far.
pub data Progress { squared: F32, seconds: F64, drawn: F64 }

pub data Lanes {
  cruise_squared: [F32; width] = [0.0; width],
  squared: [F32; width] = [0.0; width],
  // The least squared speed that a lane has been left with before braking. After a stall, the
  // lane's other numbers mean nothing, and may be NaN.
  slowest: [F32; width] = [stall_squared; width],
  seconds: [F64; width] = [0.0; width],
  drawn: [F64; width] = [0.0; width],
}

// Returns trains at the start of the line. A spare lane does the same as the last real one.
pub fn Lanes.at_rest(cruises: [TenthsOfKmh]) -> Lanes {
  require 1 <= cruises.size <= width

  var trains = Lanes {}
  for lane in 0..width {
    trains.cruise_squared[lane] = runs.squared_speed(cruises[min(lane, cruises.size - 1)])
  }

  trains
}

pub fn Lanes.has_stalled(self, lane: Int) -> Bool { @slowest[lane] < stall_squared }

pub fn Lanes.progress(self, lane: Int) -> Progress {
  Progress { squared: @squared[lane], seconds: @seconds[lane], drawn: @drawn[lane] }
}

// Puts a moving train in a lane, in place of whatever was there.
pub fn Lanes.place(edit self, lane: Int, progress: Progress) {
  @squared[lane] = progress.squared
  @slowest[lane] = stall_squared
  @seconds[lane] = progress.seconds
  @drawn[lane] = progress.drawn
}

pub simd fn Lanes.cruise(edit self, course: Course, from: Size, to: Size) {
  simd512.enable()
  @advance(course, course.steps[from..to], is_powered: true)
}

pub simd fn Lanes.coast(edit self, course: Course, from: Size, to: Size) {
  simd512.enable()
  @advance(course, course.steps[from..to], is_powered: false)
}

inline fn Lanes.advance(edit self, course: Course, steps: [Step], is_powered: Bool) {
  var squared = @squared, slowest = @slowest, seconds = @seconds, drawn = @drawn
  var speed = [F32(0); width]
  for k in 0..width { speed[k] = squared[k].sqrt() }
  for stretch in steps.chunks(steps_between_stall_checks) {
    var moving: u32 = 0
    for k in 0..width {
      moving |= if slowest[k] < stall_squared { 0 } else { 1 }
    }

    if moving == 0 { break }

    for step in stretch {
      rates = course.rates(step)
      var step_seconds = [F32(0); width], step_drawn = [F32(0); width]
      for k in 0..width {
        loss =
          step.constant_loss + step.loss_per_squared * squared[k] + rates.loss_per_kmh * speed[k]
        coasted = squared[k] - loss
        var wanted = coasted
        if is_powered {
          pulled = coasted + lesser(rates.power_gain / speed[k], rates.force_gain)
          held = lesser(pulled, @cruise_squared[k])
          wanted = if coasted < held { held } else { coasted }
        }

        slowest[k] = lesser(wanted, slowest[k])
        squared[k] = lesser(wanted, step.ceiling)
        next_speed = squared[k].sqrt()
        gain = squared[k] - coasted
        step_seconds[k] = rates.pace / (speed[k] + next_speed)
        step_drawn[k] = if is_powered and gain >= 0.0 { gain } else { gain * course.refund }
        speed[k] = next_speed
      }

      // In the loop above, these F64s would halve the width of its square root and its division.
      for k in 0..width {
        seconds[k] += F64(step_seconds[k])
        drawn[k] += F64(step_drawn[k])
      }
    }
  }

  (@squared, @slowest, @seconds, @drawn) = (squared, slowest, seconds, drawn)
}

// Unlike `min`, this is one instruction, and returns `b` if `a` is NaN.
inline fn lesser(a: F32, b: F32) -> F32 {
  if a < b { a } else { b }
}
