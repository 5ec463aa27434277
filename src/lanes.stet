// The fast version: drives 64 trains side by side, one in each SIMD lane. They all take the same
// step at once, so a step's numbers are broadcast and nothing is gathered.
//
// Each lane does plain.drive's float operations in the same order. That gives identical answers
// even for a train that barely clears a summit, where a rounding can be worth many seconds.
import cpu/simd512
import ./course { Course, Step, stall_squared }

// Four AVX-512 vectors are enough to keep the divider busy while each waits for its square root.
pub const width = 64

const steps_between_stall_checks = 128

pub data Lanes {
  cruise_squared: [F32; width],
  squared: [F32; width] = [0.0; width],
  // The least squared speed that a lane has been left with before braking. After a stall, the
  // lane's other numbers mean nothing, and may be NaN.
  slowest: [F32; width] = [stall_squared; width],
  seconds: [F64; width] = [0.0; width],
  drawn: [F64; width] = [0.0; width],
}

pub fn Lanes.has_stalled(self, lane: Int) -> Bool { @slowest[lane] < stall_squared }

pub simd fn Lanes.cruise(edit self, course: Course, steps: [Step]) {
  simd512.enable()
  @advance(course, steps, is_powered: true)
}

pub simd fn Lanes.coast(edit self, course: Course, steps: [Step]) {
  simd512.enable()
  @advance(course, steps, is_powered: false)
}

inline fn Lanes.advance(edit self, course: Course, steps: [Step], is_powered: Bool) {
  var squared = @squared, slowest = @slowest, seconds = @seconds, drawn = @drawn
  var speed = [F32(0); width]
  for k in 0..width { speed[k] = squared[k].sqrt() }
  for stretch in steps.chunks(steps_between_stall_checks) {
    var moving: u32 = 0
    for k in 0..width {
      moving |= if slowest[k] < stall_squared { 0 } else { 1 }
    }

    if moving == 0 { break }

    for step in stretch {
      rates = course.rates(step)
      var step_seconds = [F32(0); width], step_drawn = [F32(0); width]
      for k in 0..width {
        loss =
          step.constant_loss + step.loss_per_squared * squared[k] + rates.loss_per_kmh * speed[k]
        coasted = squared[k] - loss
        var wanted = coasted
        if is_powered {
          pulled = coasted + lesser(rates.power_gain / speed[k], rates.force_gain)
          held = lesser(pulled, @cruise_squared[k])
          wanted = if coasted < held { held } else { coasted }
        }

        slowest[k] = lesser(wanted, slowest[k])
        squared[k] = lesser(wanted, step.ceiling)
        next_speed = squared[k].sqrt()
        gain = squared[k] - coasted
        step_seconds[k] = rates.pace / (speed[k] + next_speed)
        step_drawn[k] = if is_powered and gain >= 0.0 { gain } else { gain * course.refund }
        speed[k] = next_speed
      }

      // In the loop above, these F64s would halve the width of its square root and its division.
      for k in 0..width {
        seconds[k] += F64(step_seconds[k])
        drawn[k] += F64(step_drawn[k])
      }
    }
  }

  (@squared, @slowest, @seconds, @drawn) = (squared, slowest, seconds, drawn)
}

// Unlike `min`, this is one instruction, and returns `b` if `a` is NaN.
inline fn lesser(a: F32, b: F32) -> F32 {
  if a < b { a } else { b }
}
