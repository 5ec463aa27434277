// The run that never holds back. Any other train that's brought down to the same speed by a limit
// does exactly the same until it's back at its cruising speed, so the lanes copy those steps.
import hint
import ./course { Course, stall_squared }
import ./plain { Stall }
import ./runs

// The squared speed at the end of a step, and what the step adds to the time and the energy.
pub data Stride { squared: F32, seconds: F32, drawn: F32 }

pub data FlatOut {
  strides: List<Stride>,  // one for each step
  peak_squared: F32,
  seconds: Int,
}

// This does plain.drive's float operations for a plan that neither cruises nor coasts. The hints
// keep branches, which are easy to predict, so that each step waits for less of the one before.
pub fn drive(course: Course) -> FlatOut {
  var squared: F32 = 0.0, speed: F32 = 0.0, peak_squared: F32 = 0.0, seconds = 0.0
  var strides = List<Stride>()
  strides.reserve(course.steps.size)
  for step in course.steps {
    rates = course.rates(step)
    loss = step.constant_loss + step.loss_per_squared * squared + rates.loss_per_kmh * speed
    coasted = squared - loss
    by_power = rates.power_gain / speed
    var pulled = coasted + by_power
    if not (by_power < rates.force_gain) {
      hint.cold_path()
      pulled = coasted + rates.force_gain
    }

    if pulled < stall_squared { fail Stall { at_m: step.from_m } }

    squared = pulled
    if not (pulled < step.ceiling) {
      hint.cold_path()
      squared = step.ceiling
    }

    (gain, next_speed) = (squared - coasted, squared.sqrt())
    stride = Stride {
      squared,
      seconds: rates.pace / (speed + next_speed),
      drawn: if gain < 0.0 { gain * course.refund } else { gain },
    }

    strides.push(stride)
    seconds += F64(stride.seconds)
    if squared > peak_squared { peak_squared = squared }
    speed = next_speed
  }

  FlatOut { strides, peak_squared, seconds: runs.whole_seconds(seconds) }
}
