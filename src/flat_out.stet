// The run that never holds back. Any other train that's brought down to the same speed by a limit
// does exactly the same until it's back at its cruising speed, so the lanes copy those steps.
import ./course { Course, stall_squared }
import ./plain { Stall }
import ./runs

// The squared speed at the end of a step, and what the step adds to the time and the energy.
pub data Stride { squared: F32, seconds: F32, drawn: F32 }

pub data FlatOut {
  strides: List<Stride>,  // one for each step
  peak_squared: F32,
  seconds: Int,
}

// This does plain.drive's float operations for a plan that neither cruises nor coasts.
pub fn drive(course: Course) -> FlatOut {
  var squared: F32 = 0.0, speed: F32 = 0.0, peak_squared: F32 = 0.0, seconds = 0.0
  var strides = List<Stride>()
  strides.reserve(course.steps.size)
  for step in course.steps {
    rates = course.rates(step)
    coasted = squared - step.loss_at(rates, squared, speed)
    by_power = rates.power_gain / speed
    pulled = coasted + if by_power < rates.force_gain { by_power } else { rates.force_gain }
    if pulled < stall_squared { fail Stall { at_m: step.from_m } }

    entry_speed = speed
    (squared, speed) = if pulled < step.ceiling {
      (pulled, pulled.sqrt())
    } else {
      (step.ceiling, step.ceiling.sqrt())
    }

    gain = squared - coasted
    stride = Stride {
      squared,
      seconds: rates.pace / (entry_speed + speed),
      drawn: if gain < 0.0 { gain * course.refund } else { gain },
    }

    strides.push(stride)
    seconds += F64(stride.seconds)
    if squared > peak_squared { peak_squared = squared }
  }

  FlatOut { strides, peak_squared, seconds: runs.whole_seconds(seconds) }
}
