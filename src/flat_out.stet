// The run that never holds back. Any other train that's brought down to the same speed by a limit
// does exactly the same until it's back at its cruising speed, so the lanes copy those steps.
import ./course { Course }
import ./line
import ./motion { Stride }
import ./plain { Stall }
import ./runs
import ./step { Step, loss_is_bounded, stall_squared }

pub data FlatOut {
  strides: List<Stride>,  // one for each step
  peak_squared: F32,      // which may be at the start
  seconds: Int,
}

spec fn is_flat_out(course: Course, step: Step, from: F32, stride: Stride) -> Bool {
  opaque
  rates = course.rates(step)
  pulled = from - step.loss(rates, from) + motion.pull(rates, from.sqrt())
  not (pulled < stall_squared) and identical(stride, motion.braked(course, step, from, pulled))
}

pub spec fn is_run_of(course: Course, strides: [Stride]) -> Bool {
  opaque
  strides.size == course.steps.size and every i, stride in strides {
    is_flat_out(course, course.steps[i], entry(course, strides, i), stride)
  }
}

// The squared speed at the start of step i.
spec fn entry(course: Course, strides: [Stride], i: Int) -> F32 {
  require 0 <= i <= strides.size

  if i == 0 { course.start_squared } else { strides[i - 1].squared }
}

pub spec fn FlatOut.is_of(self, course: Course) -> Bool { is_run_of(course, @strides) }

// A train on the flat-out run stays on it, if that doesn't take it over its cruising speed.
pub proof fn is_followed(course: Course, strides: [Stride], i: Int, cruise: F32) {
  require is_run_of(course, strides) and 0 < i < strides.size
  require stall_squared <= strides[i - 1].squared <= 1e6
  require stall_squared <= cruise and strides[i].squared <= cruise
  claim identical(
    motion.stride(course, course.steps[i], cruise, strides[i - 1].squared),
    some(strides[i]),
  )

  (step, from) = (course.steps[i], strides[i - 1].squared)
  rates = course.rates(step)
  coasted = from - step.loss(rates, from)
  loss_is_bounded(step, rates, from)
  prove coasted + motion.pull(rates, from.sqrt()) >= coasted
  unfold is_flat_out(course, step, from, strides[i])
  unfold motion.stride(course, step, cruise, from)
  wanted = motion.unbraked(step, rates, cruise, from)
  prove identical(motion.braked(course, step, from, wanted).squared, strides[i].squared)
}

// The square of 1,000 km/h, which no limit is above.
const unlimited: F32 = 1e6

// A coasting point that no platform is beyond.
const never_coasting = line.max_length_m

// A train that never holds back or coasts doesn't reach the platform.
pub spec fn stalls(course: Course) -> Bool {
  not course.sets_off(never_coasting)
    or motion.cruised(course, unlimited, course.steps.size) is none
}

// The running time at full power, rounded up, of a train that doesn't stall.
pub spec fn seconds_on(course: Course) -> Int {
  end = motion.cruised(course, unlimited, course.steps.size) else return 0
  runs.whole(end.seconds.ceil())
}

proof fn never_holds_back(course: Course, step: Step, from: F32) {
  require identical(from, 0.0) or stall_squared <= from <= unlimited

  rates = course.rates(step)
  coasted = from - step.loss(rates, from)
  pulled = coasted + motion.pull(rates, from.sqrt())
  claim match motion.stride(course, step, unlimited, from) {
    some(next) =>
      pulled >= stall_squared and identical(next, motion.braked(course, step, from, pulled))
    none => pulled < stall_squared
  }

  loss_is_bounded(step, rates, from)
  if from > 0.0 {
    prove 0.4 <= from.sqrt() <= 1001.0
  } else {
    prove identical(from.sqrt(), F32(0.0).sqrt())
  }

  motion.pull_is_bounded(rates, from.sqrt())
  prove pulled >= coasted
  unfold motion.stride(course, step, unlimited, from)
}

proof fn stays_stalled(course: Course, count: Int) {
  require 0 <= count <= course.steps.size
  decreases course.steps.size - count
  claim if motion.cruised(course, unlimited, count) is none { stalls(course) }

  if count < course.steps.size { stays_stalled(course, count + 1) }
}

// This does plain.drive's float operations for a plan that neither cruises nor coasts.
pub fn drive(course: Course) -> FlatOut {
  claim fails == stalls(course)
  claim if succeeds {
    result.is_of(course) and result.seconds == seconds_on(course)
  }

  if not course.sets_off(never_coasting) { fail Stall { at_m: course.start_m() } }
  var squared: F32 = course.start_squared, speed = squared.sqrt(), peak_squared = squared
  var seconds = 0.0, strides = List<Stride>()
  strides.reserve(course.steps.size)
  for at, step in course.steps {
    invariant strides.size == at and identical(speed, squared.sqrt())
    invariant identical(squared, entry(course, strides, at))
    invariant motion.cruised(course, unlimited, at) is some(now)
      and identical(now.squared, squared)
      and identical(now.seconds, seconds)
    invariant every i, done in strides {
      is_flat_out(course, course.steps[i], entry(course, strides, i), done)
    }

    proof never_holds_back(course, step, squared)
    proof stays_stalled(course, at + 1)
    rates = course.rates(step)
    coasted = squared - step.loss_at(rates, squared, speed)
    by_power = rates.power_gain / speed
    pulled = coasted + if by_power < rates.force_gain { by_power } else { rates.force_gain }
    if pulled < stall_squared { fail Stall { at_m: step.from_m } }

    entry_speed = speed
    (squared, speed) = if pulled < step.ceiling {
      (pulled, pulled.sqrt())
    } else {
      (step.ceiling, step.ceiling.sqrt())
    }

    gain = squared - coasted
    stride = Stride {
      squared,
      seconds: rates.pace / (entry_speed + speed),
      drawn: if gain < 0.0 { gain * course.refund } else { gain },
    }

    strides.push(stride)
    seconds += F64(stride.seconds)
    if squared > peak_squared { peak_squared = squared }
  }

  FlatOut { strides, peak_squared, seconds: runs.whole_seconds(seconds) }
}

// A course that the train can drive, and its flat-out run.
pub type Drivable { pub readonly course: Course, pub readonly fastest: FlatOut }
  claim @fastest.is_of(@course) and @fastest.seconds == seconds_on(@course)

pub fn Drivable.new(course: Course) -> Drivable {
  claim fails == stalls(course)
  claim if succeeds { identical(result.course, course) }

  Drivable { course, fastest: drive(course) }
}
