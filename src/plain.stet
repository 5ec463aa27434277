// The plain version: drives one plan along a course, a step at a time.
import ./braking { is_safe }
import ./course { Course }
import ./line { Position }
import ./motion { Progress }
import ./runs { Plan, Run }
import ./step { stall_squared }

pub type Phase = pulling | cruising | coasting | braking

// How a step was driven, and the squared speed at its end.
pub data Sample { squared: F32, phase: Phase }

// One leg's run, with a sample for each of the course's steps if they were asked for.
pub data Recording { run: Run, samples: List<Sample> }

// The train comes to a halt short of the platform.
pub data Stall { at_m: Position }

pub fn drive(course: Course, plan: Plan, keeps_samples: Bool = true) -> Recording {
  claim fails == (motion.outcome(course, plan) is none)
  claim if succeeds {
    motion.outcome(course, plan) == result.run and result.run.plan == plan
  }

  claim if succeeds { motion.is_driven_safely(course, plan) }
  claim if succeeds and keeps_samples {
    result.samples.size == course.steps.size
      and every i, sample in result.samples { is_safe(course.steps, i, sample.squared) }
  }

  if not course.sets_off(plan.coast_from_m) { fail Stall { at_m: course.start_m() } }
  cruise = runs.squared_speed(plan.cruise)
  cruise_speed = cruise.sqrt()

  // Each case takes its own square root, so a step at a known speed needn't wait for the last.
  var squared: F32 = course.start_squared, speed = squared.sqrt()
  var seconds = 0.0, drawn = 0.0, samples = List<Sample>()
  if keeps_samples { samples.reserve(course.steps.size) }
  proof motion.is_always_possible(course, plan, course.steps.size)
  for i, step in course.steps {
    invariant identical(
      motion.followed(course, plan, i),
      some(Progress { squared, seconds, drawn }),
    )
    invariant identical(speed, squared.sqrt())

    rates = course.rates(step)
    coasted = squared - step.loss_at(rates, squared, speed)
    by_power = rates.power_gain / speed
    pulled = coasted + if by_power < rates.force_gain { by_power } else { rates.force_gain }
    (wanted, wanted_speed, phase) = if step.from_m >= plan.coast_from_m or coasted >= cruise {
      (coasted, coasted.sqrt(), Phase.coasting)
    } else if pulled < cruise {
      (pulled, pulled.sqrt(), Phase.pulling)
    } else {
      (cruise, cruise_speed, Phase.cruising)
    }

    if wanted < stall_squared { fail Stall { at_m: step.from_m } }
    is_held_back = not (wanted <= step.ceiling)
    entry_speed = speed
    (squared, speed) = if is_held_back {
      (step.ceiling, step.ceiling.sqrt())
    } else {
      (wanted, wanted_speed)
    }

    gain = squared - coasted
    seconds += F64(rates.pace / (entry_speed + speed))
    drawn += F64(if gain < 0.0 { gain * course.refund } else { gain })
    if not keeps_samples { continue }
    samples.push(Sample {
      squared,
      phase: if gain < 0.0 { :braking } else if is_held_back { :cruising } else { phase },
    })
  }

  run = runs.finished(course, plan, seconds, drawn)
  proof motion.real_runs_are_safe(course, run)
  Recording { run, samples }
}
