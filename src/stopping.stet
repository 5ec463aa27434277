// Plans a journey that calls at stops. Any leg may get any part of the spare time, so it takes each
// leg's whole trade between time and energy, and then shares the time out.
import parallel
import ./course { Course }
import ./flat_out { Drivable }
import ./line { Leg, Line }
import ./motor_out { Effect, Outcome }
import ./planner { Trade }
import ./request { Request, Timetable }
import ./runs { Cost, Itinerary }
import ./study { Study, are_whole, best_effort }
import ./train { Train }

// The train with all its motors, and what one out does to it if it's on time.
pub type Studies = (Study, Effect?)

// Fails as the first leg that can't be driven does.
pub fn study_both(train: Train, line: Line, request: Request) -> Studies {
  claim if succeeds { result.0.is_of(train, line) and result.0.is_right() }
  claim if succeeds {
    result.0.timetable.is_for(
      request,
      line,
      result.0.legs.sum(leg => flat_out.seconds_on(leg.course)),
    )
  }

  claim if succeeds { result.0.has_rows_for(request) }
  claim if succeeds { are_whole(result.0.legs) and result.0.breaks_ties_by_time() }

  study_both_by(train, line, request, planner.whole_trade)
}

// slow/every_plan.stet has its own `trade_for`.
pub fn study_both_by(
  train: Train,
  line: Line,
  request: Request,
  trade_for: pure fn(Drivable, Request, Timetable) -> Trade,
) -> Studies {
  drivable = lay_out(train, line, line.legs())
  timetable = Timetable(request, line, full_power_seconds(drivable))
  legs = parallel.map(drivable, leg => trade_for(leg, request, timetable))
  study = Study(legs, dwells_of(train, timetable.dwell_s), request, timetable)
  effect = study.best.map(best => with_motor_out(study, best, train, request, trade_for))
  (study, effect)
}

fn full_power_seconds(drivable: [Drivable]) -> Int {
  claim every legs: List<Trade> {
    if are_trades_of(legs, drivable) { result == legs.sum(leg => flat_out.seconds_on(leg.course)) }
  }

  drivable.sum(leg => leg.fastest.seconds)
}

spec fn are_trades_of(legs: [Trade], drivable: [Drivable]) -> Bool {
  legs.size == drivable.size and every k, leg in legs { identical(leg.course, drivable[k].course) }
}

fn lay_out(train: Train, line: Line, legs: [Leg]) -> List<Drivable> {
  claim if succeeds {
    result.size == legs.size
      and every k, leg in legs { result[k].course.is_laid_out_for(train, line, leg) }
  }

  var drivable = List<Drivable>()
  for k, leg in legs {
    invariant drivable.size == k
      and every j in 0..k { drivable[j].course.is_laid_out_for(train, line, legs[j]) }

    drivable.push(Drivable(Course.of_leg(train, line, leg)))
  }

  drivable
}

// What one motor out does to the study's best plan.
fn with_motor_out(
  study: Study,
  best: Itinerary,
  train: Train,
  request: Request,
  trade_for: pure fn(Drivable, Request, Timetable) -> Trade,
) -> Effect {
  claim result.replanned.serves_as_well(result.same_plan, study.timetable.seconds)

  courses = study.legs.map(leg => leg.course.with_motors_out(train, 1))
  replanned = {
    drivable = courses.map(course => Drivable(course))
    legs = parallel.map(drivable, leg => trade_for(leg, request, study.timetable))
    Outcome.arrives(best_effort(legs, study.dwells, study.timetable.seconds))
  } catch stall {
    Outcome.stalls(stall.at_m)
  }

  motor_out.effect(
    courses,
    best.runs.map(run => run.plan),
    study.dwells,
    replanned,
    study.timetable.seconds,
  )
}

fn dwells_of(train: Train, seconds: Int) -> Cost {
  joules = 1000.0 * train.auxiliary_kw * F64(seconds)
  Cost {
    seconds,
    joules: joules.round().to_int() else panic("the input's ranges bound the energy"),
  }
}
