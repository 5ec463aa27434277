// Plans a journey that calls at stops. Any leg may get any part of the spare time, so it takes each
// leg's whole trade between time and energy, and then shares the time out.
import parallel
import ./course { Course }
import ./flat_out { Drivable }
import ./line { Leg, Line }
import ./motor_out { Outcome, Replanned }
import ./planner { Trade }
import ./request { Request, Timetable }
import ./runs { Cost }
import ./study { Studies, Study, are_whole, best_effort }
import ./train { Train }

// Fails as the first leg that can't be driven does.
pub fn studies(train: Train, line: Line, request: Request) -> Studies {
  claim if succeeds { result.are_right(train, line, request) }
  claim if succeeds {
    are_whole(result.study.legs) and result.study.breaks_ties_by_time()
  }

  studies_by(train, line, request, planner.whole_trade)
}

type TradeSearch = pure fn(Drivable, Request, Timetable) -> Trade

// slow/every_plan.stet has its own `trade_for`.
pub fn studies_by(train: Train, line: Line, request: Request, trade_for: TradeSearch) -> Studies {
  drivable = lay_out(train, line, line.legs())
  timetable = Timetable(request, line, full_power_seconds(drivable))
  legs = parallel.map(drivable, leg => trade_for(leg, request, timetable))
  study = Study(legs, dwells_of(train, timetable.dwell_s), request, timetable)
  replanned = study.best.map(_ => replan(study, train, request, trade_for))
  Studies { study, replanned }
}

// Searches every leg again with one motor out, and shares the time out afresh.
fn replan(study: Study, train: Train, request: Request, trade_for: TradeSearch) -> Replanned {
  courses = study.legs.map(leg => leg.course.with_motors_out(train, 1))
  outcome = {
    drivable = courses.map(course => Drivable(course))
    legs = parallel.map(drivable, leg => trade_for(leg, request, study.timetable))
    Outcome.arrives(best_effort(legs, study.dwells, study.timetable.seconds))
  } catch stall {
    Outcome.stalls(stall.at_m)
  }

  Replanned { courses, outcome }
}

fn full_power_seconds(drivable: [Drivable]) -> Int {
  claim every legs: List<Trade> {
    if are_trades_of(legs, drivable) { result == legs.sum(leg => flat_out.seconds_on(leg.course)) }
  }

  drivable.sum(leg => leg.fastest.seconds)
}

spec fn are_trades_of(legs: [Trade], drivable: [Drivable]) -> Bool {
  legs.size == drivable.size and every k, leg in legs { identical(leg.course, drivable[k].course) }
}

fn lay_out(train: Train, line: Line, legs: [Leg]) -> List<Drivable> {
  claim if succeeds {
    result.size == legs.size
      and every k, leg in legs { result[k].course.is_laid_out_for(train, line, leg) }
  }

  var drivable = List<Drivable>()
  for k, leg in legs {
    invariant drivable.size == k
      and every j in 0..k { drivable[j].course.is_laid_out_for(train, line, legs[j]) }

    drivable.push(Drivable(Course.of_leg(train, line, leg)))
  }

  drivable
}

fn dwells_of(train: Train, seconds: Int) -> Cost {
  joules = 1000.0 * train.auxiliary_kw * F64(seconds)
  Cost {
    seconds,
    joules: joules.round().to_int() else panic("the input's ranges bound the energy"),
  }
}
