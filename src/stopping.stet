// Plans a journey that calls at stops. Any leg may get any part of the spare time, so it takes each
// leg's whole trade between time and energy, and then shares the time out.
import parallel
import ./choice
import ./course { Course }
import ./flat_out { Drivable }
import ./line { Leg, Line }
import ./motion
import ./motor_out { Effect, Outcome }
import ./planner { Trade }
import ./request { Request, Seconds, Timetable }
import ./runs { Cost, Itinerary }
import ./sharing { Sharing }
import ./train { Train }

pub data Study {
  legs: List<Trade>,
  dwells: Cost,
  trade_off: List<Cost>,  // all of it, or the rows of the short table
  quickest: Cost,
  timetable: Timetable,
  best: Itinerary?,  // none if no combination is on time
}

// It takes one tested plan on each leg, with the plain version's time and energy, and every dwell.
spec fn is_combination(journey: Itinerary, legs: [Trade], dwells: Cost) -> Bool {
  journey.runs.size == legs.size
    and journey.adds_up(dwells)
    and every k, run in journey.runs { legs[k].has_tested(run) }
}

// On each leg, the train keeps within the limits and its brakes, and halts.
pub proof fn combinations_are_safe(journey: Itinerary, legs: [Trade], dwells: Cost, k: Int) {
  require is_combination(journey, legs, dwells) and 0 <= k < legs.size
  claim motion.is_driven_safely(legs[k].course, journey.runs[k].plan)

  motion.real_runs_are_safe(legs[k].course, journey.runs[k])
}

// It has every leg of the line, with all of that leg's trade, and the whole of every dwell.
pub spec fn Study.is_of(self, train: Train, line: Line) -> Bool {
  @dwells.seconds == line.stops.sum(stop => Int(stop.dwell_s))
    and @legs.size == line.legs().size
    and every k, leg in line.legs() {
      @legs[k].course.is_laid_out_for(train, line, leg) and @legs[k].is_right()
    }
}

// The spec's rules, for a journey with stops.
pub spec fn Study.is_right(self) -> Bool {
  (every row in @trade_off {
    sharing.is_total(row.seconds, row.joules, @legs.map(leg => leg.found.trade_off), 0, @dwells)
  })
    and @trade_off.has(@quickest)
    and (if @best is some(best) {
      is_combination(best, @legs, @dwells)
        and @trade_off.has(best.cost)
        and best.cost.seconds <= @timetable.seconds
    } else {
      true
    })
    and every other: Itinerary {
      if is_combination(other, @legs, @dwells) {
        @quickest.seconds <= other.cost.seconds and @is_no_dearer_than(other.cost)
      }
    }
}

// No combination is left without a row that's as good.
pub spec fn Study.has_whole_trade(self) -> Bool {
  every other: Itinerary {
    if is_combination(other, @legs, @dwells) {
      choice.has_within(@trade_off, other.cost.seconds, other.cost.joules)
    }
  }
}

// This cost doesn't undercut a row's time for less. If it's on time, a journey is chosen that uses
// less, or the same and is no slower.
spec fn Study.is_no_dearer_than(self, cost: Cost) -> Bool {
  (every row in @trade_off {
    if cost.seconds <= row.seconds { row.joules <= cost.joules }
  })
    and (cost.seconds > @timetable.seconds
      or (@best is some(best)
        and (best.cost.joules, best.cost.seconds) <= (cost.joules, cost.seconds)))
}

// The train with all its motors, and what one out does to it if it's on time.
pub type Studies = (Study, Effect?)

// Fails as the first leg that can't be driven does.
pub fn study_both(train: Train, line: Line, request: Request) -> Studies {
  claim if succeeds { result.0.is_of(train, line) and result.0.is_right() }
  claim if succeeds {
    result.0.timetable.is_for(
      request,
      line,
      result.0.legs.sum(leg => flat_out.seconds_on(leg.course)),
    )
  }

  claim if succeeds and request.lists_all { result.0.has_whole_trade() }

  study_both_by(train, line, request, planner.whole_trade)
}

// slow/every_plan.stet has its own `trade_for`.
pub fn study_both_by(
  train: Train,
  line: Line,
  request: Request,
  trade_for: pure fn(Drivable, Request, Timetable) -> Trade,
) -> Studies {
  drivable = lay_out(train, line, line.legs())
  timetable = Timetable(request, line, full_power_seconds(drivable))
  legs = parallel.map(drivable, leg => trade_for(leg, request, timetable))
  study = choose(legs, dwells_of(train, timetable.dwell_s), request, timetable)
  effect = study.best.map(best => study.with_motor_out(best, train, request, trade_for))
  (study, effect)
}

fn full_power_seconds(drivable: [Drivable]) -> Int {
  claim every legs: List<Trade> {
    if are_trades_of(legs, drivable) { result == legs.sum(leg => flat_out.seconds_on(leg.course)) }
  }

  drivable.sum(leg => leg.fastest.seconds)
}

spec fn are_trades_of(legs: [Trade], drivable: [Drivable]) -> Bool {
  legs.size == drivable.size and every k, leg in legs { identical(leg.course, drivable[k].course) }
}

fn lay_out(train: Train, line: Line, legs: [Leg]) -> List<Drivable> {
  claim if succeeds {
    result.size == legs.size
      and every k, leg in legs { result[k].course.is_laid_out_for(train, line, leg) }
  }

  var drivable = List<Drivable>()
  for k, leg in legs {
    invariant drivable.size == k
      and every j in 0..k { drivable[j].course.is_laid_out_for(train, line, legs[j]) }

    drivable.push(Drivable(Course.of_leg(train, line, leg)))
  }

  drivable
}

// What one motor out does to the study's best plan.
fn Study.with_motor_out(
  self,
  best: Itinerary,
  train: Train,
  request: Request,
  trade_for: pure fn(Drivable, Request, Timetable) -> Trade,
) -> Effect {
  claim result.replanned.serves_as_well(result.same_plan, @timetable.seconds)

  courses = @legs.map(leg => leg.course.with_motors_out(train, 1))
  replanned = {
    drivable = courses.map(course => Drivable(course))
    legs = parallel.map(drivable, leg => trade_for(leg, request, @timetable))
    Outcome.arrives(best_effort(legs, @dwells, @timetable.seconds))
  } catch stall {
    Outcome.stalls(stall.at_m)
  }

  motor_out.effect(courses, best.runs.map(run => run.plan), @dwells, replanned, @timetable.seconds)
}

// Returns the cheapest combination that keeps the timetable, or else the quickest.
fn best_effort(legs: [Trade], dwells: Cost, timetable: Seconds) -> Itinerary {
  claim if every leg in legs { leg.is_right() } {
    is_combination(result, legs, dwells) and every other: Itinerary {
      if is_combination(other, legs, dwells) {
        choice.serves_as_well(result.cost, other.cost, timetable)
      }
    }
  }

  sharing = share(legs, dwells)
  whole = sharing.trade_off()
  sharing.itinerary(choice.cheapest_within(whole, timetable) else whole[0])
}

fn dwells_of(train: Train, seconds: Int) -> Cost {
  joules = 1000.0 * train.auxiliary_kw * F64(seconds)
  Cost {
    seconds,
    joules: joules.round().to_int() else panic("the input's ranges bound the energy"),
  }
}

fn share(legs: [Trade], dwells: Cost) -> Sharing {
  claim result.legs == legs.map(leg => leg.found.trade_off) and result.dwells == dwells
  claim if every leg in legs { leg.is_right() } {
    every other: Itinerary {
      if is_combination(other, legs, dwells) {
        choice.has_within(result.trade_off(), other.cost.seconds, other.cost.joules)
      }
    }
  }

  Sharing(legs.map(leg => leg.found.trade_off), dwells)
}

fn choose(take legs: List<Trade>, dwells: Cost, request: Request, timetable: Timetable) -> Study {
  claim identical(result.legs, legs) and result.dwells == dwells and result.timetable == timetable
  claim if every leg in legs { leg.is_right() } {
    result.is_right() and (not request.lists_all or result.has_whole_trade())
  }

  sharing = share(legs, dwells)
  whole = sharing.trade_off()
  quickest = whole[0]
  question = request.question(quickest.seconds, timetable.seconds)
  best = choice.cheapest_within(whole, timetable.seconds).map(cost => sharing.itinerary(cost))
  Study { legs, dwells, trade_off: question.answer(whole), quickest, timetable, best }
}
