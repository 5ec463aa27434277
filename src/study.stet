// The rows of a journey's report and its best plan, chosen from what was found on each leg.
import ./choice
import ./costs
import ./flat_out
import ./line { Line }
import ./motion
import ./motor_out { Replanned }
import ./planner { Trade }
import ./question { Question }
import ./request { Request, Seconds, Timetable }
import ./runs { Cost, Itinerary, Run }
import ./sharing { Sharing }
import ./train { Train }

pub data Study {
  legs: List<Trade>,  // just one if the line has no stops
  dwells: Cost,
  trade_off: List<Cost>,  // all of it, or the rows of the short table
  quickest: Cost,
  timetable: Timetable,
  best: Itinerary?,  // none if no combination is on time
}

// It takes one tested plan on each leg, with the plain version's time and energy, and every dwell.
spec fn is_combination(journey: Itinerary, legs: [Trade], dwells: Cost) -> Bool {
  journey.runs.size == legs.size
    and journey.adds_up(dwells)
    and every k, run in journey.runs { legs[k].has_tested(run) }
}

// On each leg, the train keeps within the limits and its brakes, and halts.
pub proof fn combinations_are_safe(journey: Itinerary, legs: [Trade], dwells: Cost, k: Int) {
  require is_combination(journey, legs, dwells) and 0 <= k < legs.size
  claim motion.is_driven_safely(legs[k].course, journey.runs[k].plan)

  motion.real_runs_are_safe(legs[k].course, journey.runs[k])
}

// It has every leg of the line, and the whole of every dwell.
pub spec fn Study.is_of(self, train: Train, line: Line) -> Bool {
  @dwells.seconds == line.stops.sum(stop => Int(stop.dwell_s))
    and @legs.size == line.legs().size
    and every k, leg in line.legs() {
      @legs[k].course.is_laid_out_for(train, line, leg) and @legs[k].is_real()
    }
}

// The spec's rules. They're about every plan of each leg's grid, whether or not it was driven to
// its end.
pub spec fn Study.is_right(self) -> Bool {
  opaque
  (every row in @trade_off {
    sharing.is_total(row.seconds, row.joules, @legs.map(leg => leg.found.trade_off), 0, @dwells)
  })
    and @trade_off.has(@quickest)
    and (if @best is some(best) {
      is_combination(best, @legs, @dwells)
        and @trade_off.has(best.cost)
        and best.cost.seconds <= @timetable.seconds
    } else {
      true
    })
    and every other: Itinerary {
      if is_combination(other, @legs, @dwells) {
        @quickest.seconds <= other.cost.seconds and @is_no_dearer_than(other.cost)
      }
    }
}

// This cost doesn't undercut a row's time for less. If it's on time, a journey is chosen that uses
// no more.
spec fn Study.is_no_dearer_than(self, cost: Cost) -> Bool {
  (every row in @trade_off {
    if cost.seconds <= row.seconds { row.joules <= cost.joules }
  })
    and (cost.seconds > @timetable.seconds
      or (@best is some(best) and best.cost.joules <= cost.joules))
}

// For each time that the table should cover, it has the least energy.
pub spec fn Study.has_rows_for(self, request: Request) -> Bool {
  opaque
  question = request.question(@quickest.seconds, @timetable.seconds)
  (not request.lists_all or @has_whole_trade()) and every other: Itinerary {
    if is_combination(other, @legs, @dwells) { question.can_do_without(other.cost, @trade_off) }
  }
}

// No combination is left without a row that's as good.
spec fn Study.has_whole_trade(self) -> Bool {
  every other: Itinerary {
    if is_combination(other, @legs, @dwells) {
      choice.has_within(@trade_off, other.cost.seconds, other.cost.joules)
    }
  }
}

// No combination is quicker than the best for the same energy.
pub spec fn Study.breaks_ties_by_time(self) -> Bool {
  opaque
  best = @best else return true
  every other: Itinerary {
    if is_combination(other, @legs, @dwells) and other.cost.joules == best.cost.joules {
      best.cost.seconds <= other.cost.seconds
    }
  }
}

pub spec fn are_whole(legs: [Trade]) -> Bool {
  every leg in legs { leg.is_real() and leg.is_whole() }
}

// Any of several legs may get any part of the spare time, but one on its own only needs its rows.
spec fn are_enough(legs: [Trade], dwells: Cost, request: Request, timetable: Timetable) -> Bool {
  are_whole(legs)
    or (legs is [only]
      and dwells == runs.no_dwells
      and only.is_real()
      and only.has_rows_for(request, timetable))
}

pub fn Study.new(
  take legs: List<Trade>,
  dwells: Cost,
  request: Request,
  timetable: Timetable,
) -> Study {
  claim identical(result.legs, legs) and result.dwells == dwells and result.timetable == timetable
  claim if are_enough(legs, dwells, request, timetable) {
    result.is_right() and result.has_rows_for(request)
  }

  claim if are_whole(legs) { result.breaks_ties_by_time() }

  sharing = share(legs, dwells)
  whole = sharing.trade_off()
  quickest = whole[0]
  question = request.question(quickest.seconds, timetable.seconds)
  best = choice.cheapest_within(whole, timetable.seconds).map(cost => sharing.itinerary(cost))
  made = Study { legs, dwells, trade_off: question.answer(whole), quickest, timetable, best }
  proof question.has_row(made.trade_off, whole, quickest.seconds, quickest)
  proof if made.best is some(chosen) {
    question.has_row(made.trade_off, whole, timetable.seconds, chosen.cost)
  }

  prove every other: Itinerary {
    if are_enough(made.legs, dwells, request, timetable)
        and is_combination(other, made.legs, dwells) {
      quickest.seconds <= other.cost.seconds
        and made.is_no_dearer_than(other.cost)
        and question.can_do_without(other.cost, made.trade_off)
    }
  } by {
    if not are_whole(made.legs) { one_leg_suffices(made.legs[0], question, whole, other) }
    prove question.can_do_without(other.cost, whole)
    prove question.asks_for(timetable.seconds)
    prove other.cost.seconds >= quickest.seconds or question.asks_for(other.cost.seconds)
    prove every row in made.trade_off {
      if other.cost.seconds <= row.seconds { row.joules <= other.cost.joules }
    } by {
      // A row was picked for a deadline that's no earlier than its own time.
      question.row_is_cheapest(row, whole, other.cost)
    }
  }

  made
}

// With one leg, what the question can do without there, it can do without for the whole journey.
proof fn one_leg_suffices(leg: Trade, question: Question, whole: [Cost], other: Itinerary) {
  require costs.are_best_sums(whole, leg.found.trade_off, [runs.no_dwells])
  require other.runs.size == 1 and other.adds_up(runs.no_dwells)
  require question.can_do_without(other.runs[0], leg.found.trade_off)
  claim question.can_do_without(other.cost, whole)
}

// With no stops, a row is the cost of one run. Otherwise this returns none.
pub fn Study.run_for(self, row: Cost) -> Run? {
  claim if @legs is [only]
      and only.is_real()
      and @dwells == runs.no_dwells
      and @is_right()
      and @trade_off.has(row) {
    result is some(run)
      and run.cost() == row
      and only.has_tested(run)
      and motion.is_driven_safely(only.course, run.plan)
  }

  [only] = @legs else return none
  run = try choice.cheapest_within(only.found.trade_off, row.seconds)
  proof if only.is_real() { motion.real_runs_are_safe(only.course, run) }
  run
}

// Returns the cheapest combination that keeps the timetable, or else the quickest.
pub fn best_effort(legs: [Trade], dwells: Cost, timetable: Seconds) -> Itinerary {
  claim if are_whole(legs) {
    is_combination(result, legs, dwells) and every other: Itinerary {
      if is_combination(other, legs, dwells) {
        choice.serves_as_well(result.cost, other.cost, timetable)
      }
    }
  }

  sharing = share(legs, dwells)
  whole = sharing.trade_off()
  sharing.itinerary(choice.cheapest_within(whole, timetable) else whole[0])
}

fn share(legs: [Trade], dwells: Cost) -> Sharing {
  claim result.legs == legs.map(leg => leg.found.trade_off) and result.dwells == dwells
  claim if are_whole(legs) {
    every other: Itinerary {
      if is_combination(other, legs, dwells) {
        choice.has_within(result.trade_off(), other.cost.seconds, other.cost.joules)
      }
    }
  }

  Sharing(legs.map(leg => leg.found.trade_off), dwells)
}

// All that a report is made from: the study with all the motors, and with one out.
pub data Studies { study: Study, replanned: Replanned? }

// What both searches promise. The weaker train is only studied if a plan is on time.
pub spec fn Studies.are_right(self, train: Train, line: Line, request: Request) -> Bool {
  @study.is_of(train, line)
    and @study.is_right()
    and @study.has_rows_for(request)
    and @study.timetable.is_for(
      request,
      line,
      @study.legs.sum(leg => flat_out.seconds_on(leg.course)),
    )
    and (@replanned is none) == (@study.best is none)
}
