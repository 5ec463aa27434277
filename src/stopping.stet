// Plans a journey that calls at stops. Any leg may get any part of the spare time, so it takes each
// leg's whole trade between time and energy, and then shares the time out.
import parallel
import ./costs
import ./course { Course }
import ./line { Line, Position }
import ./motor_out { Effect, Outcome }
import ./plain { Stall }
import ./planner { Request, Seconds, Trade }
import ./question { Question }
import ./runs { Cost, Itinerary }
import ./sharing { Sharing }
import ./train { Train }

pub data Study {
  legs: List<Trade>,
  dwells: Cost,
  trade_off: List<Cost>,  // all of it, or the rows of the short table
  quickest: Cost,
  timetable: Seconds,
  best: Itinerary?,  // none if no combination is on time
}

// Fails as the first leg that can't be driven does.
pub fn study(
  train: Train,
  line: Line,
  request: Request,
  trade_for: pure fn(Course, Position, Request) -> Trade fails Stall,
) -> Study {
  dwells = dwells_of(train, line)
  running = without_dwells(request, dwells)
  legs = parallel.map(line.legs(), leg => {
    trade_for(Course.of_leg(train, line, leg), line.length_m, running)
  })

  choose(legs, dwells, request)
}

// What one motor out does to the study's best plan.
pub fn Study.with_motor_out(
  self,
  best: Itinerary,
  train: Train,
  line: Line,
  request: Request,
  trade_for: pure fn(Course, Position, Request) -> Trade fails Stall,
) -> Effect {
  courses = @legs.map(leg => leg.course.with_motors_out(train, 1))
  running = without_dwells(Request { ..request, timetable: @timetable }, @dwells)
  replanned = {
    legs = parallel.map(courses, course => trade_for(course, line.length_m, running))
    Outcome.arrives(best_effort(legs, @dwells, @timetable))
  } catch stall {
    Outcome.stalls(stall.at_m)
  }

  motor_out.effect(courses, best.runs.map(run => run.plan), @dwells, replanned, @timetable)
}

// Returns the cheapest combination that keeps the timetable, or else the quickest.
fn best_effort(legs: [Trade], dwells: Cost, timetable: Seconds) -> Itinerary {
  sharing = share(legs, dwells)
  whole = sharing.trade_off()
  sharing.itinerary(costs.cheapest_within(whole, timetable) else whole[0])
}

fn dwells_of(train: Train, line: Line) -> Cost {
  seconds = line.stops.sum(stop => Int(stop.dwell_s))
  joules = 1000.0 * train.auxiliary_kw * F64(seconds)
  Cost {
    seconds,
    joules: joules.round().to_int() else panic("the input's ranges bound the energy"),
  }
}

// Its timetable is the time that's left for running, or none if the dwells leave no time.
fn without_dwells(request: Request, dwells: Cost) -> Request {
  timetable = request.timetable else return request
  Request { ..request, timetable: Seconds.of(timetable - dwells.seconds) }
}

fn share(legs: [Trade], dwells: Cost) -> Sharing {
  Sharing(legs.map(leg => leg.found.trade_off), dwells)
}

fn choose(take legs: List<Trade>, dwells: Cost, request: Request) -> Study {
  sharing = share(legs, dwells)
  whole = sharing.trade_off()
  quickest = whole[0]
  timetable: Seconds = request.timetable
    else (request.timetable_for(quickest.seconds - dwells.seconds) + dwells.seconds)
  question = if request.lists_all {
    Question.whole_trade(quickest.seconds)
  } else {
    Question.highlights(quickest.seconds, timetable)
  }

  best = costs.cheapest_within(whole, timetable).map(cost => sharing.itinerary(cost))
  Study { legs, dwells, trade_off: rows_for(question, whole), quickest, timetable, best }
}

fn rows_for(question: Question, whole: [Cost]) -> List<Cost> {
  proved require costs.is_trade_off(whole)

  deadlines = question.deadlines else return copy whole
  var rows = deadlines.filter_map(deadline => costs.cheapest_within(whole, deadline))
  rows.dedup()
  rows
}
