// runcurve without its search: it takes the same arguments, and drives every plan to its end.
// test/fine.sh holds the real program to its reports.
import parallel
import /src/choice
import /src/course { Course }
import /src/flat_out { Drivable, FlatOut }
import /src/forks { Fork, Points }
import /src/lanes { Lanes }
import /src/line { Line }
import /src/main as runcurve
import /src/motor_out { Outcome, Replanned }
import /src/planner { Trade }
import /src/request { Request, Timetable }
import /src/runs { Itinerary, Run, TenthsOfKmh }
import /src/stopping
import /src/study { Studies, Study }
import /src/sweep { Found, Grid }
import /src/train { Train }

fn main() -> u8 { runcurve.command(search) }

fn search(train: Train, line: Line, request: Request) -> Studies {
  if not line.stops.is_empty() {
    return stopping.studies_by(train, line, request, whole_trade)
  }

  course = Course(train, line)
  points = Points(course, planner.coasting_points(course, request.coasting_points))
  healthy = study_of(course, line, points, request)
  if healthy.best is none { return Studies { study: healthy, replanned: none } }

  weaker = course.with_motors_out(train, 1)
  outcome = replan(weaker, points, request, healthy.timetable)
  Studies { study: healthy, replanned: Replanned { courses: [weaker], outcome } }
}

fn study_of(course: Course, line: Line, points: Points, request: Request) -> Study {
  proved require points.are_on(course.steps)

  fastest = flat_out.drive(course)
  timetable = Timetable(request, line, fastest.seconds)
  cruises = planner.cruising_speeds(fastest.peak_squared, request.cruises, timetable)
  found = drive_all(course, fastest, points, cruises)
  quickest = found.trade_off[0].cost()
  rows = request.question(quickest.seconds, timetable.seconds).answer(found.trade_off)
  best = choice.cheapest_within(found.trade_off, timetable.seconds)
  Study {
    legs: [Trade(course, Grid { cruises, coasting_points: points.positions }, found)],
    dwells: runs.no_dwells,
    trade_off: rows.map(run => run.cost()),
    quickest,
    timetable,
    best: best.map(Itinerary.nonstop),
  }
}

fn replan(course: Course, points: Points, request: Request, timetable: Timetable) -> Outcome {
  proved require points.are_on(course.steps)

  fastest = flat_out.drive(course) catch stall { return :stalls(stall.at_m) }
  cruises = planner.cruising_speeds(fastest.peak_squared, request.cruises, timetable)
  whole = drive_all(course, fastest, points, cruises).trade_off
  :arrives(Itinerary.nonstop(choice.cheapest_within(whole, timetable.seconds) else whole[0]))
}

fn whole_trade(leg: Drivable, request: Request, timetable: Timetable) -> Trade {
  Drivable { course, fastest } = leg
  points = Points(course, planner.coasting_points(course, request.coasting_points))
  cruises = planner.cruising_speeds(fastest.peak_squared, request.cruises, timetable)
  found = drive_all(course, fastest, points, cruises)
  Trade(course, Grid { cruises, coasting_points: points.positions }, found)
}

fn drive_all(course: Course, fastest: FlatOut, points: Points, cruises: [TenthsOfKmh]) -> Found {
  proved require fastest.is_of(course) and points.are_on(course.steps)
  claim choice.is_trade_off(result.trade_off)

  parts = parallel.map(cruises.chunks(lanes.width).list(), few => {
    arrived = forks.finish(course, points, all_forks(course, fastest, points, few))
    Found { arrived: arrived.size, trade_off: trade_off(arrived) }
  })

  Found {
    arrived: parts.sum(part => part.arrived),
    trade_off: trade_off(parts.flat_map(part => part.trade_off)),
  }
}

fn all_forks(
  course: Course,
  fastest: FlatOut,
  points: Points,
  cruises: [TenthsOfKmh],
) -> List<Fork> {
  proved require fastest.is_of(course) and points.are_on(course.steps)
  claim forks.are_real(result, course, points)

  var found = List<Fork>(), trains = Lanes.at_start(course, cruises), at: Size = 0
  for point, cutoff in points.cutoffs {
    invariant forks.are_real(found, course, points)

    trains.cruise(course, fastest.strides, at, cutoff)
    at = cutoff
    for lane, cruise in cruises {
      if trains.has_stalled(lane) { continue }
      fork = Fork.of(point, cruise, trains.progress(lane))
      found.push(fork)
    }
  }

  found
}

// Of plans that cost the same, it keeps the one that coasts first, and then the faster.
fn trade_off(runs: [Run]) -> List<Run> {
  choice.trade_off(runs.sorted_by(run => (run.plan.coast_from_m, -run.plan.cruise)))
}
