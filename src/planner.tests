import sim
import ./fixtures { hill, ideal_train, level_line }
import ./line { Leg, Line }
import ./plain { Stall }
import ./runs { Plan }
import ./request { Seconds }
import ./study { Study }

const small = Request { cruises: 8, coasting_points: 8 }

fn study_of(course: Course, request: Request) -> Study {
  fastest = flat_out.drive(course)
  timetable = Timetable(request, level_line(course.platform_m()), fastest.seconds)
  leg = trade_for_rows(course, fastest, survey_for(course, request), request, timetable)
  Study([leg], runs.no_dwells, request, timetable)
}

expect spread(100, 50, 3) == [100, 75, 50]
expect spread(1, 3, 100) == [1, 2, 3]

test "a train with no drag saves energy only by going slower" {
  // At v m/s it takes 10,025 / v + 2v seconds, so 350 s needs 36.1 m/s, or 129.9 km/h.
  course = Course(ideal_train(), level_line(10_025))
  found = study_of(course, Request { cruises: 901, coasting_points: 2, given_time: 350 })
  expect found.quickest.seconds == 301
    and found.best is some(best)
    and best.runs[0].plan.cruise == 1299
}

test "the timetable is 5% over the run at full power unless it's given" {
  course = Course(ideal_train(), level_line(10_025))
  expect study_of(course, small).timetable.seconds == 317
  expect study_of(course, Request { ..small, given_time: 301 }).best?.cost.seconds == 301
  expect study_of(course, Request { ..small, given_time: 300 }).best is none
}

test "a slow timetable brings in slower plans" {
  course = Course(ideal_train(), level_line(10_025))
  found = study_of(course, Request { cruises: 200, coasting_points: 2, given_time: 2000 })
  expect found.best is some(best) and best.cost.seconds > 1700
  expect study_of(course, Request { ..small, given_time: Int.max_value() }).best is not none
}

test "on the sample, coasting pays, and no useful coasting point is left out" {
  course = Course(fixtures.sample_train(), fixtures.sample_line())
  best = study_of(course, small).best else panic("a plan is on time")
  expect best.runs[0].plan.coast_from_m < 170_000

  earliest = earliest_coast(course)
  expect plain.drive(course, Plan { cruise: 3200, coast_from_m: earliest - 20 }) fails Stall { .. }

  expect 50_000 < earliest < 100_000
}

test "a leg's coasting points are on that leg, and count from the line's start" {
  course = Course.of_leg(ideal_train(), level_line(9000), Leg { from_m: 2003, to_m: 5007 })
  expect coasting_points(course, 3) == [2003, 3510, 5007]
}

test "a step ends 10 km from a leg's start, so a plan can coast from there" {
  course = Course.of_leg(ideal_train(), level_line(13_000), Leg { from_m: 1003, to_m: 13_000 })
  expect [10_991, 11_001, 11_004].map(at_m => next_boundary(course, at_m))
    == [11_000, 11_003, 11_010]
}

test "the cruising speeds start from the starting speed, if the train is never faster" {
  // It has to brake from the very first step. The timetable is 44 s, which averages 32.8 km/h.
  course = Course(ideal_train(), Line { ..level_line(401), start_kmh: 72 })
  expect study_of(course, Request { ..small, cruises: 3 }).legs[0].grid.cruises == [720, 524, 328]
}

test "a hill that's too steep to climb is reported" {
  expect study_of(Course(ideal_train(), hill(9000, 100, 9000, 80.0)), small) fails Stall { .. }
}

test "no tested plan is on time for less energy than the chosen one" (_run: u16) {
  (train, line) = fixtures.any_train_and_line()
  course = Course(train, line) catch _ { return }
  given_time = if Sim.below(2) == 0 { none } else { some(Seconds(1 + Sim.below(600))) }
  found = study_of(course, Request { cruises: 4, coasting_points: 4, given_time }) catch _ {
    return
  }

  punctual = fixtures.plain_drive_all(course, found.legs[0].grid)
    .filter(run => run.seconds <= found.timetable.seconds)
  expect found.best?.cost.joules == punctual.map(run => run.joules).min()
}

test "if some plan beats the flat-out run, the table starts from that one, but not the timetable" {
  course = Course(fixtures.sample_train(), level_line(20_000))
  fastest = flat_out.drive(course)
  slower = FlatOut { ..fastest, seconds: fastest.seconds + 25 }
  timetable = Timetable(small, level_line(20_000), slower.seconds)
  given_time = Seconds((105 * slower.seconds).ceil_div(100))
  leg = trade_for_rows(course, slower, survey_for(course, small), small, timetable)
  expect Study([leg], runs.no_dwells, small, timetable)
    == study_of(course, Request { ..small, given_time })
}
