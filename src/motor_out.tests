import ./fixtures { hill, ideal_train, level_line }
import ./line { Leg, Line }

const fine = Request { cruises: 91, coasting_points: 2 }
const top_speed = Plan { cruise: 1800, coast_from_m: 10_025 }

fn effect_on(train: Train, line: Line, plan: Plan, timetable: Seconds) -> Effect {
  healthy = Course(train, line)
  weakened = Weakened(healthy, train)
  settled = Timetable { seconds: timetable, dwell_s: 0, length_m: line.length_m }
  replanned = weakened.replan(planner.survey_for(healthy, fine), fine, settled)
  effect([weakened.course], [plan], runs.no_dwells, replanned, timetable)
}

fn seconds(outcome: Outcome) -> Int? {
  if outcome is :arrives(journey) { journey.cost.seconds } else { none }
}

test "half the pull doubles the start, and leaves the brakes alone" {
  // Reaching 50 m/s takes 200 s and 5,000 m, so 300.5 s become 350.5 s.
  found = effect_on(ideal_train(), level_line(10_025), top_speed, 301)
  expect seconds(found.same_plan) == 351 and seconds(found.replanned) == 351
}

test "a faster plan makes up the time if the timetable has enough in hand" {
  // At v m/s it now takes 10,025 / v + 3v seconds.
  slow = Plan { ..top_speed, cruise: 1080 }
  found = effect_on(ideal_train(), level_line(10_025), slow, 395)
  expect seconds(found.same_plan) == 425
  expect found.replanned is :arrives(advice)
    and advice.cost.seconds <= 395
    and 1230 < advice.runs[0].plan.cruise < 1250
}

test "a train may stall without the motor" {
  steep = effect_on(ideal_train(), hill(10_025, 200, 10_000, 40.0), top_speed, 900)
  expect steep.same_plan is :stalls(_) and steep.replanned is :stalls(_)

  alone = effect_on(Train { ..ideal_train(), motors: 1 }, level_line(10_025), top_speed, 900)
  expect alone == Effect { same_plan: :stalls(0), replanned: :stalls(0) }
}

fn follow_two_legs(line: Line) -> Outcome {
  legs = [Leg { from_m: 0, to_m: 10_025 }, Leg { from_m: 10_025, to_m: 20_050 }]
  courses =
    legs.map(leg => Course.of_leg(ideal_train(), line, leg).with_motors_out(ideal_train(), 1))
  plans = legs.map(leg => Plan { ..top_speed, coast_from_m: leg.to_m })
  follow(courses, plans, Cost { seconds: 45, joules: 0 })
}

test "the same plan keeps every leg and the dwell, or ends at the first stall" {
  expect seconds(follow_two_legs(level_line(20_050))) == 351 + 45 + 351
  expect follow_two_legs(hill(20_050, 9800, 10_025, 40.0)) == :stalls(10_025)
  expect follow_two_legs(hill(20_050, 0, 20_050, 40.0)) == :stalls(270)
}
