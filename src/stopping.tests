import sim
import ./fixtures { calling_at, ideal_train, level_line }
import ./flat_out
import ./line { Gradient }
import ./refusal { Refusal }
import ./request { Seconds }
import ./sweep { Grid }
import ./plain { Stall }

const small = Request { cruises: 2, coasting_points: 2 }

fn study_of(line: Line, given_time: Seconds? = none) -> Study {
  studies(ideal_train(), line, Request { ..small, given_time }).study
}

test "the default timetable adds 5% to the legs, and nothing to the dwells" {
  found = study_of(calling_at(level_line(20_050), [10_025], 1000))
  expect found.quickest.seconds == 301 + 1000 + 301 and found.timetable.seconds == 633 + 1000
}

test "every leg's speeds go down to the whole line's average, without the dwells" {
  line = calling_at(level_line(30_000), [10_000], 600)
  (timetable, lowest) = each((4200, 300), (601, 900), (600, 900), (1, 900))
  expect study_of(line, timetable).legs.all(leg => leg.grid.cruises == [1800, lowest])
}

test "the first leg that can't be driven is the one that's reported" {
  line = calling_at(level_line(60_000), [30_000], 0)
  climb = Gradient { from_m: 1000, to_m: 9000, per_mille: 102.0 }
  descent = Gradient { from_m: 31_000, to_m: 50_000, per_mille: -60.0 }
  expect study_of(Line { ..line, gradients: [descent] }) fails Refusal.runaway(31_000)
  expect study_of(Line { ..line, gradients: [climb, descent] }) fails Stall { at_m: 2190 }

  swapped = [
    Gradient { ..climb, from_m: 31_000, to_m: 39_000 },
    Gradient { ..descent, from_m: 1000, to_m: 20_000 },
  ]
  expect study_of(Line { ..line, gradients: swapped }) fails Refusal.runaway(1000)
}

test "the best plan and the rows are those of driving every combination" (
  lists_all: Bool,
  _run: u16,
) {
  train = sim.one_of([fixtures.sample_train(), fixtures.any_train()])
  line = fixtures.with_any_start(train, fixtures.with_any_stops(fixtures.any_line()))
  given_time = if Sim.below(2) == 0 { none } else { some(Seconds(1 + Sim.below(1200))) }
  request = Request { cruises: 3, coasting_points: 3, given_time, lists_all }
  found = studies(train, line, request).study catch _ { return }

  seconds = line.stops.sum(stop => Int(stop.dwell_s))
  dwells = Cost { seconds, joules: if train.auxiliary_kw == 0.0 { 0 } else { 400_000 * seconds } }
  driven = found.legs.map(leg => fixtures.plain_drive_all(leg.course, leg.grid))
  all = fixtures.combinations(driven, dwells)
  expect found.legs.map(leg => leg.found.arrived) == driven.map(leg => Int(leg.size))
  expect found.best == fixtures.plain_best(all, found.timetable.seconds)
  expect found.trade_off[0].seconds == all.map(each => each.cost.seconds).min()
  for row in found.trade_off { expect fixtures.plain_best(all, row.seconds)?.cost == row }

  other = sim.one_of(all).cost
  expect not lists_all
    or found.trade_off.any(row => row.seconds <= other.seconds and row.joules <= other.joules)
}

test "with a motor out, the advice is the new grids' best, unless the same plan beats it" (
  _run: u16,
) {
  train = fixtures.sample_train()
  line = fixtures.with_any_start(train, fixtures.with_any_stops(fixtures.any_line()))
  request = Request { cruises: 3, coasting_points: 3 }
  Studies { study: found, replanned } = studies(train, line, request)
  (some(chosen), some(Replanned { courses, outcome })) =
    (found.best, replanned) else panic("a plan is on time")
  plans = chosen.runs.map(run => run.plan)
  effect = motor_out.effect(courses, plans, found.dwells, outcome, found.timetable.seconds)
  driven = found.legs.map(leg => {
    weaker = leg.course.with_motors_out(train, 1)
    cruises = planner.cruising_speeds(flat_out.drive(weaker).peak_squared, 3, found.timetable)
    fixtures.plain_drive_all(weaker, Grid { ..leg.grid, cruises })
  })

  var all = fixtures.combinations(driven, found.dwells)
  if effect.same_plan is :arrives(kept) { all.push(kept) }
  :arrives(advice) = effect.replanned else panic("it can climb any of these hills")
  expect all.has(advice)
  match fixtures.plain_best(all, found.timetable.seconds) {
    some(best) => expect advice.cost == best.cost
    none => expect advice.cost.seconds == all.map(each => each.cost.seconds).min()
  }
}
