// Puts the studies into words, tables and a chart.
import parallel
import printf
import unicode
import ./chart
import ./line { Line }
import ./motor_out { Effect }
import ./planner { Trade }
import ./runs { Cost, Itinerary, Plan }
import ./study { Studies, Study }
import ./train { Train }
import ./units

pub fn text(train: Train, line: Line, studies: Studies) -> Text {
  study = studies.study
  words = [heading(train, line, study), trade_table(study, line), verdict(study, line)].join("\n")
  (some(best), some(replanned)) = (study.best, studies.replanned) else return words
  timetable = study.timetable.seconds
  plans = best.runs.map(run => run.plan)
  (picture, effect) = parallel.both_complete(
    () => speed_chart(study.legs, best, line),
    () => motor_out.effect(replanned.courses, plans, study.dwells, replanned.outcome, timetable),
  )

  "{words}\n{picture}\n{motor_loss(effect, best.cost, timetable, line)}"
}

fn heading(train: Train, line: Line, study: Study) -> Text {
  names = printf.replace_control_chars("{train.name} on {line.name}")
  tested = study.legs.sum(leg => leg.grid.plan_count()).with_commas()
  arrived = study.legs.sum(leg => leg.found.arrived).with_commas()
  start = if line.start_kmh > 0 { ", starting at {line.start_kmh} km/h" } else { "" }
  "{names}, {units.km(line.length_m)} km{start}\n"
    + "Tested {tested} plans, and {arrived} stop at the platform.\n"
}

fn trade_table(study: Study, line: Line) -> Text {
  var titles: List<Text> = ["Time", "kWh", "Saved"]
  if line.stops.is_empty() { titles += ["Cruise km/h", "Coast from km"] }
  var rows: List<List<Text>> = [titles]
  for cost in study.trade_off {
    var row = cost_cells(cost, study.quickest)
    if study.run_for(cost) is some(run) { row += plan_cells(run.plan, line.length_m) }
    if study.best?.cost == cost { row.push("<- best") }
    rows.push(row)
  }

  "Least energy for each journey time\n"
    + unicode.format_table(rows, [:right, :right, :right, :right, :right])
}

fn cost_cells(cost: Cost, quickest: Cost) -> List<Text> {
  [units.time(cost.seconds), units.kwh(cost.joules), units.kwh(quickest.joules - cost.joules)]
}

fn plan_cells(plan: Plan, platform_m: Int) -> List<Text> {
  coast = if plan.coast_from_m < platform_m { units.km(plan.coast_from_m) } else { "never" }
  [units.kmh(plan.cruise), coast]
}

fn verdict(study: Study, line: Line) -> Text {
  (timetable, quickest) = (units.time(study.timetable.seconds), units.time(study.quickest.seconds))
  best = study.best
    else return "No plan keeps a timetable of {timetable}. The quickest takes {quickest}.\n"

  "Best plan for a timetable of {timetable}\n{describe(best, line)}\n"
}

fn speed_chart(legs: [Trade], best: Itinerary, line: Line) -> Text {
  samples = parallel.filled_by(legs.size, k => planner.replay(legs[k].course, best.runs[k]).samples)

  // Joining the legs copies every step, which one leg can do without.
  if legs is [only] { return chart.draw(only.course.steps, line, samples[0]) }
  chart.draw(legs.flat_map(leg => leg.course.steps[..]), line, samples.flatten())
}

fn motor_loss(effect: Effect, best: Cost, timetable: Int, line: Line) -> Text {
  same_plan = match effect.same_plan {
    :stalls(at_m) => "The same plan stalls at km {units.km(at_m)}."
    :arrives(kept) => {
      delay = units.signed_time(kept.cost.seconds - best.seconds)
      "The same plan takes {units.time(kept.cost.seconds)}, a delay of {delay}."
    }
  }

  replanned = match effect.replanned {
    :stalls(at_m) => "Even at full power, the train stalls at km {units.km(at_m)}."
    :arrives(advice) if advice.cost.seconds > timetable => {
      "Even the quickest plan misses the timetable by {units.time(advice.cost.seconds - timetable)}."
    }
    :arrives(advice) => "The timetable can still be kept.\n{describe(advice, line)}"
  }

  "With one motor out\n{same_plan}\n{replanned}\n"
}

fn describe(itinerary: Itinerary, line: Line) -> Text {
  if not line.stops.is_empty() { return timetable_of(itinerary, line) }
  run = itinerary.runs[0]
  plan = run.plan
  coast = if plan.coast_from_m < line.length_m {
    "coast from km {units.km(plan.coast_from_m)}"
  } else {
    "never coast"
  }

  cost = "{units.time(run.seconds)}, {units.kwh(run.joules)} kWh"
  "Cruise at {units.kmh(plan.cruise)} km/h and {coast}: {cost}."
}

fn timetable_of(itinerary: Itinerary, line: Line) -> Text {
  var rows: List<List<Text>> = [["To", "Arrive", "Depart", "kWh", "Cruise km/h", "Coast from km"]]
  var departure = 0
  stops = line.stops_in_order()
  for k, run in itinerary.runs {
    arrival = departure + run.seconds
    (arrive, kwh) = (units.time(arrival), units.kwh(run.joules))
    if stops.get(k) is some(stop) {
      departure = arrival + stop.dwell_s
      name = printf.replace_control_chars(stop.name)
      rows.push([name, arrive, units.time(departure), kwh] + plan_cells(run.plan, stop.at_m))
    } else {
      rows.push(["End", arrive, "-", kwh] + plan_cells(run.plan, line.length_m))
    }
  }

  unicode.format_table(rows, [:left, :right, :right, :right, :right, :right])
    + "In all: {units.time(itinerary.cost.seconds)}, {units.kwh(itinerary.cost.joules)} kWh."
}
