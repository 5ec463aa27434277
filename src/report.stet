// Puts a study into words and tables.
import printf
import unicode
import ./line { Line }
import ./motor_out { Effect }
import ./runs { Cost, Itinerary, Plan }
import ./study { Study }
import ./train { Train }
import ./units

pub fn heading(train: Train, line: Line, plan_count: Int, arrivals: Int) -> Text {
  names = printf.replace_control_chars("{train.name} on {line.name}")
  tested = plan_count.with_commas()
  arrived = arrivals.with_commas()
  start = if line.start_kmh > 0 { ", starting at {line.start_kmh} km/h" } else { "" }
  "{names}, {units.km(line.length_m)} km{start}\n"
    + "Tested {tested} plans, and {arrived} stop at the platform.\n"
}

pub fn trade_table(study: Study, line: Line) -> Text {
  var titles: List<Text> = ["Time", "kWh", "Saved"]
  if line.stops.is_empty() { titles += ["Cruise km/h", "Coast from km"] }
  var rows: List<List<Text>> = [titles]
  for cost in study.trade_off {
    var row = cost_cells(cost, study.quickest)
    if study.run_for(cost) is some(run) { row += plan_cells(run.plan, line.length_m) }
    if study.best?.cost == cost { row.push("<- best") }
    rows.push(row)
  }

  "Least energy for each journey time\n"
    + unicode.format_table(rows, [:right, :right, :right, :right, :right])
}

fn cost_cells(cost: Cost, quickest: Cost) -> List<Text> {
  [units.time(cost.seconds), units.kwh(cost.joules), units.kwh(quickest.joules - cost.joules)]
}

fn plan_cells(plan: Plan, platform_m: Int) -> List<Text> {
  coast = if plan.coast_from_m < platform_m { units.km(plan.coast_from_m) } else { "never" }
  [units.kmh(plan.cruise), coast]
}

pub fn verdict(chosen: Itinerary?, quickest: Cost, seconds: Int, line: Line) -> Text {
  timetable = units.time(seconds)
  best = chosen
    else return "No plan keeps a timetable of {timetable}. The quickest takes {units.time(quickest.seconds)}.\n"

  "Best plan for a timetable of {timetable}\n{describe(best, line)}\n"
}

pub fn motor_loss(effect: Effect, best: Cost, timetable: Int, line: Line) -> Text {
  same_plan = match effect.same_plan {
    :stalls(at_m) => "The same plan stalls at km {units.km(at_m)}."
    :arrives(kept) => {
      delay = units.signed_time(kept.cost.seconds - best.seconds)
      "The same plan takes {units.time(kept.cost.seconds)}, a delay of {delay}."
    }
  }

  replanned = match effect.replanned {
    :stalls(at_m) => "Even at full power, the train stalls at km {units.km(at_m)}."
    :arrives(advice) if advice.cost.seconds > timetable => {
      "Even the quickest plan misses the timetable by {units.time(advice.cost.seconds - timetable)}."
    }
    :arrives(advice) => "The timetable can still be kept.\n{describe(advice, line)}"
  }

  "With one motor out\n{same_plan}\n{replanned}\n"
}

fn describe(itinerary: Itinerary, line: Line) -> Text {
  if not line.stops.is_empty() { return timetable_of(itinerary, line) }
  run = itinerary.runs[0]
  plan = run.plan
  coast = if plan.coast_from_m < line.length_m {
    "coast from km {units.km(plan.coast_from_m)}"
  } else {
    "never coast"
  }

  cost = "{units.time(run.seconds)}, {units.kwh(run.joules)} kWh"
  "Cruise at {units.kmh(plan.cruise)} km/h and {coast}: {cost}."
}

fn timetable_of(itinerary: Itinerary, line: Line) -> Text {
  var rows: List<List<Text>> = [["To", "Arrive", "Depart", "kWh", "Cruise km/h", "Coast from km"]]
  var departure = 0
  stops = line.stops_in_order()
  for k, run in itinerary.runs {
    arrival = departure + run.seconds
    (arrive, kwh) = (units.time(arrival), units.kwh(run.joules))
    if stops.get(k) is some(stop) {
      departure = arrival + stop.dwell_s
      name = printf.replace_control_chars(stop.name)
      rows.push([name, arrive, units.time(departure), kwh] + plan_cells(run.plan, stop.at_m))
    } else {
      rows.push(["End", arrive, "-", kwh] + plan_cells(run.plan, line.length_m))
    }
  }

  unicode.format_table(rows, [:left, :right, :right, :right, :right, :right])
    + "In all: {units.time(itinerary.cost.seconds)}, {units.kwh(itinerary.cost.joules)} kWh."
}
