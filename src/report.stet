// Puts a study into words and tables.
import printf
import unicode
import ./line { Line }
import ./motor_out { Effect }
import ./planner { Study }
import ./runs { Cost, Itinerary, Run }
import ./train { Train }
import ./units

pub fn heading(train: Train, line: Line, study: Study) -> Text {
  names = printf.replace_control_chars("{train.name} on {line.name}")
  tested = study.grid.plan_count().with_commas()
  arrived = study.arrived.with_commas()
  "{names}, {units.km(line.length_m)} km\nTested {tested} plans, and {arrived} stop at the platform.\n"
}

pub fn trade_table(study: Study, line: Line) -> Text {
  var rows: List<List<Text>> = [["Time", "kWh", "Saved", "Cruise km/h", "Coast from km"]]
  for run in study.trade_off {
    var row = [
      units.time(run.seconds),
      units.kwh(run.joules),
      units.kwh(study.quickest.joules - run.joules),
      units.kmh(run.plan.cruise),
      if run.plan.coast_from_m < line.length_m { units.km(run.plan.coast_from_m) } else { "never" },
    ].list()

    if study.best is some(best) and costs_the_same(best, run) { row.push("<- best") }
    rows.push(row)
  }

  "Least energy for each journey time\n"
    + unicode.format_table(rows, [:right, :right, :right, :right, :right])
}

fn costs_the_same(a: Run, b: Run) -> Bool { a.seconds == b.seconds and a.joules == b.joules }

pub fn verdict(study: Study, line: Line) -> Text {
  timetable = units.time(study.timetable)
  best = study.best
    else return "No plan keeps a timetable of {timetable}. The quickest takes {units.time(study.quickest.seconds)}.\n"

  "Best plan for a timetable of {timetable}\n{describe(Itinerary.nonstop(best), line)}\n"
}

pub fn motor_loss(effect: Effect, best: Cost, timetable: Int, line: Line) -> Text {
  same_plan = match effect.same_plan {
    :stalls(at_m) => "The same plan stalls at km {units.km(at_m)}."
    :arrives(kept) => {
      delay = units.signed_time(kept.cost.seconds - best.seconds)
      "The same plan takes {units.time(kept.cost.seconds)}, a delay of {delay}."
    }
  }

  replanned = match effect.replanned {
    :stalls(at_m) => "Even at full power, the train stalls at km {units.km(at_m)}."
    :arrives(advice) if advice.cost.seconds > timetable => {
      "Even the quickest plan misses the timetable by {units.time(advice.cost.seconds - timetable)}."
    }
    :arrives(advice) => "The timetable can still be kept.\n{describe(advice, line)}"
  }

  "With one motor out\n{same_plan}\n{replanned}\n"
}

fn describe(itinerary: Itinerary, line: Line) -> Text {
  run = itinerary.runs[0]
  plan = run.plan
  coast = if plan.coast_from_m < line.length_m {
    "coast from km {units.km(plan.coast_from_m)}"
  } else {
    "never coast"
  }

  cost = "{units.time(run.seconds)}, {units.kwh(run.joules)} kWh"
  "Cruise at {units.kmh(plan.cruise)} km/h and {coast}: {cost}."
}
