// Puts a study into words and tables.
import printf
import unicode
import ./choice
import ./line { Line }
import ./motor_out { Effect }
import ./planner { Study }
import ./runs { Run }
import ./train { Train }
import ./units

// The short table covers journeys up to a quarter longer than the quickest.
const table_range_percent = 25
const max_round_times = 12
const round_intervals = [1, 2, 5, 10, 15, 30, 60, 120, 300, 600, 900, 1800]

pub fn heading(train: Train, line: Line, study: Study) -> Text {
  names = printf.replace_control_chars("{train.name} on {line.name}")
  tested = study.grid.plan_count().with_commas()
  arrived = study.arrived.with_commas()
  "{names}, {units.km(line.length_m)} km\nTested {tested} plans, and {arrived} stop at the platform.\n"
}

pub fn trade_table(study: Study, line: Line, lists_all: Bool) -> Text {
  var rows: List<List<Text>> = [["Time", "kWh", "Saved", "Cruise km/h", "Coast from km"]]
  for run in if lists_all { study.trade_off } else { highlights(study) } {
    var row = [
      units.time(run.seconds),
      units.kwh(run.joules),
      units.kwh(study.quickest.joules - run.joules),
      units.kmh(run.plan.cruise),
      if run.plan.coast_from_m < line.length_m { units.km(run.plan.coast_from_m) } else { "never" },
    ].list()

    if study.best is some(best) and costs_the_same(best.run, run) { row.push("<- best") }
    rows.push(row)
  }

  "Least energy for each journey time\n"
    + unicode.format_table(rows, [:right, :right, :right, :right, :right])
}

fn costs_the_same(a: Run, b: Run) -> Bool { a.seconds == b.seconds and a.joules == b.joules }

// Returns the cheapest runs for the quickest time, the timetable and some round times.
fn highlights(study: Study) -> List<Run> {
  quickest = study.quickest.seconds
  range = (quickest * table_range_percent).ceil_div(100)
  least_interval = range.ceil_div(max_round_times)
  interval =
    round_intervals.first_where(each => each >= least_interval) else least_interval.round_up(3600)

  var times: List<Int> = [quickest, study.timetable]
  for time in quickest.round_up(interval)..=quickest + range by interval { times.push(time) }
  var rows = times.sorted().filter_map(time => choice.cheapest_within(study.trade_off, time))
  rows.dedup()
  rows
}

pub fn verdict(study: Study, line: Line) -> Text {
  timetable = units.time(study.timetable)
  best = study.best
    else return "No plan keeps a timetable of {timetable}. The quickest takes {units.time(study.quickest.seconds)}.\n"

  "Best plan for a timetable of {timetable}\n{describe(best.run, line)}\n"
}

pub fn motor_loss(effect: Effect, best: Run, timetable: Int, line: Line) -> Text {
  same_plan = match effect.same_plan {
    :stalls(at_m) => "The same plan stalls at km {units.km(at_m)}."
    :arrives(run) => {
      delay = units.signed_time(run.seconds - best.seconds)
      "The same plan takes {units.time(run.seconds)}, a delay of {delay}."
    }
  }

  replanned = match effect.replanned {
    :stalls(at_m) => "Even at full power, the train stalls at km {units.km(at_m)}."
    :arrives(run) if run.seconds > timetable => {
      "Even the quickest plan misses the timetable by {units.time(run.seconds - timetable)}."
    }
    :arrives(run) => "The timetable can still be kept.\n{describe(run, line)}"
  }

  "With one motor out\n{same_plan}\n{replanned}\n"
}

fn describe(run: Run, line: Line) -> Text {
  plan = run.plan
  coast = if plan.coast_from_m < line.length_m {
    "coast from km {units.km(plan.coast_from_m)}"
  } else {
    "never coast"
  }

  cost = "{units.time(run.seconds)}, {units.kwh(run.joules)} kWh"
  "Cruise at {units.kmh(plan.cruise)} km/h and {coast}: {cost}."
}
