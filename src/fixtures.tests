// Trains and lines that the tests share.
import sim
import ./course { Course }
import ./flat_out { FlatOut }
import ./line { Gradient, Leg, Limit, Line, Stop, Tunnel }
import ./plain
import ./runs { Cost, Itinerary, Plan, Run }
import ./sweep { Grid }
import ./train { Drag, Train }

pub const train_json: [u8] = embed "../samples/train.json"
pub const line_json: [u8] = embed "../samples/line.json"

pub fn sample_train() -> Train { train.parse(train_json) }
pub fn sample_line() -> Line { line.parse(line_json) }

// A level line in the open air.
pub fn level_line(length_m: Int, take limits: List<Limit> = []) -> Line {
  Line { name: "level", length_m, limits }
}

// Anything from a feeble, heavy train to a light one that can hardly stop.
pub fn any_train() -> Train {
  Train {
    name: "generated",
    mass_t: sim.one_of([450.0, 20.0, 2000.0]),
    rotating_mass_percent: sim.one_of([5.0, 0.0]),
    length_m: sim.one_of([200, 10, 333, 10_000]),
    top_speed_kmh: sim.one_of([320, 1, 90, 1000]),
    motors: sim.one_of([8, 1, 2]),
    pulling_force_kn: sim.one_of([300.0, 60.0, 1000.0]),
    power_kw: sim.one_of([8800.0, 100.0, 30_000.0]),
    brake_force_kn: sim.one_of([240.0, 40.0, 1000.0]),
    drag: Drag {
      constant_n: sim.one_of([3400.0, 0.0]),
      n_per_kmh: sim.one_of([30.0, 0.0]),
      n_per_kmh_squared: sim.one_of([0.52, 0.0, 3.0]),
    },
    efficiency_percent: sim.one_of([87.0, 100.0]),
    regeneration_percent: sim.one_of([50.0, 0.0]),
    auxiliary_kw: sim.one_of([400.0, 0.0]),
  }
}

// A short line, whose limits are in no order, may overlap, and may be just a metre long.
pub fn any_line() -> Line {
  length_m = 100 + Sim.below(2500)
  var limits = List<Limit>(), gradients = List<Gradient>(), tunnels = List<Tunnel>()
  for _ in 0..Sim.below(6) {
    from_m = Sim.below(length_m)
    to_m = sim.one_of([from_m + 1 + Sim.below(length_m - from_m), from_m + 1, length_m])
    limits.push(Limit { from_m, to_m, kmh: 1 + Sim.below(150) })
  }

  var from_m = 0
  while from_m < length_m {
    to_m = min(from_m + 1 + Sim.below(1200), length_m)
    gradients.push(Gradient { from_m, to_m, per_mille: F64(Sim.below(81) - 40) })
    if Sim.below(3) == 0 { tunnels.push(Tunnel { from_m, to_m, drag_factor: 2.5 }) }
    from_m = to_m + sim.one_of([0, 150])
  }

  Line { name: "generated", length_m, limits, gradients: gradients.reversed(), tunnels }
}

// The whole line, or at least 100 m of it.
pub fn any_leg(line: Line) -> Leg {
  from_m = sim.one_of([0, Sim.below(line.length_m - 99)])
  Leg { from_m, to_m: line.length_m - sim.one_of([0, Sim.below(line.length_m - from_m - 99)]) }
}

pub fn calling_at(line: Line, places: [Int], dwell_s: Int) -> Line {
  Line { ..line, stops: places.map(at_m => Stop { name: "stop", at_m, dwell_s }) }
}

// Adds up to three stops, which aren't in order, and may be as close as is allowed.
pub fn with_any_stops(line: Line) -> Line {
  var stops = List<Stop>(), at_m: Int = line.length_m
  while stops.size < 3 and at_m >= 200 {
    at_m -= 100 + sim.one_of([Sim.below(at_m - 199), 0])
    stops.push(Stop { name: "stop", at_m, dwell_s: Sim.below(100) })
  }

  Line { ..line, stops }
}

// Half the time, gives the line a starting speed, which is often the highest that the train may
// have.
pub fn with_any_start(train: Train, line: Line) -> Line {
  if Sim.below(2) == 0 { return copy line }
  most = most_start_kmh(train, line)
  Line { ..line, start_kmh: sim.one_of([most, Sim.below(most + 1), min(1, most)]) }
}

fn most_start_kmh(train: Train, line: Line) -> Int {
  _ = Course.of_leg(train, Line { ..line, start_kmh: 1000 }, line.legs()[0]) catch refusal {
    return if refusal is :too_fast(most_kmh) { most_kmh } else { 0 }
  }

  1000
}

// Any train, and a short line that it may start on at speed.
pub fn any_train_and_line() -> (Train, Line) {
  train = any_train()
  (train, with_any_start(train, any_line()))
}

// A line of several spans, with room for a high speed and a long coast.
pub fn any_long_line() -> Line {
  short = any_line()
  scale = (11_000 + Sim.below(20_000)).ceil_div(short.length_m)
  steepness = sim.one_of([0.3, 0.0, 1.0])
  Line {
    name: "long",
    length_m: scale * short.length_m,
    limits: short.limits.map(each => {
      Limit { from_m: scale * each.from_m, to_m: scale * each.to_m, kmh: 40 + 2 * each.kmh }
    }),
    gradients: short.gradients.map(each => {
      per_mille = steepness * each.per_mille
      Gradient { from_m: scale * each.from_m, to_m: scale * each.to_m, per_mille }
    }),
    tunnels: short.tunnels.map(each => {
      Tunnel { ..each, from_m: scale * each.from_m, to_m: scale * each.to_m }
    }),
  }
}

// It has no drag and ample power, and pulls and brakes at 0.5 m/s², so its runs can be worked out
// by hand.
pub fn ideal_train() -> Train {
  Train {
    name: "ideal",
    mass_t: 400.0,
    length_m: 200,
    top_speed_kmh: 180,
    motors: 2,
    pulling_force_kn: 200.0,
    power_kw: 20_000.0,
    brake_force_kn: 200.0,
    drag: Drag { constant_n: 0.0, n_per_kmh: 0.0, n_per_kmh_squared: 0.0 },
  }
}

// A line with one gradient and no limits.
pub fn hill(length_m: Int, from_m: Int, to_m: Int, per_mille: F64) -> Line {
  Line { name: "hill", length_m, limits: [], gradients: [Gradient { from_m, to_m, per_mille }] }
}

// The plain version of a mean, which starts afresh for each step.
pub fn plain_mean(stretches: [(Int, Int, F64)], tail_m: F64, nose_m: F64) -> F64 {
  var to_tail = 0.0, to_nose = 0.0
  for (from_m, to_m, value) in stretches.sorted_by(stretch => stretch.0) {
    if F64(from_m) < tail_m { to_tail += value * (min(tail_m, F64(to_m)) - F64(from_m)) }
    if F64(from_m) < nose_m { to_nose += value * (min(nose_m, F64(to_m)) - F64(from_m)) }
  }

  (to_nose - to_tail) / (nose_m - tail_m)
}

pub fn plain_slopes(line: Line) -> List<(Int, Int, F64)> {
  line.gradients.map(each => (Int(each.from_m), Int(each.to_m), F64(each.per_mille)))
}

// The most that the train reaches, in tenths of a km/h.
pub fn top_cruise(fastest: FlatOut) -> Int {
  (10.0 * F64(fastest.peak_squared).sqrt()).ceil().to_int() else panic("it's finite")
}

// Returns the runs that stop at the platform, by coasting point and then by cruising speed.
pub fn plain_drive_all(course: Course, grid: Grid) -> List<Run> {
  var arrived = List<Run>()
  for coast_from_m in grid.coasting_points {
    for cruise in grid.cruises {
      recording = plain.drive(course, Plan { cruise, coast_from_m }) catch _ { continue }
      arrived.push(recording.run)
    }
  }

  arrived
}

// A run whose plan doesn't matter.
pub fn run(seconds: Int, joules: Int) -> Run {
  Run { plan: Plan { cruise: 3000, coast_from_m: 0 }, seconds, joules }
}

// From 1 to `most` runs. The slower tend to be cheaper, and their numbers are small enough to tie.
pub fn any_runs(most: Int, spacing: Int) -> List<Run> {
  List.filled_by(1 + Sim.below(most), _ => {
    slack = Sim.below(most)
    run(60 + spacing * slack, Sim.below(4) - slack)
  })
}

// Returns every way to take one run from each leg.
pub fn combinations(legs: [List<Run>], dwells: Cost) -> List<Itinerary> {
  var picks: List<List<Run>> = [[]]
  for leg in legs {
    picks = picks.flat_map(pick => leg.map(next => pick + [next]))
  }

  picks.map(pick => {
    seconds = dwells.seconds + pick.sum(each => each.seconds)
    Itinerary {
      runs: pick,
      cost: Cost { seconds, joules: dwells.joules + pick.sum(each => each.joules) },
    }
  })
}

// The cheapest that's on time, then the quickest, then the quicker on the first leg that differs.
pub fn plain_best(all: [Itinerary], deadline: Int) -> Itinerary? {
  punctual = all.filter(each => each.cost.seconds <= deadline)
  punctual.min_by(each => (each.cost.joules, each.cost.seconds, each.runs.map(leg => leg.seconds)))
}
