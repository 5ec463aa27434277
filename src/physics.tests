// Checks the simulation against a model that shares none of its code. The model works in newtons
// and metres per second, in F64, a metre at a time, and finds each force from the input itself.
import sim
import ./course { Course }
import ./fixtures
import ./flat_out { Drivable }
import ./line { Leg, Line }
import ./plain
import ./planner
import ./request { Request, Timetable }
import ./runs { Plan }
import ./step { stall_squared }
import ./study { Study }
import ./train { Train }

data Model { train: Train, line: Line, leg: Leg? = none }

fn Model.share_inside(self, nose_m: F64, from_m: Int, to_m: Int) -> F64 {
  length_m = F64(@train.length_m)
  max(min(nose_m, F64(to_m)) - max(nose_m - length_m, F64(from_m)), 0.0) / length_m
}

fn Model.speed_limit(self, nose_m: Int) -> F64 {
  var kmh = @train.top_speed_kmh
  for limit in @line.limits {
    if limit.from_m <= nose_m <= limit.to_m + @train.length_m { kmh = min(kmh, limit.kmh) }
  }

  F64(kmh) / 3.6
}

// The force against the train, over the metre that starts at `nose_m`.
fn Model.resistance(self, nose_m: Int, speed: F64) -> F64 {
  @resistance_at(F64(nose_m) + 0.5, speed)
}

fn Model.resistance_at(self, nose_m: F64, speed: F64) -> F64 {
  var slope = 0.0, air = 1.0
  for hill in @line.gradients {
    slope += hill.per_mille / 1000.0 * @share_inside(nose_m, hill.from_m, hill.to_m)
  }

  for tunnel in @line.tunnels {
    air += (tunnel.drag_factor - 1.0) * @share_inside(nose_m, tunnel.from_m, tunnel.to_m)
  }

  (drag, kmh) = (@train.drag, speed * 3.6)
  weight = @train.mass_t * 1000.0 * 9.80665
  weight * slope + drag.constant_n + drag.n_per_kmh * kmh + air * drag.n_per_kmh_squared * kmh * kmh
}

fn Model.inertia(self) -> F64 {
  @train.mass_t * (1000.0 + 10.0 * @train.rotating_mass_percent)
}

fn Model.after_a_metre(self, speed: F64, force: F64) -> F64 {
  (speed * speed + 2.0 * force / @inertia()).sqrt()
}

fn Model.ends(self) -> (Int, Int) { (@leg?.from_m else 0, @leg?.to_m else @line.length_m) }

// Returns the highest speed at each metre that the limits and the brakes allow.
fn Model.allowed(self) -> List<F64> {
  (from_m, to_m) = @ends()
  var allowed = List.filled(@line.length_m + 1, 0.0)
  for at in reverse from_m..to_m {
    stopping = @train.brake_force_kn * 1000.0 + @resistance(at, allowed[at + 1])
    allowed[at] = min(@speed_limit(at), @after_a_metre(allowed[at + 1], stopping))
  }

  allowed
}

// Returns the seconds and the joules.
fn Model.drive(self, plan: Plan, working_motors: Int) -> (F64, F64) {
  ((from_m, to_m), allowed) = (@ends(), @allowed())
  var speed = if from_m == 0 { F64(@line.start_kmh) / 3.6 } else { 0.0 }
  var seconds = 0.0, joules = 0.0
  for at in from_m..to_m {
    resistance = @resistance(at, speed)
    force_to_reach_cruise = ((F64(plan.cruise) / 36.0).powi(2) - speed * speed) * @inertia() / 2.0
    all_motors = 1000.0 * min(@train.pulling_force_kn, @train.power_kw / speed)
    available = all_motors * F64(working_motors) / F64(@train.motors)
    pull = (force_to_reach_cruise + resistance).clamp(0.0, available)
    unbraked = @after_a_metre(speed, (if at < plan.coast_from_m { pull } else { 0.0 }) - resistance)
    next = min(unbraked, allowed[at + 1])
    work = (next * next - speed * speed) * @inertia() / 2.0 + resistance
    joules += work
      * if work > 0.0 {
        100.0 / @train.efficiency_percent
      } else {
        @train.regeneration_percent / 100.0
      }

    seconds += 2.0 / (speed + next)
    speed = next
  }

  (seconds, joules + seconds * @train.auxiliary_kw * 1000.0)
}

test "the sample's times match the model to the second, and its energy to 0.1%" {
  set_time_limit(120s)
  model = Model { train: fixtures.sample_train(), line: fixtures.sample_line() }
  (cruise, coast_from_m, motors_out) =
    each((3200, 180_000, 0), (2805, 140_000, 0), (2000, 160_000, 1))
  plan = Plan { cruise, coast_from_m }
  recording =
    plain.drive(Course(model.train, model.line).with_motors_out(model.train, motors_out), plan)
  (seconds, joules) = model.drive(plan, model.train.motors - motors_out)
  expect (F64(recording.run.seconds) - seconds.ceil()).abs() <= 1.0
  expect (F64(recording.run.joules) / joules - 1.0).abs() < 0.001
}

// Each of these trains can start and stop on the steepest gradient, even with a motor out.
test "a capable train is never refused, and matches the model on any line" (_run: u16) {
  set_time_limit(120s)
  train = Train {
    ..fixtures.sample_train(),
    mass_t: F64(250 + Sim.below(250)),
    length_m: 100 + Sim.below(300),
    power_kw: F64(4000 + Sim.below(12_000)),
    regeneration_percent: sim.one_of([0.0, 80.0]),
  }

  line = fixtures.any_long_line()
  for leg in [line.end_to_end(), fixtures.any_leg(line)] { expect_like_the_model(train, line, leg) }
}

test "a train may start as fast as the model allows, to 1 km/h, and then matches it" (_run: u16) {
  set_time_limit(120s)
  (train, line) = (fixtures.sample_train(), fixtures.any_long_line())
  most = (3.6 * Model { train, line }.allowed()[0]).round().to_int() else panic("it's a speed")
  expect Course(train, Line { ..line, start_kmh: most + 1 }) fails :too_fast(_)

  start_kmh = sim.one_of([most - 1, Sim.below(most)])
  expect_like_the_model(train, Line { ..line, start_kmh }, line.end_to_end())
}

fn expect_like_the_model(train: Train, line: Line, leg: Leg) {
  model = Model { train, line, leg }
  plan = Plan { cruise: 400 + Sim.below(3000), coast_from_m: model.line.length_m }
  motors_out = Sim.below(2)
  run = plain.drive(Course.of_leg(train, line, leg).with_motors_out(train, motors_out), plan).run
  (seconds, joules) = model.drive(plan, train.motors - motors_out)
  expect (F64(run.seconds) - seconds.ceil()).abs() <= 1.0

  // A step is billed for its net work, even if the pulling ends partway through it. That can hide
  // half a step's pull at each limit and at the platform.
  half_a_step = 5.0 * 1000.0 * train.pulling_force_kn * 100.0 / train.efficiency_percent
  hidden = half_a_step * F64(model.line.limits.size + 1)
  expect (F64(run.joules) - joules).abs() < hidden + 0.001 * joules.abs()
}

test "the chosen plan is on time if the power goes off just where it says" {
  model = Model { train: fixtures.sample_train(), line: fixtures.level_line(2000) }
  course = Course(model.train, model.line)
  request = Request { cruises: 128, coasting_points: 128, given_time: 180 }
  survey = planner.survey_for(course, request)
  fastest = flat_out.drive(course)
  timetable = Timetable(request, model.line, fastest.seconds)
  leg = planner.trade_for_rows(course, fastest, survey, request, timetable)
  best = Study([leg], runs.no_dwells, request, timetable).best else panic("a plan is on time")
  (seconds, _) = model.drive(best.runs[0].plan, model.train.motors)
  expect seconds <= 180.0
}

// A climb or a descent that begins or ends within a few metres of the nose or the tail of a train
// that stands at `nose_m`. It's often about as steep as that train can start on or be held on.
fn any_edge_near(train: Train, nose_m: Int) -> Line {
  edge_m = max(nose_m - sim.one_of([0, Int(train.length_m)]) + Sim.below(11) - 5, 0)
  is_behind = 0 < edge_m and (edge_m >= 1000 or Sim.below(2) == 0)
  (from_m, to_m) = if is_behind { (0, min(edge_m, 1000)) } else { (edge_m, 1000) }
  weaker_kn = train.pulling_force_kn * F64(train.motors - 1) / F64(train.motors)
  force_kn = sim.one_of([F64(train.pulling_force_kn), weaker_kn, -train.brake_force_kn, -100.0])
  fixtures.hill(1000, from_m, to_m, force_kn / train.mass_t * F64(95 + Sim.below(25)))
}

fn any_short_train() -> Train {
  Train {
    ..fixtures.sample_train(),
    length_m: sim.one_of([50, 10, 200]),
    motors: sim.one_of([8, 2, 1]),
  }
}

test "a plan sets off just if it can move the standing train, and clear the first step" (
  _run: u16,
) {
  train = any_short_train()
  leg = Leg { from_m: sim.one_of([500, 0, 500 + Sim.below(10)]), to_m: 1000 }
  model = Model { train, line: any_edge_near(train, leg.from_m) }
  motors_out = Sim.below(2)
  course = Course.of_leg(train, model.line, leg).with_motors_out(train, motors_out) catch _ {
    return
  }

  pull = 1000.0 * train.pulling_force_kn * F64(train.motors - motors_out) / F64(train.motors)
  first = course.steps[0]
  for (coast_from_m, force, gain) in [
    (leg.from_m, 0.0, F32(0)),
    (leg.to_m, pull, F32(course.rates(first).force_gain)),
  ] {
    has_left = {
      _ = plain.drive(course, Plan { cruise: 1000, coast_from_m })
      true
    } catch stall {
      stall.at_m > leg.from_m
    }

    can_move = force > model.resistance_at(F64(leg.from_m), 0.0)
    expect has_left == (can_move and gain - first.constant_loss >= stall_squared)
  }

  // The search shows and counts only the plans that arrive.
  drivable = Drivable(course) catch stall {
    expect plain.drive(course, Plan { cruise: 10_000, coast_from_m: 1000 }) fails stall
    return
  }

  request = Request { cruises: 2, coasting_points: 3, given_time: 1 }
  timetable = Timetable(request, model.line, drivable.fastest.seconds)
  trade = planner.whole_trade(drivable, request, timetable)
  arrived = fixtures.plain_drive_all(course, trade.grid)
  expect trade.found.arrived == arrived.size and arrived.size > 0
  expect trade.found.trade_off.all(run => arrived.has(run))
}

test "a train stops only where it can be held, and is refused only where it must be" (_run: u16) {
  train = any_short_train()
  leg = Leg { from_m: 400, to_m: sim.one_of([500, 1000, 500 + Sim.below(10)]) }
  model = Model { train, line: any_edge_near(train, leg.to_m) }
  brakes = 1000.0 * train.brake_force_kn
  _ = Course.of_leg(train, model.line, leg) catch refusal {
    expect refusal is :runaway(from_m) and from_m == model.line.gradients[0].from_m

    // It takes under 5 kN to lose the last 0.5 km/h in a step of 1 m.
    places = List.filled_by(leg.to_m - leg.from_m + 1, i => F64(leg.from_m + i))
    expect places.any(nose_m => brakes + model.resistance_at(nose_m, 0.0) < 5000.0)
    return
  }

  expect brakes + model.resistance_at(F64(leg.to_m), 0.0) > 0.0
}
