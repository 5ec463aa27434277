import sim
import ./fixtures { hill, ideal_train, level_line }
import ./line { Line }
import ./train { Train }

fn run_of(train: Train, line: Line, cruise_kmh: Int, coast_from_m: Int) -> Run {
  drive(Course(train, line), Plan { cruise: 10 * cruise_kmh, coast_from_m }).run
}

test "a run that can be worked out by hand" {
  // It takes 100 s and 2,500 m to reach 50 m/s, and the same to stop. The rest takes 100.5 s.
  run = run_of(ideal_train(), level_line(10_025), 180, 10_025)
  expect run.seconds == 301 and (run.joules - 500_000_000).abs() < 50_000
}

test "losses, regeneration and auxiliaries are on the bill" {
  train = Train {
    ..ideal_train(),
    efficiency_percent: 80.0,
    regeneration_percent: 50.0,
    auxiliary_kw: 100.0,
  }

  run = run_of(train, level_line(10_025), 180, 10_025)
  expect (run.joules - (625_000_000 - 250_000_000 + 30_050_000)).abs() < 50_000
}

test "the speed that a train starts with is free, and braking it away earns as usual" {
  // From 20 m/s, it takes 60 s and 2,100 m to reach 50 m/s. Coasting, it brakes for 40 s and 400 m.
  train = Train { ..ideal_train(), regeneration_percent: 50.0 }
  line = Line { ..level_line(10_025), start_kmh: 72 }
  (quick, coasted) = (run_of(train, line, 180, 10_025), run_of(train, line, 180, 0))
  expect quick.seconds == 269 and (quick.joules - (420_000_000 - 250_000_000)).abs() < 50_000
  expect coasted.seconds == 522 and (coasted.joules + 40_000_000).abs() < 50_000
}

test "a train that starts above its cruising speed rolls down to it" {
  course = Course(fixtures.sample_train(), Line { ..level_line(40_000), start_kmh: 250 })
  recording = drive(course, Plan { cruise: 2000, coast_from_m: 40_000 })
  var phases = recording.samples.map(sample => sample.phase)
  phases.dedup()
  expect phases == [:coasting, :cruising, :braking]
}

test "a train that coasts into a hill stalls unless it has the speed to get over" {
  // A climb of 20 m needs 71.3 km/h.
  line = hill(5000, 2000, 3000, 20.0)
  expect run_of(ideal_train(), line, 71, 1000) fails Stall { at_m: 3140 }
  expect run_of(ideal_train(), line, 72, 1000).seconds > 0
  expect run_of(ideal_train(), line, 71, 5000).seconds > 0
  expect run_of(ideal_train(), line, 180, 0) fails Stall { at_m: 0 }
}

test "a run pulls, cruises, coasts and brakes" {
  course = Course(fixtures.sample_train(), level_line(40_000))
  recording = drive(course, Plan { cruise: 2000, coast_from_m: 30_000 })
  var phases = recording.samples.map(sample => sample.phase)
  phases.dedup()
  expect phases == [:pulling, :cruising, :coasting, :braking]
}

test "no run speeds, misses the platform or needs more brakes than it has" (_run: u16) {
  (train, line) = fixtures.any_train_and_line()
  course = Course(train, line) catch _ { return }
  coast_from_m = sim.one_of([line.length_m, Sim.below(line.length_m)])
  recording = drive(course, Plan { cruise: 1 + Sim.below(2000), coast_from_m }) catch _ { return }
  var before = F32(line.start_kmh * line.start_kmh)
  for i, step in course.steps {
    after = recording.samples[i].squared
    for limit in line.limits {
      if step.to_m() > limit.from_m and Int(step.from_m) - train.length_m < limit.to_m {
        expect max(before, after).sqrt() <= F32(limit.kmh)
      }
    }

    braking = before - step.loss(course.rates(step), before) - after
    rounding = 4.0 * F32.epsilon() * (before + course.rates(step).brake_loss)
    expect braking <= course.rates(step).brake_loss + rounding
    before = after
  }

  expect before == 0.0
}
