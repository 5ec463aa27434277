import sim
import ./course { Course }
import ./fixtures
import ./line { Limit, Stop, Tunnel }
import ./runs { Plan }

const expected: [u8] = embed "../test/chart.txt"

test "shows the speed, a restriction, a tunnel and how the train is driven" {
  line = Line {
    ..fixtures.level_line(14_400, [Limit { from_m: 7000, to_m: 7001, kmh: 70 }]),
    tunnels: [Tunnel { from_m: 2000, to_m: 3000, drag_factor: 2.0 }],
  }

  course = Course(fixtures.ideal_train(), line)
  recording = plain.drive(course, Plan { cruise: 1500, coast_from_m: 11_000 })
  expect draw(course.steps, line, recording.samples).bytes == expected
}

test "any journey fits in 80 columns and 24 rows" (_run: u16) {
  line = fixtures.any_line()
  course = Course(fixtures.any_train(), line) catch _ { return }
  plan = Plan { cruise: 1 + Sim.below(10_000), coast_from_m: line.length_m }
  recording = plain.drive(course, plan) catch _ { return }
  rows = draw(course.steps, line, recording.samples).lines().map(each => each.char_count())
  expect rows.size <= 24 and rows.all(size => size <= 80)
}

test "a stop's column is marked and shows no speed, and is the later if it's between two" {
  (at_m, column) = each((999, 9), (1000, 10), (1050, 10))
  line = Line { ..fixtures.level_line(7200), stops: [Stop { name: "", at_m, dwell_s: 0 }] }
  var steps = List<Step>(), samples = List<Sample>()
  for leg in line.legs() {
    course = Course.of_leg(fixtures.ideal_train(), line, leg)
    steps.extend(course.steps)
    samples.extend(plain.drive(course, Plan { cruise: 1500, coast_from_m: leg.to_m }).samples)
  }

  picture = draw(steps, line, samples)
  expect picture.contains("\n stops  {" ".repeat(column)}^\n")
  expect picture.contains("\n     0 │{"█".repeat(column)} {"█".repeat(width - column - 1)}\n")
}
