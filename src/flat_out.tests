import ./fixtures
import ./runs { Plan }

test "on any line, it's the plain version's fastest run" (_run: u16) {
  (train, line) = fixtures.any_train_and_line()
  course = Course(train, line) catch _ { return }
  recording = plain.drive(course, Plan {
    cruise: 10_000,
    coast_from_m: line.length_m,
  }) catch stall {
    _ = drive(course) catch same {
      expect same == stall
      return
    }

    panic("only the plain version stalled")
  }

  found = drive(course)
  speeds = recording.samples.map(sample => sample.squared)
  expect found.strides.map(stride => stride.squared) == speeds
  expect found.peak_squared == (speeds + [F32(line.start_kmh * line.start_kmh)]).max()
  expect found.seconds == recording.run.seconds
}
