import ./fixtures

test "a limit binds from the nose's entry until the tail has left" {
  line = fixtures.level_line(1000, [Limit { from_m: 303, to_m: 304, kmh: 40 }])
  slow = spans(fixtures.sample_train(), line).filter(span => span.limit_kmh == 40)
  expect slow.first()?.from_m == 303 and slow.last()?.to_m == 504
}

test "the spans cover the line, and each metre has the lowest limit under the train" (_run: u16) {
  train = fixtures.any_train()
  line = fixtures.any_line()
  var nose_m = 0
  for span in spans(train, line) {
    expect span.from_m == nose_m and 1 <= span.to_m - span.from_m <= max_span_m
    while nose_m < span.to_m {
      var lowest = train.top_speed_kmh
      for limit in line.limits {
        if limit.from_m <= nose_m and nose_m - train.length_m < limit.to_m {
          lowest = min(lowest, limit.kmh)
        }
      }

      expect span.limit_kmh == lowest
      nose_m += 1
    }
  }

  expect nose_m == line.length_m
}
