import ./fixtures

test "a limit binds from the nose's entry until the tail has left" {
  line = fixtures.level_line(1000, [Limit { from_m: 303, to_m: 304, kmh: 40 }])
  slow =
    spans(fixtures.sample_train(), line, line.end_to_end()).filter(span => span.limit_kmh == 40)
  expect slow.first()?.from_m == 303 and slow.last()?.to_m == 504
}

test "a limit behind a leg's start binds until the tail has left" {
  line = fixtures.level_line(1000, [Limit { from_m: 303, to_m: 304, kmh: 40 }])
  expect spans(fixtures.sample_train(), line, Leg { from_m: 405, to_m: 900 }) == [
    Span { from_m: 405, to_m: 504, limit_kmh: 40 },
    Span { from_m: 504, to_m: 900, limit_kmh: 320 },
  ]
}

test "the spans cover the line, and each metre has the lowest limit under the train" (_run: u16) {
  train = fixtures.any_train()
  line = fixtures.any_line()
  for leg in [line.end_to_end(), fixtures.any_leg(line)] { expect_plain_spans(train, line, leg) }
}

fn expect_plain_spans(train: Train, line: Line, leg: Leg) {
  var nose_m: Int = leg.from_m
  for span in spans(train, line, leg) {
    expect span.from_m == nose_m and 1 <= span.to_m - span.from_m <= max_span_m
    while nose_m < span.to_m {
      var lowest = train.top_speed_kmh
      for limit in line.limits {
        if limit.from_m <= nose_m and nose_m - train.length_m < limit.to_m {
          lowest = min(lowest, limit.kmh)
        }
      }

      expect span.limit_kmh == lowest
      nose_m += 1
    }
  }

  expect nose_m == leg.to_m
}
