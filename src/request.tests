import ./fixtures { calling_at, level_line }

const small = Request { cruises: 2, coasting_points: 2 }

test "the average speed leaves out the dwells, and there's none if they leave no time" {
  line = calling_at(level_line(30_000), [10_000, 20_000], 300)
  (given_time, average) = each((4200, some(300)), (601, some(1_080_000)), (600, none), (1, none))
  expect Timetable(Request { ..small, given_time }, line, 1000).average_speed() == average
}
