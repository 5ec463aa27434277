import ./fixtures { run }

const tested = [run(70, 5), run(60, 9), run(65, 5), run(60, 8), run(62, 8), run(90, -1)]

expect cheapest_within([], 60) is none
expect cheapest_within(tested, 59) is none
expect cheapest_within(tested, 60) == run(60, 8)
expect cheapest_within(tested, 89) == run(65, 5)
expect cheapest_within(tested, Int.max_value()) == run(90, -1)

expect trade_off([]).is_empty()
expect trade_off(tested) == [run(60, 8), run(65, 5), run(90, -1)]

test "the trade-off has the best run for every journey time" (costs: [(u8, i8)], seconds: u8) {
  runs = costs.map(((time, energy)) => run(time % 16, energy))
  expect cheapest_within(trade_off(runs), seconds % 16) == cheapest_within(runs, seconds % 16)
}
