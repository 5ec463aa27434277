import ./fixtures { run }

// The run that uses the least energy of those that take at most `seconds`, and then the quickest.
fn plain_cheapest(runs: [Run], seconds: Int) -> Run? {
  runs.filter(each => each.seconds <= seconds).min_by(each => (each.joules, each.seconds))
}

const tested = [run(70, 5), run(60, 9), run(65, 5), run(60, 8), run(62, 8), run(90, -1)]

expect cheapest_within(trade_off([]), 60) is none
expect cheapest_within(trade_off(tested), 59) is none
expect cheapest_within(trade_off(tested), 60) == run(60, 8)
expect cheapest_within(trade_off(tested), 89) == run(65, 5)
expect cheapest_within(trade_off(tested), Int.max_value()) == run(90, -1)

expect trade_off([]).is_empty()
expect trade_off(tested) == [run(60, 8), run(65, 5), run(90, -1)]

test "the trade-off has the best run for every journey time" (costs: [(u8, i8)], seconds: u8) {
  runs = costs.map(((time, energy)) => run(time % 16, energy))
  expect cheapest_within(trade_off(runs), seconds % 16) == plain_cheapest(runs, seconds % 16)
}

test "the cheapest cost for a deadline may take all of it, and no more" {
  trade = [Cost { seconds: 60, joules: 8 }, Cost { seconds: 65, joules: -5 }]
  expect cheapest_within(trade, 59) is none
  expect cheapest_within(trade, each(60, 64)) == trade[0]
  expect cheapest_within(trade, each(65, Int.max_value())) == trade[1]
}
