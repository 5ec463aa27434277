import sim
import ./fixtures

// Every sum, as if it were one run.
fn plain_add(leg: [Run], rest: [Run]) -> List<Cost> {
  sums = leg.flat_map(run => {
    rest.map(later => fixtures.run(run.seconds + later.seconds, run.joules + later.joules))
  })

  choice.trade_off(sums).map(run => run.cost())
}

test "adding two trades is the same as trying every pair, across windows too" (_run: u16) {
  spacing = sim.one_of([1, 100, least_window_seconds - 1, least_window_seconds, 5000])
  leg = choice.trade_off(fixtures.any_runs(20, spacing))
  rest = choice.trade_off(fixtures.any_runs(20, sim.one_of([1, spacing])))
  expect add(leg, rest.map(run => run.cost())) == plain_add(leg, rest)
}
