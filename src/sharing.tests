import sim
import ./fixtures { run }

const dwells = Cost { seconds: 30, joules: 7 }

test "of two ways to the same total, the one that's quicker first is chosen" {
  leg: List<Run> = [run(60, 9), run(70, 4)]
  sharing = Sharing([leg, leg, leg], dwells)
  expect sharing.trade_off().map(cost => (cost.seconds, cost.joules))
    == [(210, 34), (220, 29), (230, 24), (240, 19)]
  expect sharing.itinerary(sharing.trade_off()[2]).runs == [leg[0], leg[1], leg[1]]
}

test "the spare time goes where it saves most in all, and not most for each second" {
  sharing = Sharing([[run(60, 9), run(61, 6)], [run(60, 9), run(70, 1)]], dwells)
  best = choice.cheapest_within(sharing.trade_off(), 160) else panic("it's on time")
  expect sharing.itinerary(best).runs == [run(60, 9), run(70, 1)]
}

test "each deadline gets the same runs as trying every combination does" (_run: u16) {
  legs = List.filled_by(1 + Sim.below(4), _ => fixtures.any_runs(6, 1))
  sharing = Sharing(legs.map(leg => choice.trade_off(leg)), dwells)
  all = fixtures.combinations(legs, dwells)
  for deadline in 60 * legs.size + 29..66 * legs.size + 30 {
    chosen =
      choice.cheapest_within(sharing.trade_off(), deadline).map(cost => sharing.itinerary(cost))
    expect chosen == fixtures.plain_best(all, deadline)
  }
}
