// Shares a journey's time out among its legs, for the least energy.
import ./choice
import ./costs
import ./runs { Cost, Itinerary, Run }

// `onward[k]` is the trade-off for all the dwells, and the legs from k on.
pub type Sharing {
  pub readonly legs: List<List<Run>>,
  pub readonly dwells: Cost,
  onward: List<List<Cost>>,
}
  claim @onward.size == @legs.size + 1 and @onward[@legs.size] == [@dwells]
  claim every k, leg in @legs { costs.are_best_sums(@onward[k], leg, @onward[k + 1]) }

// Each leg has its own trade-off, with at least one run.
pub fn Sharing.new(take legs: List<List<Run>>, dwells: Cost) -> Sharing {
  proved require every leg in legs { choice.is_trade_off(leg) }

  var onward = List.filled(legs.size + 1, [dwells].list())
  for k in reverse 0..legs.size { onward[k] = costs.add(legs[k], onward[k + 1]) }

  Sharing { legs, dwells, onward }
}

// The trade between time and energy for whole journeys, from the quickest on.
pub fn Sharing.trade_off(self) -> [Cost] { @onward[0] }

// Returns the runs that add up to one of the trade-off's costs. Each leg in turn takes the quickest
// run that the later legs can make up to the total.
pub fn Sharing.itinerary(self, total: Cost) -> Itinerary {
  var chosen = List<Run>(), left = total
  for k, leg in @legs {
    (run, later) = split(left, leg, @onward[k + 1]) else panic("each cost is a sum")
    chosen.push(run)
    left = later
  }

  Itinerary { runs: chosen, cost: total }
}

fn split(total: Cost, leg: [Run], rest: [Cost]) -> (Run, Cost)? {
  proved require costs.is_trade_off(rest)

  for run in leg {
    later = costs.cheapest_within(rest, total.seconds - run.seconds) else continue
    if later.plus(run) == total { return (run, later) }
  }

  none
}
