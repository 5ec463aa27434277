// Shares a journey's time out among its legs, for the least energy.
import ./choice
import ./costs
import ./runs { Cost, Itinerary, Run }

// `onward[k]` is the trade-off for all the dwells, and the legs from k on.
pub type Sharing {
  pub readonly legs: List<List<Run>>,
  pub readonly dwells: Cost,
  onward: List<List<Cost>>,
}
  claim @onward.size == @legs.size + 1 and @onward[@legs.size] == [@dwells]
  claim every k, leg in @legs { costs.are_best_sums(@onward[k], leg, @onward[k + 1]) }

// One run of each leg from k on adds up to this, with the dwells.
pub spec fn is_total(seconds: Int, joules: Int, legs: [List<Run>], k: Int, dwells: Cost) -> Bool {
  decreases legs.size - k

  leg = legs.get(k) else return seconds == dwells.seconds and joules == dwells.joules
  any run in leg {
    is_total(seconds - run.seconds, joules - run.joules, legs, k + 1, dwells)
  }
}

// Each leg has a run that's as quick and as cheap as this journey's.
pub spec fn Sharing.can_match(self, journey: [Run]) -> Bool {
  journey.size == @legs.size
    and every k, run in journey { choice.has_within(@legs[k], run.seconds, run.joules) }
}

proof fn Sharing.has_only_totals(self, k: Int) {
  require 0 <= k <= @legs.size
  decreases @legs.size - k
  claim every cost in @onward[k] { is_total(cost.seconds, cost.joules, @legs, k, @dwells) }

  if k < @legs.size { @has_only_totals(k + 1) }
}

proof fn Sharing.misses_nothing(self, journey: [Run], k: Int) {
  require @can_match(journey) and 0 <= k <= @legs.size
  decreases @legs.size - k
  claim choice.has_within(
    @onward[k],
    @dwells.seconds + journey[k..].sum(run => run.seconds),
    @dwells.joules + journey[k..].sum(run => run.joules),
  )

  if k < @legs.size { @misses_nothing(journey, k + 1) }
}

// Each leg has its own trade-off, with at least one run.
pub fn Sharing.new(take legs: List<List<Run>>, dwells: Cost) -> Sharing {
  proved require every leg in legs { choice.is_trade_off(leg) }
  claim result.legs == legs and result.dwells == dwells

  var onward = List.filled(legs.size + 1, [dwells].list())
  for k in reverse 0..legs.size { onward[k] = costs.add(legs[k], onward[k + 1]) }

  Sharing { legs, dwells, onward }
}

// The trade between time and energy for whole journeys, from the quickest on.
pub fn Sharing.trade_off(self) -> [Cost] {
  claim choice.is_trade_off(result)
  claim every cost in result { is_total(cost.seconds, cost.joules, @legs, 0, @dwells) }
  claim if @legs is [only] { costs.are_best_sums(result, only, [@dwells]) }
  claim every other: Itinerary {
    if @can_match(other.runs) and other.adds_up(@dwells) {
      choice.has_within(result, other.cost.seconds, other.cost.joules)
    }
  } by {
    @misses_nothing(other.runs, 0)
  }

  proof @has_only_totals(0)
  @onward[0]
}

// Returns the runs that add up to one of the trade-off's costs. Each leg in turn takes the quickest
// run that the later legs can make up to the total.
pub fn Sharing.itinerary(self, total: Cost) -> Itinerary {
  proved require @trade_off().has(total)
  claim result.cost == total and result.adds_up(@dwells) and result.runs.size == @legs.size
  claim every k, run in result.runs { @legs[k].has(run) }

  var chosen = List<Run>(), left = total
  for k, leg in @legs {
    invariant left.seconds + chosen.sum(run => run.seconds) == total.seconds
    invariant left.joules + chosen.sum(run => run.joules) == total.joules

    (run, later) = split(left, leg, @onward[k + 1]) else panic("each cost is a sum")
    chosen.push(run)
    left = later
  }

  Itinerary { runs: chosen, cost: total }
}

fn split(total: Cost, leg: [Run], rest: [Cost]) -> (Run, Cost)? {
  proved require choice.is_trade_off(rest)

  for run in leg {
    later = choice.cheapest_within(rest, total.seconds - run.seconds) else continue
    if later.plus(run) == total { return (run, later) }
  }

  none
}
