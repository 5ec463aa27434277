// Adds up trades between time and energy, a leg at a time.
import ./choice
import ./runs { Cost, Run }

// This only affects how long the adding takes.
const window_seconds = 2048

// Each cost is slower and cheaper than those before it.
pub spec fn is_trade_off(costs: [Cost]) -> Bool {
  every j in 0..costs.size {
    every i in 0..j {
      costs[i].seconds < costs[j].seconds and costs[i].joules > costs[j].joules
    }
  }
}

// One of the costs takes no longer than this, and uses no more.
pub spec fn has_within(costs: [Cost], seconds: Int, joules: Int) -> Bool {
  any cost in costs { cost.seconds <= seconds and cost.joules <= joules }
}

spec fn is_sum(seconds: Int, joules: Int, leg: [Run], rest: [Cost]) -> Bool {
  any run in leg {
    any later in rest {
      run.seconds + later.seconds == seconds and run.joules + later.joules == joules
    }
  }
}

// `sums` is the trade-off of every way to follow one of the leg's runs by one of the rest.
pub spec fn are_best_sums(sums: [Cost], leg: [Run], rest: [Cost]) -> Bool {
  is_trade_off(sums)
    and (every sum in sums { is_sum(sum.seconds, sum.joules, leg, rest) })
    and every run in leg {
      every later in rest {
        has_within(sums, run.seconds + later.seconds, run.joules + later.joules)
      }
    }
}

// Returns the trade-off for a leg and the rest of the journey together. With a slow timetable that
// can span millions of seconds, so it's worked out a window of them at a time.
pub fn add(leg: [Run], rest: [Cost]) -> List<Cost> {
  require leg.size > 0 and rest.size > 0
  proved require choice.is_trade_off(leg) and is_trade_off(rest)
  claim are_best_sums(result, leg, rest)

  var sums: List<Cost> = [rest[0].plus(leg[0])]
  slowest = leg[leg.size - 1].seconds + rest[rest.size - 1].seconds
  var from = sums[0].seconds + 1
  while from <= slowest {
    least = least_joules(leg, rest, from, sums[sums.size - 1].joules)
    for offset, joules in least {
      if joules < sums[sums.size - 1].joules { sums.push(Cost { seconds: from + offset, joules }) }
    }

    from += window_seconds
  }

  sums
}

// For each second of the window, returns the least energy of the sums that take just that long, or
// `bar` if that's less. No sum before the window is under the bar.
fn least_joules(leg: [Run], rest: [Cost], from: Int, bar: Int) -> List<Int> {
  var least = List.filled(window_seconds, bar)
  for run in leg {
    first = rest.partition_point(later => run.joules + later.joules >= bar)
    for later in rest[first..] {
      offset = run.seconds + later.seconds - from
      if offset >= window_seconds { break }
      least[offset] = min(least[offset], run.joules + later.joules)
    }
  }

  least
}

// Returns the cheapest cost that takes at most `seconds`.
pub fn cheapest_within(trade_off: [Cost], seconds: Int) -> Cost? {
  proved require is_trade_off(trade_off)
  claim if result is some(chosen) { trade_off.has(chosen) and chosen.seconds <= seconds }
  claim every cost in trade_off {
    if cost.seconds <= seconds { result is some(chosen) and chosen.joules <= cost.joules }
  }

  trade_off.get(trade_off.partition_point(cost => cost.seconds <= seconds) - 1)
}
