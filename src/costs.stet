// Adds up trades between time and energy, a leg at a time.
import ./choice { has_within, is_trade_off }
import ./runs { Cost, Run }

// These only affect how long the adding takes. A narrow window passes over more sums, and a wide
// one suits the slow end of a trade, where they're far apart.
const least_window_seconds = 256
const seconds_per_widening = 64

spec fn is_sum(seconds: Int, joules: Int, leg: [Run], rest: [Cost]) -> Bool {
  any run in leg {
    any later in rest {
      run.seconds + later.seconds == seconds and run.joules + later.joules == joules
    }
  }
}

// `sums` is the trade-off of every way to follow one of the leg's runs by one of the rest.
pub spec fn are_best_sums(sums: [Cost], leg: [Run], rest: [Cost]) -> Bool {
  is_trade_off(sums)
    and (every sum in sums { is_sum(sum.seconds, sum.joules, leg, rest) })
    and every run in leg {
      every later in rest {
        has_within(sums, run.seconds + later.seconds, run.joules + later.joules)
      }
    }
}

// Returns the trade-off for a leg and the rest of the journey together. With a slow timetable that
// can span millions of seconds, so it's worked out a window of them at a time.
pub fn add(leg: [Run], rest: [Cost]) -> List<Cost> {
  require leg.size > 0 and rest.size > 0
  proved require is_trade_off(leg) and is_trade_off(rest)
  claim are_best_sums(result, leg, rest)

  if rest is [only] { return leg.map(run => only.plus(run)) }
  var sums: List<Cost> = [rest[0].plus(leg[0])]
  slowest = leg[leg.size - 1].seconds + rest[rest.size - 1].seconds
  var from = sums[0].seconds + 1
  while from <= slowest {
    // Every sum that's quicker than this window is settled.
    invariant are_best_before(from, sums, leg, rest)

    width = least_window_seconds + (from - sums[0].seconds) / seconds_per_widening
    bar = sums[sums.size - 1].joules
    least = least_joules(leg, rest, from, width, bar)
    for offset, joules in least {
      invariant are_best_before(from + offset, sums, leg, rest)
        and sums[sums.size - 1].joules <= bar

      if joules < sums[sums.size - 1].joules { sums.push(Cost { seconds: from + offset, joules }) }
    }

    from += width
  }

  sums
}

// `are_best_sums`, for the sums that take less than `end`.
spec fn are_best_before(end: Int, sums: [Cost], leg: [Run], rest: [Cost]) -> Bool {
  sums.size > 0
    and is_trade_off(sums)
    and (every sum in sums {
      sum.seconds < end and is_sum(sum.seconds, sum.joules, leg, rest)
    })
    and every run in leg {
      every later in rest {
        seconds = run.seconds + later.seconds
        if seconds < end { has_within(sums, seconds, run.joules + later.joules) }
      }
    }
}

// None of this run's sums with the rest is under the window's entry for its time.
spec fn has_counted(least: [Int], from: Int, run: Run, rest: [Cost]) -> Bool {
  every later in rest {
    if least.get(run.seconds + later.seconds - from) is some(joules) {
      joules <= run.joules + later.joules
    }
  }
}

// For each second of the window, returns the least energy of the sums that take just that long, or
// `bar` if that's less. No sum before the window is under the bar.
fn least_joules(leg: [Run], rest: [Cost], from: Int, width: Size, bar: Int) -> List<Int> {
  proved require is_trade_off(rest)
  claim result.size == width
  claim every offset, joules in result { joules == bar or is_sum(from + offset, joules, leg, rest) }
  claim every run in leg { has_counted(result, from, run, rest) }

  var least = List.filled(width, bar)
  for i, run in leg {
    // Entries only fall, so the runs that have been counted stay so.
    invariant every done in leg[..i] { has_counted(least, from, done, rest) }
    invariant every joules in least { joules <= bar }

    first = rest.partition_point(later => run.joules + later.joules >= bar)
    spec before = least
    for j in first..rest.size {
      invariant every at, joules in least { joules <= before[at] }
      invariant has_counted(least, from, run, rest[..j])

      offset = run.seconds + rest[j].seconds - from
      if offset >= width { break }
      least[offset] = min(least[offset], run.joules + rest[j].joules)
    }
  }

  least
}
