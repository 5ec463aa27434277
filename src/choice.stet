// Chooses among the runs that stopped at the platform, or among the costs of whole journeys.
import ./runs { Cost, Costed, Run }

// Each is slower and cheaper than those before it.
pub spec fn is_trade_off<T: Costed>(options: [T]) -> Bool {
  every j, later in options {
    every earlier in options[..j] {
      earlier.cost().seconds < later.cost().seconds and earlier.cost().joules > later.cost().joules
    }
  }
}

// One of them takes no longer than this, and uses no more.
pub spec fn has_within<T: Costed>(options: [T], seconds: Int, joules: Int) -> Bool {
  any option in options {
    option.cost().seconds <= seconds and option.cost().joules <= joules
  }
}

// It keeps the deadline, and none of those that do uses less.
pub spec fn is_cheapest_within<T: Costed>(chosen: T, options: [T], seconds: Int) -> Bool {
  chosen.cost().seconds <= seconds and not has_within(options, seconds, chosen.cost().joules - 1)
}

// Returns the one that uses the least energy of those that take at most `seconds`.
pub fn cheapest_within<T: Costed + Equal + Copy>(trade_off: [T], seconds: Int) -> T? {
  proved require is_trade_off(trade_off)
  claim (result is none) == every option in trade_off { option.cost().seconds > seconds }
  claim if result is some(chosen) {
    trade_off.has(chosen) and is_cheapest_within(chosen, trade_off, seconds)
  }

  trade_off.get(trade_off.partition_point(option => option.cost().seconds <= seconds) - 1)
}

// For each of `others`, `runs` has one that's at least as quick and as cheap.
pub spec fn are_no_worse(runs: [Run], others: [Run]) -> Bool {
  every other in others { has_within(runs, other.seconds, other.joules) }
}

// If the rival is on time, so is this run, for no more energy. Otherwise it's at least as quick.
pub spec fn serves_as_well(run: Cost, rival: Cost, timetable: Int) -> Bool {
  if rival.seconds <= timetable {
    run.seconds <= timetable and run.joules <= rival.joules
  } else {
    run.seconds <= rival.seconds
  }
}

spec fn is_as_good(a: Run, b: Run) -> Bool { a.seconds <= b.seconds and a.joules <= b.joules }

// Returns the trade between time and energy: each run that's cheaper than every quicker one, from
// the quickest on.
pub fn trade_off(runs: [Run]) -> List<Run> {
  claim every kept in result { runs.has(kept) }
  claim every run in runs { result.any(kept => is_as_good(kept, run)) }
  claim is_trade_off(result)

  by_time = runs.sorted_by(run => (run.seconds, run.joules))
  var kept = List<Run>()
  for at, run in by_time {
    invariant if kept.last() is some(last) {
      every rest in by_time[at..] { (last.seconds, last.joules) <= (rest.seconds, rest.joules) }
    }

    if kept.last() is some(last) and last.joules <= run.joules { continue }
    kept.push(run)
  }

  kept
}
