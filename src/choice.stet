// Chooses among the runs that stopped at the platform.
import ./runs { Cost, Run }

// Returns the run that uses the least energy of those that take at most `seconds`, and the
// quickest of those if there's a tie.
pub fn cheapest_within(runs: [Run], seconds: Int) -> Run? {
  claim (result is none) == every run in runs { run.seconds > seconds }
  claim if result is some(chosen) { runs.has(chosen) and chosen.seconds <= seconds }
  claim if result is some(chosen) {
    every run in runs {
      if run.seconds <= seconds { chosen.joules <= run.joules }
    }
  }

  var best: Run? = none
  for run in runs {
    if run.seconds > seconds { continue }
    if best is some(held) and (held.joules, held.seconds) <= (run.joules, run.seconds) { continue }
    best = run
  }

  best
}

// One of the runs takes no longer than this, and uses no more.
pub spec fn has_within(runs: [Run], seconds: Int, joules: Int) -> Bool {
  any run in runs { run.seconds <= seconds and run.joules <= joules }
}

// For each of `others`, `runs` has one that's at least as quick and as cheap.
pub spec fn are_no_worse(runs: [Run], others: [Run]) -> Bool {
  every other in others { has_within(runs, other.seconds, other.joules) }
}

// Each run is slower and cheaper than those before it.
pub spec fn is_trade_off(runs: [Run]) -> Bool {
  every j, later in runs {
    every earlier in runs[..j] {
      earlier.seconds < later.seconds and earlier.joules > later.joules
    }
  }
}

// It keeps the deadline, and none of the runs that do uses less.
pub spec fn is_cheapest_within(chosen: Run, runs: [Run], seconds: Int) -> Bool {
  chosen.seconds <= seconds and not has_within(runs, seconds, chosen.joules - 1)
}

// If the rival is on time, so is this run, for no more energy. Otherwise it's at least as quick.
pub spec fn serves_as_well(run: Cost, rival: Cost, timetable: Int) -> Bool {
  if rival.seconds <= timetable {
    run.seconds <= timetable and run.joules <= rival.joules
  } else {
    run.seconds <= rival.seconds
  }
}

spec fn is_as_good(a: Run, b: Run) -> Bool { a.seconds <= b.seconds and a.joules <= b.joules }

// Returns the trade between time and energy: each run that's cheaper than every quicker one, from
// the quickest on.
pub fn trade_off(runs: [Run]) -> List<Run> {
  claim every kept in result { runs.has(kept) }
  claim every run in runs { result.any(kept => is_as_good(kept, run)) }
  claim is_trade_off(result)

  by_time = runs.sorted_by(run => (run.seconds, run.joules))
  var kept = List<Run>()
  for at, run in by_time {
    invariant if kept.last() is some(last) {
      every rest in by_time[at..] { (last.seconds, last.joules) <= (rest.seconds, rest.joules) }
    }

    if kept.last() is some(last) and last.joules <= run.joules { continue }
    kept.push(run)
  }

  kept
}
