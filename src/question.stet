// Which runs a report needs. A search can pass over any plan that isn't one of them.
import ./choice
import ./runs { Cost, Costed, Run }

// The short table covers journeys up to a quarter longer than the quickest.
const table_range_percent = 25
const max_round_times = 12
const round_intervals = [1, 2, 5, 10, 15, 30, 60, 120, 300, 600, 900, 1800]

// Asks for the cheapest run within each deadline, and whether any run beats `quickest`.
pub data Question {
  quickest: Int,  // the seconds of one of the grid's runs, which is thought to be the quickest
  deadlines: List<Int>?,  // in order, or none for every second
} where if deadlines is some(listed) { listed.is_sorted() } else { true }

pub spec fn Question.asks_for(self, deadline: Int) -> Bool {
  deadline < @quickest or if @deadlines is some(listed) { listed.has(deadline) } else { true }
}

// For each deadline that's asked for and that `option` keeps, one of `found` keeps it for no more
// energy.
pub spec fn Question.can_do_without<T: Costed>(self, option: T, found: [T]) -> Bool {
  opaque
  every deadline: Int {
    if @asks_for(deadline) and option.cost().seconds <= deadline {
      choice.has_within(found, deadline, option.cost().joules)
    }
  }
}

pub proof fn Question.can_still_do_without(self, run: Run, found: [Run], better: [Run]) {
  require choice.are_no_worse(better, found) and (found.has(run) or @can_do_without(run, found))
  claim @can_do_without(run, better)
}

pub fn Question.whole_trade(quickest: Int) -> Question { Question { quickest, deadlines: none } }

// Asks for the quickest time, the timetable and some round times.
pub fn Question.highlights(quickest: Int, timetable: Int) -> Question {
  claim result.quickest == quickest
    and result.deadlines is some(listed)
    and listed.has(timetable)
    and listed.has(quickest)

  range = (quickest * table_range_percent).ceil_div(100)
  least_interval = range.ceil_div(max_round_times)
  interval =
    round_intervals.first_where(each => each >= least_interval) else least_interval.round_up(3600)

  var times: List<Int> = [quickest, timetable]
  for time in quickest.round_up(interval)..=quickest + range by interval { times.push(time) }
  Question { quickest, deadlines: times.sorted() }
}

// Asks for the timetable, or for the quickest time if that's later.
pub fn Question.best_effort(quickest: Int, timetable: Int) -> Question {
  Question { quickest, deadlines: [max(quickest, timetable)].list() }
}

// Returns the rows that are asked for, from a trade-off that has them all.
pub fn Question.answer<T: Costed + Equal + Copy>(self, trade_off: [T]) -> List<T> {
  proved require choice.is_trade_off(trade_off)
  claim every row in result { trade_off.has(row) }
  claim match @deadlines {
    none => result == trade_off
    some(listed) => are_rows_for(listed, result, trade_off)
  }

  deadlines = @deadlines else return copy trade_off
  var rows = List<T>()
  for deadline in deadlines {
    row = choice.cheapest_within(trade_off, deadline) else continue
    if rows.last() != row { rows.push(row) }
  }

  rows
}

// Each row is the cheapest for one of the deadlines, and each deadline that's kept has its row.
spec fn are_rows_for<T: Costed>(deadlines: [Int], rows: [T], trade_off: [T]) -> Bool {
  (every row in rows {
    any deadline in deadlines { choice.is_cheapest_within(row, trade_off, deadline) }
  })
    and every deadline in deadlines {
      every option in trade_off {
        if option.cost().seconds <= deadline {
          choice.has_within(rows, deadline, option.cost().joules)
        }
      }
    }
}

// The cheapest for a deadline is itself a row, since no other has the same energy.
pub proof fn Question.has_row(self, rows: [Cost], found: [Cost], deadline: Int, row: Cost) {
  require choice.is_trade_off(found)
    and found.has(row)
    and choice.is_cheapest_within(row, found, deadline)
  require every each in rows { found.has(each) }
  require if @deadlines is some(listed) {
    listed.has(deadline) and are_rows_for(listed, rows, found)
  } else {
    rows == found
  }

  claim rows.has(row)
}

// A row of the answer is the cheapest for its own time too.
pub proof fn Question.row_is_cheapest(self, row: Cost, found: [Cost], cost: Cost) {
  require choice.is_trade_off(found) and found.has(row) and @can_do_without(cost, found)
  require if @deadlines is some(listed) {
    any deadline in listed { choice.is_cheapest_within(row, found, deadline) }
  }

  claim if cost.seconds <= row.seconds { row.joules <= cost.joules }

  if @deadlines is none {
    prove @asks_for(cost.seconds) and choice.has_within(found, cost.seconds, cost.joules)
  }
}

// Returns the first deadline that a run of this length keeps, or none if it's late for all.
pub fn Question.deadline_for(self, seconds: Int) -> Int? {
  claim every deadline: Int {
    if @asks_for(deadline) and @quickest <= seconds <= deadline {
      result is some(first) and first <= deadline
    }
  }

  deadlines = @deadlines else return seconds
  deadlines.get(deadlines.partition_point(deadline => deadline < seconds))
}

// Returns a small number for that deadline, which is higher for a later one.
pub inline fn Question.deadline_number(self, seconds: Int) -> Int? {
  deadlines = @deadlines else return seconds
  missed = deadlines.partition_point(deadline => deadline < seconds)
  if missed < deadlines.size { missed } else { none }
}
