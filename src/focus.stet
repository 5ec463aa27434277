// Finds the best plan for a single timetable. That needs no count of the plans that arrive, so most
// cruising speeds needn't be driven at all.
import ./brackets
import ./choice
import ./course { Course }
import ./flat_out { FlatOut }
import ./line { Position }
import ./lists
import ./question { Question }
import ./runs { Run, TenthsOfKmh }
import ./survey { Survey }
import ./sweep { Found }

// These only affect how long a search takes.
const most_ranges = 32
const least_cruises_to_bracket = 200
const first_ranges = 3

// It's the cheapest of the grid's runs that keep the timetable, or the quickest if none does.
pub spec fn is_best_effort(
  chosen: Run,
  course: Course,
  cruises: [TenthsOfKmh],
  positions: [Position],
  timetable: Int,
) -> Bool {
  sweep.is_tested(chosen, course, cruises, positions) and every run: Run {
    if sweep.is_tested(run, course, cruises, positions) {
      choice.serves_as_well(chosen.cost(), run.cost(), timetable)
    }
  }
}

// The flat-out plan has to be among those of the grid.
pub fn best_effort(
  course: Course,
  fastest: FlatOut,
  survey: Survey,
  cruises: [TenthsOfKmh],
  timetable: Int,
  least_to_bracket: Int = least_cruises_to_bracket,
) -> Run {
  proved require fastest.is_of(course) and survey.is_of(course)
  claim is_best_effort(result, course, cruises, survey.points.positions, timetable)

  found = if cruises.size < least_to_bracket {
    search_all(course, fastest, survey, cruises, timetable)
  } else {
    search_by_range(course, fastest, survey, cruises, timetable)
  }

  // If the flat-out run is late, a search keeps every run that's quicker.
  if choice.cheapest_within(found.trade_off, timetable) is some(best) { return best }
  quickest = found.trade_off.first() else panic("the flat-out plan arrives")
  if quickest.seconds > fastest.seconds { panic("the grid has the flat-out plan") }
  quickest
}

// If this run is on time, `found` has one that is for no more. And unless one of them is on time,
// it has one that's as quick as any that beats the flat-out run.
spec fn stands_in_for(found: [Run], run: Run, quickest: Int, timetable: Int) -> Bool {
  if run.seconds <= timetable { return choice.has_within(found, timetable, run.joules) }
  run.seconds >= quickest or any each in found { each.seconds <= run.seconds }
}

spec fn is_enough(
  found: Found,
  course: Course,
  cruises: [TenthsOfKmh],
  survey: Survey,
  quickest: Int,
  timetable: Int,
) -> Bool {
  sweep.are_tested(found.trade_off, course, cruises, survey.points.positions)
    and choice.is_trade_off(found.trade_off)
    and every run: Run {
      if sweep.is_tested(run, course, cruises, survey.points.positions) {
        stands_in_for(found.trade_off, run, quickest, timetable)
      }
    }
}

fn search_all(
  course: Course,
  fastest: FlatOut,
  survey: Survey,
  cruises: [TenthsOfKmh],
  timetable: Int,
) -> Found {
  proved require fastest.is_of(course) and survey.is_of(course)
  claim is_enough(result, course, cruises, survey, fastest.seconds, timetable)

  question = Question.best_effort(fastest.seconds, timetable)
  found = sweep.search(course, fastest, survey, cruises, question)
  prove every run: Run {
    if question.can_do_without(run, found.trade_off) {
      stands_in_for(found.trade_off, run, fastest.seconds, timetable)
    }
  } by {
    prove question.asks_for(timetable)
      and (run.seconds >= fastest.seconds or question.asks_for(run.seconds))
  }

  found
}

// Searches the ranges that look cheapest, and then any others that might still do better.
fn search_by_range(
  course: Course,
  fastest: FlatOut,
  survey: Survey,
  cruises: [TenthsOfKmh],
  timetable: Int,
) -> Found {
  proved require fastest.is_of(course) and survey.is_of(course)
  claim is_enough(result, course, cruises, survey, fastest.seconds, timetable)

  deadline = max(fastest.seconds, timetable)
  ranges = lists.cut(cruises, cruises.size.ceil_div(most_ranges))
  bounds = brackets.least_joules(course, survey, ranges, deadline)
  cheapest_first = List
    .filled_by(ranges.size, k => k)
    .filter(k => bounds[k] < F64.infinity())
    .sorted_by(k => bounds[k])

  is_first = List.filled_by(ranges.size, k => cheapest_first.first_items(first_ranges).has(k))
  first_cruises = cruises_in(ranges, is_first)
  first = search_all(course, fastest, survey, first_cruises, timetable)
  best = choice.cheapest_within(first.trade_off, timetable)
  is_other = List.filled_by(ranges.size, k => not is_first[k] and may_beat(bounds[k], best))
  other_cruises = cruises_in(ranges, is_other)
  others = if other_cruises.is_empty() {
    Found { arrived: 0, trade_off: [] }
  } else {
    search_all(course, fastest, survey, other_cruises, timetable)
  }

  spec (from_first, from_others, positions) =
    (first.trade_off, others.trade_off, survey.points.positions)
  found = sweep.join([first, others])
  prove every run: Run {
    every k, range in ranges {
      if sweep.is_tested(run, course, range, positions) {
        stands_in_for(found.trade_off, run, fastest.seconds, timetable)
      }
    }
  } by {
    // A range is in one of the two searches, or its bound rules it out.
    if is_first[k] {
      prove stands_in_for(from_first, run, fastest.seconds, timetable)
    } else if is_other[k] {
      prove stands_in_for(from_others, run, fastest.seconds, timetable)
    } else {
      prove brackets.allows(bounds[k], run, deadline)
    }
  }

  found
}

fn may_beat(bound: F64, best: Run?) -> Bool {
  if best is some(run) { bound <= F64(run.joules) } else { bound < F64.infinity() }
}

// The lanes are quickest when their speeds are in order.
fn cruises_in(ranges: [[TenthsOfKmh]], is_chosen: [Bool]) -> List<TenthsOfKmh> {
  require is_chosen.size == ranges.size
  claim every k, range in ranges {
    if is_chosen[k] {
      every cruise in range { result.has(cruise) }
    }
  }

  claim every cruise in result {
    any range in ranges { range.has(cruise) }
  }

  var chosen = List<TenthsOfKmh>()
  for k, range in ranges {
    if is_chosen[k] { chosen.extend(range) }
  }

  chosen
}
