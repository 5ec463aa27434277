// Finds the best plan for a single timetable. That needs no count of the plans that arrive, so most
// cruising speeds needn't be driven at all.
import ./brackets
import ./choice
import ./course { Course }
import ./flat_out { FlatOut }
import ./question { Question }
import ./runs { Run, TenthsOfKmh }
import ./survey { Survey }
import ./sweep

// These only affect how long a search takes.
const most_ranges = 32
const least_cruises_to_bracket = 200
const first_ranges = 3

// Returns the cheapest run that keeps the timetable, or else the quickest. The flat-out plan has to
// be among those of the grid.
pub fn best_effort(
  course: Course,
  fastest: FlatOut,
  survey: Survey,
  cruises: [TenthsOfKmh],
  timetable: Int,
  least_to_bracket: Int = least_cruises_to_bracket,
) -> Run {
  proved require fastest.is_of(course) and survey.is_of(course)

  question = Question.best_effort(fastest.seconds, timetable)
  found = if cruises.size < least_to_bracket {
    sweep.search(course, fastest, survey, cruises, question).trade_off
  } else {
    search_by_range(course, fastest, survey, cruises, timetable)
  }

  // If the flat-out run is late, a search keeps every run that's quicker.
  choice.cheapest_within(found, timetable)
    else found.first()
    else panic("the flat-out plan arrives")
}

// Searches the ranges that look cheapest, and then any others that might still do better.
fn search_by_range(
  course: Course,
  fastest: FlatOut,
  survey: Survey,
  cruises: [TenthsOfKmh],
  timetable: Int,
) -> List<Run> {
  proved require fastest.is_of(course) and survey.is_of(course)

  question = Question.best_effort(fastest.seconds, timetable)
  ranges = cruises.chunks(cruises.size.ceil_div(most_ranges)).list()
  bounds = brackets.least_joules(course, survey, ranges, max(fastest.seconds, timetable))
  cheapest_first = List
    .filled_by(ranges.size, k => k)
    .filter(k => bounds[k] < F64.infinity())
    .sorted_by(k => bounds[k])

  first_count = min(first_ranges, cheapest_first.size)
  first = sweep.search(
    course,
    fastest,
    survey,
    cruises_in(ranges, cheapest_first[..first_count]),
    question,
  )
  to_beat = choice.cheapest_within(first.trade_off, timetable).map(run => F64(run.joules))
    else F64.infinity()
  others = cheapest_first[first_count..].filter(k => bounds[k] <= to_beat)
  if others.is_empty() { return first.trade_off }
  sweep.join([
    first,
    sweep.search(course, fastest, survey, cruises_in(ranges, others), question),
  ]).trade_off
}

// The lanes are quickest when their speeds are in order.
fn cruises_in(ranges: [[TenthsOfKmh]], chosen: [Int]) -> List<TenthsOfKmh> {
  chosen.sorted().flat_map(k => copy ranges[k])
}
