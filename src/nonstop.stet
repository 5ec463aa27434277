// Plans a journey with no stops. Its one leg gets all of the time, so the search only looks for the
// runs that the report shows.
import parallel
import ./course { Course }
import ./flat_out
import ./line { Line }
import ./motor_out { Replanned, Weakened }
import ./planner { Trade }
import ./request { Request, Timetable }
import ./runs
import ./study { Studies, Study }
import ./train { Train }

// Fails with a Refusal, or with a Stall if the train can't reach the platform even at full power.
pub fn studies(train: Train, line: Line, request: Request) -> Studies {
  require line.stops.is_empty()
  claim if succeeds {
    result.are_right(train, line, request) and result.study.dwells == runs.no_dwells
  }

  studies_on(Course(train, line), train, line, request)
}

// Searches for both trains side by side.
fn studies_on(course: Course, train: Train, line: Line, request: Request) -> Studies {
  proved require line.stops.is_empty() and course.is_laid_out_for(train, line, line.end_to_end())
  claim fails == flat_out.stalls(course)
  claim if succeeds {
    result.are_right(train, line, request) and result.study.dwells == runs.no_dwells
  }

  claim if succeeds and result.replanned is some(replanned) {
    result.study.legs is [only]
      and is_best_effort(replanned, only, train, request, result.study.timetable)
  }

  (survey, (fastest, weakened)) = parallel.both_complete(
    () => planner.survey_for(course, request),
    () => parallel.both_complete(() => flat_out.drive(course), () => Weakened(course, train)),
  )

  proof survey.ignores_the_motors(course, weakened.course)
  timetable = Timetable(request, line, fastest.seconds)

  // If even the flat-out run is late, the report will almost surely have no motor-out study.
  (study, early) = parallel.both_complete(
    () => {
      leg = planner.trade_for_rows(course, fastest, survey, request, timetable)
      Study([leg], runs.no_dwells, request, timetable)
    },
    () => if fastest.seconds <= timetable.seconds {
      some(weakened.replan(survey, request, timetable))
    } else {
      none
    },
  )

  if study.best is none { return Studies { study, replanned: none } }

  // The early answer is missing only if some plan was quicker than the flat-out run.
  outcome = early else weakened.replan(survey, request, timetable)
  Studies { study, replanned: Replanned { courses: [weakened.course], outcome } }
}

// It's the weaker train's cheapest punctual plan, or else its quickest, unless that train stalls
// even at full power.
spec fn is_best_effort(
  replanned: Replanned,
  healthy: Trade,
  train: Train,
  request: Request,
  timetable: Timetable,
) -> Bool {
  [course] = replanned.courses else return false
  course.coasts_like(healthy.course)
    and course.pulls_like(train, motors_out: 1)
    and motor_out.is_replanned(
      replanned.outcome, course, healthy.grid.coasting_points, request, timetable,
    )
}
