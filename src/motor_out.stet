// What the loss of one motor does to a journey.
import parallel
import ./choice
import ./course { Course }
import ./flat_out { FlatOut }
import ./line { Position }
import ./motion
import ./plain
import ./planner
import ./request { Request, Seconds, Timetable }
import ./runs { Cost, Itinerary, Plan }
import ./survey { Survey }
import ./train { Train }

pub type Outcome = arrives(Itinerary) | stalls(Position)

pub spec fn Outcome.serves_as_well(self, other: Outcome, timetable: Seconds) -> Bool {
  :arrives(rival) = other else return true
  self is :arrives(own) and choice.serves_as_well(own.cost, rival.cost, timetable)
}

// Each leg's course with one motor out, and the best that a new search of them found.
pub data Replanned { courses: List<Course>, outcome: Outcome }

pub data Effect {
  same_plan: Outcome,
  // The cheapest journey that keeps the timetable, or else the quickest.
  replanned: Outcome,
}

// The train with one motor out, on a line with no stops.
pub type Weakened { pub readonly course: Course, fastest: Fastest }
  claim if @fastest is :arrives(fastest) {
    fastest.is_of(@course)
  } else {
    flat_out.stalls(@course)
  }

type Fastest = arrives(FlatOut) | stalls(Position)

pub fn Weakened.new(healthy: Course, train: Train) -> Weakened {
  claim result.course.coasts_like(healthy) and result.course.pulls_like(train, motors_out: 1)

  course = healthy.with_motors_out(train, 1)
  fastest = Fastest.arrives(flat_out.drive(course)) catch stall { Fastest.stalls(stall.at_m) }
  Weakened { course, fastest }
}

pub spec fn is_replanned(
  outcome: Outcome,
  course: Course,
  positions: [Position],
  request: Request,
  timetable: Timetable,
) -> Bool {
  match outcome {
    :stalls(_) => flat_out.stalls(course)
    :arrives(advice) => advice.runs is [run]
      and advice.cost == run.cost()
      and any fastest: FlatOut {
        fastest.is_of(course)
          and planner.is_best_effort(run, course, fastest, positions, request, timetable)
      }
  }
}

pub fn Weakened.replan(self, survey: Survey, request: Request, timetable: Timetable) -> Outcome {
  proved require survey.is_of(@course)
  claim is_replanned(result, @course, survey.points.positions, request, timetable)

  match @fastest {
    :stalls(at_m) => :stalls(at_m)
    :arrives(fastest) =>
      :arrives(Itinerary.nonstop(planner.best_effort(@course, fastest, survey, request, timetable)))
  }
}

// Drives the healthy train's plan for each leg, and has the plain version check the new ones. Their
// grids needn't have the old ones' speeds, so the old ones may still be the better. The courses are
// those with a motor out.
pub fn effect(
  courses: [Course],
  plans: [Plan],
  dwells: Cost,
  replanned: Outcome,
  timetable: Seconds,
) -> Effect {
  require plans.size == courses.size

  // Taking the advice is never worse than keeping to the same plan.
  claim result.replanned.serves_as_well(result.same_plan, timetable)
  claim result.replanned.serves_as_well(replanned, timetable)
  claim result.replanned == replanned or result.replanned == result.same_plan
  claim result.same_plan.follows(courses, plans, dwells)

  (same_plan, _) = parallel.both_complete(
    () => follow(courses, plans, dwells),
    () => {
      if replanned is :arrives(advice) {
        for k, run in advice.runs { _ = planner.replay(courses[k], run, keeps_samples: false) }
      }
    },
  )

  Effect {
    same_plan,
    replanned: if same_plan.beats(replanned, timetable) { same_plan } else { replanned },
  }
}

fn Outcome.beats(self, other: Outcome, timetable: Seconds) -> Bool {
  :arrives(Itinerary { cost, .. }) = self else return false
  :arrives(Itinerary { cost: rival, .. }) = other else return true
  if max(cost.seconds, rival.seconds) > timetable { return cost.seconds < rival.seconds }
  (cost.joules, cost.seconds) < (rival.joules, rival.seconds)
}

// It's what comes of keeping every leg's plan and every dwell.
spec fn Outcome.follows(self, courses: [Course], plans: [Plan], dwells: Cost) -> Bool {
  plans.size == courses.size and match self {
    :arrives(kept) => kept.runs.size == plans.size
      and kept.adds_up(dwells)
      and every k, plan in plans {
        motion.outcome(courses[k], plan) == kept.runs[k]
          and motion.is_driven_safely(courses[k], plan)
      }
    :stalls(_) => any k, plan in plans { motion.outcome(courses[k], plan) is none }
  }
}

fn follow(courses: [Course], plans: [Plan], dwells: Cost) -> Outcome {
  require plans.size == courses.size
  claim result.follows(courses, plans, dwells)

  var kept = Itinerary { runs: [], cost: dwells }
  for k, plan in plans {
    recording = plain.drive(courses[k], plan, keeps_samples: false) catch stall {
      return :stalls(stall.at_m)
    }

    kept.runs.push(recording.run)
    kept.cost = kept.cost.plus(recording.run)
  }

  :arrives(kept)
}
