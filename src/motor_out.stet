// What the loss of one motor does to a journey.
import parallel
import ./choice
import ./course { Course }
import ./flat_out { FlatOut }
import ./line { Position }
import ./motion
import ./plain
import ./planner { Request, Seconds }
import ./runs { Plan, Run }
import ./survey { Survey }
import ./train { Train }

pub type Outcome = arrives(Run) | stalls(Position)

spec fn Outcome.serves_as_well(self, other: Outcome, timetable: Seconds) -> Bool {
  :arrives(rival) = other else return true
  self is :arrives(run) and choice.serves_as_well(run, rival, timetable)
}

pub data Effect {
  same_plan: Outcome,
  // The cheapest run that keeps the timetable, or else the quickest.
  replanned: Outcome,
}

// The train with one motor out.
pub type Weakened { pub readonly course: Course, fastest: Fastest }
  claim if @fastest is :arrives(fastest) {
    fastest.is_of(@course)
  } else {
    flat_out.stalls(@course)
  }

type Fastest = arrives(FlatOut) | stalls(Position)

pub fn Weakened.new(healthy: Course, train: Train) -> Weakened {
  claim result.course.coasts_like(healthy)

  course = healthy.with_motors_out(train, 1)
  fastest = Fastest.arrives(flat_out.drive(course)) catch stall { Fastest.stalls(stall.at_m) }
  Weakened { course, fastest }
}

pub spec fn Weakened.is_replanned(
  self,
  outcome: Outcome,
  positions: [Position],
  request: Request,
  timetable: Seconds,
) -> Bool {
  match @fastest {
    :stalls(at_m) => outcome == :stalls(at_m) and flat_out.stalls(@course)
    :arrives(fastest) => outcome is :arrives(run)
      and planner.is_best_effort(run, @course, fastest, positions, request, timetable)
  }
}

pub fn Weakened.replan(self, survey: Survey, request: Request, timetable: Seconds) -> Outcome {
  proved require survey.is_of(@course)
  claim @is_replanned(result, survey.points.positions, request, timetable)

  match @fastest {
    :stalls(at_m) => :stalls(at_m)
    :arrives(fastest) => :arrives(planner.best_effort(@course, fastest, survey, request, timetable))
  }
}

// Drives the healthy train's plan, and has the plain version check the new one. The new one's grid
// needn't have the old one's speed, so the old one may still be the better.
pub fn Weakened.effect(self, plan: Plan, replanned: Outcome, timetable: Seconds) -> Effect {
  // Taking the advice is never worse than keeping to the same plan.
  claim result.replanned.serves_as_well(result.same_plan, timetable)
  claim result.replanned.serves_as_well(replanned, timetable)
  claim result.replanned == replanned or result.replanned == result.same_plan
  claim match result.same_plan {
    :arrives(run) => motion.outcome(@course, plan) == run and motion.is_driven_safely(@course, plan)
    :stalls(_) => motion.outcome(@course, plan) is none
  }

  (same_plan, _) = parallel.both_complete(
    () => follow(@course, plan),
    () => {
      if replanned is :arrives(run) { _ = planner.replay(@course, run, keeps_samples: false) }
    },
  )

  Effect {
    same_plan,
    replanned: if same_plan.beats(replanned, timetable) { same_plan } else { replanned },
  }
}

fn Outcome.beats(self, other: Outcome, timetable: Seconds) -> Bool {
  :arrives(run) = self else return false
  :arrives(rival) = other else return true
  if max(run.seconds, rival.seconds) > timetable { return run.seconds < rival.seconds }
  (run.joules, run.seconds) < (rival.joules, rival.seconds)
}

fn follow(course: Course, plan: Plan) -> Outcome {
  journey = plain.drive(course, plan, keeps_samples: false) catch stall {
    return :stalls(stall.at_m)
  }

  :arrives(journey.run)
}
