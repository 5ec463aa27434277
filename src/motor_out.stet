// What the loss of one motor does to a journey.
import ./course { Course }
import ./line { Position }
import ./plain
import ./planner { Request, Seconds }
import ./runs { Plan, Run }
import ./train { Train }

pub type Outcome = arrives(Run) | stalls(Position)

pub data Effect {
  same_plan: Outcome,
  // The cheapest run that keeps the timetable, or else the quickest.
  replanned: Outcome,
}

pub fn effect(
  healthy: Course,
  train: Train,
  plan: Plan,
  request: Request,
  timetable: Seconds,
) -> Effect {
  course = healthy.with_motors_out(train, 1)
  Effect {
    same_plan: follow(course, plan),
    replanned: replan(course, Request { ..request, timetable }),
  }
}

fn follow(course: Course, plan: Plan) -> Outcome {
  journey = plain.drive(course, plan) catch stall { return :stalls(stall.at_m) }
  :arrives(journey.run)
}

fn replan(course: Course, request: Request) -> Outcome {
  :arrives(planner.best_effort(course, request) catch stall { return :stalls(stall.at_m) })
}
