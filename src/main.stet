import cli
import io
import json
import parallel
import system
import ./chart
import ./course { Course }
import ./flat_out
import ./line { Line }
import ./motor_out { Outcome, Weakened }
import ./plain { Stall }
import ./planner
import ./refusal { Refusal }
import ./report
import ./request { Count, Request, Seconds, Timetable }
import ./runs
import ./stopping
import ./study { Study }
import ./train { Train }
import ./units

// Finds the driving plan that uses the least energy for each journey time.
data Options {
  train: cli.File,
  line: cli.File,
  time: GivenTime?,     // the timetable, such as 48m30s (default: the time at full power plus 5%)
  speeds: Count = 128,  // how many cruising speeds to test
  points: Count = 128,  // how many coasting points to test with each speed
  all: Bool,            // list the whole trade between time and energy
}

Options is cli.Cli { train as "TRAIN", line as "LINE" }

type GivenTime = Duration where it >= 1s, "must be at least 1s"

const cannot_be_driven: u8 = 1
const bad_input: u8 = 2
const output_lost: u8 = 3

data Problem { exit_code: u8, message: Text }

fn read_file<T: Owned>(file: cli.File, parse: fn([u8]) -> T fails json.Error) -> T {
  source = io.read(file.path()) catch e { fail Problem { exit_code: bad_input, message: "{e}" } }
  parse(source) catch e {
    fail Problem { exit_code: bad_input, message: "{file.text()}: {e}" }
  }
}

fn Options.request(self) -> Request {
  Request {
    cruises: @speeds,
    coasting_points: @points,
    given_time: @time.map(time => Seconds(time.seconds())),
    lists_all: @all,
  }
}

// The train with all its motors, and with one out. The second only has an outcome if the first is
// on time.
pub type Studies = (Study, Weakened, Outcome?)

spec fn are_right(
  studies: Studies,
  course: Course,
  train: Train,
  line: Line,
  request: Request,
) -> Bool {
  (study, weakened, replanned) = studies
  study.legs is [only]
    and identical(only.course, course)
    and only.is_real()
    and study.is_right()
    and study.has_rows_for(request)
    and study.timetable.is_for(request, line, flat_out.seconds_on(course))
    and weakened.course.coasts_like(course)
    and weakened.course.pulls_like(train, motors_out: 1)
    and match replanned {
      some(outcome) =>
        weakened.is_replanned(outcome, only.grid.coasting_points, request, study.timetable)
      none => study.best is none
    }
}

// Returns the report, and whether a plan is on time.
fn plan_nonstop(
  train: Train,
  line: Line,
  request: Request,
  studies_for: fn(Course, Train, Line, Request) -> Studies fails Stall,
) -> (Text, Bool) {
  course = Course(train, line)
  (study, weakened, if_on_time) = studies_for(course, train, line, request)
  words = [
    report.heading(train, line, study.legs[0].grid.plan_count(), study.legs[0].found.arrived),
    report.trade_table(study, line),
    report.verdict(study.best, study.quickest, study.timetable.seconds, line),
  ].join("\n")

  (some(best), some(replanned)) = (study.best, if_on_time) else return (words, false)
  (picture, effect) = parallel.both_complete(
    () => chart.draw(course.steps, line, planner.replay(course, best.runs[0]).samples),
    () => motor_out.effect(
      [weakened.course],
      [best.runs[0].plan],
      runs.no_dwells,
      replanned,
      study.timetable.seconds,
    ),
  )

  (
    "{words}\n{picture}\n{report.motor_loss(effect, best.cost, study.timetable.seconds, line)}",
    true,
  )
}

// The same, for a line that has stops.
fn plan_stopping(
  train: Train,
  line: Line,
  request: Request,
  stopping_studies_for: fn(Train, Line, Request) -> stopping.Studies fails Stall | Refusal,
) -> (Text, Bool) {
  (study, if_on_time) = stopping_studies_for(train, line, request)
  plan_count = study.legs.sum(leg => leg.grid.plan_count())
  words = [
    report.heading(train, line, plan_count, study.legs.sum(leg => leg.found.arrived)),
    report.trade_table(study, line),
    report.verdict(study.best, study.quickest, study.timetable.seconds, line),
  ].join("\n")

  (some(best), some(effect)) = (study.best, if_on_time) else return (words, false)
  steps = study.legs.flat_map(leg => leg.course.steps[..])
  samples = parallel.filled_by(
    best.runs.size,
    k => planner.replay(study.legs[k].course, best.runs[k]).samples,
  )
  picture = chart.draw(steps, line, samples.flatten())
  (
    "{words}\n{picture}\n{report.motor_loss(effect, best.cost, study.timetable.seconds, line)}",
    true,
  )
}

// Makes the two studies side by side. Fails with a Stall if the train can't reach the platform even
// at full power.
fn study_both(course: Course, train: Train, line: Line, request: Request) -> Studies {
  claim fails == flat_out.stalls(course)
  claim if succeeds { are_right(result, course, train, line, request) }

  (survey, (fastest, weakened)) = parallel.both_complete(
    () => planner.survey_for(course, request),
    () => parallel.both_complete(() => flat_out.drive(course), () => Weakened(course, train)),
  )

  proof survey.ignores_the_motors(course, weakened.course)

  timetable = Timetable(request, line, fastest.seconds)

  // If even the flat-out run is late, the report will almost surely have no motor-out study.
  (study, early) = parallel.both_complete(
    () => {
      leg = planner.trade_for_rows(course, fastest, survey, request, timetable)
      Study([leg], runs.no_dwells, request, timetable)
    },
    () => if fastest.seconds <= timetable.seconds {
      some(weakened.replan(survey, request, timetable))
    } else {
      none
    },
  )

  if study.best is none { return (study, weakened, none) }

  // The early answer is missing only if some plan was quicker than the flat-out run.
  replanned = early else weakened.replan(survey, request, timetable)
  (study, weakened, replanned)
}

fn run(
  options: Options,
  studies_for: fn(Course, Train, Line, Request) -> Studies fails Stall,
  stopping_studies_for: fn(Train, Line, Request) -> stopping.Studies fails Stall | Refusal,
) -> u8 {
  the_train = read_file(options.train, train.parse)
  the_line = read_file(options.line, line.parse)
  (text, is_on_time) = (if the_line.stops.is_empty() {
    plan_nonstop(the_train, the_line, options.request(), studies_for)
  } else {
    plan_stopping(the_train, the_line, options.request(), stopping_studies_for)
  }) catch e {
    message = match e {
      Refusal(:runaway(from_m)) =>
        "the brakes can't hold the train on the descent from km {units.km(from_m)}"
      Refusal(:feeble_brakes) =>
        "the brakes are so weak that the train would stall as it crept up to the platform"
      Refusal(:too_fast(most_kmh)) =>
        "the train can't start at {the_line.start_kmh} km/h: its top speed, its brakes and the "
          + "line's limits allow at most {most_kmh} km/h"
      Stall(stall) => "even at full power, the train stalls at km {units.km(stall.at_m)}"
    }

    fail Problem { exit_code: cannot_be_driven, message }
  }

  io.write_stdout(text) catch e {
    fail Problem { exit_code: output_lost, message: "the output is incomplete: {e}" }
  }

  if is_on_time { 0 } else { cannot_be_driven }
}

// slow/every_plan.stet is the same command, with studies that pass no plan over.
pub fn command(
  studies_for: fn(Course, Train, Line, Request) -> Studies fails Stall,
  stopping_studies_for: fn(Train, Line, Request) -> stopping.Studies fails Stall | Refusal,
) -> u8 {
  options = cli.read<Options>("runcurve") catch e { return cli.report(e) }
  run(options, studies_for, stopping_studies_for) catch problem {
    io.report(problem.exit_code, "runcurve: {system.unquoted_line(problem.message)}")
  }
}

fn main() -> u8 { command(study_both, stopping.study_both) }
