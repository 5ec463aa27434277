import cli
import io
import json
import system
import ./line { Line }
import ./nonstop
import ./plain { Stall }
import ./refusal { Refusal }
import ./report
import ./request { Count, Request, Seconds }
import ./stopping
import ./study { Studies }
import ./train { Train }
import ./units

// Finds the driving plan that uses the least energy for each journey time.
data Options {
  train: cli.File,
  line: cli.File,
  time: GivenTime?,     // the timetable, such as 48m30s (default: the time at full power plus 5%)
  speeds: Count = 128,  // how many cruising speeds to test
  points: Count = 128,  // how many coasting points to test with each speed
  all: Bool,            // list the whole trade between time and energy
}

Options is cli.Cli { train as "TRAIN", line as "LINE" }

type GivenTime = Duration where it >= 1s, "must be at least 1s"

const cannot_be_driven: u8 = 1
const bad_input: u8 = 2
const output_lost: u8 = 3

data Problem { exit_code: u8, message: Text }

fn read_file<T: Owned>(file: cli.File, parse: fn([u8]) -> T fails json.Error) -> T {
  source = io.read(file.path()) catch e { fail Problem { exit_code: bad_input, message: "{e}" } }
  parse(source) catch e {
    fail Problem { exit_code: bad_input, message: "{file.text()}: {e}" }
  }
}

fn Options.request(self) -> Request {
  Request {
    cruises: @speeds,
    coasting_points: @points,
    given_time: @time.map(time => Seconds(time.seconds())),
    lists_all: @all,
  }
}

type Search = fn(Train, Line, Request) -> Studies fails Stall | Refusal

fn search(train: Train, line: Line, request: Request) -> Studies {
  if line.stops.is_empty() {
    nonstop.studies(train, line, request)
  } else {
    stopping.studies(train, line, request)
  }
}

fn run(options: Options, studies_for: Search) -> u8 {
  the_train = read_file(options.train, train.parse)
  the_line = read_file(options.line, line.parse)
  studies = studies_for(the_train, the_line, options.request()) catch e {
    message = match e {
      Refusal(:runaway(from_m)) =>
        "the brakes can't hold the train on the descent from km {units.km(from_m)}"
      Refusal(:feeble_brakes) =>
        "the brakes are so weak that the train would stall as it crept up to the platform"
      Refusal(:too_fast(most_kmh)) =>
        "the train can't start at {the_line.start_kmh} km/h: its top speed, its brakes and the "
          + "line's limits allow at most {most_kmh} km/h"
      Stall(stall) => "even at full power, the train stalls at km {units.km(stall.at_m)}"
    }

    fail Problem { exit_code: cannot_be_driven, message }
  }

  io.write_stdout(report.text(the_train, the_line, studies)) catch e {
    fail Problem { exit_code: output_lost, message: "the output is incomplete: {e}" }
  }

  if studies.study.best is none { cannot_be_driven } else { 0 }
}

// slow/every_plan.stet is the same command, with a search that passes no plan over.
pub fn command(studies_for: Search) -> u8 {
  options = cli.read<Options>("runcurve") catch e { return cli.report(e) }
  run(options, studies_for) catch problem {
    io.report(problem.exit_code, "runcurve: {system.unquoted_line(problem.message)}")
  }
}

fn main() -> u8 { command(search) }
