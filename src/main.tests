// These tests run the real main on a simulated machine. The helpers come first, and then the tests,
// by subject.
import sim
import server/scenarios { CommandResult, run_command, write_file }
import ./course { Course }
import ./fixtures { calling_at, level_line }
import ./line { Gradient, Limit, Stop, Tunnel }
import ./runs

const stops_json: [u8] = embed "../samples/stops.json"
const junction_json: [u8] = embed "../samples/junction.json"

// Each is named after its line. Those for the lines named Flat also say what sets them apart.
const reports = embed "../test/reports/"

const small_report = """
  ideal on level, 10.025 km
  Tested 6 plans, and 3 stop at the platform.

  Least energy for each journey time
   Time    kWh  Saved  Cruise km/h  Coast from km
  5m01s  138.9    0.0        180.0          never
  5m43s   78.1   60.8        135.0          never  <- best
  7m32s   34.7  104.2         90.0          never

  Best plan for a timetable of 6m00s
  Cruise at 135.0 km/h and never coast: 5m43s, 78.1 kWh.
  """

// The ideal train takes 10,025 / v + 2v seconds on the level line, and uses 200,000 v² joules.
fn with_tool(scene: fn()) {
  scenarios.run(main, autostart: false, () => {
    write_file("ideal", json.encode(fixtures.ideal_train()))
    write_file("level", json.encode(fixtures.level_line(10_025)))
    scene()
  })
}

fn run_on(line: Line, options: Str = "", train: Train = fixtures.sample_train()) -> CommandResult {
  write_file("train", json.encode(train))
  write_file("line", json.encode(line))
  run_command("train line {options}")
}

fn expected_report(name: Str, exit_code: u8 = 0) -> CommandResult {
  (_, bytes) = reports.first_where(file => file.0 == name) else panic("there's no such file")
  CommandResult { exit_code, stdout: bytes.utf8_lossy() }
}

fn refusal(exit_code: u8, message: Str) -> CommandResult {
  CommandResult { exit_code, stderr: "runcurve: {message}\n" }
}

fn crest(per_mille: F64) -> Line {
  stops = [Stop { name: "Top", at_m: 10_000, dwell_s: 60 }]
  Line { ..fixtures.hill(20_000, 9000, 10_000, per_mille), name: "Crest", stops }
}

// Drives each leg by what its row says, and expects the row's times.
fn expect_kept(rows: [Str], train: Train, route: Line, motors_out: Size) {
  var clock = 0
  for k, leg in route.legs() {
    [_, arrive, depart, kwh, cruise, coast] =
      rows[k].words().list() else panic("a row has six cells")
    coast_from_m = if coast.to_float() is some(km) {
      (1000.0 * km).round().to_int()
    } else {
      some(Int(leg.to_m))
    }

    plan = runs.Plan {
      cruise: cruise.replace(".", "").to_int() else panic("it's a speed"),
      coast_from_m: coast_from_m else panic("it's a position"),
    }

    recording =
      plain.drive(Course.of_leg(train, route, leg).with_motors_out(train, motors_out), plan)
    clock += recording.run.seconds
    expect arrive == units.time(clock) and kwh == units.kwh(recording.run.joules)
    expect recording.samples.last()?.squared == 0.0
    if route.stops.first_where(each => each.at_m == leg.to_m) is some(stop) {
      clock += stop.dwell_s
      expect depart == units.time(clock)
    } else {
      expect rows[k + 1].starts_with("In all: {units.time(clock)}, ")
    }
  }
}

// What a report shows.

test "prints the trade-off, the best plan and its chart" with scenarios {
  with_tool(() => {
    result = run_command("ideal level --speeds 3 --points 2 --time 6m --all")
    (words, picture) = result.stdout.cut_text("\n\n  km/h\n")
    expect result.exit_code == 0 and result.stderr == ""
    expect words == small_report and picture is not none
  })
}

test "the short table has the timetable's row, however slow it is" with scenarios {
  with_tool(() => {
    expect not run_command("ideal level --speeds 3 --points 2").stdout.contains("7m32s")
    expect run_command("ideal level --speeds 3 --points 2 --time 8m").stdout.contains("<- best")
  })
}

test "a slow journey is shown in hours, and its chart has a finer scale" with scenarios {
  with_tool(() => {
    limits = [
      Limit { from_m: 0, to_m: 40_000, kmh: 40 },
      Limit { from_m: 20_000, to_m: 21_000, kmh: 20 },
    ]
    tunnels = [Tunnel { from_m: 5000, to_m: 9000, drag_factor: 2.0 }]
    works = Line { name: "Works", length_m: 40_000, limits, tunnels }
    expect run_on(works, "--speeds 4 --points 2 --time 1h15m00s --all")
      == expected_report("works.txt")
  })
}

test "with stops, it prints whole journeys, a timetable and one chart" with scenarios {
  with_tool(() => {
    expect run_on(line.parse(stops_json), "--speeds 6 --points 6") == expected_report("valley.txt")
  })
}

test "the dwell's auxiliary power is in the total, and in no leg's row" with scenarios {
  with_tool(() => {
    ideal = Train {
      ..fixtures.ideal_train(),
      name: "Ideal",
      top_speed_kmh: 144,
      motors: 4,
      auxiliary_kw: 360.0,
    }

    stops = [Stop { name: "Midway", at_m: 5010, dwell_s: 30 }]
    flat = Line { name: "Flat", length_m: 10_020, limits: [], stops }
    expect run_on(flat, "--speeds 2 --points 2 --all", ideal)
      == expected_report("flat_with_dwell.txt")
  })
}

test "a line that starts at speed says so, and is driven from that speed" with scenarios {
  with_tool(() => {
    expect run_on(line.parse(junction_json), "--speeds 6 --points 6")
      == expected_report("junction_to_highfield.txt")
  })
}

test "a starting speed of 0 is the same as none" with scenarios {
  with_tool(() => {
    write_file("train", fixtures.train_json)
    flat = `{"name": "Flat", "length_m": 6000, "limits": []`
    for start in ["", `, "start_kmh": 0`] {
      write_file("line", flat + start + "}")
      expect run_command("train line --speeds 3 --points 3")
        == expected_report("flat_from_rest.txt")
    }
  })
}

test "a stop's name is made safe to print" with scenarios {
  with_tool(() => {
    stops = [Stop { name: "a\n\u{1b}\u{200e}b", at_m: 500, dwell_s: 0 }]
    printed = run_on(Line { ..level_line(1000), stops }, "--speeds 2 --points 2").stdout
    expect printed.contains("\na\u{fffd}\u{fffd}\u{fffd}b  ")
  })
}

// The timetable.

test "a timetable that's missed by part of a second is missed" with scenarios {
  with_tool(() => {
    result = run_command("ideal level --speeds 3 --points 2 --time 300.4s")
    expect result.exit_code == 1 and not result.stdout.contains("best")
    expect result.stdout.ends_with(
      "No plan keeps a timetable of 5m00s. The quickest takes 5m01s.\n"
    )
  })
}

test "if no plan is on time, the trade-off is printed, but no chart or motor-out study"
    with scenarios {
  with_tool(() => {
    tight = Line {
      name: "Tight",
      length_m: 8000,
      limits: [Limit { from_m: 0, to_m: 8000, kmh: 160 }],
    }

    expect run_on(tight, "--speeds 3 --points 3 --time 4m00s") == expected_report("tight.txt", 1)
  })
}

test "a timetable that the dwells use up is missed" with scenarios {
  with_tool(() => {
    limits = [Limit { from_m: 2900, to_m: 2990, kmh: 20 }]
    stops = [Stop { name: "Cross", at_m: 3000, dwell_s: 300 }]
    junction = Line { name: "Junction", length_m: 6010, limits, stops }
    expect run_on(junction, "--speeds 3 --points 3 --time 5m00s")
      == expected_report("junction.txt", 1)
  })
}

test "the default timetable brings in slower cruising speeds, as a given one does" with scenarios {
  with_tool(() => {
    limits = [
      Limit { from_m: 8000, to_m: 10_000, kmh: 120 },
      Limit { from_m: 12_000, to_m: 15_000, kmh: 60 },
      Limit { from_m: 19_000, to_m: 26_000, kmh: 60 },
    ]

    slow = Line { name: "Slow", length_m: 30_000, start_kmh: 300, limits }
    expect run_on(slow, "--speeds 8 --points 10") == expected_report("slow.txt")
  })
}

test "without --time, the report is that of giving the timetable that it prints" (_run: u16)
    with scenarios {
  train = sim.one_of([fixtures.sample_train(), fixtures.any_train()])
  nonstop = fixtures.any_line()
  route = fixtures.with_any_start(train, sim.one_of([nonstop, fixtures.with_any_stops(nonstop)]))
  options = sim.one_of(["--speeds 5 --points 4", "--speeds 3 --points 6 --all"])
  with_tool(() => {
    by_default = run_on(route, options, train)
    if by_default.stdout == "" { return }
    (_, some(rest)) = by_default.stdout.cut_text("Best plan for a timetable of ")
      else panic("the default timetable can be kept")
    expect run_on(route, "{options} --time {rest.cut('\n').0}", train) == by_default
  })
}

test "driven as printed, a train keeps every time in both timetables" (_run: u16) {
  train = fixtures.sample_train()
  route = fixtures.with_any_start(train, fixtures.with_any_stops(fixtures.any_line()))
  if route.stops.is_empty() { return }
  request = Request { cruises: 6, coasting_points: 9 }
  text = report.text(train, route, search(train, route, request))
  tables = text.split_text("Coast from km\n").list()
  expect tables.size == if text.contains("can still be kept") { 3 } else { 2 }
  for motors_out, table in tables[1..] { expect_kept(table.lines(), train, route, motors_out) }
}

// Which plans arrive, and which is chosen.

test "of two like legs, the first gets the quicker plan" with scenarios {
  with_tool(() => {
    limits = [Limit { from_m: 0, to_m: 10_000, kmh: 120 }]
    stops = [Stop { name: "Midway", at_m: 5000, dwell_s: 0 }]
    flat = Line { name: "Flat", length_m: 10_000, limits, stops }
    expect run_on(flat, "--speeds 2 --points 2 --time 9m20s --all")
      == expected_report("flat_with_tie.txt")
  })
}

test "a train with no drag can coast all the way at its starting speed" with scenarios {
  with_tool(() => {
    ideal = Train {
      ..fixtures.ideal_train(),
      name: "Ideal",
      top_speed_kmh: 144,
      motors: 4,
      auxiliary_kw: 300.0,
    }

    flat = Line { name: "Flat", length_m: 10_010, start_kmh: 72, limits: [] }
    expect run_on(flat, "--speeds 2 --points 2 --all", ideal)
      == expected_report("flat_at_speed.txt")
  })
}

test "the best plan may coast from km 0, and return energy" with scenarios {
  with_tool(() => {
    limits = [Limit { from_m: 0, to_m: 9000, kmh: 200 }]
    roll = Line { name: "Long roll", length_m: 9000, start_kmh: 180, limits }
    expect run_on(roll, "--speeds 3 --points 3 --time 5m00s --all")
      == expected_report("long_roll.txt")
  })
}

test "with stops, only the first leg starts at speed" with scenarios {
  with_tool(() => {
    limits = [Limit { from_m: 0, to_m: 14_300, kmh: 200 }]
    stops = [Stop { name: "Ford", at_m: 7150, dwell_s: 60 }]
    branch = Line { name: "Branch", length_m: 14_300, start_kmh: 140, limits, stops }
    expect run_on(branch, "--speeds 4 --points 4") == expected_report("branch.txt")
  })
}

test "a run-up takes a train over a bank that it couldn't start on" with scenarios {
  with_tool(() => {
    bank = Line { ..fixtures.hill(7000, 0, 1500, 90.0), name: "Bank", start_kmh: 150 }
    expect run_on(bank, "--speeds 3 --points 3") == expected_report("bank.txt")
    expect run_on(Line { ..bank, start_kmh: 0 }).stderr.contains("the train stalls")
  })
}

test "a train on the level can't roll onto a descent that's just ahead" with scenarios {
  with_tool(() => {
    down = Line { ..fixtures.hill(60_060, 0, 30_000, -35.0), name: "Down" }
    expect run_on(down, "--speeds 2 --points 3 --time 30m00s") == expected_report("down.txt")

    dip = Line { ..fixtures.hill(6000, 0, 3000, -35.0), name: "Dip" }
    one_motor = Train { ..fixtures.sample_train(), motors: 1 }
    expect run_on(dip, "--speeds 3 --points 3 --time 15m00s", one_motor)
      == expected_report("dip.txt")
  })
}

test "a train that stands on a descent may roll away from a stop" with scenarios {
  with_tool(() => {
    stops = [Stop { name: "Slope", at_m: 4000, dwell_s: 60 }]
    roll = Line { ..fixtures.hill(9020, 3500, 7000, -20.0), name: "Roll", stops }
    expect run_on(roll, "--speeds 3 --points 3 --time 14m00s") == expected_report("roll.txt")
  })
}

// One motor out.

test "prints what one motor out does" with scenarios {
  with_tool(() => {
    write_file("steep", json.encode(fixtures.hill(10_025, 0, 10_000, 40.0)))
    (arguments, ending) = each(
      (
        "level --time 301s",
        "The same plan takes 5m51s, a delay of 0m50s.\n"
          + "Even the quickest plan misses the timetable by 0m50s.\n",
      ),
      (
        "level --time 6m",
        "The same plan takes 6m20s, a delay of 0m37s.\nThe timetable can still be kept.\n"
          + "Cruise at 180.0 km/h and never coast: 5m51s, 138.9 kWh.\n",
      ),
      (
        "steep",
        "The same plan stalls at km 0.27.\nEven at full power, the train stalls at km 0.27.\n",
      ),
    )

    printed = run_command("ideal {arguments} --speeds 3 --points 2").stdout
    expect printed.cut_text("With one motor out\n").1 == ending
  })
}

test "being late with a motor out doesn't change the exit code" with scenarios {
  with_tool(() => {
    limits = [Limit { from_m: 0, to_m: 12_010, kmh: 200 }]
    sprint = Line { name: "Sprint", length_m: 12_010, limits }
    expect run_on(sprint, "--speeds 3 --points 3 --time 5m20s") == expected_report("sprint.txt")
  })
}

test "with a motor out, a plan that's still on time isn't swapped for a dearer one" with scenarios {
  with_tool(() => {
    // On so short a line, the weaker train peaks lower, so its grid has other cruising speeds.
    write_file("hop", json.encode(fixtures.level_line(2000)))
    printed = run_command("ideal hop --speeds 5 --points 2 --time 2m55s").stdout
    expect printed.cut_text("With one motor out\n").1
      == "The same plan takes 2m51s, a delay of 0m16s.\nThe timetable can still be kept.\n"
        + "Cruise at 59.3 km/h and never coast: 2m51s, 15.1 kWh.\n"
  })
}

test "with a motor out, the first stop that the train can't leave is named" with scenarios {
  with_tool(() => {
    bank = calling_at(fixtures.hill(8000, 3800, 4500, 62.0), [4400, 4000, 2000], 60)
    expect run_on(bank, "--speeds 2 --points 2").stdout.cut_text("With one motor out\n").1
      == "The same plan stalls at km 4.\nEven at full power, the train stalls at km 4.\n"
  })
}

test "a train that's too weak to leave the top of a climb stalls there" with scenarios {
  with_tool(() => {
    expect run_on(crest(60.0), "--speeds 5 --points 4 --time 15m00s")
      == expected_report("crest.txt")
    expect run_on(crest(68.0)) == refusal(1, "even at full power, the train stalls at km 10")
  })
}

// Lines that the train can't drive.

test "a line that the train can't climb or can't descend is refused" with scenarios {
  with_tool(() => {
    write_file("up", json.encode(fixtures.hill(9000, 1000, 9000, 102.0)))
    write_file("down", json.encode(fixtures.hill(30_000, 1000, 20_000, -60.0)))
    expect run_command("ideal up") == refusal(1, "even at full power, the train stalls at km 2.19")
    expect run_command("ideal down")
      == refusal(1, "the brakes can't hold the train on the descent from km 1")
  })
}

test "a climb under the tail can stall a train at a stop" with scenarios {
  with_tool(() => {
    expect run_on(calling_at(fixtures.hill(8000, 3800, 4000, 80.0), [4000], 60))
      == refusal(1, "even at full power, the train stalls at km 4")
  })
}

test "a descent that's refused is named by where it begins" with scenarios {
  with_tool(() => {
    limits = [Limit { from_m: 0, to_m: 40_000, kmh: 100 }]
    expect run_on(Line { ..fixtures.hill(40_000, 10_000, 30_000, -70.0), name: "Pass", limits })
      == refusal(1, "the brakes can't hold the train on the descent from km 10")
  })
}

test "of two descents under the train that are as steep, the earlier is named" with scenarios {
  with_tool(() => {
    gradients = [
      Gradient { from_m: 9920, to_m: 10_000, per_mille: -70.0 },
      Gradient { from_m: 9850, to_m: 9920, per_mille: -70.0 },
      Gradient { from_m: 9700, to_m: 9850, per_mille: -50.0 },
    ]

    expect run_on(Line { ..level_line(10_000), name: "Steps", gradients })
      == refusal(1, "the brakes can't hold the train on the descent from km 9.85")
  })
}

test "a stop or a line's end where the brakes can't hold the train is refused" with scenarios {
  with_tool(() => {
    brow = each(
      calling_at(fixtures.hill(20_000, 9810, 11_000, -59.0), [10_000], 60),
      fixtures.hill(10_000, 9810, 10_000, -59.0),
    )

    expect run_on(brow) == refusal(1, "the brakes can't hold the train on the descent from km 9.81")
  })
}

test "feeble brakes on a level line aren't blamed on a descent" with scenarios {
  with_tool(() => {
    var feeble = Train {
      ..each(fixtures.ideal_train(), fixtures.sample_train()),
      brake_force_kn: 1.0,
    }

    feeble.drag.constant_n = 0.0
    expect run_on(level_line(10_001), "", feeble) == refusal(
      1,
      "the brakes are so weak that the train would stall as it crept up to the platform",
    )
  })
}

test "a start that's too fast is refused, with the most that would do" with scenarios {
  with_tool(() => {
    (route, most_kmh) = each(
      (level_line(9000, [Limit { from_m: 0, to_m: 500, kmh: 100 }]), 100),
      (calling_at(level_line(9000), [401], 60), 72),
    )

    expect run_on(Line { ..route, start_kmh: 101 }, "", fixtures.ideal_train()) == refusal(
      1,
      "the train can't start at 101 km/h: its top speed, its brakes and the line's limits allow "
        + "at most {most_kmh} km/h",
    )
  })
}

test "a start that's just over the limit at km 0 is refused" with scenarios {
  with_tool(() => {
    limits = [Limit { from_m: 0, to_m: 500, kmh: 100 }]
    expect run_on(Line { name: "Approach", length_m: 9000, start_kmh: 101, limits }) == refusal(
      1,
      "the train can't start at 101 km/h: its top speed, its brakes and the line's limits allow "
        + "at most 100 km/h",
    )
  })
}

test "if two legs can't be driven, the message is about the first" with scenarios {
  with_tool(() => {
    gradients = [
      Gradient { from_m: 3800, to_m: 4000, per_mille: 80.0 },
      Gradient { from_m: 19_000, to_m: 20_000, per_mille: -70.0 },
    ]

    ridge = calling_at(Line { ..level_line(20_000), name: "Ridge", gradients }, [4000, 12_000], 60)
    expect run_on(ridge) == refusal(1, "even at full power, the train stalls at km 4")
  })
}

// Bad and odd input.

test "bad input is refused" with scenarios {
  with_tool(() => {
    write_file("short", `{"name": "", "length_m": 18, "limits": []}`)
    expect run_command("ideal x") == refusal(2, `"x": no such file or folder`)
    expect run_command("ideal short") == refusal(2, `short: "length_m": must be 100 to 10000000`)
    for arguments in ["level ideal", "ideal", "ideal level --time 0s", "ideal level --speeds 1"] {
      result = run_command(arguments)
      expect result.exit_code == 2 and result.stdout == ""
    }
  })
}

test "a mass in the wrong unit is refused, with its range" with scenarios {
  with_tool(() => {
    write_file("heavy", fixtures.train_json.replace("450", "450000"))
    write_file("flat", json.encode(level_line(6000)))
    expect run_command("heavy flat") == refusal(2, `heavy: "mass_t": must be 20 to 100000`)
  })
}

test "bad stops are refused, with the rule" with scenarios {
  with_tool(() => {
    (good, bad, rule) = each(
      ("4100", "4099", "less than 100 m apart"),
      ("4100", "7901", "at least 100 m from both ends"),
      ("60", "3601", `dwell_s": must be 0 to 3600`),
    )

    write_file(
      "bad",
      json.encode(calling_at(level_line(8000), [4100, 4000], 60)).replace(good, bad),
    )
    result = run_command("ideal bad")
    expect result.exit_code == 2 and result.stdout == "" and result.stderr.contains(rule)
  })
}

test "a bad starting speed is refused" with scenarios {
  with_tool(() => {
    write_file("train", fixtures.train_json)
    for start in ["-5", "80.5"] {
      write_file(
        "line",
        `{"name": "Flat", "length_m": 6000, "limits": [], "start_kmh": ` + start + "}",
      )
      result = run_command("train line")
      expect result.exit_code == 2 and result.stdout == "" and result.stderr.contains("start_kmh")
    }
  })
}

test "any train that's accepted gets a report or a refusal, and never a panic" (
  any_train: Train,
  given_time: Seconds?,
  is_extreme: Bool,
) {
  var any_line = fixtures.any_line()
  if is_extreme {
    for edit gradient in any_line.gradients { gradient.per_mille *= 5.0 }
    for edit tunnel in any_line.tunnels { tunnel.drag_factor = 10.0 }
  }

  any_line = fixtures.with_any_start(any_train, any_line)
  request = Request { cruises: 3, coasting_points: 3, given_time }
  for has_stops in [false, true] {
    route = if has_stops { fixtures.with_any_stops(any_line) } else { any_line }
    studies = search(any_train, route, request) catch _ { continue }
    (text, is_on_time) = (report.text(any_train, route, studies), studies.study.best is not none)
    expect is_on_time == text.contains("\nWith one motor out\n")
    expect is_on_time or given_time is not none
  }
}
