# runcurve

Plans how to drive a high-speed train along a line. It simulates thousands of runs, each with its
own cruising speed and coasting point, and prints the least energy for each journey time, the best
plan's speed chart, and the delay with one motor out.

    stet build -o tmp/runcurve
    tmp/runcurve samples/train.json samples/line.json
    tmp/runcurve samples/train.json samples/line.json --time 50m --speeds 512 --points 256 --all

[samples/report.txt](samples/report.txt) is what the first run prints. To weigh a new motor or nose,
change the train's file, and run both versions with the same `--time`.

| Option | Meaning |
|-|-|
| `--time 48m30s` | The timetable. By default it's the quickest run plus 5%. |
| `--speeds N`, `--points N` | How many cruising speeds and coasting points to combine: 2 to 2,048, and 128 by default. |
| `--all` | List the whole trade between time and energy, and not just about a dozen rows. |

It exits with 1 if no plan is on time or the train can't drive the line, with 2 for bad input, and
with 3 if the output couldn't be written.

## The input
Both files are JSON, and each field's name ends with its unit. Start from those in samples/.

| Train | |
|-|-|
| `name`, `mass_t`, `length_m`, `top_speed_kmh`, `motors` | |
| `pulling_force_kn`, `power_kw` | Of all the motors, at the wheels. The lower of the force and power / speed applies. |
| `brake_force_kn` | The service brakes, at any speed. |
| `drag` | `constant_n` + `n_per_kmh` × v + `n_per_kmh_squared` × v². The last is the air's. |
| `rotating_mass_percent` | Extra inertia. Optional, 0. |
| `efficiency_percent` | From the wire to the wheels. Optional, 100. |
| `regeneration_percent` | The share of the brakes' work that returns to the wire. Optional, 0. |
| `auxiliary_kw` | Drawn all the time. Optional, 0. |

| Line | |
|-|-|
| `name`, `length_m` | The nose starts at rest at 0, and stops at `length_m`. |
| `limits` | Each has `from_m`, `to_m` and `kmh`. Where they overlap, the lowest applies. |
| `gradients` | Each has `from_m`, `to_m` and `per_mille`, which is positive uphill. Optional. |
| `tunnels` | Each has `from_m`, `to_m` and a `drag_factor`, which multiplies the air drag. Optional. |

## How it works
The line is cut into steps of at most 10 m, and one braking curve is drawn back from the platform
(src/course.stet). Then 32 plans at a time take each step together, one in each SIMD lane
(src/lanes.stet), on all cores. src/plain.stet is the same for one plan.
Steps of that size suit running speeds. The time for a train that crawls at walking pace is rough.

Every plan is tested, but few are driven to the end (src/sweep.stet). Each cruising speed is driven
once. At each coasting point, a plan's speed tells whether it will arrive (src/reach.stet), and the
least that it can still cost (src/outlook.stet). It's passed over only if a run that has really been
driven beats that (src/bar.stet). The motor-out study rules out whole ranges of speeds in the same
way (src/brackets.stet). The bounds allow for rounding, so the report is the same as if every plan
had been driven.

| One run on four cores, with the motor-out study | The 180 km sample | A hilly 500 km line |
|-|-|-|
| The default grid | 5 ms, 4 MB | 7 ms, 5 MB |
| 1,024 by 1,024 | 11 ms, 5 MB | 15 ms, 7 MB |
| 2,048 by 2,048, with `--all` | 50 ms, 17 MB | 45 ms, 21 MB |

Those times are with AVX-512, and AVX2 takes about half as long again. `slow/load.py tmp/runcurve`
measures them. Where the bounds rule little out, a fine grid can take seconds or more, as with
`--all` on a line that can be coasted for thousands of km.

## What's sure
**Proved**
- Each step's limit is no higher than the train's top speed, or any limit that some part of the train
  is inside during that step.
- The charted run, which the plain version drives, ends each step within that step's limit and the
  next one's, and ends the last at a standstill.
- Of the runs in the table, the chosen one is on time and uses the least energy of those that are.
  None is chosen only if all are late.
- A trade-off that's made from a list of runs has only those runs, each slower and cheaper than the
  one before, and for every run in the list it has one that's at least as quick and as cheap.

**Checked on every run:** the plain version drives the chosen plan again, and the one that's chosen
with a motor out. The program stops if a time or an energy differs from the lanes'.

**Only tested**
- The search passes over no plan that belongs in the report, and counts those that arrive exactly.
  So that the chosen plan is the cheapest of the whole grid rests on tests, which compare the search
  with driving every plan, and try each bound by itself.
- The lanes accept the same runs as the plain version, with the same seconds and joules. So for runs
  other than the charted one, keeping to the limits rests on this test.
- The steps cover the whole line, and no run needs more brakes than the train has.
- The physics: runs that can be worked out by hand, and three on the sample that match an independent
  metre-by-metre model to a second and to 0.1% of the energy.
- Rounding times up, refusing bad input, the motor-out study, the tables and the chart.
