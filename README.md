# runcurve

Plans how to drive a high-speed train along a line. It simulates thousands of runs, each with its
own cruising speed and coasting point, and prints the least energy for each journey time, the best
plan's speed chart, and the delay with one motor out.

    stet build -o tmp/runcurve
    tmp/runcurve samples/train.json samples/line.json
    tmp/runcurve samples/train.json samples/line.json --time 50m --speeds 512 --points 256 --all

[samples/report.txt](samples/report.txt) is what the first run prints. To weigh a new motor or nose,
change the train's file, and run both versions with the same `--time`.

| Option | Meaning |
|-|-|
| `--time 48m30s` | The timetable. By default it's the quickest run plus 5%. |
| `--speeds N`, `--points N` | How many cruising speeds and coasting points to combine: 2 to 2,048, and 128 by default. |
| `--all` | List the whole trade between time and energy, and not just about a dozen rows. |

It exits with 1 if no plan is on time or the train can't drive the line, with 2 for bad input, and
with 3 if the output couldn't be written.

## The input
Both files are JSON, and each field's name ends with its unit. Start from those in samples/.

| Train | |
|-|-|
| `name`, `mass_t`, `length_m`, `top_speed_kmh`, `motors` | |
| `pulling_force_kn`, `power_kw` | Of all the motors, at the wheels. The lower of the force and power / speed applies. |
| `brake_force_kn` | The service brakes, at any speed. |
| `drag` | `constant_n` + `n_per_kmh` × v + `n_per_kmh_squared` × v². The last is the air's. |
| `rotating_mass_percent` | Extra inertia. Optional, 0. |
| `efficiency_percent` | From the wire to the wheels. Optional, 100. |
| `regeneration_percent` | The share of the brakes' work that returns to the wire. Optional, 0. |
| `auxiliary_kw` | Drawn all the time. Optional, 0. |

| Line | |
|-|-|
| `name`, `length_m` | The nose starts at rest at 0, and stops at `length_m`. |
| `limits` | Each has `from_m`, `to_m` and `kmh`. Where they overlap, the lowest applies. |
| `gradients` | Each has `from_m`, `to_m` and `per_mille`, which is positive uphill. Optional. |
| `tunnels` | Each has `from_m`, `to_m` and a `drag_factor`, which multiplies the air drag. Optional. |

## How it works
The line is cut into steps of at most 10 m (src/track.stet), and one braking curve is drawn back from
the platform (src/course.stet). Then 64 plans at a time take each step together, one in each SIMD
lane (src/lanes.stet), on all cores (src/sweep.stet). src/plain.stet is the same for one plan.
Steps of that size suit running speeds. The time for a train that crawls at walking pace is rough.

| On four cores, with the motor-out study | AVX-512 | AVX2 |
|-|-|-|
| The 180 km sample, 16,384 plans | 0.02 s | 0.03 s |
| The sample, 4 million plans | 2.4 s | 4.0 s |

## What's sure
**Proved**
- Each step's limit is no higher than the train's top speed, or any limit that some part of the train
  is inside during that step.
- A run of the plain version ends each step within that step's limit and the next one's, and ends
  the last at a standstill.
- Of the runs that the lanes report, the chosen one is on time and uses the least energy of those
  that are. None is chosen only if all are late.
- The whole trade between time and energy has only reported runs, each slower and cheaper than the
  one before, and for every reported run it has one that's at least as quick and as cheap.

**Checked on every run:** the plain version drives the chosen plan again, and the program stops if
its time or energy differs from the lanes'.

**Only tested**
- The lanes accept the same runs as the plain version, with the same seconds and joules. So for runs
  other than the chosen one, keeping to the limits rests on this test.
- The steps cover the whole line, and no run needs more brakes than the train has.
- The physics: runs that can be worked out by hand, and three on the sample that match an independent
  metre-by-metre model to a second and to 0.1% of the energy.
- Rounding times up, refusing bad input, the motor-out study, the tables and the chart.
