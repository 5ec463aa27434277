# runcurve

runcurve shows a train designer how a new motor or nose changes the timetable and the power bill. It
simulates thousands of ways to drive a train along a line, and prints the least energy for each journey
time, the best plan with its speed chart, and the delay with one motor out.

A *plan* is a cruising speed and a point after which the power stays off, so that the train coasts.
Stops cut a line into *legs*, and each leg has its own plan. The *grid* is the plans that are tested
on a leg, which are each cruising speed with each coasting point.

## Running it

    stet build -o tmp/runcurve
    tmp/runcurve samples/train.json samples/line.json

That prints [samples/report.txt](samples/report.txt), which has this between its table and its chart:

    Best plan for a timetable of 45m47s
    Cruise at 272.9 km/h and coast from km 157.75: 45m47s, 3364.7 kWh.

To weigh a new design, change the train's file, and run both versions with the same `--time`.
samples/stops.json is a line with two stops, and samples/junction.json is one that's entered at speed.

| Option | Meaning |
|-|-|
| `--time 48m30s` | The timetable for the whole journey. By default it's the legs' time at full power plus 5%, rounded up, plus the dwells. |
| `--speeds N`, `--points N` | How many cruising speeds and coasting points the grid has, from 2 to 2,048. Each is 128 by default. |
| `--all` | List the whole trade between time and energy, and not just about a dozen rows. |

It exits with 1 if no plan is on time or the train can't drive the line, with 2 for bad input, and
with 3 if the output couldn't be written. [NOTES.md](NOTES.md) has the finer rules.

## The input
Both files are JSON, and each field's name ends with its unit. Positions count from the line's start,
in the report too.

| Train | |
|-|-|
| `name`, `mass_t`, `length_m`, `top_speed_kmh`, `motors` | |
| `pulling_force_kn`, `power_kw` | Of all the motors, at the wheels. The lower of the force and power / speed applies. |
| `brake_force_kn` | The service brakes, at any speed. |
| `drag` | `constant_n` + `n_per_kmh` × v + `n_per_kmh_squared` × v². The last is the air's. |
| `rotating_mass_percent` | Extra inertia. Optional, 0. |
| `efficiency_percent` | From the wire to the wheels. Optional, 100. |
| `regeneration_percent` | The share of the brakes' work that returns to the wire. Optional, 0. |
| `auxiliary_kw` | Drawn all the time. Optional, 0. |

| Line | |
|-|-|
| `name`, `length_m` | The nose starts at 0, and stops at `length_m`. |
| `start_kmh` | The speed as the nose passes 0 and the clock starts, a whole number from 0 to 1,000. Optional, 0. |
| `limits` | Each has `from_m`, `to_m` and `kmh`. Where they overlap, the lowest applies. |
| `gradients` | Each has `from_m`, `to_m` and `per_mille`, which is positive uphill. Optional. |
| `tunnels` | Each has `from_m`, `to_m` and a `drag_factor`, which multiplies the air drag. Optional. |
| `stops` | Up to 50, in any order. Each has `name`, `at_m` and `dwell_s`, in whole seconds from 0 to 3,600, and is at least 100 m from any other and from both ends. Optional. |

## How it works
Each leg is cut into steps, which end at every 10 m from the line's start, at the stops, and where the
nose enters a limit or the tail leaves one. A step also ends every 10 km from a leg's start, so after a
stop at 1,003 m a plan can coast from km 11.003. Then 32 plans at a time take each step together, one in
each SIMD lane. Few are driven to the end, since most can be shown to lose to a run that already has been.

To read the code, start at src/study.stet, which states the rules and chooses the best plan.
src/nonstop.stet and src/stopping.stet search for it, and src/plain.stet is the plain version, which
drives one plan at a time.

## What is proved, and what is only tested
The proofs are about the simulated train, in its steps and with the program's own floats. They hold for
every train, line and grid.

**It's proved that the plans are safe,** apart from the cases with a motor out below. The train starts at
the line's starting speed, leaves each stop from rest, and halts at each platform, where its brakes can
hold it. At both ends of each step, it's within its top speed and every limit that any part of it is
inside. It needs no more brakes than it has, apart from rounding, and only sets off if it can move.

**It's proved that the best plan is the best in the grid.** It keeps the timetable, and no combination
of the legs' plans does so for less energy. There's no best plan only if all are late. Each row of the
table has the least energy for its time. Those times and energies are exactly the plain version's, plus
the dwells, and no time is rounded down. With a motor out, the advice is never worse than keeping the
same plan. On a line with no stops, it's also at least as good as any plan of the weaker train's grid.

**That a real train would do the same is only tested.** So are the forces that are worked out from the
two files, including those on a standing train. Runs are compared with ones worked out by hand, and with
a separate metre-by-metre model, which three runs on the sample match to a second and to 0.1% of the energy.

**The rest is only tested too.** That covers reading the files, choosing the grid, counting the plans
that arrive, most ties, the dwells' energy, where a train stalls, that it's slowed or refused only when it must
be, and printing the report and its chart. With a motor out, it covers driving "the same plan" with the
right train and plan, and with stops it covers the advice's safety and energy. test/fine.sh compares
whole reports with those of slow/every_plan.stet, which drives every plan to its end.

A crash or an endless loop isn't ruled out. On every run, the plain version drives the chosen plans again,
and the program stops with no report if it disagrees with the lanes, or if the search fails its own checks.

## Known limits
- **Close designs need the finest grid,** and a plan outside the grid may use far less. On the sample
  with `--time 48m`, the default grid makes 9,000 kW 1.5 kWh dearer than 8,800 kW, and
  `--speeds 2048 --points 2048` makes it 1.9 kWh cheaper.
- **A long coast can be a few seconds out, even with no crawl.** The sample train with 400 kN and
  4,000 kW, on a level 12 km with `--time 10m`, is shown as 10m00s, and takes 10m01.6s in fine steps.
- **Below 15 km/h, a time can be far out, with no warning,** so a late run may be shown as on time. On
  10 km, limits of 5 km/h at both platforms make the sample train's time 12 s too long. With 100 kW it's
  23 s too short, or 8 minutes if it crawls up 2 km at 25 per mille.
- **A train may be said to stall where a real one would creep on,** or to be quicker with a motor out, at
  such speeds or with drag near the top of its range. A leg's first or last step can be just 1 m, and the
  train has to gain or lose 0.5 km/h even in that.
- **A start that needs every last bit of the brakes may be refused,** because of rounding.
- **Some inputs are slow.** On four cores, the sample takes about 5 ms, or 60 ms on the finest grid with
  `--all`. Twenty stops on 500 km take 0.3 s, and fifty on 10,000 km take 7 s, or 17 s on the finest grid.
  That grid can take seconds after a fast start or on a line that can be coasted for thousands of km, and
  minutes with fierce drag, or with many stops and a very slow timetable. Limits that all overlap take
  quadratic time, which is 4 s for 100,000. `slow/load.py tmp/runcurve` times the usual cases.
