# runcurve

Plans how to drive a high-speed train along a line. It simulates thousands of runs, each with its
own cruising speed and coasting point, and prints the least energy for each journey time, the best
plan's speed chart, and the delay with one motor out.

    stet build -o tmp/runcurve
    tmp/runcurve samples/train.json samples/line.json
    tmp/runcurve samples/train.json samples/line.json --time 50m --speeds 512 --points 256 --all

[samples/report.txt](samples/report.txt) is what the first run prints. To weigh a new motor or nose,
change the train's file, and run both versions with the same `--time`.

| Option | Meaning |
|-|-|
| `--time 48m30s` | The timetable, for the whole journey. By default it's the running time at full power plus 5%, plus any dwells. |
| `--speeds N`, `--points N` | How many cruising speeds and coasting points to combine on each leg: 2 to 2,048, and 128 by default. |
| `--all` | List the whole trade between time and energy, and not just about a dozen rows. |

It exits with 1 if no plan is on time or the train can't drive the line, with 2 for bad input, and
with 3 if the output couldn't be written.

## The input
Both files are JSON, and each field's name ends with its unit. Start from those in samples/.

| Train | |
|-|-|
| `name`, `mass_t`, `length_m`, `top_speed_kmh`, `motors` | |
| `pulling_force_kn`, `power_kw` | Of all the motors, at the wheels. The lower of the force and power / speed applies. |
| `brake_force_kn` | The service brakes, at any speed. |
| `drag` | `constant_n` + `n_per_kmh` × v + `n_per_kmh_squared` × v². The last is the air's. |
| `rotating_mass_percent` | Extra inertia. Optional, 0. |
| `efficiency_percent` | From the wire to the wheels. Optional, 100. |
| `regeneration_percent` | The share of the brakes' work that returns to the wire. Optional, 0. |
| `auxiliary_kw` | Drawn all the time. Optional, 0. |

| Line | |
|-|-|
| `name`, `length_m` | The nose starts at 0, and stops at `length_m`. |
| `start_kmh` | The speed as the nose passes 0, a whole number from 0 to 1,000. Optional, 0. |
| `limits` | Each has `from_m`, `to_m` and `kmh`. Where they overlap, the lowest applies. |
| `gradients` | Each has `from_m`, `to_m` and `per_mille`, which is positive uphill. Optional. |
| `tunnels` | Each has `from_m`, `to_m` and a `drag_factor`, which multiplies the air drag. Optional. |
| `stops` | Up to 50, in any order. Each has `name`, `at_m` and `dwell_s`, in whole seconds from 0 to 3,600, and is at least 100 m from any other and from both ends. Optional. |

## Starting at speed
[samples/junction.json](samples/junction.json) begins at a junction, with `"start_kmh": 200`:

    tmp/runcurve samples/train.json samples/junction.json --speeds 6 --points 6

[The report](test/reports/junction_to_highfield.txt) then begins:

    Swift 300 on Junction to Highfield, 24.02 km, starting at 200 km/h

The clock starts as the nose passes km 0, with all the motors or with one out. That speed costs no
energy, and braking it away returns energy as usual. A plan may coast from km 0, and one with a lower
cruising speed rolls down to it. With stops, only the first leg starts at speed.

The train can't drive the line if it starts above its top speed or the limit at km 0, or too fast to
brake for a limit or the first platform. The message gives the highest speed that it could start at.

## Calling at stations
[samples/stops.json](samples/stops.json) is a line with two stops:

    "stops": [
      { "name": "Upper Mill", "at_m": 11000, "dwell_s": 90 },
      { "name": "Ford", "at_m": 4000, "dwell_s": 60 }
    ]

Each leg gets its own cruising speed and coasting point, and the spare time goes where it saves most.
Limits, gradients and tunnels behind a stop still act on the tail as the train leaves.

    tmp/runcurve samples/train.json samples/stops.json --speeds 6 --points 6

[The report](test/reports/valley.txt) then has the trade for whole journeys, and this timetable:

    Best plan for a timetable of 13m39s
    To          Arrive  Depart    kWh  Cruise km/h  Coast from km
    Ford         3m18s   4m18s   86.1        128.2            1.6
    Upper Mill   8m20s   9m50s  153.7        157.2           6.89
    End         13m37s       -  127.8        155.4          13.51
    In all: 13m37s, 384.2 kWh.

Positions count from the line's start, and each leg's time is rounded up to whole seconds. The
auxiliary power during the dwells is in the total, and in no row.

## Steep gradients
A train at rest sets off only if its pull is more than the constant drag plus the gradient under it
where it stands. Otherwise it stalls there. Coasting has no pull, so a train can only coast from rest
if it stands on a descent. If it stalls even at full power, it can't drive the line.

Nor can it if a descent pushes harder than the brakes and the constant drag can hold, at a stop or at
the line's end, or would carry it past a limit or a platform. The message gives the `from_m` of the
steepest descent that's under the train where the brakes fall short.

## How it works
Each leg is cut into steps of at most 10 m, and one braking curve is drawn back from the platform
(src/course.stet). Then 32 plans at a time take each step together, one in each SIMD lane
(src/lanes.stet), on all cores. src/plain.stet is the same for one plan.

Steps of that size suit a high-speed train above 15 km/h. Outside that, a time can be wrong with no
warning. These are the sample train's errors on 10 km, against a model with steps of 1 cm.

| Case | The quickest time is |
|-|-|
| Limits of 10 km/h, or 5 km/h, at both platforms | 2 s, or 12 s, too long |
| 300 kW, or 100 kW, since the first step gets the full force whatever the power | 6 s, or 23 s, too short |
| 100 kW, crawling up 2 km at 25 per mille | 8 minutes too short |

At such speeds, or with drag near the top of its range, a train may also be said to stall where a real
one would creep on, or to be quicker with a motor out. Steps end at every 10 m from the line's start,
so a leg's first or last can be just 1 m, and the train has to gain or lose 0.5 km/h even in that.

Every plan is tested, but few are driven to the end (src/sweep.stet). Each cruising speed is driven
once. At each coasting point, a plan's speed tells whether it will arrive (src/reach.stet), and the
least that it can still cost (src/outlook.stet). It's passed over only if a run that has really been
driven beats that (src/bar.stet). The motor-out study rules out whole ranges of speeds in the same
way (src/brackets.stet). The bounds allow for rounding, so the report is the same as if every plan
had been driven. slow/every_plan.stet is the same command without the search, to compare with.

| One run on four cores, with the motor-out study | The 180 km sample | A hilly 500 km line |
|-|-|-|
| The default grid | 5 ms, 4 MB | 7 ms, 5 MB |
| 1,024 by 1,024 | 11 ms, 5 MB | 15 ms, 7 MB |
| 2,048 by 2,048, with `--all` | 50 ms, 17 MB | 45 ms, 21 MB |

Those times are with AVX-512, and AVX2 takes about half as long again. `slow/load.py tmp/runcurve`
measures them. Where the bounds rule little out, a fine grid can take seconds or more, as with
`--all` on a line that can be coasted for thousands of km, and over a minute if the drag is also too
fierce for any bound. Limits that all overlap take quadratic time, which is 4 s for 100,000.
After a fast start, many plans tie, and those are all driven. On the finest grid, that takes 0.5 s
and 130 MB for the junction at 300 km/h, or 13 s for a train with no drag on 500 km.

With stops, the search finds each leg's whole trade (src/stopping.stet), and those are added up from
the last leg back (src/sharing.stet). Twenty stops on 500 km take 0.3 s on the default grid, with or
without `--all`, or up to 2 s with a very slow timetable and no auxiliary power. Fifty on 10,000 km
take 7 s, or 17 s and 120 MB on the finest grid. That grid with so slow a timetable can take minutes.

## What's sure
The proofs are about the simulated train, in its steps of up to 10 m, with the floats that the program
really uses. They hold for every train, line and grid. A grid is the plans that are tested: each
cruising speed with each coasting point.

src/motion.stet says what a plan does, a step at a time. `Study.is_right` in src/planner.stet and
src/stopping.stet, and `is_best_effort` in src/focus.stet, state the rules, and src/proofs/ has the
longer arguments.

**Proved, with no stops**
- **The same as the plain version.** Each row of the table, and both runs with a motor out, has
  exactly the seconds and the joules that the plain version gives its plan.
- **The plans that are shown** were among those tested, and none names a coasting point inside a step,
  where the power couldn't go off.
- **The start.** Every plan, with all the motors or with one out, passes km 0 at the line's starting
  speed, with no time or energy counted yet.
- **Limits.** The steps cover the whole line, with no gap. Each step's limit is no higher than the
  train's top speed, or any limit that some part of the train is inside during that step. A run that
  arrives is within the limit at both ends of each step, and is at a standstill at the platform.
- **Brakes.** No such run needs more brakes in a step than the train has, apart from rounding: a
  millionth of its kinetic energy, and of the step's loss to rolling and the gradient.
- **Setting off and standing.** A run that arrives, with all the motors or with one out, sets off from
  rest only with more pull than the resistance where it stands. A line only gets a report if the brakes
  and the constant drag are more than a descent's push on the train that stands at the platform.
- **Time.** A run's whole seconds are never less than the time that its steps add up to.
- **The chosen plan** is on time, and no plan of the whole grid is on time for less energy, whether or
  not it was driven to the end. None is chosen only if every plan is late or stalls. The timetable is
  the one that was asked for, or else the time at full power plus 5%, rounded up.
- **Each row** of the table, short or whole, is the cheapest for its time: no plan of the grid is as
  quick for less. For each time that the table is meant to cover, it has the least energy.
- **With a motor out,** if the train can arrive at full power, the advice is the cheapest punctual
  plan of the weaker train's grid, or the quickest if all are late. Where the chosen plan does better
  still, the advice is to keep it.
- **Stalls.** A train is said to stall at full power, with all its motors or with one out, only if it
  can't set off, or stalls in the steps of src/motion.stet.

**Proved, with stops**
- **Legs.** They cover the line, and one ends at each stop. On each, the rules above on limits, brakes,
  setting off, standing and time hold, even for a limit behind the stop. Each leg ends at a standstill,
  and each after the first starts from one. The first starts at the line's starting speed.
- **The chosen journey** has one tested plan for each leg, with the plain version's seconds and joules,
  and no coasting point inside a step. Its time is theirs plus every dwell.
- **It's on time, and no combination** of the legs' tested plans is on time for less energy, or is
  quicker for the same. None is chosen only if all are late. The timetable is the one that was asked
  for, or else the legs' total at full power plus 5%, rounded up, plus the dwells.
- **Each row** is the total of some combination, and none is as quick for less. With `--all`, every
  combination has a row that's as quick and as cheap.
- **With a motor out,** the advice is never worse than keeping every leg's plan.

**Where the proofs stop**
- **That a real train would do the same** is only tested. That includes working out the forces from the
  two files, even those on a standing train (src/standing.stet), and taking away a motor's share.
  Speeds are only known at the ends of steps.
- **Below 15 km/h, the steps can be wrong.** A run that's shown as on time may really be late.
- **The least energy is the least in the grid.** A plan outside it may use far less.
- **Limits and braking are proved to be safe,** but it's only tested that they slow the train no more
  than they must, and that a line is refused for its brakes or starting speed only when it has to be.
- **With a motor out, some rules are proved for each part, and only tested for the whole.** Driving
  "the same plan" is proved, but not that it's given the weaker train, the best plan and its timetable.
  With stops, that goes for the advice too, so its limits, starting speed and least energy rest on tests
  that each leg is given the right train, track and grid.
- **Reading the files and printing the report** are only tested. So is drawing the right plan's chart.
- **A crash or an endless loop** isn't ruled out. `stet prove` lists the functions that choose the grid
  and the table's round times as assumed to return. If there's a report, they did.

**Checked on every run.** The program stops, with no report, if one of these fails.
- The plain version drives the chosen plan again, and the one that's chosen with a motor out, and gets
  the lanes' time and energy. That covers the real vector instructions.
- Each step's numbers are in the ranges that the proofs need, and the search's own records add up
  (src/squad.stet).
- Some plan of the grid is as quick as the flat-out run. With stops, some plan of each leg arrives.

**Only tested**
- The count of plans that arrive, and which of two plans with the same cost is shown. The search's
  tests compare those with driving every plan.
  test/fine.sh compares whole reports, for four trains, on grids up to 2,048 by 2,048, and on 1, 3 and
  16 cores. `slow/random_lines.py` does the same for random trains and lines.
- The physics: runs that can be worked out by hand, and three on the sample that match an independent
  metre-by-metre model to a second and to 0.1% of the energy. Generated runs that don't coast match it
  to a second too, with up to 0.5 kWh more allowed for each limit and for the platform.
- With stops: the tie between journeys of the same cost, the dwells' energy, each leg's grid, and which
  leg is blamed. Generated timetables are read back from the report and driven, to check each arrival
  and departure. Standing still is taken for granted: a dwell is only time and auxiliary power.
- That the search's bounds are close. A loose one only makes it slower.
- Choosing the grid and the round times, and the order of the short table's rows.
- That a report without `--time` is the same as with the timetable that it prints.
- Where a train stalls, and which lines are refused for its brakes or its starting speed. The highest
  start that's allowed matches the metre-by-metre model's to 1 km/h.
- Which descent a refusal names, and that a train that can move isn't stalled where it stands. Setting
  off and stopping are compared with the model where a gradient changes within 5 m of the nose or tail.
- Reading `--time`, refusing bad input, and the report's words, tables and chart.
