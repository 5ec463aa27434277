# Reviews

Since the two reviews below, their three bugs have been fixed, the default timetable widens the grid, and a
refusal names where its descent begins. The owner settled their other questions as things stand.

## 2027-01-08, at ea2740a, after "Start at speed"
I found two bugs, both in setting off from rest, and none in `start_kmh`. The train is
samples/train.json, unless a change to it is given.

### Bugs, worst first
1. **A train that's too weak to leave a stop at the top of a climb is said to keep the timetable.**

       {"name": "Crest", "length_m": 20000, "limits": [],
        "gradients": [{"from_m": 9000, "to_m": 10000, "per_mille": 60}],
        "stops": [{"name": "Top", "at_m": 10000, "dwell_s": 60}]}

   - Run it with `--time 15m`.
   - Right: with a motor out, "Even at full power, the train stalls at km 10." The ticket and NOTES.md
     say that a train has to be able to start again. All of it stands on the climb, which holds it back
     with 264.8 kN, plus 3.4 kN of drag, and seven motors pull 262.5 kN.
   - Seen: "The same plan takes 17m14s, a delay of 2m14s. The timetable can still be kept."
   - At 68 per mille even eight motors can't start it (300 kN against 303.5), so the line should be
     refused with exit code 1. It gets a timetable, and exit code 0.
   - It happens on gentler climbs too. With `"motors": 2`, a train of `"length_m": 100`, 34 per mille
     and `--time 20m`, one motor has 150 kN against 153.4, and "The timetable can still be kept."

2. **The best plan can be one in which the train never moves.**

       {"name": "Down", "length_m": 60000, "limits": [],
        "gradients": [{"from_m": 0, "to_m": 30000, "per_mille": -35}]}

   - Run it with `--time 30m`.
   - Right: a plan that pulls before it coasts. The train starts at rest, and all of it is behind km 0,
     where the line is level. With the power off it stays there, so that plan doesn't reach the platform.
   - Seen: "Cruise at 320.0 km/h and coast from km 0: 19m58s, -120.8 kWh.", and exit code 0.
   - With `"motors": 1`, the train is also said to keep the timetable with its only motor out.

### For the owner to decide
These are gaps that README.md or NOTES.md names, or that your own cases fix as they are.
1. **Should the default timetable widen the grid, as a given one does?** On this line, with no options,
   the timetable is 19m48s and the best plan uses 115.9 kWh, while the advice with a motor out uses
   52.1 kWh. With `--time 19m48s`, the best plan uses 51.4 kWh.

       {"name": "Slow", "length_m": 30000, "start_kmh": 300, "limits": [
        {"from_m": 8000, "to_m": 10000, "kmh": 120}, {"from_m": 12000, "to_m": 15000, "kmh": 60},
        {"from_m": 19000, "to_m": 26000, "kmh": 60}]}

   NOTES.md says that the cruising speeds go down to the timetable's average. With all motors, that's
   only so with `--time`. Your Valley case needs today's grid, so I don't count it as a bug, but either
   the grid or that line of NOTES.md should change.
2. **Should a report warn when its plan crawls?** Below 15 km/h, a late run can be shown as on time,
   against rules 5 and 9. Crest at 67 per mille, with no options, is 29 s later than printed when it's
   driven in steps of 25 cm. Plans that coast down to 3 km/h were up to 16 s earlier than printed.
3. **Should a stop's last digit decide whether the train stalls?** Give Crest 58 per mille from km 9 to
   km 11. With a motor out, the train leaves a stop at 10,000 m, but "stalls" at one at 10,009 m.
4. **Should a start that's exactly on the braking curve be refused?** With 400 t, 200 kN of brakes, and
   no drag or rotating mass, a train stops from 144 km/h in just 1,600 m. That line is refused, with "at
   most 143 km/h". Four of five such textbook cases were refused.
5. **Should the chart show the starting speed?** On 500 km entered at 300 km/h, with a limit of 160 from
   km 6, its scale ends at 160.
6. **Is the finest grid quick enough after a fast start?** A level 60 km with no limits and `--time 1h`
   takes 0.04 s from rest, and 4 s from 300 km/h. With no drag, 500 km from 320 km/h takes 44 s.

### What I tried, with no other fault
- The 16 given cases, which all match.
- 12,000 ordinary trains and lines, half with stops, and most starting at speed, many at or just over the
  highest start. Every report matched slow/every_plan.stet. I drove each best plan and motor-out advice
  in my own model, with steps of 25 cm. Apart from crawls and the bugs above, each leg's time agreed to
  about a second. The two agreed on which starts are too fast, to 0.03 km/h.
- 30,000 inputs from the whole of each field's range, with starts up to the one that the refusal names.
  None panicked, each named start passed that check, and every report matched driving every plan.
- Eighteen odd values of `start_kmh`, twelve of `--time`, limits of one metre at km 0, a line of 100 m,
  and a train that rolls in with its only motor out.
- Files that are empty, cut short, doubled, linked or piped, a report fed back in, a full disk, and
  names with control characters.
- 10,000 km on the finest grid: 0.8 s, or 35 s with 50 stops, about the same from rest or at speed.

## 2027-01-08, at 4bc3290, a second look
The code is unchanged, so the review above still stands. I found one more bug, in coming to rest. The
train is samples/train.json, unless a change to it is given.

### The bug
**A train is said to stop at a platform where its brakes can't stop it.**

    {"name": "Brow", "length_m": 20000, "limits": [],
     "gradients": [{"from_m": 9810, "to_m": 11000, "per_mille": -59}],
     "stops": [{"name": "Edge", "at_m": 10000, "dwell_s": 60}]}

- Run it with no options.
- Right: "the brakes can't hold the train on the descent", and exit code 1, as when the descent begins
  at 9,800 m. At the stop, 190 m of the train is on it, and is pushed on with 247.3 kN. The brakes and
  drag give 243.4 kN, so the train can't come to rest there or stay for its dwell. That breaks rules 2
  and 9 of NOTES.md.
- Seen: a timetable that arrives at Edge at 6m34s and leaves at 7m34s, and exit code 0.
- It also happens if the line and the descent end at 10,000 m, with no stops. So it does at 35 per mille
  from 9,910 m, for a train with `"length_m": 100` and `"brake_force_kn": 130`.
- It's rare. I built these cases by hand, and none of my random lines met it.

### For the owner to decide
1. **Should the default grid be trusted to rank two motors?** README.md says to run both with the same
   `--time`. On samples/line.json with `--time 48m`, 8,800 kW uses 3043.2 kWh and 9,000 kW uses 3044.7.
   The finest grid ranks them the other way: 3042.9 and 3041.0. Nothing says how small a difference
   means nothing.
2. **May a run be a second or two late with no crawl?** README.md only warns of that below 15 km/h. Give
   the train 400 kN and 4,000 kW, on a level 12 km with no limits, and `--time 10m`. The best plan coasts
   from km 0.76 and is shown as 10m00s. In steps of 0.2 ms it takes 10m01.6s, against rule 5, and it's
   still doing 60 km/h when it brakes. The worst such row that I saw was 2.5 s late.
3. **Should the chart show the speed between short limits?** On 500 km with 100 m at 160 km/h every
   10 km from km 5, the best plan cruises at 216.9 km/h and averages 199. But 50 of the 72 columns show
   160 or less, and none shows cruising.
4. **Should a refusal name where the descent begins?** On 40 km limited to 100 km/h, with -70 per mille
   from km 10 to km 30, it blames "the descent from km 27.02", which isn't in the file.
5. **Should likely slips of unit be refused, under rule 6?** With the three drag terms in kN, the sample's
   best plan uses 956.0 kWh, and not 3364.7. A `regeneration_percent` of 0.5, meant as a half, passes too.
6. **Is the slow case that README.md names acceptable?** Take a level line with no limits, 50 evenly spaced
   stops, no auxiliary power and the finest grid. 1,500 km with `--time 24h` takes 26 s. I stopped
   10,000 km with `--time 168h` after 200 s.

### What I tried, with no other fault
- 20,000 ordinary trains and lines against my own model, with steps of 25 cm, for the parts of the report
  that the last review didn't drive: each row of the trade with no stops, each column's speed and limit
  in the chart, the same plan's time or stall with a motor out, the time by which it misses the timetable,
  and each refusal's cause and place. Apart from the gaps in both reviews, they differed only in rows up
  to 3.3 s quicker than printed, and in starts and stops with under 1 kN to spare, which were refused.
- 2,841 more, with one thing changed at a time. Shuffled lists, doubled limits, and gradients and tunnels
  cut in two gave the same report. Two trains' mass and forces gave twice the energy. `--all` had every
  row of the short table, and the same best plan. More power or brakes never slowed the quickest run.
- About 90 odd files, with repeated keys, nulls, wrong types, huge numbers, deep nesting, other encodings
  and stops at the edge of each rule. Twenty odd command lines. Stop names that are wide, empty or
  right-to-left.
- The three sample lines under valgrind, which has no AVX-512. The reports are the same.
- 500 km with a gradient for each metre: 0.2 s, or 4 s when they're shuffled and there are 50 stops.
  Sixty runs with up to five stops, most on the finest grid or with slow timetables, each took under 3 s.
