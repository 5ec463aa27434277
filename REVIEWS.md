# Reviews

## 2027-01-08, at ea2740a, after "Start at speed"
I found two bugs, both in setting off from rest, and none in `start_kmh`. The train is
samples/train.json, unless a change to it is given.

### Bugs, worst first
1. **A train that's too weak to leave a stop at the top of a climb is said to keep the timetable.**

       {"name": "Crest", "length_m": 20000, "limits": [],
        "gradients": [{"from_m": 9000, "to_m": 10000, "per_mille": 60}],
        "stops": [{"name": "Top", "at_m": 10000, "dwell_s": 60}]}

   - Run it with `--time 15m`.
   - Right: with a motor out, "Even at full power, the train stalls at km 10." The ticket and NOTES.md
     say that a train has to be able to start again. All of it stands on the climb, which holds it back
     with 264.8 kN, plus 3.4 kN of drag, and seven motors pull 262.5 kN.
   - Seen: "The same plan takes 17m14s, a delay of 2m14s. The timetable can still be kept."
   - At 68 per mille even eight motors can't start it (300 kN against 303.5), so the line should be
     refused with exit code 1. It gets a timetable, and exit code 0.
   - It happens on gentler climbs too. With `"motors": 2`, a train of `"length_m": 100`, 34 per mille
     and `--time 20m`, one motor has 150 kN against 153.4, and "The timetable can still be kept."

2. **The best plan can be one in which the train never moves.**

       {"name": "Down", "length_m": 60000, "limits": [],
        "gradients": [{"from_m": 0, "to_m": 30000, "per_mille": -35}]}

   - Run it with `--time 30m`.
   - Right: a plan that pulls before it coasts. The train starts at rest, and all of it is behind km 0,
     where the line is level. With the power off it stays there, so that plan doesn't reach the platform.
   - Seen: "Cruise at 320.0 km/h and coast from km 0: 19m58s, -120.8 kWh.", and exit code 0.
   - With `"motors": 1`, the train is also said to keep the timetable with its only motor out.

### For the owner to decide
These are gaps that README.md or NOTES.md names, or that your own cases fix as they are.
1. **Should the default timetable widen the grid, as a given one does?** On this line, with no options,
   the timetable is 19m48s and the best plan uses 115.9 kWh, while the advice with a motor out uses
   52.1 kWh. With `--time 19m48s`, the best plan uses 51.4 kWh.

       {"name": "Slow", "length_m": 30000, "start_kmh": 300, "limits": [
        {"from_m": 8000, "to_m": 10000, "kmh": 120}, {"from_m": 12000, "to_m": 15000, "kmh": 60},
        {"from_m": 19000, "to_m": 26000, "kmh": 60}]}

   NOTES.md says that the cruising speeds go down to the timetable's average. With all motors, that's
   only so with `--time`. Your Valley case needs today's grid, so I don't count it as a bug, but either
   the grid or that line of NOTES.md should change.
2. **Should a report warn when its plan crawls?** Below 15 km/h, a late run can be shown as on time,
   against rules 5 and 9. Crest at 67 per mille, with no options, is 29 s later than printed when it's
   driven in steps of 25 cm. Plans that coast down to 3 km/h were up to 16 s earlier than printed.
3. **Should a stop's last digit decide whether the train stalls?** Give Crest 58 per mille from km 9 to
   km 11. With a motor out, the train leaves a stop at 10,000 m, but "stalls" at one at 10,009 m.
4. **Should a start that's exactly on the braking curve be refused?** With 400 t, 200 kN of brakes, and
   no drag or rotating mass, a train stops from 144 km/h in just 1,600 m. That line is refused, with "at
   most 143 km/h". Four of five such textbook cases were refused.
5. **Should the chart show the starting speed?** On 500 km entered at 300 km/h, with a limit of 160 from
   km 6, its scale ends at 160.
6. **Is the finest grid quick enough after a fast start?** A level 60 km with no limits and `--time 1h`
   takes 0.04 s from rest, and 4 s from 300 km/h. With no drag, 500 km from 320 km/h takes 44 s.

### What I tried, with no other fault
- The 16 given cases, which all match.
- 12,000 ordinary trains and lines, half with stops, and most starting at speed, many at or just over the
  highest start. Every report matched slow/every_plan.stet. I drove each best plan and motor-out advice
  in my own model, with steps of 25 cm. Apart from crawls and the bugs above, each leg's time agreed to
  about a second. The two agreed on which starts are too fast, to 0.03 km/h.
- 30,000 inputs from the whole of each field's range, with starts up to the one that the refusal names.
  None panicked, each named start passed that check, and every report matched driving every plan.
- Eighteen odd values of `start_kmh`, twelve of `--time`, limits of one metre at km 0, a line of 100 m,
  and a train that rolls in with its only motor out.
- Files that are empty, cut short, doubled, linked or piped, a report fed back in, a full disk, and
  names with control characters.
- 10,000 km on the finest grid: 0.8 s, or 35 s with 50 stops, about the same from rest or at speed.
