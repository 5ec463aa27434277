Swift 300 on Long roll, 9 km, starting at 180 km/h
Tested 9 plans, and 9 stop at the platform.

Least energy for each journey time
 Time    kWh  Saved  Cruise km/h  Coast from km
3m36s   32.6    0.0        200.0          never
3m37s   23.4    9.2        200.0            4.5
4m00s  -29.4   62.0        200.0              0  <- best

Best plan for a timetable of 5m00s
Cruise at 200.0 km/h and coast from km 0: 4m00s, -29.4 kWh.

  km/h
   200 │________________________________________________________________________
   180 │
   160 │▇▇▇▇▇▆▆▆▆▆▅▅▅▅▅▄▄▄▄▄▄▃▃▃▃▃▂▂▂▂▂▁▁▁▁▁▁
   140 │██████████████████████████████████████████▇▇▇▇▇▇▆▆▆▆▆▅▅▅▅▅▅▂
   120 │█████████████████████████████████████████████████████████████▅▃
   100 │████████████████████████████████████████████████████████████████▅▂
    80 │██████████████████████████████████████████████████████████████████▆▂
    60 │████████████████████████████████████████████████████████████████████▆▁
    40 │██████████████████████████████████████████████████████████████████████▄
    20 │███████████████████████████████████████████████████████████████████████▃
     0 │████████████████████████████████████████████████████████████████████████
       └┴───────────┴───────────┴───────────┴───────────┴───────────┴───────────
    km  0           1.5         3           4.5         6           7.5
 drive  ..........................................................BBBBBBBBBBBBBB
        █ speed   _ limit   P pulling   = cruising   . coasting   B braking

With one motor out
The same plan takes 4m00s, a delay of 0m00s.
The timetable can still be kept.
Cruise at 200.0 km/h and coast from km 0: 4m00s, -29.4 kWh.
