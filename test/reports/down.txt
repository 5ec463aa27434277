Swift 300 on Down, 60.06 km
Tested 6 plans, and 4 stop at the platform.

Least energy for each journey time
  Time     kWh  Saved  Cruise km/h  Coast from km
13m40s   415.4    0.0        320.0          never
15m02s    76.5  338.9        320.0          30.03
15m39s  -105.5  521.0        120.1          30.03  <- best

Best plan for a timetable of 30m00s
Cruise at 120.1 km/h and coast from km 30.03: 15m39s, -105.5 kWh.

  km/h
   320 │________________________________________________________________________
   300 │               ▁▄▆██████████████████▇▅▃▁
   280 │             ▃▆█████████████████████████▇▆▄▂
   260 │          ▁▄█████████████████████████████████▇▅▃▂
   240 │        ▁▅████████████████████████████████████████▆▅▃▂
   220 │       ▄███████████████████████████████████████████████▆▅▃▂
   200 │     ▂▇█████████████████████████████████████████████████████▇▆▄▃▁
   180 │    ▅█████████████████████████████████████████████████████████████▇▅▄
   160 │   ▆█████████████████████████████████████████████████████████████████▄
   140 │  ▇███████████████████████████████████████████████████████████████████
   120 │ ▇████████████████████████████████████████████████████████████████████▄
   100 │ ██████████████████████████████████████████████████████████████████████
    80 │▆██████████████████████████████████████████████████████████████████████
    60 │███████████████████████████████████████████████████████████████████████▆
    40 │████████████████████████████████████████████████████████████████████████
    20 │████████████████████████████████████████████████████████████████████████
     0 │████████████████████████████████████████████████████████████████████████
       └┴───────────┴───────────┴───────────┴───────────┴───────────┴───────────
    km  0           10.01       20.02       30.03       40.04       50.05
 drive  P................BBBBBBBBBBBBBBBBBBBB...............................BBBB
        █ speed   _ limit   P pulling   = cruising   . coasting   B braking

With one motor out
The same plan takes 15m43s, a delay of 0m04s.
The timetable can still be kept.
Cruise at 120.1 km/h and coast from km 30.03: 15m43s, -107.1 kWh.
