Ideal on Flat, 10.01 km, starting at 72 km/h
Tested 4 plans, and 4 stop at the platform.

Least energy for each journey time
 Time   kWh  Saved  Cruise km/h  Coast from km
5m01s  91.7    0.0        144.0          never  <- best
8m41s  43.4   48.3        144.0              0

Best plan for a timetable of 5m17s
Cruise at 144.0 km/h and never coast: 5m01s, 91.7 kWh.

  km/h
   140 │────────▂▃▃▃▃▃▃▃▃▃▃▃▃▃▃▃▃▃▃▃▃▃▃▃▃▃▃▃▃▃▃▃▃▃▃▃▃▃▃▃▃▃▃▃▃▃▃▃▃▃▃▃▃───────────
   130 │       ▅█████████████████████████████████████████████████████▆
   120 │     ▂▇████████████████████████████████████████████████████████▂
   110 │    ▄███████████████████████████████████████████████████████████▄
   100 │   ▅█████████████████████████████████████████████████████████████▆
    90 │  ▆███████████████████████████████████████████████████████████████▇
    80 │ ▇██████████████████████████████████████████████████████████████████
    70 │▆███████████████████████████████████████████████████████████████████▇
    60 │█████████████████████████████████████████████████████████████████████▅
    50 │██████████████████████████████████████████████████████████████████████▁
    40 │███████████████████████████████████████████████████████████████████████
    30 │███████████████████████████████████████████████████████████████████████
    20 │████████████████████████████████████████████████████████████████████████
    10 │████████████████████████████████████████████████████████████████████████
     0 │████████████████████████████████████████████████████████████████████████
       └┴───────────┴───────────┴───────────┴───────────┴───────────┴───────────
    km  0           1.668       3.336       5.005       6.673       8.341
 drive  PPPPPPPPP...................................................BBBBBBBBBBBB
        █ speed   _ limit   P pulling   = cruising   . coasting   B braking

With one motor out
The same plan takes 5m04s, a delay of 0m03s.
The timetable can still be kept.
Cruise at 144.0 km/h and never coast: 5m04s, 92.0 kWh.
