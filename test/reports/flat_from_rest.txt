Swift 300 on Flat, 6 km
Tested 9 plans, and 6 stop at the platform.

Least energy for each journey time
 Time    kWh  Saved  Cruise km/h  Coast from km
3m30s  163.1    0.0        193.9              3
3m41s  115.2   47.9        145.4              3  <- best

Best plan for a timetable of 3m41s
Cruise at 145.4 km/h and coast from km 3: 3m41s, 115.2 kWh.

  km/h
   140 │                ▁▃▄▄▄▄▄▄▄▄▄▄▄▄▄▄▄▄▄▄▄▃▃▃▃▃▂▂▂▂▁▁▁▁
   130 │              ▃▆██████████████████████████████████████▇▆▂
   120 │           ▁▅████████████████████████████████████████████▇▃
   110 │         ▁▅████████████████████████████████████████████████▇▃
   100 │        ▅████████████████████████████████████████████████████▇▂
    90 │      ▂▇███████████████████████████████████████████████████████▆▁
    80 │     ▄███████████████████████████████████████████████████████████▄
    70 │    ▅█████████████████████████████████████████████████████████████▇▁
    60 │   ▆████████████████████████████████████████████████████████████████▂
    50 │  ▆██████████████████████████████████████████████████████████████████▂
    40 │ ▃████████████████████████████████████████████████████████████████████▁
    30 │ ██████████████████████████████████████████████████████████████████████
    20 │▄██████████████████████████████████████████████████████████████████████▂
    10 │████████████████████████████████████████████████████████████████████████
     0 │████████████████████████████████████████████████████████████████████████
       └┴───────────┴───────────┴───────────┴───────────┴───────────┴───────────
    km  0           1           2           3           4           5
 drive  PPPPPPPPPPPPPPPPPP==================..................BBBBBBBBBBBBBBBBBB
        █ speed   _ limit   P pulling   = cruising   . coasting   B braking

With one motor out
The same plan takes 3m46s, a delay of 0m05s.
The timetable can still be kept.
Cruise at 187.5 km/h and coast from km 3: 3m37s, 151.7 kWh.
