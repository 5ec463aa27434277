Swift 300 on Bank, 7 km, starting at 150 km/h
Tested 9 plans, and 6 stop at the platform.

Least energy for each journey time
 Time    kWh  Saved  Cruise km/h  Coast from km
3m31s  240.0    0.0        194.4          never
3m32s  214.8   25.2        194.4            3.5  <- best
3m45s  179.8   60.2        145.8            3.5

Best plan for a timetable of 3m42s
Cruise at 194.4 km/h and coast from km 3.5: 3m32s, 214.8 kWh.

  km/h
   320 │________________________________________________________________________
   300 │
   280 │
   260 │
   240 │
   220 │
   200 │
   180 │
   160 │                              ▁▂▃▄▅▆▆▆▆▆▆▆▅▅▅▅▅▅▅▄▄▂▁
   140 │▄▄▃▁                    ▁▃▄▅▆████████████████████████▇▅▃▁
   120 │█████▆▅▄▂▁          ▂▄▆▇█████████████████████████████████▇▅▃▁
   100 │██████████▇▆▅▄▃▁▁▃▆██████████████████████████████████████████▇▄▂
    80 │████████████████████████████████████████████████████████████████▇▄▂
    60 │███████████████████████████████████████████████████████████████████▆▃
    40 │█████████████████████████████████████████████████████████████████████▆▁
    20 │███████████████████████████████████████████████████████████████████████▂
     0 │████████████████████████████████████████████████████████████████████████
       └┴───────────┴───────────┴───────────┴───────────┴───────────┴───────────
    km  0           1.166       2.333       3.5         4.666       5.833
 drive  PPPPPPPPPPPPPPPPPPPPPPPPPPPPPPPPPPPP..............BBBBBBBBBBBBBBBBBBBBBB
        █ speed   _ limit   P pulling   = cruising   . coasting   B braking

With one motor out
The same plan takes 3m40s, a delay of 0m08s.
The timetable can still be kept.
Cruise at 187.5 km/h and coast from km 3.5: 3m40s, 202.4 kWh.
