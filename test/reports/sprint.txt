Swift 300 on Sprint, 12.01 km
Tested 9 plans, and 6 stop at the platform.

Least energy for each journey time
 Time    kWh  Saved  Cruise km/h  Coast from km
5m18s  250.1    0.0        200.0          never
5m20s  232.3   17.8        200.0           6.01  <- best
6m09s  162.8   87.3        150.0           6.01

Best plan for a timetable of 5m20s
Cruise at 200.0 km/h and coast from km 6.01: 5m20s, 232.3 kWh.

  km/h
   200 │________________________________________________________________________
   180 │                 ▂▃▄▆▇██████████████▇▇▇▇▆▆▆▅▅▅▅▄▄▄▄▃▃▃▂▂▂▁
   160 │            ▂▃▅▇██████████████████████████████████████████▆▄▁
   140 │        ▁▃▆██████████████████████████████████████████████████▆▃
   120 │      ▃▆███████████████████████████████████████████████████████▇▄
   100 │    ▃█████████████████████████████████████████████████████████████▄
    80 │   ▆████████████████████████████████████████████████████████████████▃
    60 │ ▁███████████████████████████████████████████████████████████████████▆
    40 │ █████████████████████████████████████████████████████████████████████▇
    20 │▆██████████████████████████████████████████████████████████████████████▅
     0 │████████████████████████████████████████████████████████████████████████
       └┴───────────┴───────────┴───────────┴───────────┴───────────┴───────────
    km  0           2.001       4.003       6.005       8.006       10.008
 drive  PPPPPPPPPPPPPPPPPPPPPP==============.....................BBBBBBBBBBBBBBB
        █ speed   _ limit   P pulling   = cruising   . coasting   B braking

With one motor out
The same plan takes 5m27s, a delay of 0m07s.
Even the quickest plan misses the timetable by 0m05s.
