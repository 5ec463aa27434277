Swift 300 on Dip, 6 km
Tested 9 plans, and 6 stop at the platform.

Least energy for each journey time
 Time    kWh  Saved  Cruise km/h  Coast from km
3m16s   68.3    0.0        213.2              3
3m27s    6.0   62.3        118.6              3
4m09s  -23.2   91.5         24.0              3  <- best

Best plan for a timetable of 15m00s
Cruise at 24.0 km/h and coast from km 3: 4m09s, -23.2 kWh.

  km/h
   150 │                                    ▂▃▃▂▂▂▂▁▁▁▁
   140 │                               ▁▃▅▆█████████████████▇▄▁
   130 │                           ▂▄▆█████████████████████████▆▂
   120 │                       ▂▄▆███████████████████████████████▇▃
   110 │                   ▁▄▆█████████████████████████████████████▇▃
   100 │                ▂▅▇██████████████████████████████████████████▇▂
    90 │             ▂▅████████████████████████████████████████████████▆▁
    80 │          ▁▅█████████████████████████████████████████████████████▄
    70 │        ▃▆████████████████████████████████████████████████████████▇▁
    60 │      ▃▇████████████████████████████████████████████████████████████▂
    50 │    ▁▇███████████████████████████████████████████████████████████████▂
    40 │   ▄██████████████████████████████████████████████████████████████████▁
    30 │  ▆████████████████████████████████████████████████████████████████████
    20 │▃▇█████████████████████████████████████████████████████████████████████▂
    10 │████████████████████████████████████████████████████████████████████████
     0 │████████████████████████████████████████████████████████████████████████
       └┴───────────┴───────────┴───────────┴───────────┴───────────┴───────────
    km  0           1           2           3           4           5
 drive  P...................................................BBBBBBBBBBBBBBBBBBBB
        █ speed   _ limit   P pulling   = cruising   . coasting   B braking

With one motor out
The same plan stalls at km 0.
Even at full power, the train stalls at km 0.
