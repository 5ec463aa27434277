Ideal on Flat, 10.02 km
Tested 8 plans, and 4 stop at the platform.

Least energy for each journey time
  Time    kWh  Saved
 7m22s  221.8    0.0  <- best
 8m47s  163.7   58.1
10m12s  105.5  116.3

Best plan for a timetable of 7m43s
To      Arrive  Depart    kWh  Cruise km/h  Coast from km
Midway   3m26s   3m56s  109.4        144.0          never
End      7m22s       -  109.4        144.0          never
In all: 7m22s, 221.8 kWh.

  km/h
   140 │───────────▃▃▃▃▃▃▃▃▃▃▃▃▃▃──────────────────────▃▃▃▃▃▃▃▃▃▃▃▃▃▃───────────
   130 │          ▆██████████████▆                    ▆██████████████▆
   120 │        ▂██████████████████▂                ▂██████████████████▂
   110 │       ▄████████████████████▄              ▄████████████████████▄
   100 │      ▆██████████████████████▆            ▆██████████████████████▆
    90 │     ▇████████████████████████▇          ▇████████████████████████▇
    80 │    ████████████████████████████        ████████████████████████████
    70 │   ▇████████████████████████████▇      ▇████████████████████████████▇
    60 │  ▅██████████████████████████████▅    ▅██████████████████████████████▅
    50 │ ▁████████████████████████████████▁  ▁████████████████████████████████▁
    40 │ ██████████████████████████████████  ██████████████████████████████████
    30 │ ██████████████████████████████████  ██████████████████████████████████
    20 │████████████████████████████████████ ███████████████████████████████████
    10 │████████████████████████████████████ ███████████████████████████████████
     0 │████████████████████████████████████ ███████████████████████████████████
       └┴───────────┴───────────┴───────────┴───────────┴───────────┴───────────
    km  0           1.67        3.34        5.01        6.68        8.35
 drive  PPPPPPPPPPPP............BBBBBBBBBBBBPPPPPPPPPPPP............BBBBBBBBBBBB
 stops                                      ^
        █ speed   _ limit   P pulling   = cruising   . coasting   B braking

With one motor out
The same plan takes 7m48s, a delay of 0m26s.
Even the quickest plan misses the timetable by 0m05s.
