Swift 300 on Branch, 14.3 km, starting at 140 km/h
Tested 32 plans, and 28 stop at the platform.

Least energy for each journey time
 Time    kWh  Saved
7m59s  272.2    0.0
8m09s  220.9   51.3
8m20s  185.3   86.9  <- best
8m23s  177.6   94.6
8m40s  160.3  111.9
8m47s  143.2  129.0
8m54s  140.1  132.1
9m07s  121.4  150.8
9m18s  105.7  166.5

Best plan for a timetable of 8m20s
To    Arrive  Depart    kWh  Cruise km/h  Coast from km
Ford   3m23s   4m23s   28.8        166.7           2.39
End    8m20s       -  149.9        200.0           9.54
In all: 8m20s, 185.3 kWh.

  km/h
   200 │________________________________________________________________________
   180 │
   160 │   ▁▂▂▂▂▂▂▂▂▂▂▁▁▁▁                            ▂▄▅▄▄▄▃▃▃▃▂▂▂▁▁▁
   140 │▁▄▇██████████████████▇▇▇▆▆▆▅▁              ▂▅▇█████████████████▅▁
   120 │█████████████████████████████▅           ▃▇██████████████████████▅
   100 │███████████████████████████████▄       ▂▇██████████████████████████▄
    80 │████████████████████████████████▇     ▃█████████████████████████████▇
    60 │██████████████████████████████████▁  ▃████████████████████████████████▁
    40 │███████████████████████████████████  ██████████████████████████████████
    20 │███████████████████████████████████▆ ██████████████████████████████████▆
     0 │████████████████████████████████████ ███████████████████████████████████
       └┴───────────┴───────────┴───────────┴───────────┴───────────┴───────────
    km  0           2.383       4.766       7.15        9.533       11.916
 drive  PPPPP=======...............BBBBBBBBBPPPPPPPPPPPPP.............BBBBBBBBBB
 stops                                      ^
        █ speed   _ limit   P pulling   = cruising   . coasting   B braking

With one motor out
The same plan takes 8m29s, a delay of 0m09s.
The timetable can still be kept.
To    Arrive  Depart    kWh  Cruise km/h  Coast from km
Ford   3m12s   4m12s   64.5        200.0           2.39
End    8m18s       -  139.9        200.0           9.54
In all: 8m18s, 211.0 kWh.
