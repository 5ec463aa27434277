Swift 300 on Flat, 10 km
Tested 8 plans, and 4 stop at the platform.

Least energy for each journey time
  Time    kWh  Saved
 6m58s  177.5    0.0
 8m59s  148.0   29.5  <- best
11m00s  118.4   59.1

Best plan for a timetable of 9m20s
To      Arrive  Depart   kWh  Cruise km/h  Coast from km
Midway   3m29s   3m29s  88.8        120.0          never
End      8m59s       -  59.2         60.0          never
In all: 8m59s, 148.0 kWh.

  km/h
   120 │________________________________________________________________________
   110 │      ▇█████████████████████▇
   100 │     █████████████████████████▁
    90 │    ▇██████████████████████████▁
    80 │   ▆████████████████████████████▁
    70 │  ▄██████████████████████████████
    60 │  ███████████████████████████████▆
    50 │ ▆████████████████████████████████▂  ▆████████████████████████████████▂
    40 │ ██████████████████████████████████  ██████████████████████████████████
    30 │▂██████████████████████████████████  ██████████████████████████████████
    20 │████████████████████████████████████ ███████████████████████████████████
    10 │████████████████████████████████████ ███████████████████████████████████
     0 │████████████████████████████████████ ███████████████████████████████████
       └┴───────────┴───────────┴───────────┴───────────┴───────────┴───────────
    km  0           1.666       3.333       5           6.666       8.333
 drive  PPPPPPP=====================BBBBBBBBPP================================BB
 stops                                      ^
        █ speed   _ limit   P pulling   = cruising   . coasting   B braking

With one motor out
The same plan takes 9m05s, a delay of 0m06s.
The timetable can still be kept.
To      Arrive  Depart   kWh  Cruise km/h  Coast from km
Midway   3m33s   3m33s  89.0        120.0          never
End      9m05s       -  59.4         60.0          never
In all: 9m05s, 148.4 kWh.
