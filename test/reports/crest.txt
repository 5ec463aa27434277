Swift 300 on Crest, 20 km
Tested 40 plans, and 27 stop at the platform.

Least energy for each journey time
  Time    kWh  Saved
10m19s  611.9    0.0
10m30s  533.0   78.9
10m41s  466.4  145.5
11m00s  433.2  178.7
11m09s  400.8  211.1
11m27s  375.3  236.6
11m33s  362.0  249.9
12m15s  339.7  272.2
12m29s  325.2  286.7
15m00s  283.3  328.5  <- best

Best plan for a timetable of 15m00s
To   Arrive  Depart    kWh  Cruise km/h  Coast from km
Top   5m46s   6m46s  159.7        124.9           6.67
End  15m00s       -  117.0         85.7          never
In all: 15m00s, 283.3 kWh.

  km/h
   120 │   ▂▃▃▃▃▃▃▃▃▃▃▃▃▃▃▃▃▃▃▃▃▃▂▂▁
   110 │   ██████████████████████████▇▇▆▅
   100 │  ▄██████████████████████████████▂
    90 │  ████████████████████████████████
    80 │ ▁████████████████████████████████    ▄▄▄▄▄▄▄▄▄▄▄▄▄▄▄▄▄▄▄▄▄▄▄▄▄▄▄▄▄▄▄▄
    70 │ █████████████████████████████████▇  ▂████████████████████████████████▄
    60 │ ██████████████████████████████████  ██████████████████████████████████
    50 │ ██████████████████████████████████  ██████████████████████████████████
    40 │▆██████████████████████████████████▅ ██████████████████████████████████▂
    30 │████████████████████████████████████ ███████████████████████████████████
    20 │████████████████████████████████████ ███████████████████████████████████
    10 │████████████████████████████████████ ███████████████████████████████████
     0 │████████████████████████████████████ ███████████████████████████████████
       └┴───────────┴───────────┴───────────┴───────────┴───────────┴───────────
    km  0           3.333       6.666       10          13.333      16.666
 drive  PPPP====================...........BPP================================BB
 stops                                      ^
        █ speed   _ limit   P pulling   = cruising   . coasting   B braking

With one motor out
The same plan stalls at km 10.
Even at full power, the train stalls at km 10.
