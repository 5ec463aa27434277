Swift 300 on Valley, 17.27 km
Tested 108 plans, and 88 stop at the platform.

Least energy for each journey time
  Time    kWh  Saved
13m07s  533.0    0.0
13m30s  407.8  125.2
13m37s  384.2  148.7  <- best
14m00s  348.0  184.9
14m30s  315.5  217.5
15m00s  293.2  239.7
15m30s  278.9  254.1
16m00s  268.5  264.5

Best plan for a timetable of 13m39s
To          Arrive  Depart    kWh  Cruise km/h  Coast from km
Ford         3m18s   4m18s   86.1        128.2            1.6
Upper Mill   8m20s   9m50s  153.7        157.2           6.89
End         13m37s       -  127.8        155.4          13.51
In all: 13m37s, 384.2 kWh.

  km/h
   200 │_______________   ______________________________________________________
   180 │
   160 │
   140 │                       ▃▆▆▆▆▆▆▅▅▅▄▄▄▃▃▂             ▃▆▆▆▆▅▅▅▄▄▄▃▃▂
   120 │    ▃▃▃▃▂▂▂          ▃▇█████████████████▇▅        ▃▇██████████████▅
   100 │   ▆███████▆        ▅█████████████████████▇      ▆██████████████████▂
    80 │  ▇██████████▁     ▆███████████████████████▇    ▇████████████████████▄
    60 │ ▆████████████    ▅█████████████████████████▆  ▆██████████████████████▃
    40 │▁██████████████   ███████████████████████████ ▂████████████████████████
    20 │███████████████▃─▄███████████████████████████ ██████████████████████████
     0 │████████████████ ████████████████████████████ ██████████████████████████
       └┴───────────┴───────────┴───────────┴───────────┴───────────┴───────────
    km  0           2.878       5.756       8.635       11.513      14.391
 drive  PPPPP==...BBBBBBBPPPPPPPP====............BBBBBPPPPPPPP==.........BBBBBBB
 stops                  ^                            ^
tunnel                           #######
        █ speed   _ limit   P pulling   = cruising   . coasting   B braking

With one motor out
The same plan takes 13m53s, a delay of 0m16s.
The timetable can still be kept.
To          Arrive  Depart    kWh  Cruise km/h  Coast from km
Ford         3m19s   4m19s   96.6        139.7            1.6
Upper Mill   8m18s   9m48s  171.8        200.0           6.89
End         13m38s       -  140.6        190.5          13.51
In all: 13m38s, 425.6 kWh.
