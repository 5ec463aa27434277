Swift 300 on Valley, 17.27 km
Tested 108 plans, and 89 stop at the platform.

Least energy for each journey time
  Time    kWh  Saved
13m07s  533.0    0.0
13m30s  404.4  128.6
13m39s  385.1  147.9  <- best
13m59s  349.4  183.6
14m30s  315.9  217.1
15m00s  294.9  238.1
15m24s  280.8  252.2
16m00s  268.0  265.0

Best plan for a timetable of 13m39s
To          Arrive  Depart    kWh  Cruise km/h  Coast from km
Ford         3m24s   4m24s   76.5        112.2          never
Upper Mill   8m24s   9m54s  156.9        160.0           6.89
End         13m39s       -  135.0        157.6          14.77
In all: 13m39s, 385.1 kWh.

  km/h
   200 │_______________   ______________________________________________________
   180 │
   160 │
   140 │                       ▃▆████▇▇▆▆▅▅▅▄▄▃▁            ▃▆▇▇▇▇▇▇▇▇▆▆▆▂
   120 │                     ▃▇██████████████████▆        ▃▇██████████████▅
   100 │   ▄▄▄▄▄▄▄▄▄        ▅█████████████████████▇      ▆██████████████████▂
    80 │  ▇██████████▁     ▆███████████████████████▇    ▇████████████████████▄
    60 │ ▆████████████    ▅█████████████████████████▆  ▆██████████████████████▃
    40 │▁██████████████   ███████████████████████████ ▂████████████████████████
    20 │███████████████▄─▄███████████████████████████ ██████████████████████████
     0 │████████████████ ████████████████████████████ ██████████████████████████
       └┴───────────┴───────────┴───────────┴───────────┴───────────┴───────────
    km  0           2.878       5.756       8.635       11.513      14.391
 drive  PPPP=======BBBBBBPPPPPPPPP===............BBBBBPPPPPPPP========..BBBBBBBB
 stops                  ^                            ^
tunnel                           #######
        █ speed   _ limit   P pulling   = cruising   . coasting   B braking

With one motor out
The same plan takes 13m55s, a delay of 0m16s.
The timetable can still be kept.
To          Arrive  Depart    kWh  Cruise km/h  Coast from km
Ford         3m19s   4m19s   96.6        139.7            1.6
Upper Mill   8m18s   9m48s  171.8        200.0           6.89
End         13m38s       -  140.6        190.5          13.51
In all: 13m38s, 425.6 kWh.
