Swift 300 on Junction to Highfield, 24.02 km, starting at 200 km/h
Tested 36 plans, and 36 stop at the platform.

Least energy for each journey time
 Time    kWh  Saved  Cruise km/h  Coast from km
6m54s  422.7    0.0        300.0          never
6m55s  399.0   23.6        300.0          14.42
7m06s  307.6  115.0        300.0           9.61
7m12s  278.9  143.7        270.0           9.61  <- best
7m27s  242.5  180.1        240.0          14.42
7m38s  203.3  219.4        240.0           9.61
7m44s  185.4  237.2        300.0           4.81
8m04s  149.5  273.2        240.0           4.81
8m19s  130.2  292.5        210.0           9.61

Best plan for a timetable of 7m15s
Cruise at 270.0 km/h and coast from km 9.61: 7m12s, 278.9 kWh.

  km/h
   300 │___________________________________________________________
   280 │
   260 │                ▁▂▂▃▄▄▄▄▄▄▄▄▄▃▂▂▁
   240 │          ▂▃▄▅▆▇███████████████████▇▆▆▅▄▄▃▃▂▁▁
   220 │    ▁▂▄▅▇██████████████████████████████████████▇▇▆▆▅▄▄▃
   200 │▁▃▅▇███████████████████████████████████████████████████▇▂
   180 │█████████████████████████████████████████████████████████▅
   160 │███████████████████████████████████████████████████████████_____________
   140 │███████████████████████████████████████████████████████████▇▇▇▆▆▅▅▄▁
   120 │████████████████████████████████████████████████████████████████████▂
   100 │█████████████████████████████████████████████████████████████████████▂
    80 │██████████████████████████████████████████████████████████████████████
    60 │███████████████████████████████████████████████████████████████████████
    40 │███████████████████████████████████████████████████████████████████████▃
    20 │████████████████████████████████████████████████████████████████████████
     0 │████████████████████████████████████████████████████████████████████████
       └┴───────────┴───────────┴───────────┴───────────┴───────────┴───────────
    km  0           4.003       8.006       12.01       16.013      20.016
 drive  PPPPPPPPPPPPPPPPPPPPP========.........................BBBBBB.......BBBBB
tunnel                   ##########
        █ speed   _ limit   P pulling   = cruising   . coasting   B braking

With one motor out
The same plan takes 7m15s, a delay of 0m03s.
The timetable can still be kept.
Cruise at 270.0 km/h and coast from km 9.61: 7m15s, 274.1 kWh.
