Swift 300 on Harbour to Highfield, 180 km
Tested 16,384 plans, and 15,033 stop at the platform.

Least energy for each journey time
  Time     kWh   Saved  Cruise km/h  Coast from km
43m36s  3895.5     0.0        300.0         176.82
44m00s  3743.2   152.3        296.5         160.93
45m00s  3509.4   386.1        282.3         157.75
45m47s  3364.7   530.8        272.9         157.75  <- best
46m00s  3327.5   568.0        270.5         157.75
47m00s  3174.3   721.2        261.1         156.16
48m00s  3043.2   852.3        251.6         156.95
48m59s  2933.6   961.9        243.4         158.54
50m00s  2829.5  1066.0        237.5         155.37
51m00s  2735.0  1160.5        230.4         156.16
51m59s  2650.5  1245.0        223.3         158.54
52m59s  2571.3  1324.1        217.4         158.54
53m58s  2499.2  1396.3        211.5         160.13

Best plan for a timetable of 45m47s
Cruise at 272.9 km/h and coast from km 157.75: 45m47s, 3364.7 kWh.

  km/h
   300 │   ____________________   ____________      _________________________
   280 │                                              ▁▃▆▇▇▂
   260 │      ▅▅▅▅▅▅▅▅▅▅▅▅▅▅▅▅      ▅▂     ▅▅▅      ▅▆██████▅▅▅▅▅▅▅▅▅▅▅▃
   240 │     ▆████████████████▇    ▇██▆▃  ▆███▄▄▄▄▄▄█████████████████████▄
   220 │    ▄██████████████████   ▆██████▆█████████████████████████████████▄
   200 │    ███████████████████___██████████████████████████████████████████▇
   180 │   ▆█████████████████████████████████████████████████████████████████
   160 │ __██████████████████████████████████████████████████████████████████__
   140 │ ████████████████████████████████████████████████████████████████████▇▄
   120 │ ██████████████████████████████████████████████████████████████████████
   100 │ ██████████████████████████████████████████████████████████████████████
    80 │_██████████████████████████████████████████████████████████████████████_
    60 │███████████████████████████████████████████████████████████████████████▇
    40 │████████████████████████████████████████████████████████████████████████
    20 │████████████████████████████████████████████████████████████████████████
     0 │████████████████████████████████████████████████████████████████████████
       └┴───────────┴───────────┴───────────┴───────────┴───────────┴───────────
    km  0           30          60          90          120         150
 drive  PPPPPPP=======....====BB=PPPPPPPPPPP==B====PP....BB..==========......B.B
tunnel            ###                         ######
        █ speed   _ limit   P pulling   = cruising   . coasting   B braking

With one motor out
The same plan takes 46m10s, a delay of 0m23s.
The timetable can still be kept.
Cruise at 276.4 km/h and coast from km 160.93: 45m47s, 3412.8 kWh.
