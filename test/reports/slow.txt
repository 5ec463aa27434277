Swift 300 on Slow, 30 km, starting at 300 km/h
Tested 80 plans, and 72 stop at the platform.

Least energy for each journey time
  Time    kWh  Saved  Cruise km/h  Coast from km
18m51s  245.7    0.0        310.2          28.36
18m54s  167.9   77.8        153.6          28.36
19m26s   77.6  168.1        122.3          26.72  <- best
20m19s   35.4  210.3         90.9          26.72
22m06s   27.9  217.8         90.9          25.07

Best plan for a timetable of 19m48s
Cruise at 122.3 km/h and coast from km 26.72: 19m26s, 77.6 kWh.

  km/h
   320 │___________________      ___         ________                  _________
   300 │
   280 │▇▆▅▄▄▃▂▁
   260 │█████████▅
   240 │███████████▃
   220 │████████████▆
   200 │██████████████▂
   180 │███████████████▄
   160 │████████████████▅
   140 │█████████████████▆
   120 │██████████████████▆______
   100 │███████████████████████████▁          ██████                    ▃▂▂▁▁
    80 │████████████████████████████         ███████▇                  ▃██████▄
    60 │████████████████████████████_________████████__________________████████
    40 │███████████████████████████████████████████████████████████████████████▅
    20 │████████████████████████████████████████████████████████████████████████
     0 │████████████████████████████████████████████████████████████████████████
       └┴───────────┴───────────┴───────────┴───────────┴───────────┴───────────
    km  0           5           10          15          20          25
 drive  ........BBBBBBBBBBBB====P=BBB=======PPP====BBB================PPP.....BB
        █ speed   _ limit   P pulling   = cruising   . coasting   B braking

With one motor out
The same plan takes 19m32s, a delay of 0m06s.
The timetable can still be kept.
Cruise at 121.9 km/h and coast from km 26.72: 19m32s, 73.8 kWh.
