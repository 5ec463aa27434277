Swift 300 on Roll, 9.02 km
Tested 18 plans, and 15 stop at the platform.

Least energy for each journey time
  Time    kWh  Saved
 7m04s  205.4    0.0
 7m16s  149.0   56.4
 7m37s   96.2  109.2
 8m22s   68.3  137.1
12m05s   55.2  150.2  <- best

Best plan for a timetable of 14m00s
To     Arrive  Depart   kWh  Cruise km/h  Coast from km
Slope   6m25s   7m25s  48.4         41.6              2
End    12m05s       -   0.1        189.3              4
In all: 12m05s, 55.2 kWh.

  km/h
   110 │                                                       ▂▄▄▄▃▃▃▂▂▂
   100 │                                                   ▂▄▆███████████▄
    90 │                                               ▂▄▆████████████████▅
    80 │                                            ▂▅▇████████████████████▅
    70 │                                         ▂▅█████████████████████████▅
    60 │                                       ▄▇████████████████████████████▃
    50 │                                     ▅████████████████████████████████
    40 │ ▁▁▁▁▁▁▁▁▁▁▁▁▁▁▁▁            ▁     ▄███████████████████████████████████
    30 │ ██████████████████▇▇▇▆▆▆▅▅▄▅█▇   ▆████████████████████████████████████
    20 │███████████████████████████████  ██████████████████████████████████████▆
    10 │███████████████████████████████ ▆███████████████████████████████████████
     0 │███████████████████████████████ ████████████████████████████████████████
       └┴───────────┴───────────┴───────────┴───────────┴───────────┴───────────
    km  0           1.503       3.006       4.51        6.013       7.516
 drive  P===============..............BB................................BBBBBBBB
 stops                                 ^
        █ speed   _ limit   P pulling   = cruising   . coasting   B braking

With one motor out
The same plan takes 12m06s, a delay of 0m01s.
The timetable can still be kept.
To     Arrive  Depart   kWh  Cruise km/h  Coast from km
Slope   6m26s   7m26s  48.6         41.6              2
End    12m06s       -   0.1        186.2              4
In all: 12m06s, 55.3 kWh.
