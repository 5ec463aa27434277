Swift 300 on Works, 40 km
Tested 8 plans, and 4 stop at the platform.

Least energy for each journey time
    Time    kWh  Saved  Cruise km/h  Coast from km
1h02m13s  493.6    0.0         40.0          never  <- best

Best plan for a timetable of 1h15m00s
Cruise at 40.0 km/h and never coast: 1h02m13s, 493.6 kWh.

  km/h
    40 │____________________________________   _________________________________
    35 │████████████████████████████████████   █████████████████████████████████
    30 │████████████████████████████████████   █████████████████████████████████
    25 │████████████████████████████████████   █████████████████████████████████
    20 │████████████████████████████████████___█████████████████████████████████
    15 │████████████████████████████████████████████████████████████████████████
    10 │████████████████████████████████████████████████████████████████████████
     5 │████████████████████████████████████████████████████████████████████████
     0 │████████████████████████████████████████████████████████████████████████
       └┴───────────┴───────────┴───────────┴───────────┴───────────┴───────────
    km  0           6.666       13.333      20          26.666      33.333
 drive  P==================================B==P================================B
tunnel           ########
        █ speed   _ limit   P pulling   = cruising   . coasting   B braking

With one motor out
The same plan takes 1h02m15s, a delay of 0m02s.
The timetable can still be kept.
Cruise at 40.0 km/h and never coast: 1h02m15s, 493.8 kWh.
