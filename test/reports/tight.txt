Swift 300 on Tight, 8 km
Tested 9 plans, and 6 stop at the platform.

Least energy for each journey time
 Time    kWh  Saved  Cruise km/h  Coast from km
4m20s  154.1    0.0        160.0          never
4m21s  145.6    8.4        160.0              4
4m59s  112.6   41.4        120.0          never
5m03s  105.1   49.0        120.0              4

No plan keeps a timetable of 4m00s. The quickest takes 4m20s.
