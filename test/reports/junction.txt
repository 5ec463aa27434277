Swift 300 on Junction, 6.01 km
Tested 18 plans, and 12 stop at the platform.

Least energy for each journey time
  Time    kWh  Saved
10m29s  219.8    0.0
10m43s  161.1   58.7
11m15s  142.1   77.7
11m16s  141.5   78.3
11m44s  125.4   94.4
11m48s  122.5   97.3

No plan keeps a timetable of 5m00s. The quickest takes 10m29s.
