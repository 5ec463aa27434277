  km/h
   180 │___________________________________  ___________________________________
   160 │
   140 │        ▃▄▄▄▄▄▄▄▄▄▄▄▄▄▄▄▄▄▄▄▂             ▂▄▄▄▄▄▄▄▄▄▄▄▄▄▄▄▄▄▄▄▄▃
   120 │      ▃▇█████████████████████▇▃         ▃▇██████████████████████▇▃
   100 │    ▃▇█████████████████████████▇▂     ▂▇██████████████████████████▇▃
    80 │   ▆█████████████████████████████▅   ▅██████████████████████████████▆
    60 │  ████████████████████████████████▇▄▄█████████████████████████████████
    40 │ ██████████████████████████████████████████████████████████████████████
    20 │▆██████████████████████████████████████████████████████████████████████▆
     0 │████████████████████████████████████████████████████████████████████████
       └┴───────────┴───────────┴───────────┴───────────┴───────────┴───────────
    km  0           2.4         4.8         7.2         9.6         12
 drive  PPPPPPPPP...................BBBBBBB=PPPPPPP....................BBBBBBBBB
tunnel            #####
        █ speed   _ limit   P pulling   = cruising   . coasting   B braking
