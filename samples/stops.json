{
  "name": "Valley",
  "length_m": 17270,
  "limits": [
    { "from_m": 0, "to_m": 17270, "kmh": 200 },
    { "from_m": 3700, "to_m": 3950, "kmh": 30 }
  ],
  "gradients": [{ "from_m": 9000, "to_m": 11000, "per_mille": 15 }],
  "tunnels": [{ "from_m": 6000, "to_m": 7500, "drag_factor": 1.8 }],
  "stops": [
    { "name": "Upper Mill", "at_m": 11000, "dwell_s": 90 },
    { "name": "Ford", "at_m": 4000, "dwell_s": 60 }
  ]
}
