{
  "name": "Junction to Highfield",
  "length_m": 24020,
  "start_kmh": 200,
  "limits": [
    { "from_m": 0, "to_m": 24020, "kmh": 300 },
    { "from_m": 20000, "to_m": 24020, "kmh": 160 }
  ],
  "tunnels": [{ "from_m": 6000, "to_m": 9000, "drag_factor": 1.6 }]
}
