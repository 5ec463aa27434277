{
  "name": "Harbour to Highfield",
  "length_m": 180000,
  "limits": [
    { "from_m": 0, "to_m": 180000, "kmh": 300 },
    { "from_m": 0, "to_m": 1500, "kmh": 80 },
    { "from_m": 1500, "to_m": 7000, "kmh": 160 },
    { "from_m": 58000, "to_m": 63500, "kmh": 200 },
    { "from_m": 96000, "to_m": 108000, "kmh": 250 },
    { "from_m": 174000, "to_m": 180000, "kmh": 160 },
    { "from_m": 178800, "to_m": 180000, "kmh": 80 }
  ],
  "gradients": [
    { "from_m": 18000, "to_m": 30000, "per_mille": 8 },
    { "from_m": 36000, "to_m": 45000, "per_mille": -12 },
    { "from_m": 72000, "to_m": 84000, "per_mille": 25 },
    { "from_m": 96000, "to_m": 108000, "per_mille": 5 },
    { "from_m": 112000, "to_m": 126000, "per_mille": -18 },
    { "from_m": 150000, "to_m": 165000, "per_mille": -3 }
  ],
  "tunnels": [
    { "from_m": 26000, "to_m": 32000, "drag_factor": 1.5 },
    { "from_m": 96000, "to_m": 108000, "drag_factor": 1.9 }
  ]
}
