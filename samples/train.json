{
  "name": "Swift 300",
  "mass_t": 450,
  "rotating_mass_percent": 5,
  "length_m": 200,
  "top_speed_kmh": 320,
  "motors": 8,
  "pulling_force_kn": 300,
  "power_kw": 8800,
  "brake_force_kn": 240,
  "drag": { "constant_n": 3400, "n_per_kmh": 30, "n_per_kmh_squared": 0.52 },
  "efficiency_percent": 87,
  "regeneration_percent": 50,
  "auxiliary_kw": 400
}
