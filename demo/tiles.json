{
  "reserve_watts": 30000,
  "steps": [
    {"type": "ramp", "to": 200, "per_hour": 14400},
    {"type": "soak", "at": 200, "band": 5, "hold": "20s"},
    {"type": "ramp", "to": 160, "per_hour": 7200}
  ]
}
