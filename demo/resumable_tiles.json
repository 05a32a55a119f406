{
  "reserve_watts": 30000,
  "resume_within": "1m",
  "steps": [
    {"type": "ramp", "to": 200, "per_hour": 14400},
    {"type": "soak", "at": 200, "band": 15, "hold": "2m"}
  ]
}
