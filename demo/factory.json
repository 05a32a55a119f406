{
  "cap_watts": 70000,
  "kilns": [
    {
      "name": "north", "rated_watts": 40000, "max_celsius": 1300,
      "sensor": "127.0.0.1:7001", "heater": "127.0.0.1:7002",
      "cooling": [
        {"watts": 20000, "hold": "10s"}, {"watts": 10000, "hold": "10s"}, {"watts": 4000, "hold": "10s"}
      ],
      "tuning": {"proportional_band": 20, "integral_time": "10s", "swing_time": "5s"}
    },
    {
      "name": "south", "rated_watts": 40000, "max_celsius": 1300,
      "sensor": "127.0.0.1:7003", "heater": "127.0.0.1:7004",
      "cooling": [
        {"watts": 20000, "hold": "10s"}, {"watts": 10000, "hold": "10s"}, {"watts": 4000, "hold": "10s"}
      ],
      "tuning": {"proportional_band": 20, "integral_time": "10s", "swing_time": "5s"}
    },
    {
      "name": "east", "rated_watts": 40000, "max_celsius": 1300,
      "sensor": "127.0.0.1:7005", "heater": "127.0.0.1:7006",
      "cooling": [
        {"watts": 20000, "hold": "10s"}, {"watts": 10000, "hold": "10s"}, {"watts": 4000, "hold": "10s"}
      ],
      "tuning": {"proportional_band": 20, "integral_time": "10s", "swing_time": "5s"}
    }
  ]
}
