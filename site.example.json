{
  "limit": 0.05,
  "hold_seconds": 60,
  "recent_seconds": 300,
  "silent_seconds": 120,
  "time_zone": "Europe/London",
  "shifts": [
    { "start": "06:00", "end": "14:00" },
    { "start": "14:00", "end": "22:00" },
    { "start": "22:00", "end": "06:00" }
  ],
  "zones": {
    "north": ["north-1", "north-2"],
    "crusher": ["crusher-1"]
  }
}
