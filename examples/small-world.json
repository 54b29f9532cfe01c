{
  "ratio": { "real": 1, "game": 12 },
  "seasons": [{ "name": "Vår", "days": 10, "sunrise": "06:00", "sunset": "18:00" }],
  "fires": {
    "log": { "burns": "1 per game hour" }
  },
  "hides": {
    "thin": { "dries": { "warm": "5% per game hour", "cold": "1% per game hour by day" } }
  }
}
