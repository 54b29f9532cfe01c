{
  "ratio": { "real": 1, "game": 12 },
  "seasons": [
    { "name": "Vår", "days": 10, "sunrise": "06:00", "sunset": "18:00" },
    { "name": "Sommar", "days": 10, "sunrise": "01:00", "sunset": "23:00" },
    { "name": "Höst", "days": 10, "sunrise": "06:00", "sunset": "18:00" },
    { "name": "Vinter", "days": 10, "sunrise": "10:00", "sunset": "14:00" }
  ],
  "fires": {
    "campfire": { "burns": "0.25 per real minute" },
    "log fire": {
      "burns": {
        "usually": "1 per game hour + 4 per night",
        "in": { "Vinter": "2 per game hour + 8 per night" }
      }
    }
  },
  "food": {
    "meat": {
      "thaws": {
        "warm": "20% per game hour",
        "cold": {
          "usually": "0",
          "in": { "Vår": "1% per game hour by day", "Sommar": "5% per game hour" }
        }
      },
      "spoils": {
        "warm": "1.5% per game hour",
        "cold": { "usually": "0.25% per game hour", "in": { "Sommar": "2% per game hour" } }
      },
      "freezes": { "usually": "0", "in": { "Vinter": "4% per game hour" } }
    },
    "fish": {
      "thaws": { "warm": "10% per real minute", "cold": "0" },
      "spoils": { "warm": "6% per game hour", "cold": "1% per game hour" }
    }
  },
  "hides": {
    "thin": {
      "dries": {
        "warm": "5% per game hour",
        "cold": { "usually": "2% per game hour by day", "in": { "Vinter": "0" } }
      }
    },
    "thick": {
      "dries": { "warm": "2% per game hour by day + 15% per night", "cold": "1% per game hour by day" }
    }
  }
}
