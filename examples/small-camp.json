{
  "left": {
    "real": "2027-01-07T22:00:00+01:00",
    "game": { "year": 1, "season": "Vår", "day": 1, "time": "18:00" }
  },
  "fires": [{ "name": "nying", "kind": "log", "fuel": 6 }],
  "items": [{ "name": "hare pelt", "kind": "thin", "state": "wet", "near": ["nying"] }]
}
