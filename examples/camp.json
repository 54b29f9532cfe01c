{
  "left": {
    "real": "2027-01-07T22:00:00+01:00",
    "game": { "year": 1, "season": "Höst", "day": 9, "time": "17:00" }
  },
  "fires": [
    { "name": "cooking fire", "kind": "campfire", "fuel": 10 },
    { "name": "nying", "kind": "log fire", "fuel": 40 }
  ],
  "items": [
    { "name": "elk steak", "kind": "meat", "state": "frozen", "near": ["cooking fire"] },
    { "name": "char", "kind": "fish", "state": "frozen", "near": ["cooking fire", "nying"] },
    { "name": "reindeer leg", "kind": "meat", "state": "frozen" },
    { "name": "hare pelt", "kind": "thin", "state": "wet", "progress": 10, "near": ["cooking fire"] },
    { "name": "elk hide", "kind": "thick", "state": "wet", "near": ["nying"] }
  ]
}
