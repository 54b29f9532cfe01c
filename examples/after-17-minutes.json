{
  "left": {
    "real": "2027-01-07T22:17:00.001+01:00",
    "game": {
      "year": 1,
      "season": "Höst",
      "day": 9,
      "time": "20:24:00.012",
      "ticks": 0
    }
  },
  "fires": [
    {
      "name": "cooking fire",
      "kind": "campfire",
      "fuel": "1379999/240000"
    },
    {
      "name": "nying",
      "kind": "log fire",
      "fuel": "309973752306383/8640000000000"
    }
  ],
  "items": [
    {
      "name": "elk steak",
      "kind": "meat",
      "state": "frozen",
      "progress": "1020001/15000",
      "near": [
        "cooking fire"
      ]
    },
    {
      "name": "char",
      "kind": "fish",
      "state": "fresh",
      "progress": "8.40002",
      "near": [
        "cooking fire",
        "nying"
      ]
    },
    {
      "name": "reindeer leg",
      "kind": "meat",
      "state": "frozen",
      "progress": "0",
      "near": []
    },
    {
      "name": "hare pelt",
      "kind": "thin",
      "state": "wet",
      "progress": "1620001/60000",
      "near": [
        "cooking fire"
      ]
    },
    {
      "name": "elk hide",
      "kind": "thick",
      "state": "wet",
      "progress": "117191604255319/43200000000000",
      "near": [
        "nying"
      ]
    }
  ]
}
