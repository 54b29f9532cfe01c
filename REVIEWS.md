# Reviews

## 2027-01-08, at 172b955

### Bug: after a change of ratio, a fire that's due to die at sunrise burns all day

world.json:

    {"ratio": {"real": 1, "game": 12},
     "seasons": [{"name": "Vår", "days": 10, "sunrise": "07:00", "sunset": "17:00"}],
     "fires": {"log": {"burns": "4 per night"}},
     "food": {"fish": {"thaws": {"warm": "0", "cold": "0"},
                       "spoils": {"warm": "5% per game hour", "cold": "0"}}}}

camp.json, left at sunset with just one night's fuel:

    {"left": {"real": "2027-01-07T22:00:00Z",
              "game": {"year": 1, "season": "Vår", "day": 1, "time": "17:00"}},
     "fires": [{"name": "nying", "kind": "log", "fuel": 4}],
     "items": [{"name": "char", "kind": "fish", "state": "fresh", "near": ["nying"]}]}

Save it during the night, and carry on at 1:24:

    away world.json camp.json --for 20m --save saved.json
    sed 's/"game": 12/"game": 24/' world.json > faster.json
    away faster.json saved.json --for 3h

**The right answer:** nying burns out and the char goes cold at sunrise, Vår 2, 07:00:00. The char
ends "fresh, 70% spoiled". No rate here depends on real time, and the program gives this answer when
the whole night is played at either ratio. Rule 5 of NOTES.md says that each night gives just its
amount, whatever the ratio, and that only a night across two seasons may round.

**What it did,** with exit code 0 and no warning:

    2027-01-07 23:00:00  year 1, Vår 2, 13:00:00  day    char spoils
    2027-01-07 23:10:00  year 1, Vår 2, 17:00:00  night  nying burns out

The fire burns 10 game hours too long, on `1/86400000000000` of fuel, and the fish is lost. This
isn't the rounding on reading that rule 8 allows: at 1:24, `--for 0s --save` gives back the very
bytes of saved.json.

I saved after each of that night's first 69 real minutes. The char spoiled in 30 of those saves at
1:24, 40 at 1:20, 20 at 1:10 and none at 1:6. I saw it only with a fire that burns nothing by day,
and whose fuel lasts exactly until sunrise. The example worlds have no such kind of fire.

### For the owner to decide

README.md or NOTES.md allows each of these, but they could hurt a user.

- **Rounding by a trillionth can move an event by a whole season,** where a rate drops to 0. At 1:12,
  take two steady seasons of 10 days: A with sun from 07:00 to 17:00, and B from 07:00 to 20:00. A
  fire that burns `{"usually": "0", "in": {"B": "1 per night"}}` uses 217/22 a year. Left with 217 in
  year 1, A 1, 12:00, it's due to die as year 23 begins. It dies 10 game days later, on B 1.
- **The limit of 10,000 freezes is within reach of a holiday.** Take the example's calendar and
  ratio, and food that doesn't spoil, thaws at 50% per game hour by day and freezes as fast by night.
  With 60 pieces, `--for 14d` is refused. The message doesn't say that shorter absences would work.
- **Tuning the calendar can lock a player out,** as tuning the ratio once did. With Höst cut to 8
  days, the example camp is refused: "the season has no such day".
- **`--save` guards only the world that's in use.** Given another world's file, it replaces that with
  the camp, with exit code 0.

I also tried these, which the owner has already settled: the fixed offset from UTC, a sunset after
midnight, saving before printing, and the time for very large camps (57 s for 5,000 items).

### What I tried, and found right

- 4,000 drawn worlds and camps against a model of my own, in exact fractions. They had embers, saved
  embers, rates by season, freezing, ties, the midnight sun and the polar night. I also split each
  absence within a millisecond of up to five of its events, and got the same diary and saved bytes.
- About 150 odd values for `embers`, `embers_left`, fuel, rates, ratios, dates, lengths and names.
  None panicked, and every save read back. A quibble: a real time that ends in `.0000000001Z` is cut
  to the second, though NOTES.md says that such a time is refused.
- Saving through symbolic, hard and dangling links, onto the world by other names, and to a folder
  or a pipe. A camp from a pipe, 172 saves cut short, a write that fails, and a full or closed output.
- 40 runs at once on one file, and 400 runs killed at drawn moments and repeated with `--until`.
- 1,000 items for 2.9 million days took 2.3 s. 1,000 fires and 1,000 items took 1.2 s, or 12 s with
  every item near every fire. Too many freezes among 5,000 items were refused in 0.04 s.
