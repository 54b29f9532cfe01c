# Reviews

The bugs in both reviews of 2027-01-08 have since been fixed, and their questions settled.

## 2027-01-08, at 172b955

### Bug: after a change of ratio, a fire that's due to die at sunrise burns all day

world.json:

    {"ratio": {"real": 1, "game": 12},
     "seasons": [{"name": "Vår", "days": 10, "sunrise": "07:00", "sunset": "17:00"}],
     "fires": {"log": {"burns": "4 per night"}},
     "food": {"fish": {"thaws": {"warm": "0", "cold": "0"},
                       "spoils": {"warm": "5% per game hour", "cold": "0"}}}}

camp.json, left at sunset with just one night's fuel:

    {"left": {"real": "2027-01-07T22:00:00Z",
              "game": {"year": 1, "season": "Vår", "day": 1, "time": "17:00"}},
     "fires": [{"name": "nying", "kind": "log", "fuel": 4}],
     "items": [{"name": "char", "kind": "fish", "state": "fresh", "near": ["nying"]}]}

Save it during the night, and carry on at 1:24:

    away world.json camp.json --for 20m --save saved.json
    sed 's/"game": 12/"game": 24/' world.json > faster.json
    away faster.json saved.json --for 3h

**The right answer:** nying burns out and the char goes cold at sunrise, Vår 2, 07:00:00. The char
ends "fresh, 70% spoiled". No rate here depends on real time, and the program gives this answer when
the whole night is played at either ratio. Rule 5 of NOTES.md says that each night gives just its
amount, whatever the ratio, and that only a night across two seasons may round.

**What it did,** with exit code 0 and no warning:

    2027-01-07 23:00:00  year 1, Vår 2, 13:00:00  day    char spoils
    2027-01-07 23:10:00  year 1, Vår 2, 17:00:00  night  nying burns out

The fire burns 10 game hours too long, on `1/86400000000000` of fuel, and the fish is lost. This
isn't the rounding on reading that rule 8 allows: at 1:24, `--for 0s --save` gives back the very
bytes of saved.json.

I saved after each of that night's first 69 real minutes. The char spoiled in 30 of those saves at
1:24, 40 at 1:20, 20 at 1:10 and none at 1:6. I saw it only with a fire that burns nothing by day,
and whose fuel lasts exactly until sunrise. The example worlds have no such kind of fire.

### For the owner to decide

README.md or NOTES.md allows each of these, but they could hurt a user.

- **Rounding by a trillionth can move an event by a whole season,** where a rate drops to 0. At 1:12,
  take two steady seasons of 10 days: A with sun from 07:00 to 17:00, and B from 07:00 to 20:00. A
  fire that burns `{"usually": "0", "in": {"B": "1 per night"}}` uses 217/22 a year. Left with 217 in
  year 1, A 1, 12:00, it's due to die as year 23 begins. It dies 10 game days later, on B 1.
- **The limit of 10,000 freezes is within reach of a holiday.** Take the example's calendar and
  ratio, and food that doesn't spoil, thaws at 50% per game hour by day and freezes as fast by night.
  With 60 pieces, `--for 14d` is refused. The message doesn't say that shorter absences would work.
- **Tuning the calendar can lock a player out,** as tuning the ratio once did. With Höst cut to 8
  days, the example camp is refused: "the season has no such day".
- **`--save` guards only the world that's in use.** Given another world's file, it replaces that with
  the camp, with exit code 0.

I also tried these, which the owner has already settled: the fixed offset from UTC, a sunset after
midnight, saving before printing, and the time for very large camps (57 s for 5,000 items).

### What I tried, and found right

- 4,000 drawn worlds and camps against a model of my own, in exact fractions. They had embers, saved
  embers, rates by season, freezing, ties, the midnight sun and the polar night. I also split each
  absence within a millisecond of up to five of its events, and got the same diary and saved bytes.
- About 150 odd values for `embers`, `embers_left`, fuel, rates, ratios, dates, lengths and names.
  None panicked, and every save read back. A quibble: a real time that ends in `.0000000001Z` is cut
  to the second, though NOTES.md says that such a time is refused.
- Saving through symbolic, hard and dangling links, onto the world by other names, and to a folder
  or a pipe. A camp from a pipe, 172 saves cut short, a write that fails, and a full or closed output.
- 40 runs at once on one file, and 400 runs killed at drawn moments and repeated with `--until`.
- 1,000 items for 2.9 million days took 2.3 s. 1,000 fires and 1,000 items took 1.2 s, or 12 s with
  every item near every fire. Too many freezes among 5,000 items were refused in 0.04 s.

## 2027-01-08, second review, at 0c203b3

### Bug: food that freezes each night loses spoilage to rounding, and freezes when it should spoil

This takes one run, one season and no change of ratio.

world.json:

    {"ratio": {"real": 1, "game": 12},
     "seasons": [{"name": "Vår", "days": 10, "sunrise": "07:00", "sunset": "17:00"}],
     "food": {"fish": {"thaws": {"warm": "0", "cold": "50% per game hour by day"},
                       "spoils": {"warm": "0", "cold": "100% per night"},
                       "freezes": "50% per game hour by night"}}}

camp.json:

    {"left": {"real": "2027-01-07T22:00:00Z",
              "game": {"year": 1, "season": "Vår", "day": 1, "time": "17:00"}},
     "items": [{"name": "char", "kind": "fish", "state": "fresh"}]}

Run `away world.json camp.json --for 1d`.

**The right answer:** "char spoils" on Vår 7 at 19:00:00. The char is fresh for the first 2 hours of
each night of 14, so it gains 100/7% a night. On the seventh it reaches 100% in the tick in which it
would freeze, and README.md says that such food spoils. No rate here depends on real time, and the
program gives this answer at 1:7 and 1:14.

**What it did,** with exit code 0 and no warning:

    2027-01-08 10:10:00  year 1, Vår 7, 19:00:00  night  char freezes
    2027-01-08 11:20:00  year 1, Vår 8, 09:00:00  day    char thaws
    2027-01-08 12:00:00  year 1, Vår 8, 17:00:00  night  char spoils

So the diary has a freeze and a thaw too many, and the char spoils 22 game hours late. After
`--for 13h`, the player finds it "frozen, 0% thawed, 99.999% spoiled", and not spoiled. The game's
dates are as wrong at 1:1, 1:6, 1:20, 1:24 and 1:72. If a winter with no thaw follows Vår 7, the
char lasts until the next spring.

The error also builds up. With `0.01% per night` and `--for 19999h --save saved.json`, the char
freezes 10,000 times, and its saved spoilage is 66 trillionths short of 100/7. README.md says that a
night's share is right to within a trillionth, and that the error "doesn't build up". Rule 5 of
NOTES.md lets only a night across two seasons round. No food in the example worlds spoils per night.

### The first review's bug is still open, and doesn't need a fire

Give the world above `"hides": {"thin": {"dries": {"warm": "0", "cold": "100% per night"}}}`, and
leave a wet hide of that kind in place of the char. Save after `--for 1m`, and carry on at 1:24 for
`3h`. The hide should be dry at sunrise, Vår 2, 07:00:00, but it's dry at 17:00:00. It was late in 30
of the 69 saves that I made, one for each real minute of that night.

### For the owner to decide

- **Removing or renaming a kind locks a player out,** even if all that's left of it in the save is a
  dead fire, spoiled food or a dry hide. The camp is refused with exit code 1.
- **A repeated option silently replaces the earlier one.** `--for 1h --for 2h` plays 2 hours, and
  `--save a --save b` writes only b.

### What I tried, and found right

- 8,000 drawn worlds and camps against a new model in exact fractions, comparing the diary's dates
  and both tables. Half had extreme ratios and rates, and game times up to the clock's last tick, and
  all of those agreed. Half had round numbers, to make ties, and 6 of those showed the bug above. Both
  halves had real years from 2 to 9000, offsets up to ±23:59, and `--until` at another offset.
- About 100 odd files: names with control characters, quotes or JSON in them, a byte-order mark,
  Latin-1, UTF-16, repeated keys, decimal commas, misshapen rates by season, a leap second, and a kind
  that's both food and a hide. None panicked, and every save read back. Also 30 spellings of `--for`.
- Opening a save after seasons were added, reordered or lengthened, or `freezes` was removed.
- Piping the report back in, saving to /dev/stdout, and that a save keeps its file's permissions.
- 20,000 seasons, a year of 4 million days and 5,000 kinds each took about a second or less. 5,000
  hides took from 4 to 34 s, depending on their order, which is within what README.md says.
