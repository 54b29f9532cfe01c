# While You Were Away

`away` gives the reference answer for what happens at a survival game's camp while the game is
closed. You give it the designers' world, the camp as the player left it, and how long the player
was away. It jumps from event to event as fires die, food thaws, freezes and spoils, and hides dry.
Then it prints a diary that's dated in both real time and game time, and the final camp.

## Running it

A world gives the speed of the game's clock, its calendar, and how fast each kind of thing changes.
In [examples/small-world.json](examples/small-world.json), 12 game minutes pass in a real one:

```json
{
  "ratio": { "real": 1, "game": 12 },
  "seasons": [{ "name": "Vår", "days": 10, "sunrise": "06:00", "sunset": "18:00" }],
  "fires": {
    "log": { "burns": "1 per game hour" }
  },
  "hides": {
    "thin": { "dries": { "warm": "5% per game hour", "cold": "1% per game hour by day" } }
  }
}
```

A camp says when the player left, and what was there. In
[examples/small-camp.json](examples/small-camp.json), a wet pelt hangs by a fire at sunset:

```json
{
  "left": {
    "real": "2027-01-07T22:00:00+01:00",
    "game": { "year": 1, "season": "Vår", "day": 1, "time": "18:00" }
  },
  "fires": [{ "name": "nying", "kind": "log", "fuel": 6 }],
  "items": [{ "name": "hare pelt", "kind": "thin", "state": "wet", "near": ["nying"] }]
}
```

From the project's top folder, build the program and stay away for two real hours:

    stet build && cp tmp/main tmp/away
    tmp/away examples/small-world.json examples/small-camp.json --for 2h

```
You were away for 2h, which is 1d in the game.

REAL TIME (+01:00)   GAME TIME                SKY    EVENT
2027-01-07 22:00:00  year 1, Vår 1, 18:00:00  night  you leave
2027-01-07 22:30:00  year 1, Vår 2, 00:00:00  night  nying burns out
2027-01-07 22:30:00  year 1, Vår 2, 00:00:00  night  hare pelt goes cold
2027-01-08 00:00:00  year 1, Vår 2, 18:00:00  night  you return

FIRE   KIND  STATE  FUEL
nying  log   out    0

ITEM       KIND  WARMTH  STATE
hare pelt  thin  cold    wet, 42% dry
```

The pelt dried by 30% in the fire's six game hours, and by 12% more in the next day's light.

Give the absence in real time, either as a length such as `--for 9h30m` or `--for 14d`, or as
`--until 2027-01-08T07:00:00+01:00`. With `--save FILE`, the final camp is written in full, to start
the next absence from. FILE may be the camp that was read. Here a larger camp spends nine hours in
two ways, which end in the same bytes:

    tmp/away examples/norrland.json examples/camp.json --for 9h --save tmp/whole.json
    tmp/away examples/norrland.json examples/camp.json --for 17m --save tmp/split.json
    tmp/away examples/norrland.json tmp/split.json --for 8h43m --save tmp/split.json
    cmp tmp/whole.json tmp/split.json

## Writing a world

[examples/norrland.json](examples/norrland.json) is a world to start from.
[examples/seasons.json](examples/seasons.json) adds rates by season and meat that freezes, and
[examples/thirty-hours.txt](examples/thirty-hours.txt) is the report on 30 hours there.

| Field | What it says |
|-|-|
| `ratio` | While `real` minutes pass, `game` minutes pass in the game. For a day of 70 real minutes, write `{"real": 70, "game": 1440}`. |
| `seasons` | Each has a `name`, its number of 24-hour `days`, and the `sunrise` and `sunset` of its first day. Those move evenly toward the next season's, unless it has `"steady": true`. The midnight sun is `00:00` to `24:00`, and in the polar night the two are equal. |
| `fires` | For each kind, the rate at which it `burns` fuel. It may also have `embers`. |
| `food` | For each kind, how fast it `thaws` and then `spoils`, each when `warm` and when `cold`. It may also have a single rate at which it `freezes`. |
| `hides` | For each kind, how fast it `dries`, when `warm` and when `cold`. |

A rate is `"0"`, or an amount `per real minute`, `per game hour` or `per night`. The first two may
end in `by day` or `by night`, and `+` adds rates up, as in
`"2% per game hour by day + 15% per night"`. A fire's amounts are in fuel, and the others are in
percent. An amount per night is spread evenly from sunset to sunrise, however long that is.

Any rate may instead be written by season, with both of these fields, and with plain rates inside:

    {"usually": "0.25% per game hour", "in": {"Vinter": "0", "Sommar": "2% per game hour"}}

A season that's named under `in` has that rate, from exactly 00:00 on its first day. A name that's
no season is refused. In a night that spans two seasons, each part gives its share of its own
season's amount per night.

When a fire's fuel runs out, it burns down to embers. They're as warm as the flames were, and last
for its kind's `embers`, which is a whole number of game minutes from 0 to 10,000, and is the same
in every season. Meanwhile the report gives the fire the state `embers` and fuel 0. If `embers` is 0
or is left out, the fire dies at once, and the diary says only "burns out".

Fresh food freezes at its kind's `freezes` while it's cold, and meanwhile spoils at its cold rate.
While it's warm, its freezing stays where it is. At 100% it's frozen, unless it spoils at the same
moment. Frozen food keeps its spoilage and gains none. When it thaws it spoils on from there, and its
freezing starts from 0. A kind without `freezes` never freezes.

A world is refused if, in any season, a kind's `freezes` and its cold `thaws` are both above zero by
day, or both by night, whatever the daylight. Thawing by day and freezing by night is fine.

## Writing a camp

[examples/camp.json](examples/camp.json) has several fires, pieces of food and hides.

| Field | What it says |
|-|-|
| `left` | When the player left, in `real` time and in `game` time. |
| `fires` | Each has a `name`, a `kind` and its `fuel`. It burns for as long as it has any. With none it's out, unless it has `embers_left`: the game minutes until its embers die, at most 10,000. That's saved only while a fire is embers. |
| `items` | Each has a `name`, a `kind` and a `state`: `frozen`, `fresh` or `spoiled` for food, and `wet` or `dry` for a hide. It may have `progress` toward its next state, in percent, and the fires that it's `near`. It's warm while any of those burns or is embers. Fresh food may also have `freezing`, and frozen food `spoilage`, both in percent and below 100. |

Any of these amounts may be a fraction, such as `"10/3"`, which is how a save avoids rounding it.
`freezing` and `spoilage` are saved and reported only when they're above zero, as in "fresh, 12.5%
spoiled, 40% frozen".

A camp is refused if the world no longer has its day or one of its kinds, even the kind of a dead
fire, spoiled food or a dry hide.

## What's proved

The program counts time in *ticks*, which are so short that a real millisecond and a game
millisecond are each a whole number of them. At a ratio of 7 to 144, in lowest terms, a tick is 1/7
of a game millisecond and 1/144 of a real one. An event happens at the end of the tick in which it
falls due. A *unit* is one of fuel, or one percent.

The promises below hold for every camp, calendar and rate, once the two files have been read.
They're about a world that doesn't change, except for the one on opening a save at another ratio. The
files in [src/promises/](src/promises) state them, or name the functions that do.

### The camp

- Jumping from event to event ends, and gives the same camp and diary as a game that was left
  running, tick by tick. [src/tick_by_tick.stet](src/tick_by_tick.stet) defines that game.
- One long absence gives exactly the same camp and diary as any number of short ones, even if each
  starts from the bytes that the last one saved. If the long one is accepted, so are short ones of
  whole milliseconds, and the last of them saves the same bytes.
- An absence is refused if its diary would have more than 10,000 freezes. Any other is accepted, if
  the clocks can count it (see below).
- A saved camp reads back in the same world just as it was: its fuel, embers, progress, freezing,
  spoilage, states, nearby fires and both dates.
- A saved camp opens at any other ratio, if the calendar and the kinds are the same and the game's
  clock stays within its limit. It has the same real time and game millisecond, the same things in
  the same states, and the same fires burning. Opening it may round fuel up, and progress, freezing
  and spoilage down, each by less than a trillionth of a unit. Embers are still embers, with the same
  game time left, rounded up to a tick.
- As time passes, fuel never goes below zero and never grows.
- An event that's less than a ten-millionth of a unit away when its rate stops happens then, even at
  the very end of an absence. No other event comes before its amount is used up.
- When a fire's fuel runs out, it stays warm for exactly the game minutes in its kind's `embers`, at
  any time of day or year. A fire that's written with fuel 0 and no `embers_left` is out.
- Embers have no fuel and never burn again, and a dead fire stays dead.
- An item gets its warm rate up to the tick at which its last fire dies, and its cold rate from
  then on.
- As time passes, food's spoilage never goes down, and it doesn't change while the food is frozen.
- Only cold fresh food freezes, and only if its kind has `freezes`.

### Rates and seasons

- At every moment, a rate by season uses the rate of the season on the game's clock. The next three
  points hold for as long as no new season changes the rate.
- An amount per real minute or game hour is given exactly, over any stretch of time. `by day` counts
  only the light part of that, and `by night` only the dark.
- An amount per night is spread evenly from a day's sunset to the next day's sunrise. A whole night
  gives all of it, and daylight gives none.
- A rate with `+` gives the sum of what its parts would give alone.
- In a night that spans two seasons, each part gives its share of its own season's amount per night.
  The total is right to within a trillionth of a unit, and exact if the two amounts are equal.
- On every day of every year, the sun rises and sets as the seasons say, rounded down to the minute.

### The clocks

- The clocks can count an absence if it's a whole number of milliseconds, isn't negative and ends
  within both their limits. It becomes ticks with no rounding, and reducing a ratio doesn't change
  its value.
- The two dates that are worked out for a line of the diary are the same moment, to the real
  millisecond. It counts as day just when the game's time is from that date's sunrise up to its
  sunset.

### Where the proofs stop

The bounds of a trillionth are on each rounding of an amount. Nothing bounds what the roundings add
up to, so it isn't proved that they stay under the ten-millionth that keeps an event on time.

The proofs say nothing of a run that panics. Counting the calendar's days, daylight and nights is
proved not to overflow. Elsewhere, that numbers stay in range is partly checked at run time, and is
tested at the limits below. The proofs also rely on what Stet's library claims of JSON, decimals and
real dates.

Two steps that only make a save easier to read are checked on every call: dropping a decimal's last
zeros, and indenting. If a check failed, the plainer form would be saved, which the proof covers.

## What's only tested

- Reading what people write is only tested. That covers the command line, the world's file,
  including which words mean which rate, and a camp that this program didn't save. So is refusing
  their mistakes, such as an unknown season, a wrong `embers`, or food that would freeze and thaw at
  once.
- So is printing the report: its words, its rounding, and putting each event beside its own dates.
- Only tests show that changing the ratio in the world's file leaves its calendar and kinds as they
  were, and that ratios and saved fractions are in their lowest terms.
- Only tests show that the command hands the right values from one proved part to the next.
- Only tests show that saving spares a world, and that a save reaches the disk, survives a crash or
  another run at the same time, and says truly what happened if it fails.

The widest test draws a world, a camp and some absences, and runs the command on their files. Each
report has to match that of [a model](src/model.tests) which uses none of the program's code.

## Fine points

### Options and exit codes

If an option is repeated, the last one counts.

`--save` refuses to replace a world, which is any JSON object with a `seasons` field. It also spares
one that has comments, a last comma or Latin-1 letters. It replaces any other file, including a
world with another fault of syntax, such as a missing comma, or one that's in UTF-16.

The exit code is 1 for a mistake in a file, 2 for a wrong command, a refused absence or save, or a
file that can't be read, and 3 if saving the camp or printing the report failed. After a 3, or a run
that was killed, the camp may have moved on all the same. So try again with `--until`, which can't
advance it twice.

### When a rate stops

The share of an unfinished night is counted to within a trillionth of a unit. That error can build
up, by less than a trillionth each time that a rate per night starts or ends partway through a
night, as when food freezes or a new season has another amount.

A saved amount can't say how it was rounded. So if less than a ten-millionth of a unit is left at
the moment when the rate that was using it up stops, the event happens at that moment. This goes for
burning, thawing, spoiling, freezing and drying.

- A rate stops when it's above zero in one tick and zero in the next: at a sunrise, a sunset or a
  new season, or because the item goes cold. Spoiling also stops when the food freezes, so such food
  spoils.
- Such an event is like any other of its tick, with the same order in the diary and the same embers.
- A ten-millionth or more waits until the rate starts again, even if rounding left it. One tick of a
  rate can be more than that, so the rule doesn't make up for an earlier event's wait for the end of
  its tick.
- Any amount waits if its rate is already zero when the camp is read. While a rate runs on, an event
  happens only once nothing is left.

### Changing the ratio

A save survives a change of ratio, so long as both clocks stay within their limits. It opens with
the same things in the same states, and the same fires burning. Three things can move a little as
it's read, and nothing is printed about them:

- **Amounts move by less than a trillionth of a unit.** Fuel or a percentage that can't be held
  exactly at the world's ratio is rounded, fuel up and percentages down. So reading never puts out a
  fire, lights one or finishes an item. The same goes for a fraction that you write, such as
  `"10/7"`.
- **The game time moves by less than a game millisecond,** forward or back. A save doesn't say which
  ratio made it, so its `ticks` are taken as this ratio's if they make less than a game millisecond,
  and otherwise count as 0. They have to be from 0 to 9,999. The real time doesn't move.
- **The time that embers have left is rounded up to a tick,** which adds less than a game
  millisecond. So reading never puts them out.

In a world that hasn't changed, a save reads back exactly.

### Limits

Numbers may have 6 decimals. A ratio's lowest terms go up to 10,000, a rate's amounts to a million,
fuel to a billion, a season to 100,000 days, a game year to 4 million days and real time to the year
9999. The game's clock holds at least one such year. Anything beyond these is refused.

Each of a fraction's two numbers has to be below 2^127, so a denominator of 38 nines is read, and
one of 39 is refused. A `--for` of more than about 36,500 years, such as `99999999d`, is refused as
not being a length of time.

A game time that's finer than a millisecond is cut to the millisecond, with no warning. A real time
is first cut to nine decimals, and is refused if it's then finer than a millisecond. So one that
ends in `.000000001Z` is refused, but one in `.0000000001Z` is accepted.

An absence in which food would freeze more than 10,000 times is refused, and nothing is saved. It
can still be played in shorter ones.

### Speed

An absence's length hardly affects the running time, but that grows with the square of the camp's
size. A camp of 1,000 items that all change at different moments takes about 2 seconds, and one of
5,000 about a minute. Each freeze or thaw is one more such moment, so 1,000 items that freeze 10,000
times in all, never together, take about 20 seconds. An absence with too many freezes is refused in
under a second, even for 5,000 items.

## Changing the program

[src/main.stet](src/main.stet) is the command, and [src/camp.stet](src/camp.stet) moves the camp
from one event to the next. The lemmas behind the promises are in src/proofs/. Each module's tests
are beside it, and src/tests/ has those that run the whole command, in a file for each subject. The
scripts in test/ run the built program. [NOTES.md](NOTES.md) has the rules that a change must keep.
To check everything, run:

    stet prove --thorough && stet test --thorough --scripts
