# Notes

## Open questions
- How broken may a world be, and still be safe from `--save`? It's defined as a JSON object with
  `seasons`, and other files are replaced. For now, one that only has comments, a last comma or
  Latin-1 letters counts as a world too. One with any other fault of syntax, such as a missing comma
  or brace, or that's in UTF-16, is replaced.

## Rules that must always hold
1. One long absence that's accepted gives exactly the same camp and diary as the same time split
   into many short ones, with the camp saved and read again between them. That's so even if the
   first camp was rounded as it was read.
2. Fuel never goes below zero, and a dead fire stays dead.
3. When a fire dies, everything that depends on its warmth changes rate at that exact moment.
4. Jumping from event to event skips nothing: the camp is what a game left running would have.
5. At every moment, each rate is the one that the designer wrote for that moment's season. It gives
   just that in each real minute, game hour or night, whatever the ratio. Only a part of a night may
   round, by less than a trillionth of a unit. So may a night that spans two seasons with different
   amounts.
6. The two dates on a line of the diary are the same moment.
7. Saving rounds nothing: in a world that hasn't changed, a save reads back exactly.
8. A camp saved at any ratio opens at any other, within the clocks' limits, with the same things in
   the same states, the same fires burning, and each amount within a trillionth of a unit. Embers
   are still embers, and have the same game time left, up to the end of a tick.
9. Freezing never makes food fresher. As time passes, through any number of freezes, thaws and
   saves, its spoilage never goes down, and it doesn't change while the food is frozen. Only
   reading a camp at another ratio may round it down, as rule 8 allows.
10. Embers last just the game minutes that the designer wrote, by day or by night.
11. Embers have no fuel, and never burst into flame again.
12. An event that's less than a ten-millionth of a unit away when its rate stops happens then. Rule
1 holds even if an absence ends at that moment.
13. Saving never replaces a world.

## Other rules
- Sunrise and sunset are rounded down to the game minute, and both fall within one calendar day. A
  sunset after midnight is refused, and designers can write `24:00`.
- An amount per night is spread evenly from sunset to sunrise, however short the night. Even a night
  of one minute gives all of it.
- Under the midnight sun, a rate per night gives nothing. In the polar night, each night runs from
  one day's equal sunrise and sunset to the next day's.
- "That exact moment" is exact to the tick. A fire's embers begin at the end of the tick in which
  its fuel runs out. It dies when they end, or at once if it has none, and the next tick is cold.
- If a kind's `embers` is changed or removed, embers that were already saved keep the time that they
  had left. A fire that still burns gets the new length, and one that's out stays out.
- A rate per night is above zero all night, even in a tick whose share rounds to nothing.
- Going cold doesn't stop a rate if the cold one is above zero in the next tick, even if the warm
  one would have stopped just then.
- Two fires are as warm as one.
- An event at the very moment of return belongs to that absence, and not to the next.
- Events of one tick are listed as: items that change state, fires that burn down to embers or die,
  items that go cold. Within each group they're in the camp's order.
- The diary doesn't say that a dry hide or spoiled food goes cold. Nor does it list sunrises,
  sunsets or new seasons.
- Food starts to spoil and to freeze in the tick after it thaws, and to thaw in the tick after it
  freezes. Nothing carries over from what went past 100%.
- Food keeps the spoilage that it gains in the tick in which it freezes.
- Partly thawed food stays as thawed as it is, however cold it gets. Only fresh food freezes.
- The limit of 10,000 freezes counts all of a camp's items together, in one absence.
- A game time that's finer than a millisecond is cut to the millisecond, with no warning. Such a
  real time is refused.
- The report rounds times down to the second. It rounds fuel up and progress down, to 3 decimals, so
  a burning fire never shows 0 and an unfinished item never shows 100%.
- Freezing or spoilage that's above zero is reported even if it rounds to nothing, as "0% frozen".
- Real times are shown at the offset from UTC with which the player left, even if summer time begins
  or ends meanwhile.
- No two fires or items of a camp may share a name, and nor may two seasons. A field that isn't
  known is refused, and so is a rate that has the same phrase twice.
- Fuel and progress are held to their limits as they're written, before any rounding. So a dry hide
  or spoiled food with any progress is refused, even if it's so little that it would be read as 0.
- `freezing` or `spoilage` in a state that can't have it is refused even if it's 0. So is
  `embers_left` on a fire that has fuel.
- `embers` is written in plain digits, as a season's `days` are. `90.0` and `9e1` are refused.
- A decimal with more than 6 places is refused, and not rounded as a fraction is.
- A refused amount's message names its field, and any limit that it gives is that field's own.
- `--save` saves before the report is printed, so if the report is lost, the saved camp can't give
  that absence's diary again.
