# Notes

## Rules that must always hold
1. One long absence that's accepted gives exactly the same camp and diary as the same time split
   into many short ones, with the camp saved and read again between them. That's so even if the
   first camp was rounded as it was read, or an absence ends just as a rate stops.
2. A fire only burns down. Its fuel never goes below zero, its embers have no fuel and never burst
   into flame again, and once it's dead it stays dead.
3. Embers last just the game minutes that the designer wrote, by day or by night.
4. When a fire dies, everything that depends on its warmth changes rate at that exact moment.
5. Jumping from event to event skips nothing: the camp is what a game left running would have.
6. At every moment, each rate is the one that the designer wrote for that moment's season. It gives
   just that in each real minute, game hour or night, whatever the ratio. Only a part of a night may
   round, by less than a trillionth of a unit. So may a night that spans two seasons with different
   amounts.
7. An event that's less than a ten-millionth of a unit away when its rate stops happens then.
8. Freezing never makes food fresher. As time passes, through any number of freezes and thaws, its
   spoilage never goes down, and it doesn't change while the food is frozen.
9. The two dates on a line of the diary are the same moment.
10. In a world that hasn't changed, a save reads back exactly. At any other ratio it opens too,
    within the clocks' limits, with every fire and item in the same state, and each amount within a
    trillionth of a unit. Embers have the same game time left, up to the end of a tick.
11. Saving never replaces a world. README.md says which files count as one.

## Other rules
- Sunrise and sunset both fall within one calendar day, so a sunset after midnight is refused.
- Under the midnight sun, a rate per night gives nothing. In the polar night, each night runs from
  one day's equal sunrise and sunset to the next day's.
- "That exact moment" is exact to the tick. A fire's embers begin at the end of the tick in which
  its fuel runs out. It dies when they end, or at once if it has none, and the next tick is cold.
- If a kind's `embers` is changed or removed, embers that were already saved keep the time that they
  had left. A fire that still burns gets the new length, and one that's out stays out.
- A rate per night is above zero all night, even in a tick whose share rounds to nothing.
- Going cold doesn't stop a rate if the cold one is above zero in the next tick, even if the warm
  one would have stopped just then.
- An event at the very moment of return belongs to that absence, and not to the next.
- Events of one tick are listed as: items that change state, fires that burn down to embers or die,
  items that go cold. Within each group they're in the camp's order.
- The diary doesn't say that a dry hide or spoiled food goes cold. Nor does it list sunrises,
  sunsets or new seasons.
- Food starts to spoil and to freeze in the tick after it thaws, and to thaw in the tick after it
  freezes. It keeps the spoilage that it gains in the tick in which it freezes, but nothing carries
  over from what went past 100%.
- Partly thawed food stays as thawed as it is, however cold it gets.
- The limit of 10,000 freezes counts all of a camp's items together.
- The report rounds times down to the second. It rounds fuel up and progress down, to 3 decimals, so
  a burning fire never shows 0 and an unfinished item never shows 100%.
- Freezing or spoilage that's above zero is reported even if it rounds to nothing, as "0% frozen".
- Real times are shown at the offset from UTC with which the player left, even if summer time begins
  or ends meanwhile.
- No two fires or items of a camp may share a name, and nor may two seasons. A field that isn't
  known is refused, and so is a rate that has the same phrase twice.
- Fuel and progress are held to their limits as they're written, before any rounding. So a dry hide
  or spoiled food with any progress is refused, even if it's so little that it would be read as 0.
- `freezing` or `spoilage` in a state that can't have it is refused even if it's 0. So is
  `embers_left` on a fire that has fuel.
- `embers` is written in plain digits, as a season's `days` are. `90.0` and `9e1` are refused.
- A decimal that needs more than 6 places is refused, and not rounded as a fraction is.
- A refused amount's message names its field, and any limit that it gives is that field's own.
- `--save` saves before the report is printed, so if the report is lost, the saved camp can't give
  that absence's diary again.
