# Notes

## Open questions
SPEC.md is a short brief, so these were decided without the studio.

- **What does "per night" mean as nights change length?** The amount is spread evenly from sunset
  to sunrise, so each whole night gives exactly that amount. It isn't a lump at dawn.
- **How exact is "that exact moment"?** Time moves in ticks of at most a millisecond on either
  clock. A fire dies at the end of the tick in which its fuel runs out, and the next tick is cold.
- **Does thawed food freeze again?** No, since the brief has no temperatures. Food doesn't spoil
  until it has thawed.
- **Are two fires warmer than one?** No. A thing is warm while any fire that it's near burns.

## Rules that must always hold
1. One long absence gives exactly the same camp and diary as the same time split into many short
   ones.
2. Fuel never goes below zero, and a dead fire stays dead.
3. When a fire dies, everything that depends on its warmth changes rate at that exact moment.
4. Jumping from event to event skips nothing: the camp is what a game left running would have.
5. A rate gives just what the designer wrote, in each real minute, game hour or night, whatever the
   ratio and the season.
6. The two dates on a line of the diary are the same moment.
