You were away for 2h, which is 1d in the game.

REAL TIME (+01:00)   GAME TIME                SKY    EVENT
2027-01-07 22:00:00  year 1, Vår 1, 18:00:00  night  you leave
2027-01-07 22:30:00  year 1, Vår 2, 00:00:00  night  nying burns out
2027-01-07 22:30:00  year 1, Vår 2, 00:00:00  night  hare pelt goes cold
2027-01-08 00:00:00  year 1, Vår 2, 18:00:00  night  you return

FIRE   KIND  STATE  FUEL
nying  log   out    0

ITEM       KIND  WARMTH  STATE
hare pelt  thin  cold    wet, 42% dry
