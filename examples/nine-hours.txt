You were away for 9h, which is 4d 12h in the game.

REAL TIME (+01:00)   GAME TIME                   SKY    EVENT
2027-01-07 22:00:00  year 1, Höst 9, 17:00:00    night  you leave
2027-01-07 22:10:00  year 1, Höst 9, 19:00:00    night  char thaws
2027-01-07 22:25:00  year 1, Höst 9, 22:00:00    night  elk steak thaws
2027-01-07 22:40:00  year 1, Höst 10, 01:00:00   night  cooking fire burns out
2027-01-07 22:40:00  year 1, Höst 10, 01:00:00   night  elk steak goes cold
2027-01-07 22:40:00  year 1, Höst 10, 01:00:00   night  hare pelt goes cold
2027-01-07 23:33:20  year 1, Höst 10, 11:40:00   day    char spoils
2027-01-08 00:49:34  year 1, Vinter 1, 02:54:51  night  nying burns out
2027-01-08 00:49:34  year 1, Vinter 1, 02:54:51  night  elk hide goes cold
2027-01-08 07:00:00  year 1, Vinter 4, 05:00:00  night  you return

FIRE          KIND      STATE  FUEL
cooking fire  campfire  out    0
nying         log fire  out    0

ITEM          KIND   WARMTH  STATE
elk steak     meat   cold    fresh, 29.5% spoiled
char          fish   cold    spoiled
reindeer leg  meat   cold    frozen, 0% thawed
hare pelt     thin   cold    wet, 88.4% dry
elk hide      thick  cold    wet, 46.821% dry
