You were away for 1d 6h, which is 15d in the game.

REAL TIME (+01:00)   GAME TIME                    SKY    EVENT
2027-01-07 22:00:00  year 1, Höst 9, 17:00:00     night  you leave
2027-01-07 22:10:00  year 1, Höst 9, 19:00:00     night  char thaws
2027-01-07 22:25:00  year 1, Höst 9, 22:00:00     night  elk steak thaws
2027-01-07 22:40:00  year 1, Höst 10, 01:00:00    night  cooking fire burns out
2027-01-07 22:40:00  year 1, Höst 10, 01:00:00    night  elk steak goes cold
2027-01-07 22:40:00  year 1, Höst 10, 01:00:00    night  hare pelt goes cold
2027-01-07 23:33:20  year 1, Höst 10, 11:40:00    day    char spoils
2027-01-08 00:42:17  year 1, Vinter 1, 01:27:25   night  nying burns out
2027-01-08 00:42:17  year 1, Vinter 1, 01:27:25   night  elk hide goes cold
2027-01-08 02:40:00  year 1, Vinter 2, 01:00:00   night  elk steak freezes
2027-01-08 19:26:27  year 1, Vinter 10, 10:17:35  day    elk hide is dry
2027-01-08 23:43:30  year 2, Vår 2, 13:42:00      day    hare pelt is dry
2027-01-09 04:00:00  year 2, Vår 4, 17:00:00      day    you return

FIRE          KIND      STATE  FUEL
cooking fire  campfire  out    0
nying         log fire  out    0

ITEM          KIND   WARMTH  STATE
elk steak     meat   cold    frozen, 51.5% thawed, 16.5% spoiled
char          fish   cold    spoiled
reindeer leg  meat   cold    frozen, 51.5% thawed
hare pelt     thin   cold    dry
elk hide      thick  cold    dry
