// Events that are less than a ten-millionth away when their rate stops.
import server/scenarios { read_file, write_file }
import ../main { events_in, report_of, with_files }
import ./inputs { at_ratio, camp_of, changed, endless_spring }

const spring_dusk: Str = `"season": "Vår", "day": 1, "time": "17:00"`

test "less than a ten-millionth is used up as its rate stops, and any more waits" with scenarios {
  world = changed(endless_spring, `
    {
      "fires": {"log": {"burns": "4 per night", "embers": 60}},
      "hides": {"thin": {"dries": {"warm": "5% per game hour", "cold": "0"}}}
    }
    `)
  camp = camp_of(
    fires: `{"name": "nying", "kind": "log", "fuel": "400000009/100000000"}, `
      + `{"name": "beacon", "kind": "log", "fuel": "40000001/10000000"}`,
    items: `{"name": "hare pelt", "kind": "thin", "state": "wet", `
      + `"progress": "2499999999/100000000", "near": ["nying"]}, `
      + `{"name": "fox pelt", "kind": "thin", "state": "wet", `
      + `"progress": 24.999999, "near": ["nying"]}, `
      + `{"name": "otter pelt", "kind": "thin", "state": "wet", `
      + `"progress": "9999999999/100000000"}`,
    date: spring_dusk,
  )
  with_files(world, camp, () => {
    expect report_of("world camp --for 75m") == """
      You were away for 1h 15m, which is 15h in the game.

      REAL TIME (+01:00)   GAME TIME                SKY    EVENT
      2027-01-07 22:00:00  year 1, Vår 1, 17:00:00  night  you leave
      2027-01-07 23:10:00  year 1, Vår 2, 07:00:00  day    nying burns down to embers
      2027-01-07 23:15:00  year 1, Vår 2, 08:00:00  day    hare pelt is dry
      2027-01-07 23:15:00  year 1, Vår 2, 08:00:00  day    nying burns out
      2027-01-07 23:15:00  year 1, Vår 2, 08:00:00  day    fox pelt goes cold
      2027-01-07 23:15:00  year 1, Vår 2, 08:00:00  day    you return

      FIRE    KIND  STATE    FUEL
      nying   log   out      0
      beacon  log   burning  0.001

      ITEM        KIND  WARMTH  STATE
      hare pelt   thin  cold    dry
      fox pelt    thin  cold    wet, 99.999% dry
      otter pelt  thin  cold    wet, 99.999% dry

      """
  })
}

test "thawing and freezing finish as they stop, unless a whole ten-millionth is left"
    with scenarios {
  world = `
    {
      "ratio": {"real": 1, "game": 12},
      "seasons": [{"name": "Vår", "days": 10, "sunrise": "06:00", "sunset": "18:00"}],
      "food": {"fish": {
        "thaws": {"warm": "0", "cold": "1% per game hour by day"},
        "spoils": {"warm": "0", "cold": "1% per game hour"},
        "freezes": "1% per game hour by night"
      }}
    }
    `
  camp = camp_of(
    items: `
      {"name": "char", "kind": "fish", "state": "frozen", "progress": "8799999991/100000000"},
      {"name": "pike", "kind": "fish", "state": "frozen", "progress": "879999999/10000000"},
      {"name": "perch", "kind": "fish", "state": "fresh", "freezing": "8799999991/100000000"},
      {"name": "trout", "kind": "fish", "state": "fresh", "freezing": "879999999/10000000"}
      `,
    date: `"season": "Vår", "day": 1, "time": "06:00"`,
  )
  with_files(world, camp, () => {
    expect report_of("world camp --for 2h") == """
      You were away for 2h, which is 1d in the game.

      REAL TIME (+01:00)   GAME TIME                SKY    EVENT
      2027-01-07 22:00:00  year 1, Vår 1, 06:00:00  day    you leave
      2027-01-07 23:00:00  year 1, Vår 1, 18:00:00  night  char thaws
      2027-01-08 00:00:00  year 1, Vår 2, 06:00:00  day    perch freezes
      2027-01-08 00:00:00  year 1, Vår 2, 06:00:00  day    you return

      ITEM   KIND  WARMTH  STATE
      char   fish  cold    fresh, 12% spoiled, 12% frozen
      pike   fish  cold    frozen, 99.999% thawed
      perch  fish  cold    frozen, 0% thawed, 24% spoiled
      trout  fish  cold    fresh, 24% spoiled, 99.999% frozen

      """
  })
}

test "while even the least rate runs on, nothing happens early" with scenarios {
  world = changed(endless_spring, `
    {"ratio": {"real": 1, "game": 1}, "fires": {"log": {"burns": "0.000001 per night"}}}
    `)
  camp = camp_of(fires: `{"name": "nying", "kind": "log", "fuel": "1/20000000"}`, date: spring_dusk)
  with_files(world, camp, () => {
    expect events_in(report_of("world camp --for 1d"))
      == ["2027-01-07 22:42:00 year 1, Vår 1, 17:42:00 night nying burns out"]
  })
}

test "an absence may end just before, at or after the sunrise that uses up a fire" with scenarios {
  first = each("69m59.999s", "70m", "70m1ms")
  world = changed(endless_spring, `{"fires": {"log": {"burns": "4 per night", "embers": 90}}}`)
  camp = camp_of(
    fires: `{"name": "nying", "kind": "log", "fuel": "400000009/100000000"}`,
    date: spring_dusk,
  )
  with_files(world, camp, () => {
    whole = events_in(report_of("world camp --for 75m --save whole"))
    expect whole == ["2027-01-07 23:10:00 year 1, Vår 2, 07:00:00 day nying burns down to embers"]

    early = events_in(report_of("world camp --for {first} --save camp"))
    expect early.is_empty() == (first == "69m59.999s")
    expect early + events_in(report_of("world camp --until 2027-01-07T23:15:00+01:00 --save camp"))
      == whole
    expect read_file("camp") == read_file("whole")
  })
}

test "food that spoils by a seventh each night spoils on the seventh, and doesn't freeze"
    with scenarios {
  world = changed(endless_spring, `
    {"food": {"fish": {
      "thaws": {"warm": "0", "cold": "50% per game hour by day"},
      "spoils": {"warm": "0", "cold": "100% per night"},
      "freezes": "50% per game hour by night"
    }}}
    `)
  camp = camp_of(items: `{"name": "char", "kind": "fish", "state": "fresh"}`, date: spring_dusk)
  with_files(world, camp, () => {
    expect report_of("world camp --for 13h") == """
      You were away for 13h, which is 6d 12h in the game.

      REAL TIME (+01:00)   GAME TIME                SKY    EVENT
      2027-01-07 22:00:00  year 1, Vår 1, 17:00:00  night  you leave
      2027-01-07 22:10:00  year 1, Vår 1, 19:00:00  night  char freezes
      2027-01-07 23:20:00  year 1, Vår 2, 09:00:00  day    char thaws
      2027-01-08 00:10:00  year 1, Vår 2, 19:00:00  night  char freezes
      2027-01-08 01:20:00  year 1, Vår 3, 09:00:00  day    char thaws
      2027-01-08 02:10:00  year 1, Vår 3, 19:00:00  night  char freezes
      2027-01-08 03:20:00  year 1, Vår 4, 09:00:00  day    char thaws
      2027-01-08 04:10:00  year 1, Vår 4, 19:00:00  night  char freezes
      2027-01-08 05:20:00  year 1, Vår 5, 09:00:00  day    char thaws
      2027-01-08 06:10:00  year 1, Vår 5, 19:00:00  night  char freezes
      2027-01-08 07:20:00  year 1, Vår 6, 09:00:00  day    char thaws
      2027-01-08 08:10:00  year 1, Vår 6, 19:00:00  night  char freezes
      2027-01-08 09:20:00  year 1, Vår 7, 09:00:00  day    char thaws
      2027-01-08 10:10:00  year 1, Vår 7, 19:00:00  night  char spoils
      2027-01-08 11:00:00  year 1, Vår 8, 05:00:00  night  you return

      ITEM  KIND  WARMTH  STATE
      char  fish  cold    spoiled

      """
  })
}

test "what's due at sunrise happens then, even after a change of ratio" with scenarios {
  world = changed(endless_spring, `
    {
      "fires": {"log": {"burns": "4 per night"}},
      "food": {"fish": {
        "thaws": {"warm": "0", "cold": "0"},
        "spoils": {"warm": "5% per game hour", "cold": "0"}
      }},
      "hides": {"thin": {"dries": {"warm": "0", "cold": "100% per night"}}}
    }
    `)
  camp = camp_of(
    fires: `{"name": "nying", "kind": "log", "fuel": 4}`,
    items: `{"name": "char", "kind": "fish", "state": "fresh", "near": ["nying"]}, `
      + `{"name": "hare pelt", "kind": "thin", "state": "wet"}`,
    date: spring_dusk,
  )
  with_files(world, camp, () => {
    write_file("faster", at_ratio(world, 1, 24))
    expect report_of("world camp --for 25m --save saved") == """
      You were away for 25m, which is 5h in the game.

      REAL TIME (+01:00)   GAME TIME                SKY    EVENT
      2027-01-07 22:00:00  year 1, Vår 1, 17:00:00  night  you leave
      2027-01-07 22:25:00  year 1, Vår 1, 22:00:00  night  you return

      FIRE   KIND  STATE    FUEL
      nying  log   burning  2.572

      ITEM       KIND  WARMTH  STATE
      char       fish  warm    fresh, 25% spoiled
      hare pelt  thin  cold    wet, 35.714% dry

      """
    expect report_of("faster saved --for 3h") == """
      You were away for 3h, which is 3d in the game.

      REAL TIME (+01:00)   GAME TIME                SKY    EVENT
      2027-01-07 22:25:00  year 1, Vår 1, 22:00:00  night  you leave
      2027-01-07 22:47:30  year 1, Vår 2, 07:00:00  day    hare pelt is dry
      2027-01-07 22:47:30  year 1, Vår 2, 07:00:00  day    nying burns out
      2027-01-07 22:47:30  year 1, Vår 2, 07:00:00  day    char goes cold
      2027-01-08 01:25:00  year 1, Vår 4, 22:00:00  night  you return

      FIRE   KIND  STATE  FUEL
      nying  log   out    0

      ITEM       KIND  WARMTH  STATE
      char       fish  cold    fresh, 70% spoiled
      hare pelt  thin  cold    dry

      """
  })
}

test "a fire that burns 217/22 a year has used up 217 as year 23 begins" with scenarios {
  world = `
    {
      "ratio": {"real": 1, "game": 12},
      "seasons": [
        {"name": "A", "days": 10, "sunrise": "07:00", "sunset": "17:00", "steady": true},
        {"name": "B", "days": 10, "sunrise": "07:00", "sunset": "20:00", "steady": true}
      ],
      "fires": {"log": {"burns": {"usually": "0", "in": {"B": "1 per night"}}}}
    }
    `
  camp = camp_of(
    fires: `{"name": "nying", "kind": "log", "fuel": 217}`,
    date: `"season": "A", "day": 1, "time": "12:00"`,
  )
  with_files(world, camp, () => {
    expect report_of("world camp --for 40d") == """
      You were away for 40d, which is 480d in the game.

      REAL TIME (+01:00)   GAME TIME               SKY    EVENT
      2027-01-07 22:00:00  year 1, A 1, 12:00:00   day    you leave
      2027-02-13 13:00:00  year 23, A 1, 00:00:00  night  nying burns out
      2027-02-16 22:00:00  year 25, A 1, 12:00:00  day    you return

      FIRE   KIND  STATE  FUEL
      nying  log   out    0

      """
  })
}
