// Rates by season, and food that freezes and thaws.
import server/scenarios { read_file, run_command, write_file }
import ../main { refusal, report_of, with_files }
import ./inputs { camp_of, changed, example_camp, norrland, seasonal }

test "a fire that burns faster in winter dies sooner" with scenarios {
  world = changed(norrland, `
    {"fires": {"log fire": {"burns": {
      "usually": "1 per game hour + 4 per night",
      "in": {"Vinter": "2 per game hour + 8 per night"}
    }}}}
    `)
  with_files(world, example_camp, () => {
    expect run_command("world camp --for 4h").stdout
      .contains("00:42:17  year 1, Vinter 1, 01:27:25  night  nying burns out")
  })
}

test "a mistake in a rate by season exits with 1, and names the season" with scenarios {
  (mistake, message) = each(
    (
      `{"food": {"meat": {"freezes": {"in": {"Sommar": "10% per night"}}}}}`,
      "food.meat: in Sommar, `freezes` and `thaws.cold` can't both be above zero by day, or both by night",
    ),
    (
      `{"food": {"meat": {"freezes": {"in": {"Winter": "4% per game hour"}}}}}`,
      `food.meat.freezes.in: the calendar has no season called "Winter"`,
    ),
  )
  world = changed(seasonal, mistake)
  with_files(world, example_camp, () => {
    expect run_command("world camp --for 1h") == refusal(1, "world: {message}")
  })
}

test "a steak freezes in winter, thaws in spring and spoils in summer, across two saves"
    with scenarios {
  with_files(seasonal, example_camp, () => {
    expect report_of("world camp --for 4h --save next") == """
      You were away for 4h, which is 2d in the game.

      REAL TIME (+01:00)   GAME TIME                   SKY    EVENT
      2027-01-07 22:00:00  year 1, Höst 9, 17:00:00    night  you leave
      2027-01-07 22:10:00  year 1, Höst 9, 19:00:00    night  char thaws
      2027-01-07 22:25:00  year 1, Höst 9, 22:00:00    night  elk steak thaws
      2027-01-07 22:40:00  year 1, Höst 10, 01:00:00   night  cooking fire burns out
      2027-01-07 22:40:00  year 1, Höst 10, 01:00:00   night  elk steak goes cold
      2027-01-07 22:40:00  year 1, Höst 10, 01:00:00   night  hare pelt goes cold
      2027-01-07 23:33:20  year 1, Höst 10, 11:40:00   day    char spoils
      2027-01-08 00:42:17  year 1, Vinter 1, 01:27:25  night  nying burns out
      2027-01-08 00:42:17  year 1, Vinter 1, 01:27:25  night  elk hide goes cold
      2027-01-08 02:00:00  year 1, Vinter 1, 17:00:00  night  you return

      FIRE          KIND      STATE  FUEL
      cooking fire  campfire  out    0
      nying         log fire  out    0

      ITEM          KIND   WARMTH  STATE
      elk steak     meat   cold    fresh, 14.5% spoiled, 68% frozen
      char          fish   cold    spoiled
      reindeer leg  meat   cold    frozen, 0% thawed
      hare pelt     thin   cold    wet, 59.6% dry
      elk hide      thick  cold    wet, 35.306% dry

      """
    expect report_of("world next --for 5h --save next") == """
      You were away for 5h, which is 2d 12h in the game.

      REAL TIME (+01:00)   GAME TIME                   SKY    EVENT
      2027-01-08 02:00:00  year 1, Vinter 1, 17:00:00  night  you leave
      2027-01-08 02:40:00  year 1, Vinter 2, 01:00:00  night  elk steak freezes
      2027-01-08 07:00:00  year 1, Vinter 4, 05:00:00  night  you return

      FIRE          KIND      STATE  FUEL
      cooking fire  campfire  out    0
      nying         log fire  out    0

      ITEM          KIND   WARMTH  STATE
      elk steak     meat   cold    frozen, 0% thawed, 16.5% spoiled
      char          fish   cold    spoiled
      reindeer leg  meat   cold    frozen, 0% thawed
      hare pelt     thin   cold    wet, 59.6% dry
      elk hide      thick  cold    wet, 45.706% dry

      """
    expect report_of("world next --for 14d") == """
      You were away for 14d, which is 168d in the game.

      REAL TIME (+01:00)   GAME TIME                    SKY    EVENT
      2027-01-08 07:00:00  year 1, Vinter 4, 05:00:00   night  you leave
      2027-01-08 19:26:27  year 1, Vinter 10, 10:17:35  day    elk hide is dry
      2027-01-08 23:43:30  year 2, Vår 2, 13:42:00      day    hare pelt is dry
      2027-01-09 09:55:00  year 2, Vår 7, 16:00:00      day    elk steak thaws
      2027-01-09 09:55:00  year 2, Vår 7, 16:00:00      day    reindeer leg thaws
      2027-01-09 19:13:45  year 2, Sommar 2, 07:45:00   day    elk steak spoils
      2027-01-09 19:55:00  year 2, Sommar 2, 16:00:00   day    reindeer leg spoils
      2027-01-22 07:00:00  year 6, Vår 2, 05:00:00      night  you return

      FIRE          KIND      STATE  FUEL
      cooking fire  campfire  out    0
      nying         log fire  out    0

      ITEM          KIND   WARMTH  STATE
      elk steak     meat   cold    spoiled
      char          fish   cold    spoiled
      reindeer leg  meat   cold    spoiled
      hare pelt     thin   cold    dry
      elk hide      thick  cold    dry

      """
  })
}

// Its meat thaws by day and freezes by night, and doesn't spoil while it's cold.
const frosty_nights: Str = `
  {
    "ratio": {"real": 1, "game": 12},
    "seasons": [
      {"name": "Vår", "days": 2, "sunrise": "06:00", "sunset": "18:00", "steady": true},
      {"name": "Sen vinter", "days": 2, "sunrise": "08:00", "sunset": "14:00", "steady": true}
    ],
    "fires": {
      "log fire": {"burns": {"usually": "8 per night", "in": {"Sen vinter": "16 per night"}}}
    },
    "food": {
      "meat": {
        "thaws": {"warm": "20% per game hour", "cold": "25% per game hour by day"},
        "spoils": {"warm": "1% per game hour", "cold": "0"},
        "freezes": "200% per night"
      }
    }
  }
  `

const frozen_loin: Str = `{"name": "loin", "kind": "meat", "state": "frozen"}`
const spring_dawn: Str = `"season": "Vår", "day": 1, "time": "06:00"`

test "food spoils, freezes and thaws in one tick, on a night that spans New Year" with scenarios {
  world = changed(frosty_nights, `
    {"food": {"meat": {
      "thaws": {"cold": "0"},
      "spoils": {"cold": "5% per game hour"},
      "freezes": "10% per game hour"
    }}}
    `)
  camp = camp_of(
    fires: `{"name": "nying", "kind": "log fire", "fuel": 20}, `
      + `{"name": "stump", "kind": "log fire", "fuel": 11}`,
    items: `{"name": "ribs", "kind": "meat", "state": "fresh", "progress": 90, "freezing": 80}, `
      + `{"name": "liver", "kind": "meat", "state": "fresh", "progress": 10, "freezing": 80}, `
      + `{"name": "heart", "kind": "meat", "state": "fresh", "freezing": 40, "near": ["nying"]}, `
      + `{"name": "loin", "kind": "meat", "state": "frozen", "progress": 60, "spoilage": 25, `
      + `"near": ["stump"]}`,
    date: `"season": "Sen vinter", "day": 2, "time": "14:00"`,
  )
  with_files(world, camp, () => {
    expect report_of("world camp --for 80m") == """
      You were away for 1h 20m, which is 16h in the game.

      REAL TIME (+01:00)   GAME TIME                       SKY    EVENT
      2027-01-07 22:00:00  year 1, Sen vinter 2, 14:00:00  night  you leave
      2027-01-07 22:10:00  year 1, Sen vinter 2, 16:00:00  night  ribs spoils
      2027-01-07 22:10:00  year 1, Sen vinter 2, 16:00:00  night  liver freezes
      2027-01-07 22:10:00  year 1, Sen vinter 2, 16:00:00  night  loin thaws
      2027-01-07 23:00:00  year 2, Vår 1, 02:00:00         night  stump burns out
      2027-01-07 23:00:00  year 2, Vår 1, 02:00:00         night  loin goes cold
      2027-01-07 23:20:00  year 2, Vår 1, 06:00:00         day    you return

      FIRE   KIND      STATE    FUEL
      nying  log fire  burning  7
      stump  log fire  out      0

      ITEM   KIND  WARMTH  STATE
      ribs   meat  cold    spoiled
      liver  meat  cold    frozen, 0% thawed, 20% spoiled
      heart  meat  warm    fresh, 16% spoiled, 40% frozen
      loin   meat  cold    fresh, 55% spoiled, 40% frozen

      """
  })
}

test "food may thaw every day and freeze every night" with scenarios {
  world = changed(frosty_nights, `{"food": {"meat": {"spoils": {"cold": "1% per game hour"}}}}`)
  camp = camp_of(items: frozen_loin, date: spring_dawn)
  with_files(world, camp, () => {
    expect report_of("world camp --for 6h") == """
      You were away for 6h, which is 3d in the game.

      REAL TIME (+01:00)   GAME TIME                       SKY    EVENT
      2027-01-07 22:00:00  year 1, Vår 1, 06:00:00         day    you leave
      2027-01-07 22:20:00  year 1, Vår 1, 10:00:00         day    loin thaws
      2027-01-07 23:30:00  year 1, Vår 2, 00:00:00         night  loin freezes
      2027-01-08 00:20:00  year 1, Vår 2, 10:00:00         day    loin thaws
      2027-01-08 01:35:00  year 1, Sen vinter 1, 01:00:00  night  loin freezes
      2027-01-08 02:30:00  year 1, Sen vinter 1, 12:00:00  day    loin thaws
      2027-01-08 03:25:00  year 1, Sen vinter 1, 23:00:00  night  loin freezes
      2027-01-08 04:00:00  year 1, Sen vinter 2, 06:00:00  night  you return

      ITEM  KIND  WARMTH  STATE
      loin  meat  cold    frozen, 0% thawed, 40% spoiled

      """

    write_file("world", frosty_nights)
    expect run_command("world camp --for 100000d")
      == refusal(2, "food would freeze more than 10,000 times in this absence")
  })
}

test "an absence may have 10,000 freezes in all, and one with more saves nothing" with scenarios {
  camp = camp_of(items: "{frozen_loin}, {frozen_loin.replace("loin", "ribs")}", date: spring_dawn)
  with_files(frosty_nights, camp, () => {
    left = read_file("camp")

    // Each freezes once in a game day, which is 2 real hours.
    expect report_of("world camp --for 10000h").count(" freezes\n") == 10_000
    for absence in ["10002h", "10002h --save camp", "100000d --save next"] {
      expect run_command("world camp --for {absence}")
        == refusal(2, "food would freeze more than 10,000 times in this absence")
    }

    expect read_file("camp") == left and read_file("next") is none
    for _ in 0..2 {
      expect report_of("world camp --for 5002h --save camp").count(" freezes\n") == 5002
    }
  })
}

test "frozen food spoils on from where it was, even if its kind never freezes" with scenarios {
  camp = camp_of(
    fires: `{"name": "hearth", "kind": "campfire", "fuel": 10}`,
    items: `{"name": "loin", "kind": "meat", "state": "frozen", "spoilage": 29.5, `
      + `"near": ["hearth"]}`,
  )
  with_files(norrland, camp, () => {
    expect report_of("world camp --for 5m --save camp")
      .ends_with("  frozen, 20% thawed, 29.5% spoiled\n")
    expect read_file("camp") is some(frozen) and frozen.contains(`"spoilage": "29.5"`)

    expect report_of("world camp --for 25m --save camp").ends_with("  fresh, 31% spoiled\n")
    expect read_file("camp") is some(fresh) and not fresh.contains("spoilage")
  })
}

test "freezing is shown and saved just when it's above zero" with scenarios {
  (written, shown, saved) = each(
    ("40", ", 40% frozen", `"40"`),
    (`"200/3"`, ", 66.666% frozen", `"200/3"`),
    ("0.000001", ", 0% frozen", `"0.000001"`),
    (`"1/100000000000000000039"`, "", ""),
    ("0", "", ""),
  )
  camp =
    camp_of(items: `{"name": "char", "kind": "fish", "state": "fresh", "freezing": ` + "{written}}")
  with_files(norrland, camp, () => {
    expect report_of("world camp --for 5m --save camp").ends_with("  fresh, 1% spoiled{shown}\n")
    expect (read_file("camp")?.cut_text(`"freezing": `).1?.cut(',').0 else "") == saved
  })
}
