// Embers: how long they last, what they warm and how they're saved.
import server/scenarios { read_file, run_command, write_file }
import ../main { events_in, report_of, with_files }
import ./inputs { at_ratio, camp_of, changed, example_camp, norrland, seasonal }

// Its log fires burn 1 per game hour all year, and only they have embers.
const hourly_logs: Text = changed(seasonal, `
  {"fires": {
    "campfire": {"embers": 0},
    "log fire": {
      "burns": {"usually": "1 per game hour", "in": {"Vinter": "1 per game hour"}},
      "embers": 90
    }
  }}
  `)

test "things go cold only when the embers die" with scenarios {
  world = changed(seasonal, `{"fires": {"campfire": {"embers": 30}, "log fire": {"embers": 90}}}`)
  with_files(world, example_camp, () => {
    expect report_of("world camp --for 9h") == """
      You were away for 9h, which is 4d 12h in the game.

      REAL TIME (+01:00)   GAME TIME                   SKY    EVENT
      2027-01-07 22:00:00  year 1, Höst 9, 17:00:00    night  you leave
      2027-01-07 22:10:00  year 1, Höst 9, 19:00:00    night  char thaws
      2027-01-07 22:25:00  year 1, Höst 9, 22:00:00    night  elk steak thaws
      2027-01-07 22:40:00  year 1, Höst 10, 01:00:00   night  cooking fire burns down to embers
      2027-01-07 22:42:30  year 1, Höst 10, 01:30:00   night  cooking fire burns out
      2027-01-07 22:42:30  year 1, Höst 10, 01:30:00   night  elk steak goes cold
      2027-01-07 22:42:30  year 1, Höst 10, 01:30:00   night  hare pelt goes cold
      2027-01-07 23:33:20  year 1, Höst 10, 11:40:00   day    char spoils
      2027-01-08 00:42:17  year 1, Vinter 1, 01:27:25  night  nying burns down to embers
      2027-01-08 00:49:47  year 1, Vinter 1, 02:57:25  night  nying burns out
      2027-01-08 00:49:47  year 1, Vinter 1, 02:57:25  night  elk hide goes cold
      2027-01-08 02:40:00  year 1, Vinter 2, 01:00:00  night  elk steak freezes
      2027-01-08 07:00:00  year 1, Vinter 4, 05:00:00  night  you return

      FIRE          KIND      STATE  FUEL
      cooking fire  campfire  out    0
      nying         log fire  out    0

      ITEM          KIND   WARMTH  STATE
      elk steak     meat   cold    frozen, 0% thawed, 17.125% spoiled
      char          fish   cold    spoiled
      reindeer leg  meat   cold    frozen, 0% thawed
      hare pelt     thin   cold    wet, 62.1% dry
      elk hide      thick  cold    wet, 46.854% dry

      """
  })
}

test "embers warm what's near them, but a fire that's written with no fuel is out" with scenarios {
  camp = camp_of(
    fires: `{"name": "nying", "kind": "log fire", "fuel": 2}, `
      + `{"name": "old pit", "kind": "log fire", "fuel": 0}`,
    items: `{"name": "hare pelt", "kind": "thin", "state": "wet", "near": ["nying"]}, `
      + `{"name": "elk steak", "kind": "meat", "state": "frozen", "near": ["old pit"]}`,
  )
  with_files(hourly_logs, camp, () => {
    expect report_of("world camp --for 15m") == """
      You were away for 15m, which is 3h in the game.

      REAL TIME (+01:00)   GAME TIME                 SKY    EVENT
      2027-01-07 22:00:00  year 1, Höst 9, 17:00:00  night  you leave
      2027-01-07 22:10:00  year 1, Höst 9, 19:00:00  night  nying burns down to embers
      2027-01-07 22:15:00  year 1, Höst 9, 20:00:00  night  you return

      FIRE     KIND      STATE   FUEL
      nying    log fire  embers  0
      old pit  log fire  out     0

      ITEM       KIND  WARMTH  STATE
      hare pelt  thin  warm    wet, 15% dry
      elk steak  meat  cold    frozen, 0% thawed

      """
  })
}

test "fires that burn down or out in one tick are listed in the camp's order" with scenarios {
  world = changed(hourly_logs, `{"fires": {"log fire": {"embers": 60}}}`)
  camp = camp_of(
    fires: `{"name": "north fire", "kind": "log fire", "fuel": 4}, `
      + `{"name": "south fire", "kind": "log fire", "fuel": 5}, `
      + `{"name": "cooking fire", "kind": "campfire", "fuel": 6.25}`,
    items: `{"name": "elk steak", "kind": "meat", "state": "frozen", "near": ["north fire"]}, `
      + `{"name": "hare pelt", "kind": "thin", "state": "wet", `
      + `"near": ["cooking fire", "south fire"]}`,
  )
  with_files(world, camp, () => {
    expect report_of("world camp --for 25m") == """
      You were away for 25m, which is 5h in the game.

      REAL TIME (+01:00)   GAME TIME                 SKY    EVENT
      2027-01-07 22:00:00  year 1, Höst 9, 17:00:00  night  you leave
      2027-01-07 22:20:00  year 1, Höst 9, 21:00:00  night  north fire burns down to embers
      2027-01-07 22:25:00  year 1, Höst 9, 22:00:00  night  elk steak thaws
      2027-01-07 22:25:00  year 1, Höst 9, 22:00:00  night  north fire burns out
      2027-01-07 22:25:00  year 1, Höst 9, 22:00:00  night  south fire burns down to embers
      2027-01-07 22:25:00  year 1, Höst 9, 22:00:00  night  cooking fire burns out
      2027-01-07 22:25:00  year 1, Höst 9, 22:00:00  night  elk steak goes cold
      2027-01-07 22:25:00  year 1, Höst 9, 22:00:00  night  you return

      FIRE          KIND      STATE   FUEL
      north fire    log fire  out     0
      south fire    log fire  embers  0
      cooking fire  campfire  out     0

      ITEM       KIND  WARMTH  STATE
      elk steak  meat  cold    fresh, 0% spoiled
      hare pelt  thin  warm    wet, 25% dry

      """
  })
}

test "embers are timed by the game's clock, whatever the ratio" with scenarios {
  camp = camp_of(
    fires: `{"name": "nying", "kind": "log fire", "fuel": 2}`,
    items: `{"name": "elk steak", "kind": "meat", "state": "frozen", "near": ["nying"]}`,
  )
  with_files(at_ratio(hourly_logs, 70, 1440), camp, () => {
    expect report_of("world camp --for 20m") == """
      You were away for 20m, which is 6h 51m 25.714s in the game.

      REAL TIME (+01:00)   GAME TIME                 SKY    EVENT
      2027-01-07 22:00:00  year 1, Höst 9, 17:00:00  night  you leave
      2027-01-07 22:05:50  year 1, Höst 9, 19:00:00  night  nying burns down to embers
      2027-01-07 22:10:12  year 1, Höst 9, 20:30:00  night  nying burns out
      2027-01-07 22:10:12  year 1, Höst 9, 20:30:00  night  elk steak goes cold
      2027-01-07 22:20:00  year 1, Höst 9, 23:51:25  night  you return

      FIRE   KIND      STATE  FUEL
      nying  log fire  out    0

      ITEM       KIND  WARMTH  STATE
      elk steak  meat  cold    frozen, 70% thawed

      """
  })
}

test "the longest embers last through days, nights and a new season" with scenarios {
  world = changed(hourly_logs, `{"fires": {"log fire": {"embers": 10000}}}`)
  camp = camp_of(
    fires: `{"name": "nying", "kind": "log fire", "fuel": 1}`,
    items: `{"name": "elk hide", "kind": "thick", "state": "wet", "near": ["nying"]}`,
  )
  with_files(world, camp, () => {
    expect report_of("world camp --for 17h") == """
      You were away for 17h, which is 8d 12h in the game.

      REAL TIME (+01:00)   GAME TIME                   SKY    EVENT
      2027-01-07 22:00:00  year 1, Höst 9, 17:00:00    night  you leave
      2027-01-07 22:05:00  year 1, Höst 9, 18:00:00    night  nying burns down to embers
      2027-01-08 06:09:07  year 1, Vinter 3, 18:49:34  night  elk hide is dry
      2027-01-08 11:58:20  year 1, Vinter 6, 16:40:00  night  nying burns out
      2027-01-08 15:00:00  year 1, Vinter 8, 05:00:00  night  you return

      FIRE   KIND      STATE  FUEL
      nying  log fire  out    0

      ITEM      KIND   WARMTH  STATE
      elk hide  thick  cold    dry

      """
  })
}

test "a mistake in `embers` exits with 1, and names the field" with scenarios {
  (mistake, kind) = each(
    (`{"fires": {"log fire": {"embers": 10001}}}`, "log fire"),
    (`{"fires": {"campfire": {"embers": 1.5}}}`, "campfire"),
  )
  world = changed(seasonal, mistake)
  with_files(world, example_camp, () => {
    outcome = run_command("world camp --for 1h")
    expect outcome.exit_code == 1 and outcome.stdout == ""
    expect outcome.stderr.contains(kind) and outcome.stderr.contains(".embers: ")
  })
}

test "embers that were saved at 70:1440 die on time at 1:12" with scenarios {
  camp = camp_of(fires: `{"name": "nying", "kind": "log fire", "fuel": 2}`)
  with_files(at_ratio(hourly_logs, 70, 1440), camp, () => {
    expect events_in(report_of("world camp --for 6m --save camp"))
      == ["2027-01-07 22:05:50 year 1, Höst 9, 19:00:00 night nying burns down to embers"]
    expect read_file("camp") is some(saved) and saved.contains(`"embers_left": "606/7"`)

    write_file("world", hourly_logs)
    expect events_in(report_of("world camp --for 1h"))
      == ["2027-01-07 22:13:12 year 1, Höst 9, 20:30:00 night nying burns out"]
  })
}

test "a new length of embers is only for the fires that still burn" with scenarios {
  camp = camp_of(
    fires: `{"name": "ashes", "kind": "log fire", "fuel": 1}, `
      + `{"name": "coals", "kind": "log fire", "fuel": 2}, `
      + `{"name": "blaze", "kind": "log fire", "fuel": 4}`
  )
  with_files(hourly_logs, camp, () => {
    _ = report_of("world camp --for 15m --save camp")

    write_file("world", changed(hourly_logs, `{"fires": {"log fire": {"embers": 150}}}`))
    expect events_in(report_of("world camp --for 1h")) == [
      "2027-01-07 22:17:30 year 1, Höst 9, 20:30:00 night coals burns out",
      "2027-01-07 22:20:00 year 1, Höst 9, 21:00:00 night blaze burns down to embers",
      "2027-01-07 22:32:30 year 1, Höst 9, 23:30:00 night blaze burns out",
    ]
  })
}

test "saved embers keep their time, even if their kind no longer has any" with scenarios {
  camp = camp_of(fires: `{"name": "nying", "kind": "log fire", "fuel": 0, "embers_left": 90}`)
  with_files(norrland, camp, () => {
    expect report_of("world camp --for 5m1s --save camp").ends_with("log fire  embers  0\n")
    expect read_file("camp") is some(warm) and warm.contains(`"embers_left": "29.8"`)

    expect events_in(report_of("world camp --for 5m --save camp"))
      == ["2027-01-07 22:07:30 year 1, Höst 9, 18:30:00 night nying burns out"]
    expect read_file("camp") is some(out) and not out.contains("embers")
  })
}

test "reading never puts out embers, or makes any" with scenarios {
  (minutes, row) = each((`"1/100000000000000000039"`, "embers  0\n"), ("0", "out    0\n"))
  camp = camp_of(
    fires: `{"name": "nying", "kind": "log fire", "fuel": 0, "embers_left": ` + "{minutes}}"
  )
  with_files(norrland, camp, () => { expect report_of("world camp --for 0s").ends_with(row) })
}
