// Reading a camp that a person wrote, or that was saved at another ratio.
import server/scenarios { read_file, run_command, write_file }
import ../main { refusal, report_of, with_files }
import ./inputs { at_ratio, camp_of, example_camp, norrland, small_world }

test "fractions that a person wrote are rounded, and then splitting changes nothing"
    with scenarios {
  camp = camp_of(
    fires: `{"name": "cooking fire", "kind": "campfire", "fuel": "10/7"}`,
    items: `{"name": "hare pelt", "kind": "thin", "state": "wet", "progress": "100/7", `
      + `"near": ["cooking fire"]}`,
  )
  with_files(norrland, camp, () => {
    expect report_of("world camp --for 3m --save next") == """
      You were away for 3m, which is 36m in the game.

      REAL TIME (+01:00)   GAME TIME                 SKY    EVENT
      2027-01-07 22:00:00  year 1, Höst 9, 17:00:00  night  you leave
      2027-01-07 22:03:00  year 1, Höst 9, 17:36:00  night  you return

      FIRE          KIND      STATE    FUEL
      cooking fire  campfire  burning  0.679

      ITEM       KIND  WARMTH  STATE
      hare pelt  thin  warm    wet, 17.285% dry

      """
    expect report_of("world next --for 7m --save next") == """
      You were away for 7m, which is 1h 24m in the game.

      REAL TIME (+01:00)   GAME TIME                 SKY    EVENT
      2027-01-07 22:03:00  year 1, Höst 9, 17:36:00  night  you leave
      2027-01-07 22:05:42  year 1, Höst 9, 18:08:34  night  cooking fire burns out
      2027-01-07 22:05:42  year 1, Höst 9, 18:08:34  night  hare pelt goes cold
      2027-01-07 22:10:00  year 1, Höst 9, 19:00:00  night  you return

      FIRE          KIND      STATE  FUEL
      cooking fire  campfire  out    0

      ITEM       KIND  WARMTH  STATE
      hare pelt  thin  cold    wet, 20% dry

      """

    _ = report_of("world camp --for 10m --save whole")
    expect read_file("next") == read_file("whole")
  })
}

test "reading never puts out a fire, lights one or finishes an item" with scenarios {
  camp = camp_of(
    fires: `{"name": "ember", "kind": "campfire", "fuel": "1/100000000000000000039"}, `
      + `{"name": "ashes", "kind": "campfire", "fuel": "0/7"}`,
    items: `{"name": "char", "kind": "fish", "state": "fresh", "near": ["ember"], `
      + `"progress": "10000000000000000003899/100000000000000000039"}`,
    ticks: 9999,
  )
  with_files(norrland, camp, () => {
    expect report_of("world camp --for 0s") == """
      You were away for 0s, which is 0s in the game.

      REAL TIME (+01:00)   GAME TIME                 SKY    EVENT
      2027-01-07 22:00:00  year 1, Höst 9, 17:00:00  night  you leave
      2027-01-07 22:00:00  year 1, Höst 9, 17:00:00  night  you return

      FIRE   KIND      STATE    FUEL
      ember  campfire  burning  0.001
      ashes  campfire  out      0

      ITEM  KIND  WARMTH  STATE
      char  fish  warm    fresh, 99.999% spoiled

      """
    expect report_of("world camp --for 1s") == """
      You were away for 1s, which is 12s in the game.

      REAL TIME (+01:00)   GAME TIME                 SKY    EVENT
      2027-01-07 22:00:00  year 1, Höst 9, 17:00:00  night  you leave
      2027-01-07 22:00:00  year 1, Höst 9, 17:00:00  night  char spoils
      2027-01-07 22:00:00  year 1, Höst 9, 17:00:00  night  ember burns out
      2027-01-07 22:00:01  year 1, Höst 9, 17:00:12  night  you return

      FIRE   KIND      STATE  FUEL
      ember  campfire  out    0
      ashes  campfire  out    0

      ITEM  KIND  WARMTH  STATE
      char  fish  cold    spoiled

      """
  })
}

test "ticks and progress that no ratio could have saved are refused" with scenarios {
  with_files(norrland, example_camp, () => {
    for ticks in [-1, 10_000] {
      write_file("camp", camp_of(ticks: ticks))
      expect run_command("world camp --for 1h")
        == refusal(1, "camp: left.game: `ticks` must be from 0 to 9,999")
    }

    write_file(
      "camp",
      camp_of(items: `{"name": "char", "kind": "fish", "state": "fresh", "progress": "701/7"}`),
    )
    expect run_command("world camp --for 1h")
      == refusal(1, "camp: items[0].progress: must be less than 100")
  })
}

test "progress below zero is refused with its own limits" with scenarios {
  camp = camp_of(items: `{"name": "char", "kind": "fish", "state": "fresh", "progress": -1}`)
  with_files(norrland, camp, () => {
    expect run_command("world camp --for 1h") == refusal(
      1,
      "camp: items[0].progress: must be at least 0 and less than 100, "
        + "with at most 6 decimals or as a fraction such as 10/3",
    )
  })
}

test "a camp that was saved at 1:12 carries on at 1:20" with scenarios {
  with_files(norrland, example_camp, () => {
    _ = report_of("world camp --for 1h7s --save camp")
    expect read_file("camp") is some(saved) and saved.contains("274519914893617/10800000000000")

    write_file("world", at_ratio(norrland, 1, 20))
    expect report_of("world camp --for 1h") == """
      You were away for 1h, which is 20h in the game.

      REAL TIME (+01:00)   GAME TIME                   SKY    EVENT
      2027-01-07 23:00:07  year 1, Höst 10, 05:01:24   night  you leave
      2027-01-07 23:20:02  year 1, Höst 10, 11:40:00   day    char spoils
      2027-01-08 00:00:07  year 1, Vinter 1, 01:01:24  night  you return

      FIRE          KIND      STATE    FUEL
      cooking fire  campfire  out      0
      nying         log fire  burning  2.277

      ITEM          KIND   WARMTH  STATE
      elk steak     meat   cold    fresh, 10.505% spoiled
      char          fish   warm    spoiled
      reindeer leg  meat   cold    frozen, 0% thawed
      hare pelt     thin   cold    wet, 59.6% dry
      elk hide      thick  warm    wet, 30.974% dry

      """
  })
}

test "a camp that was saved within a game millisecond at 70:1440 carries on at 1:24"
    with scenarios {
  with_files(at_ratio(norrland, 70, 1440), example_camp, () => {
    _ = report_of("world camp --for 17m --save camp")
    expect read_file("camp") is some(saved) and saved.contains(`"ticks": 1`)

    write_file("world", at_ratio(norrland, 1, 24))
    expect report_of("world camp --for 20m") == """
      You were away for 20m, which is 8h in the game.

      REAL TIME (+01:00)   GAME TIME                  SKY    EVENT
      2027-01-07 22:17:00  year 1, Höst 9, 22:49:42   night  you leave
      2027-01-07 22:37:00  year 1, Höst 10, 06:49:42  night  you return

      FIRE          KIND      STATE    FUEL
      cooking fire  campfire  burning  0.75
      nying         log fire  burning  23.23

      ITEM          KIND   WARMTH  STATE
      elk steak     meat   warm    fresh, 13.242% spoiled
      char          fish   warm    fresh, 62.4% spoiled
      reindeer leg  meat   cold    frozen, 0% thawed
      hare pelt     thin   warm    wet, 79.142% dry
      elk hide      thick  warm    wet, 11.033% dry

      """
  })
}

test "a camp that's past the game clock's end at the new ratio is refused" with scenarios {
  camp = example_camp.replace(`"year": 1`, `"year": 200000`)
  with_files(norrland, camp, () => {
    _ = report_of("world camp --for 1h7s --save camp")

    write_file("world", at_ratio(norrland, 10_000, 1))
    expect run_command("world camp --for 0s")
      == refusal(1, "camp: left.game: the year is out of range")
  })
}

test "a camp is refused if the world no longer has its day, or even a dead fire's kind"
    with scenarios {
  (was, now, message) = each(
    (`"days": 10`, `"days": 8`, "left.game: the season has no such day"),
    ("campfire", "stove", `fires[0].kind: the world has no kind of fire called "campfire"`),
  )
  world = norrland.replace(was, now)
  camp = camp_of(fires: `{"name": "ashes", "kind": "campfire", "fuel": 0}`)
  with_files(world, camp, () => {
    expect run_command("world camp --for 1h") == refusal(1, "camp: {message}")
  })
}

test "a dead fire of a kind that the world never had is refused" with scenarios {
  camp = camp_of(
    fires: `{"name": "ashes", "kind": "stove", "fuel": 0}`,
    date: `"season": "Vår", "day": 1, "time": "18:00"`,
  )
  with_files(small_world, camp, () => {
    expect run_command("world camp --for 1h")
      == refusal(1, `camp: fires[0].kind: the world has no kind of fire called "stove"`)
  })
}
