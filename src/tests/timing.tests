// The two clocks, and what the report shows just before and at an event.
import server/scenarios { run_command, write_file }
import ../main { refusal, report_of, with_files }
import ./inputs { at_ratio, camp_of, changed, endless_spring, example_camp, norrland, small_world }

test "an empty camp, and no time away" with scenarios {
  game = `{"year": 2, "season": "Vår", "day": 1, "time": "06:00"}`
  camp = `{"left": {"real": "2027-01-07T22:00:00-03:30", "game": ` + game + "}}"
  with_files(norrland, camp, () => {
    expect run_command("world camp --for 0s").stdout == """
      You were away for 0s, which is 0s in the game.

      REAL TIME (-03:30)   GAME TIME                SKY  EVENT
      2027-01-07 22:00:00  year 2, Vår 1, 06:00:00  day  you leave
      2027-01-07 22:00:00  year 2, Vår 1, 06:00:00  day  you return

      """
  })
}

test "a fire shows some fuel until the very millisecond at which it dies" with scenarios {
  with_files(norrland, example_camp, () => {
    just_before = run_command("world camp --for 39m59.999s").stdout
    expect just_before.starts_with("You were away for 39m 59.999s, which is 7h 59m 59.988s in")
    expect just_before.contains("campfire  burning  0.001\n")
      and not just_before.contains("goes cold")

    on_time = run_command("world camp --for 40m").stdout
    expect on_time.contains("campfire  out      0\n") and on_time.contains("cold    wet, 50% dry")
  })
}

test "what's unfinished never shows 100%" with scenarios {
  with_files(norrland, example_camp, () => {
    expect run_command("world camp --for 9m59.999s").stdout.contains("frozen, 99.999% thawed")
  })
}

test "doubling the ratio moves a per-minute event on the game's clock, and a per-hour one on the real"
    with scenarios {
  with_files(at_ratio(norrland, 1, 24), example_camp, () => {
    diary = run_command("world camp --for 1h").stdout
    expect diary.contains("22:10:00  year 1, Höst 9, 21:00:00   night  char thaws")
    expect diary.contains("22:12:30  year 1, Höst 9, 22:00:00   night  elk steak thaws")
  })
}

test "both clocks and the sky turn over in the very tick of sunset" with scenarios {
  (absence, line) = each(
    ("59m59.999s", "22:59:59  year 1, Höst 1, 17:59:59  day  you return"),
    ("1h", "23:00:00  year 1, Höst 1, 18:00:00  night  you return"),
  )
  camp = example_camp.replace(`"day": 9`, `"day": 1`)
  with_files(at_ratio(norrland, 1, 1), camp, () => {
    expect run_command("world camp --for {absence}").stdout.contains(line)
  })
}

test "a rate per night gives nothing under the midnight sun, and runs all through the polar night"
    with scenarios {
  world = changed(small_world, `
    {
      "ratio": {"real": 1, "game": 24},
      "seasons": [
        {"name": "Sol", "days": 2, "sunrise": "00:00", "sunset": "24:00", "steady": true},
        {"name": "Mörker", "days": 3, "sunrise": "12:00", "sunset": "12:00", "steady": true}
      ],
      "fires": {"log": {"burns": "4 per night"}}
    }
    `)
  camp = camp_of(
    fires: `{"name": "nying", "kind": "log", "fuel": 10}`,
    items: `{"name": "hare pelt", "kind": "thin", "state": "wet"}`,
    date: `"season": "Sol", "day": 1, "time": "00:00"`,
  )
  with_files(world, camp, () => {
    expect report_of("world camp --for 5h") == """
      You were away for 5h, which is 5d in the game.

      REAL TIME (+01:00)   GAME TIME                   SKY    EVENT
      2027-01-07 22:00:00  year 1, Sol 1, 00:00:00     day    you leave
      2027-01-08 02:00:00  year 1, Mörker 3, 00:00:00  night  nying burns out
      2027-01-08 03:00:00  year 2, Sol 1, 00:00:00     day    you return

      FIRE   KIND  STATE  FUEL
      nying  log   out    0

      ITEM       KIND  WARMTH  STATE
      hare pelt  thin  cold    wet, 48% dry

      """
  })
}

// Returns the change that gives a world seasons of these lengths, called "0", "1" and so on.
fn seasons_of(lengths: [Int]) -> Text {
  seasons = List.filled_by(
    lengths.size,
    index => "\{\"name\": \"{index}\", \"days\": {lengths[index]}, "
      + `"sunrise": "00:00", "sunset": "24:00"}`,
  )
  `{"seasons": [` + seasons.join(", ") + "]}"
}

// This ratio gives a day the most ticks.
const slowest_clock: Text = at_ratio(endless_spring, 10_000, 1)

test "a year that the game's clock can't hold is a mistake in the world" with scenarios {
  world = changed(slowest_clock, seasons_of(List.filled(107, 100_000)))
  with_files(world, example_camp, () => {
    expect run_command("world camp --for 1h")
      == refusal(1, "world: seasons: a year can have at most 4,000,000 days")
  })
}

test "the longest year can be played through, and one more day is refused" with scenarios {
  game = `{"year": 1, "season": "39", "day": 100000, "time": "23:59:59.999"}`
  camp = `{"left": {"real": "2027-01-07T22:00:00Z", "game": ` + game + "}}"
  world = changed(slowest_clock, seasons_of(List.filled(40, 100_000)))
  with_files(world, camp, () => {
    expect run_command("world camp --for 10s").stdout.contains("year 2, 0 1, 00:00:00")

    write_file("world", changed(slowest_clock, seasons_of(List.filled(40, 100_000) + [1])))
    expect run_command("world camp --for 10s").exit_code == 1
  })
}
