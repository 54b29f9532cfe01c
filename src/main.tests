// These tests run the real main on a simulated machine, and are about its command line and exit
// codes. Each other subject has a file in tests/, which uses the helpers here.
import json
import server/scenarios {
  CommandResult, check_all_or_nothing, check_concurrent, read_file, read_file_bytes, run_command,
  start_command, write_file,
}
import ./tests/inputs {
  at_ratio, camp_of, changed, endless_spring, example_camp, nine_hours, norrland, seasonal,
}

// The first version of the program saved this, and players may still have files like it.
const first_save: Str = embed "../examples/after-17-minutes.json"

// Runs the scene on a machine whose only files are "world" and "camp".
pub fn with_files(world_file: Str, camp_file: Str, scene: fn()) {
  scenarios.run(main, autostart: false, files: [("world", world_file), ("camp", camp_file)], scene)
}

pub fn refusal(exit_code: u8, message: Str) -> CommandResult {
  CommandResult { exit_code, stderr: "away: {message}\n" }
}

// Runs a command that has to succeed with no complaint, and returns its report.
pub fn report_of(command: Str) -> Text {
  outcome = run_command(command)
  expect outcome.stderr == "" and outcome.exit_code == 0
  outcome.stdout
}

// Returns the lines of a report's diary, without their padding or the player's comings and goings.
pub fn events_in(printed: Str) -> List<Text> {
  printed.lines()
    .filter(line => line.starts_with("20") and not line.contains("  you "))
    .map(line => line.words().list().join(" "))
}

test "the example, by its length or by the time of return in any zone" with scenarios {
  absence = each("--for 9h", "--until 2027-01-08T07:00:00+01:00", "--until 2027-01-08T06:00:00Z")
  with_files(norrland, example_camp, () => {
    expect run_command("world camp {absence}") == CommandResult { stdout: nine_hours }
  })
}

test "a fire shows some fuel until the very millisecond at which it dies" with scenarios {
  with_files(norrland, example_camp, () => {
    just_before = run_command("world camp --for 39m59.999s").stdout
    expect just_before.starts_with("You were away for 39m 59.999s, which is 7h 59m 59.988s in")
    expect just_before.contains("campfire  burning  0.001\n")
      and not just_before.contains("goes cold")

    on_time = run_command("world camp --for 40m").stdout
    expect on_time.contains("campfire  out      0\n") and on_time.contains("cold    wet, 50% dry")
  })
}

test "what's unfinished never shows 100%" with scenarios {
  with_files(norrland, example_camp, () => {
    expect run_command("world camp --for 9m59.999s").stdout.contains("frozen, 99.999% thawed")
  })
}

test "doubling the ratio moves a per-minute event on the game's clock, and a per-hour one on the real"
    with scenarios {
  with_files(at_ratio(norrland, 1, 24), example_camp, () => {
    diary = run_command("world camp --for 1h").stdout
    expect diary.contains("22:10:00  year 1, Höst 9, 21:00:00   night  char thaws")
    expect diary.contains("22:12:30  year 1, Höst 9, 22:00:00   night  elk steak thaws")
  })
}

test "both clocks and the sky turn over in the very tick of sunset" with scenarios {
  (absence, line) = each(
    ("59m59.999s", "22:59:59  year 1, Höst 1, 17:59:59  day  you return"),
    ("1h", "23:00:00  year 1, Höst 1, 18:00:00  night  you return"),
  )
  camp = example_camp.replace(`"day": 9`, `"day": 1`)
  with_files(at_ratio(norrland, 1, 1), camp, () => {
    expect run_command("world camp --for {absence}").stdout.contains(line)
  })
}

test "an empty camp, and no time away" with scenarios {
  game = `{"year": 2, "season": "Vår", "day": 1, "time": "06:00"}`
  camp = `{"left": {"real": "2027-01-07T22:00:00-03:30", "game": ` + game + "}}"
  with_files(norrland, camp, () => {
    expect run_command("world camp --for 0s").stdout == """
      You were away for 0s, which is 0s in the game.

      REAL TIME (-03:30)   GAME TIME                SKY  EVENT
      2027-01-07 22:00:00  year 2, Vår 1, 06:00:00  day  you leave
      2027-01-07 22:00:00  year 2, Vår 1, 06:00:00  day  you return

      """
  })
}

test "a mistake in a file exits with 1, and says where it is" with scenarios {
  with_files(norrland, example_camp, () => {
    write_file("typo", example_camp.replace("progress", "progres"))
    expect run_command("world typo --for 1h") == refusal(
      1,
      "typo: items[3].progres: line 14: progres isn't allowed here. Did you mean progress?",
    )
    write_file("stray", example_camp.replace(`["nying"]`, `["sauna"]`))
    expect run_command("world stray --for 1h")
      == refusal(1, `stray: items[4].near: the camp has no fire called "sauna"`)
  })
}

// Returns the change that gives a world seasons of these lengths, called "0", "1" and so on.
fn seasons_of(lengths: [Int]) -> Text {
  seasons = List.filled_by(
    lengths.size,
    index => "\{\"name\": \"{index}\", \"days\": {lengths[index]}, "
      + `"sunrise": "00:00", "sunset": "24:00"}`,
  )
  `{"seasons": [` + seasons.join(", ") + "]}"
}

// This ratio gives a day the most ticks.
const slowest_clock: Text = at_ratio(endless_spring, 10_000, 1)

test "a year that the game's clock can't hold is a mistake in the world" with scenarios {
  world = changed(slowest_clock, seasons_of(List.filled(107, 100_000)))
  with_files(world, example_camp, () => {
    expect run_command("world camp --for 1h")
      == refusal(1, "world: seasons: a year can have at most 4,000,000 days")
  })
}

test "the longest year can be played through, and one more day is refused" with scenarios {
  game = `{"year": 1, "season": "39", "day": 100000, "time": "23:59:59.999"}`
  camp = `{"left": {"real": "2027-01-07T22:00:00Z", "game": ` + game + "}}"
  world = changed(slowest_clock, seasons_of(List.filled(40, 100_000)))
  with_files(world, camp, () => {
    expect run_command("world camp --for 10s").stdout.contains("year 2, 0 1, 00:00:00")

    write_file("world", changed(slowest_clock, seasons_of(List.filled(40, 100_000) + [1])))
    expect run_command("world camp --for 10s").exit_code == 1
  })
}

test "a command that can't be carried out exits with 2" with scenarios {
  with_files(norrland, example_camp, () => {
    expect run_command("world x --for 1h") == refusal(2, `"x": no such file or folder`)
    for absence in ["", "--for 1h --until 2027-01-08T07:00:00Z"] {
      expect run_command("world camp {absence}")
        == refusal(2, "give either --for or --until (see --help)")
    }

    expect run_command("world camp --until 2027-01-07T20:59:59Z")
      == refusal(2, "the player can't return before leaving")
    expect run_command("world camp --for 8000y")
      == refusal(2, "the absence ends after the real year 9999")
  })
}

test "if an option is repeated, the last one counts" with scenarios {
  with_files(norrland, example_camp, () => {
    expect report_of("world camp --for 1h --for 9h --save first --save last") == nine_hours
    expect read_file("first") is none and read_file("last") is not none
  })
}

test "a camp is refused if the world no longer has its day, or even a dead fire's kind"
    with scenarios {
  (was, now, message) = each(
    (`"days": 10`, `"days": 8`, "left.game: the season has no such day"),
    ("campfire", "stove", `fires[0].kind: the world has no kind of fire called "campfire"`),
  )
  world = norrland.replace(was, now)
  camp = camp_of(fires: `{"name": "ashes", "kind": "campfire", "fuel": 0}`)
  with_files(world, camp, () => {
    expect run_command("world camp --for 1h") == refusal(1, "camp: {message}")
  })
}

test "a reader that goes away ends the tool with 141" with scenarios {
  with_files(norrland, example_camp, () => {
    process = start_command("world camp --for 9h")
    process.close_output()
    expect process.wait_for_exit(1m) == 141
  })
}

test "a save keeps its layout, and an old one can be carried on from" with scenarios {
  with_files(norrland, example_camp, () => {
    expect run_command("world camp --for 17m1ms --save next").exit_code == 0
    expect read_file("next") == first_save

    write_file("old", first_save)
    rest = run_command("world old --until 2027-01-08T07:00:00+01:00").stdout
    expect rest.cut_text("\nFIRE").1 == nine_hours.cut_text("\nFIRE").1
  })
}

test "a camp that was saved at 1:12 carries on at 1:20" with scenarios {
  with_files(norrland, example_camp, () => {
    _ = report_of("world camp --for 1h7s --save camp")
    expect read_file("camp") is some(saved) and saved.contains("274519914893617/10800000000000")

    write_file("world", at_ratio(norrland, 1, 20))
    expect report_of("world camp --for 1h") == """
      You were away for 1h, which is 20h in the game.

      REAL TIME (+01:00)   GAME TIME                   SKY    EVENT
      2027-01-07 23:00:07  year 1, Höst 10, 05:01:24   night  you leave
      2027-01-07 23:20:02  year 1, Höst 10, 11:40:00   day    char spoils
      2027-01-08 00:00:07  year 1, Vinter 1, 01:01:24  night  you return

      FIRE          KIND      STATE    FUEL
      cooking fire  campfire  out      0
      nying         log fire  burning  2.277

      ITEM          KIND   WARMTH  STATE
      elk steak     meat   cold    fresh, 10.505% spoiled
      char          fish   warm    spoiled
      reindeer leg  meat   cold    frozen, 0% thawed
      hare pelt     thin   cold    wet, 59.6% dry
      elk hide      thick  warm    wet, 30.974% dry

      """
  })
}

test "a camp that was saved within a game millisecond at 70:1440 carries on at 1:24"
    with scenarios {
  with_files(at_ratio(norrland, 70, 1440), example_camp, () => {
    _ = report_of("world camp --for 17m --save camp")
    expect read_file("camp") is some(saved) and saved.contains(`"ticks": 1`)

    write_file("world", at_ratio(norrland, 1, 24))
    expect report_of("world camp --for 20m") == """
      You were away for 20m, which is 8h in the game.

      REAL TIME (+01:00)   GAME TIME                  SKY    EVENT
      2027-01-07 22:17:00  year 1, Höst 9, 22:49:42   night  you leave
      2027-01-07 22:37:00  year 1, Höst 10, 06:49:42  night  you return

      FIRE          KIND      STATE    FUEL
      cooking fire  campfire  burning  0.75
      nying         log fire  burning  23.23

      ITEM          KIND   WARMTH  STATE
      elk steak     meat   warm    fresh, 13.242% spoiled
      char          fish   warm    fresh, 62.4% spoiled
      reindeer leg  meat   cold    frozen, 0% thawed
      hare pelt     thin   warm    wet, 79.142% dry
      elk hide      thick  warm    wet, 11.033% dry

      """
  })
}

test "fractions that a person wrote are rounded, and then splitting changes nothing"
    with scenarios {
  camp = camp_of(
    fires: `{"name": "cooking fire", "kind": "campfire", "fuel": "10/7"}`,
    items: `{"name": "hare pelt", "kind": "thin", "state": "wet", "progress": "100/7", `
      + `"near": ["cooking fire"]}`,
  )
  with_files(norrland, camp, () => {
    expect report_of("world camp --for 3m --save next") == """
      You were away for 3m, which is 36m in the game.

      REAL TIME (+01:00)   GAME TIME                 SKY    EVENT
      2027-01-07 22:00:00  year 1, Höst 9, 17:00:00  night  you leave
      2027-01-07 22:03:00  year 1, Höst 9, 17:36:00  night  you return

      FIRE          KIND      STATE    FUEL
      cooking fire  campfire  burning  0.679

      ITEM       KIND  WARMTH  STATE
      hare pelt  thin  warm    wet, 17.285% dry

      """
    expect report_of("world next --for 7m --save next") == """
      You were away for 7m, which is 1h 24m in the game.

      REAL TIME (+01:00)   GAME TIME                 SKY    EVENT
      2027-01-07 22:03:00  year 1, Höst 9, 17:36:00  night  you leave
      2027-01-07 22:05:42  year 1, Höst 9, 18:08:34  night  cooking fire burns out
      2027-01-07 22:05:42  year 1, Höst 9, 18:08:34  night  hare pelt goes cold
      2027-01-07 22:10:00  year 1, Höst 9, 19:00:00  night  you return

      FIRE          KIND      STATE  FUEL
      cooking fire  campfire  out    0

      ITEM       KIND  WARMTH  STATE
      hare pelt  thin  cold    wet, 20% dry

      """

    _ = report_of("world camp --for 10m --save whole")
    expect read_file("next") == read_file("whole")
  })
}

test "reading never puts out a fire, lights one or finishes an item" with scenarios {
  camp = camp_of(
    fires: `{"name": "ember", "kind": "campfire", "fuel": "1/100000000000000000039"}, `
      + `{"name": "ashes", "kind": "campfire", "fuel": "0/7"}`,
    items: `{"name": "char", "kind": "fish", "state": "fresh", "near": ["ember"], `
      + `"progress": "10000000000000000003899/100000000000000000039"}`,
    ticks: 9999,
  )
  with_files(norrland, camp, () => {
    expect report_of("world camp --for 0s") == """
      You were away for 0s, which is 0s in the game.

      REAL TIME (+01:00)   GAME TIME                 SKY    EVENT
      2027-01-07 22:00:00  year 1, Höst 9, 17:00:00  night  you leave
      2027-01-07 22:00:00  year 1, Höst 9, 17:00:00  night  you return

      FIRE   KIND      STATE    FUEL
      ember  campfire  burning  0.001
      ashes  campfire  out      0

      ITEM  KIND  WARMTH  STATE
      char  fish  warm    fresh, 99.999% spoiled

      """
    expect report_of("world camp --for 1s") == """
      You were away for 1s, which is 12s in the game.

      REAL TIME (+01:00)   GAME TIME                 SKY    EVENT
      2027-01-07 22:00:00  year 1, Höst 9, 17:00:00  night  you leave
      2027-01-07 22:00:00  year 1, Höst 9, 17:00:00  night  char spoils
      2027-01-07 22:00:00  year 1, Höst 9, 17:00:00  night  ember burns out
      2027-01-07 22:00:01  year 1, Höst 9, 17:00:12  night  you return

      FIRE   KIND      STATE  FUEL
      ember  campfire  out    0
      ashes  campfire  out    0

      ITEM  KIND  WARMTH  STATE
      char  fish  cold    spoiled

      """
  })
}

test "ticks and progress that no ratio could have saved are refused" with scenarios {
  with_files(norrland, example_camp, () => {
    for ticks in [-1, 10_000] {
      write_file("camp", camp_of(ticks: ticks))
      expect run_command("world camp --for 1h")
        == refusal(1, "camp: left.game: `ticks` must be from 0 to 9,999")
    }

    write_file(
      "camp",
      camp_of(items: `{"name": "char", "kind": "fish", "state": "fresh", "progress": "701/7"}`),
    )
    expect run_command("world camp --for 1h")
      == refusal(1, "camp: items[0].progress: must be less than 100")
  })
}

test "progress below zero is refused with its own limits" with scenarios {
  camp = camp_of(items: `{"name": "char", "kind": "fish", "state": "fresh", "progress": -1}`)
  with_files(norrland, camp, () => {
    expect run_command("world camp --for 1h") == refusal(
      1,
      "camp: items[0].progress: must be at least 0 and less than 100, "
        + "with at most 6 decimals or as a fraction such as 10/3",
    )
  })
}

test "a camp that's past the game clock's end at the new ratio is refused" with scenarios {
  camp = example_camp.replace(`"year": 1`, `"year": 200000`)
  with_files(norrland, camp, () => {
    _ = report_of("world camp --for 1h7s --save camp")

    write_file("world", at_ratio(norrland, 10_000, 1))
    expect run_command("world camp --for 0s")
      == refusal(1, "camp: left.game: the year is out of range")
  })
}

test "saving prints the same report, and leaves the inputs alone" with scenarios {
  with_files(norrland, example_camp, () => {
    expect run_command("world camp --for 9h --save next") == CommandResult { stdout: nine_hours }
    expect run_command("world camp --for 9h --save ./world")
      == refusal(2, "--save would overwrite the world")
    expect run_command("world camp --for 8000y --save camp").exit_code == 2
    expect read_file("world") == norrland and read_file("camp") == example_camp
  })
}

test "saving doesn't replace a world that isn't in use" with scenarios {
  with_files(norrland, example_camp, () => {
    write_file("other", seasonal)
    expect run_command("world camp --for 1h --save other")
      == refusal(2, "--save would overwrite a world")
    expect read_file("other") == seasonal
  })
}

// Each of these is put before a file's last brace.
table Blemish      | text: Str {
  nothing          | ""
  repeated_name    | `, "ratio": 1, "ratio": 2`
  half_a_character | `, "name": "\ud83d"`
  last_comma       | ","
  comment          | " /* Vår */ "
}

type Encoding = utf8 | utf8_with_mark | latin1

fn Encoding.bytes_of(self, text: Str) -> List<u8> {
  match self {
    :utf8 => text.bytes
    :utf8_with_mark => concat(["\u{feff}", text])
    :latin1 => text.char_list().map(letter => u8.of(Int(letter)) else '?')
  }
}

test "an object is replaced just if it has no `seasons`, whatever else is right or wrong in it" (
  has_seasons: Bool,
  value: json.Sample,
  depth: u8,
  blemish: Blemish,
  encoding: Encoding,
) with scenarios {
  name = if has_seasons { "seasons" } else { "season" }
  nested = "[".repeat(depth) + `{"seasons": []}` + "]".repeat(depth)
  file =
    encoding.bytes_of("\{\"år\": {nested}, \"{name}\": {json.encode(value.tree())}{blemish.text}}")
  with_files(norrland, example_camp, () => {
    write_file("target", file)
    outcome = run_command("world camp --for 17m1ms --save target")
    if has_seasons {
      expect outcome == refusal(2, "--save would overwrite a world")
      expect read_file_bytes("target") == file
    } else {
      expect outcome.exit_code == 0 and read_file("target") == first_save
    }
  })
}

test "a file that's no JSON object is replaced" with scenarios {
  file = each("", "seasons", `"seasons"`, `["seasons"]`, `[{"seasons": []}]`, `{"seasons": [`)
  with_files(norrland, example_camp, () => {
    write_file("target", file)
    _ = report_of("world camp --for 17m1ms --save target")
    expect read_file("target") == first_save
  })
}

test "a camp that can't be saved exits with 3" with scenarios {
  with_files(norrland, example_camp, () => {
    expect run_command("world camp --for 9h --save nowhere/next")
      == refusal(3, `couldn't save the camp: "nowhere/next": no such file or folder`)
  })
}

test "a save whose last sync fails isn't said to have been left undone" with scenarios {
  with_files(norrland, example_camp, () => {
    (outcome, left_behind) = simulate(
      replay: "error(Disk.sync_yielding, 2, failed(other))",
      () => (run_command("world camp --for 9h --save camp"), read_file("camp")),
    )
    expect left_behind is some(camp) and camp.contains("2027-01-08T07:00:00+01:00")
    expect outcome == refusal(
      3,
      `the camp may or may not have been saved: "camp": the system reported an error. `
        + "To try again without advancing it twice, give --until 2027-01-08T07:00:00+01:00",
    )
  })
}

table Concurrent | arguments: Str {
  look           | "world camp --for 1h"
  short          | "world camp --for 20m --save camp"
  long           | "world camp --for 3h --save camp"
}

test "two commands at once act as if one ran after the other" (
  first: Concurrent,
  second: Concurrent,
) with scenarios {
  with_files(norrland, example_camp, () => check_concurrent(first.arguments, second.arguments))
}

test "whatever fails, the saved camp is the old one or the new one" with scenarios {
  with_files(
    norrland,
    example_camp,
    () => check_all_or_nothing("world camp --until 2027-01-08T07:00:00Z --save camp", reads: [
      "world camp --for 0s",
    ]),
  )
}

test "whatever fails, someone who acts on the message advances the camp just once" with scenarios {
  with_files(norrland, example_camp, () => {
    expect run_command("world camp --for 9h --save expected").exit_code == 0
    simulate(() => {
      outcome = run_command("world camp --for 9h --save camp")
      if outcome.exit_code == 137 {
        // A run that's killed leaves no message to act on.
        expect read_file("camp") == example_camp or read_file("camp") == read_file("expected")
      } else if outcome.exit_code == 0 or outcome.stderr.contains("the camp was saved") {
        expect read_file("camp") == read_file("expected")
      } else if outcome.stderr.trim().cut_text(", give ").1 is some(advice) {
        retry = run_command("world camp {advice} --save camp")
        if retry.exit_code == 0 { expect read_file("camp") == read_file("expected") }
      } else {
        expect read_file("camp") == example_camp
      }
    })
  })
}
