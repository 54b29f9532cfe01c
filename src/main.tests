// These tests run the real main on a simulated machine, and are about its command line and exit
// codes. Each other subject has a file in tests/, which uses the helpers here.
import server/scenarios { CommandResult, read_file, run_command, start_command, write_file }
import ./tests/inputs { example_camp, nine_hours, norrland, small_camp, small_world }

// Runs the scene on a machine whose only files are "world" and "camp".
pub fn with_files(world_file: Str, camp_file: Str, scene: fn()) {
  scenarios.run(main, autostart: false, files: [("world", world_file), ("camp", camp_file)], scene)
}

pub fn refusal(exit_code: u8, message: Str) -> CommandResult {
  CommandResult { exit_code, stderr: "away: {message}\n" }
}

// Runs a command that has to succeed with no complaint, and returns its report.
pub fn report_of(command: Str) -> Text {
  outcome = run_command(command)
  expect outcome.stderr == "" and outcome.exit_code == 0
  outcome.stdout
}

// Returns the lines of a report's diary, without their padding or the player's comings and goings.
pub fn events_in(printed: Str) -> List<Text> {
  printed.lines()
    .filter(line => line.starts_with("20") and not line.contains("  you "))
    .map(line => line.words().list().join(" "))
}

test "the small example, until a time in another zone" with scenarios {
  with_files(small_world, small_camp, () => {
    expect report_of("world camp --until 2027-01-07T23:00:00Z") == """
      You were away for 2h, which is 1d in the game.

      REAL TIME (+01:00)   GAME TIME                SKY    EVENT
      2027-01-07 22:00:00  year 1, Vår 1, 18:00:00  night  you leave
      2027-01-07 22:30:00  year 1, Vår 2, 00:00:00  night  nying burns out
      2027-01-07 22:30:00  year 1, Vår 2, 00:00:00  night  hare pelt goes cold
      2027-01-08 00:00:00  year 1, Vår 2, 18:00:00  night  you return

      FIRE   KIND  STATE  FUEL
      nying  log   out    0

      ITEM       KIND  WARMTH  STATE
      hare pelt  thin  cold    wet, 42% dry

      """
  })
}

test "the example, by its length or by the time of return in any zone" with scenarios {
  absence = each("--for 9h", "--until 2027-01-08T07:00:00+01:00", "--until 2027-01-08T06:00:00Z")
  with_files(norrland, example_camp, () => {
    expect run_command("world camp {absence}") == CommandResult { stdout: nine_hours }
  })
}

test "a mistake in a file exits with 1, and says where it is" with scenarios {
  with_files(norrland, example_camp, () => {
    write_file("typo", example_camp.replace("progress", "progres"))
    expect run_command("world typo --for 1h") == refusal(
      1,
      "typo: items[3].progres: line 14: progres isn't allowed here. Did you mean progress?",
    )
    write_file("stray", example_camp.replace(`["nying"]`, `["sauna"]`))
    expect run_command("world stray --for 1h")
      == refusal(1, `stray: items[4].near: the camp has no fire called "sauna"`)
  })
}

test "a command that can't be carried out exits with 2" with scenarios {
  with_files(norrland, example_camp, () => {
    expect run_command("world x --for 1h") == refusal(2, `"x": no such file or folder`)
    for absence in ["", "--for 1h --until 2027-01-08T07:00:00Z"] {
      expect run_command("world camp {absence}")
        == refusal(2, "give either --for or --until (see --help)")
    }

    expect run_command("world camp --until 2027-01-07T20:59:59Z")
      == refusal(2, "the player can't return before leaving")
    expect run_command("world camp --for 8000y")
      == refusal(2, "the absence ends after the real year 9999")
  })
}

test "an absence is refused if it ends before it begins, is given twice or is too long to read"
    with scenarios {
  (absence, message) = each(
    ("--until 2027-01-07T20:59:59Z", "the player can't return before leaving"),
    ("--for 2h --until 2027-01-07T23:00:00Z", "give either --for or --until (see --help)"),
    (
      "--for 99999999d",
      "--for has to be a length of time, such as 250ms, 30s or 1h30m (see --help)",
    ),
  )
  with_files(small_world, small_camp, () => {
    expect run_command("world camp {absence}") == refusal(2, message)
  })
}

test "if an option is repeated, the last one counts" with scenarios {
  with_files(norrland, example_camp, () => {
    expect report_of("world camp --for 1h --for 9h --save first --save last") == nine_hours
    expect read_file("first") is none and read_file("last") is not none
  })
}

test "a repeated --for may shorten the absence" with scenarios {
  with_files(small_world, small_camp, () => {
    expect report_of("world camp --for 9h --for 10m") == """
      You were away for 10m, which is 2h in the game.

      REAL TIME (+01:00)   GAME TIME                SKY    EVENT
      2027-01-07 22:00:00  year 1, Vår 1, 18:00:00  night  you leave
      2027-01-07 22:10:00  year 1, Vår 1, 20:00:00  night  you return

      FIRE   KIND  STATE    FUEL
      nying  log   burning  4

      ITEM       KIND  WARMTH  STATE
      hare pelt  thin  warm    wet, 10% dry

      """
  })
}

test "a reader that goes away ends the tool with 141" with scenarios {
  with_files(norrland, example_camp, () => {
    process = start_command("world camp --for 9h")
    process.close_output()
    expect process.wait_for_exit(1m) == 141
  })
}
