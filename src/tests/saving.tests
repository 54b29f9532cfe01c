// `--save`: what it writes, which files it spares, and what's left if it fails.
import json
import server/scenarios {
  CommandResult, check_all_or_nothing, check_concurrent, read_file, read_file_bytes, run_command,
  write_file,
}
import ../main { refusal, report_of, with_files }
import ./inputs { example_camp, nine_hours, norrland, seasonal, small_camp, small_world }

// The first version of the program saved this, and players may still have files like it.
const first_save: Str = embed "../../examples/after-17-minutes.json"

test "a save keeps its layout, and an old one can be carried on from" with scenarios {
  with_files(norrland, example_camp, () => {
    expect run_command("world camp --for 17m1ms --save next").exit_code == 0
    expect read_file("next") == first_save

    write_file("old", first_save)
    rest = run_command("world old --until 2027-01-08T07:00:00+01:00").stdout
    expect rest.cut_text("\nFIRE").1 == nine_hours.cut_text("\nFIRE").1
  })
}

test "saving prints the same report, and leaves the inputs alone" with scenarios {
  with_files(norrland, example_camp, () => {
    expect run_command("world camp --for 9h --save next") == CommandResult { stdout: nine_hours }
    expect run_command("world camp --for 9h --save ./world")
      == refusal(2, "--save would overwrite the world")
    expect run_command("world camp --for 8000y --save camp").exit_code == 2
    expect read_file("world") == norrland and read_file("camp") == example_camp
  })
}

test "saving doesn't replace a world that isn't in use" with scenarios {
  with_files(norrland, example_camp, () => {
    write_file("other", seasonal)
    expect run_command("world camp --for 1h --save other")
      == refusal(2, "--save would overwrite a world")
    expect read_file("other") == seasonal
  })
}

test "saving spares a draft of a world that has a last comma and a comment" with scenarios {
  draft = `{"seasons": [], /* to do */}`
  with_files(small_world, small_camp, () => {
    write_file("draft", draft)
    expect run_command("world camp --for 1h --save draft")
      == refusal(2, "--save would overwrite a world")
    expect read_file("draft") == draft
  })
}

// Each of these is put before a file's last brace.
table Blemish      | text: Str {
  nothing          | ""
  repeated_name    | `, "ratio": 1, "ratio": 2`
  half_a_character | `, "name": "\ud83d"`
  last_comma       | ","
  comment          | " /* Vår */ "
}

type Encoding = utf8 | utf8_with_mark | latin1

fn Encoding.bytes_of(self, text: Str) -> List<u8> {
  match self {
    :utf8 => text.bytes
    :utf8_with_mark => concat(["\u{feff}", text])
    :latin1 => text.char_list().map(letter => u8.of(Int(letter)) else '?')
  }
}

test "an object is replaced just if it has no `seasons`, whatever else is right or wrong in it" (
  has_seasons: Bool,
  value: json.Sample,
  depth: u8,
  blemish: Blemish,
  encoding: Encoding,
) with scenarios {
  name = if has_seasons { "seasons" } else { "season" }
  nested = "[".repeat(depth) + `{"seasons": []}` + "]".repeat(depth)
  file =
    encoding.bytes_of("\{\"år\": {nested}, \"{name}\": {json.encode(value.tree())}{blemish.text}}")
  with_files(norrland, example_camp, () => {
    write_file("target", file)
    outcome = run_command("world camp --for 17m1ms --save target")
    if has_seasons {
      expect outcome == refusal(2, "--save would overwrite a world")
      expect read_file_bytes("target") == file
    } else {
      expect outcome.exit_code == 0 and read_file("target") == first_save
    }
  })
}

test "a file that's no JSON object is replaced" with scenarios {
  file = each("", "seasons", `"seasons"`, `["seasons"]`, `[{"seasons": []}]`, `{"seasons": [`)
  with_files(norrland, example_camp, () => {
    write_file("target", file)
    _ = report_of("world camp --for 17m1ms --save target")
    expect read_file("target") == first_save
  })
}

test "a world that's missing a comma, or is in UTF-16, is replaced" with scenarios {
  var utf16: List<u8> = [0xff, 0xfe]
  for letter in norrland.chars { utf16.put_le16(u16(Int(letter))) }
  file = each(norrland.replace("},", "}").into_bytes(), utf16)
  with_files(norrland, example_camp, () => {
    write_file("target", file)
    _ = report_of("world camp --for 17m1ms --save target")
    expect read_file("target") == first_save
  })
}

test "a camp that can't be saved exits with 3" with scenarios {
  with_files(norrland, example_camp, () => {
    expect run_command("world camp --for 9h --save nowhere/next")
      == refusal(3, `couldn't save the camp: "nowhere/next": no such file or folder`)
  })
}

test "a save whose last sync fails isn't said to have been left undone" with scenarios {
  with_files(norrland, example_camp, () => {
    (outcome, left_behind) = simulate(
      replay: "error(Disk.sync_yielding, 2, failed(other))",
      () => (run_command("world camp --for 9h --save camp"), read_file("camp")),
    )
    expect left_behind is some(camp) and camp.contains("2027-01-08T07:00:00+01:00")
    expect outcome == refusal(
      3,
      `the camp may or may not have been saved: "camp": the system reported an error. `
        + "To try again without advancing it twice, give --until 2027-01-08T07:00:00+01:00",
    )
  })
}

table Concurrent | arguments: Str {
  look           | "world camp --for 1h"
  short          | "world camp --for 20m --save camp"
  long           | "world camp --for 3h --save camp"
}

test "two commands at once act as if one ran after the other" (
  first: Concurrent,
  second: Concurrent,
) with scenarios {
  with_files(norrland, example_camp, () => check_concurrent(first.arguments, second.arguments))
}

test "whatever fails, the saved camp is the old one or the new one" with scenarios {
  advance = "world camp --until 2027-01-08T07:00:00Z --save camp"
  with_files(norrland, example_camp, () => {
    check_all_or_nothing(advance, reads: ["world camp --for 0s"])
  })
}

test "whatever fails, someone who acts on the message advances the camp just once" with scenarios {
  with_files(norrland, example_camp, () => {
    expect run_command("world camp --for 9h --save expected").exit_code == 0
    simulate(() => {
      outcome = run_command("world camp --for 9h --save camp")
      if outcome.exit_code == 137 {
        // A run that's killed leaves no message to act on.
        expect read_file("camp") == example_camp or read_file("camp") == read_file("expected")
      } else if outcome.exit_code == 0 or outcome.stderr.contains("the camp was saved") {
        expect read_file("camp") == read_file("expected")
      } else if outcome.stderr.trim().cut_text(", give ").1 is some(advice) {
        retry = run_command("world camp {advice} --save camp")
        if retry.exit_code == 0 { expect read_file("camp") == read_file("expected") }
      } else {
        expect read_file("camp") == example_camp
      }
    })
  })
}
