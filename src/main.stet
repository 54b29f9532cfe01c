// away WORLD CAMP (--for LENGTH | --until TIME) [--save FILE]
import cli
import io
import json
import system
import ./absence { TooManyFreezes, max_freezes, play, saved_after }
import ./clocks { BadAbsence, RealTime }
import ./report { Report }
import ./save { Save }
import ./world { Mistake, World, is_a_world }

// Advances a camp through an absence, and prints its diary and what the player comes back to.
data Options {
  world: cli.File,    // the designers' ratio, calendar and rates
  camp: cli.File,     // the camp as the player left it
  length: Duration?,  // how long the player is away in real time, such as 9h30m or 14d
  until: RealTime?,   // when the player returns, such as 2027-01-08T07:30:00+01:00
  save: cli.File?,    // write the final camp here, to start the next absence from. It may be CAMP
} where (length is none) != (until is none), "give either --for or --until"

Options is cli.Cli {
  world as "WORLD",
  camp as "CAMP",
  length as "--for LENGTH",
  until as "--until TIME",
  save as "--save FILE"
}

data Failure { exit_code: u8, message: Text }

const bad_contents: u8 = 1
const bad_request: u8 = 2
const lost_output: u8 = 3

fn load<T: Owned>(file: cli.File, parse: fn([u8]) -> T fails Mistake | json.Error) -> T {
  source = io.read(file.path()) catch e { fail Failure { exit_code: bad_request, message: "{e}" } }
  parse(source) catch e {
    message = match e {
      Mistake(mistake) => "{file.text()}: {mistake.place}: {mistake.reason}"
      json.Error(error) if error.path.is_empty() => "{file.text()}: {error.reason}"
      json.Error(error) => "{file.text()}: {error.path}: {error.reason}"
    }

    fail Failure { exit_code: bad_contents, message }
  }
}

fn Options.absence(self, left: RealTime) -> Duration {
  claim if @until is some(back) {
    result.micros() == (back.ms - left.ms) * 1000
  } else {
    @length == result
  }

  if @until is some(back) { return Duration.from_ms(back.ms - left.ms) }
  @length else never
}

fn play_absence(options: Options, world: World) -> Report {
  left = load(options.camp, source => Save.parse(source, world))
  length = options.absence(left.real_time)
  play(left, world.ratio, world.sky, length) catch e {
    message: Text = match e {
      BadAbsence(absence) => absence.message
      TooManyFreezes(_) =>
        "food would freeze more than {max_freezes.with_commas()} times in this absence"
    }

    fail Failure { exit_code: bad_request, message }
  }
}

// The camp is read during the update, so two runs that advance one file take turns, and neither
// absence is lost.
fn play_and_save(options: Options, world: World, target: Path) -> Report {
  spare_the_world_in_use(options.world, target)

  var played: Report? = none
  io.update(target, had => {
    spare_any_world(had)
    report = play_absence(options, world)
    saved = saved_after(report, world)
    played = report
    saved.into_bytes()
  }) catch io.Error(e) {
    fail failed_save(e, played)
  }

  played else panic("an update that succeeds has called its closure")
}

// This goes by which file it is, so it also works where an update couldn't begin, as on a pipe. And
// it tells the user that they've named the same file twice.
fn spare_the_world_in_use(in_use: cli.File, target: Path) {
  is_in_use = io.is_same_file(target, in_use.path()) catch e { fail failed_save(e, none) }
  if is_in_use {
    fail Failure { exit_code: bad_request, message: "--save would overwrite the world" }
  }
}

// Any other world can only be known by its contents. They're looked at during the update, so that
// they're the very bytes that would be replaced.
fn spare_any_world(had: [u8]?) {
  if had is some(contents) and is_a_world(contents) {
    fail Failure { exit_code: bad_request, message: "--save would overwrite a world" }
  }
}

// Once the absence has been played, an update can fail after it has replaced the file.
fn failed_save(e: io.Error, played: Report?) -> Failure {
  message: Text = if played is some(report) {
    back = report.clocks.real_time_at(report.camp.now)
    "the camp may or may not have been saved: {e}. "
      + "To try again without advancing it twice, give --until {back}"
  } else {
    "couldn't save the camp: {e}"
  }

  Failure { exit_code: lost_output, message }
}

fn run(options: Options) {
  world = load(options.world, source => World.parse(source))
  report = if options.save is some(target) {
    play_and_save(options, world, target.path())
  } else {
    play_absence(options, world)
  }

  io.with_stdout(add => add(report.render(world.calendar, world.sky))) catch e {
    // Someone who didn't know this might run it again, and advance the camp twice.
    saved = if options.save is none { "" } else { "the camp was saved, but " }
    fail Failure { exit_code: lost_output, message: "{saved}the output is incomplete: {e}" }
  }
}

fn main() -> u8 {
  options = cli.read<Options>("away") catch e { return cli.report(e) }
  run(options) catch failure {
    return io.report(failure.exit_code, "away: {system.unquoted_line(failure.message)}")
  }

  0
}
