// away WORLD CAMP (--for LENGTH | --until TIME)
import cli
import io
import json
import system
import ./clocks { Clocks, RealTime }
import ./report { Report }
import ./save { Save }
import ./sky { Sky }
import ./world { Mistake, World }

// Advances a camp through an absence, and prints its diary and what the player comes back to.
data Options {
  world: cli.File,    // the designers' ratio, calendar and rates
  camp: cli.File,     // the camp as the player left it
  length: Duration?,  // how long the player is away in real time, such as 9h30m or 14d
  until: RealTime?,   // when the player returns, such as 2027-01-08T07:30:00+01:00
} where (length is none) != (until is none), "give either --for or --until"

Options is cli.Cli {
  world as "WORLD", camp as "CAMP", length as "--for LENGTH", until as "--until TIME"
}

data Failure { exit_code: u8, message: Text }

const bad_contents: u8 = 1
const bad_request: u8 = 2
const lost_output: u8 = 3

fn load<T: Owned>(file: cli.File, parse: fn([u8]) -> T fails Mistake | json.Error) -> T {
  source = io.read(file.path()) catch e { fail Failure { exit_code: bad_request, message: "{e}" } }
  parse(source) catch e {
    message = match e {
      Mistake(mistake) => "{file.text()}: {mistake.place}: {mistake.reason}"
      json.Error(error) if error.path.is_empty() => "{file.text()}: {error.reason}"
      json.Error(error) => "{file.text()}: {error.path}: {error.reason}"
    }

    fail Failure { exit_code: bad_contents, message }
  }
}

fn Options.absence(self, left: RealTime) -> Duration {
  if @until is some(back) { return Duration.from_ms(back.ms - left.ms) }
  @length else never
}

fn run(options: Options) {
  world = load(options.world, source => World.parse(source))
  var save = load(options.camp, source => Save.parse(source, world))
  clocks = Clocks { ratio: world.ratio, left_real: save.real_time, left_game: save.camp.now }
  back = clocks.return_after(options.absence(save.real_time)) catch e {
    fail Failure { exit_code: bad_request, message: e.message }
  }

  sky = Sky(world.calendar, world.ratio)
  diary = save.camp.advance(sky, back)
  text = Report { clocks, diary, camp: save.camp }.render(world.calendar, sky)
  io.with_stdout(add => add(text)) catch e {
    fail Failure { exit_code: lost_output, message: "the output is incomplete: {e}" }
  }
}

fn main() -> u8 {
  options = cli.read<Options>("away") catch e { return cli.report(e) }
  run(options) catch failure {
    return io.report(failure.exit_code, "away: {system.unquoted_line(failure.message)}")
  }

  0
}
