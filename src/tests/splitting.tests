// One long absence against many short ones, and both against the model.
import server/scenarios { CommandResult, read_file, run_command, write_file }
import ../drawn
import ../main { events_in, report_of, with_files }
import ../model
import ../ticks { Ratio }
import ./inputs { at_ratio, example_camp, norrland }

type ShortAbsence = Int where 0 <= it <= 7_200_000
type ShortAbsences = List<ShortAbsence> where 2 <= it.size <= 6

test "absences that are saved one by one end in the same file and diary as one long one" (
  ratio: Ratio,
  absences: ShortAbsences,
) with scenarios {
  with_files(at_ratio(norrland, ratio.real, ratio.game), example_camp, () => {
    whole = events_in(report_of("world camp --for {absences.sum()}ms --save whole"))
    var split = List<Text>()
    for ms in absences {
      split.append(events_in(report_of("world camp --for {ms}ms --save camp")))
    }

    expect split == whole
    expect read_file("camp") == read_file("whole")
  })
}

type GameHours = Int where 0 <= it <= 200
type Milliseconds = Int where 0 <= it <= 999
type Absences = List<(GameHours, Milliseconds)> where 1 <= it.size <= 3

fn check_against_model(game: drawn.Game, absences: Absences) {
  with_files(game.world_file(), game.camp_file(), () => {
    write_file("split", game.camp_file())
    var away = 0
    for (hours, extra) in absences {
      ms = game.tick_of(0, hours * 60) / game.ticks_per_real_ms() + extra
      expect run_command("world split --for {ms}ms --save split")
        == CommandResult { stdout: model.report(game, away, away + ms) }
      away += ms
    }

    expect run_command("world camp --for {away}ms --save whole")
      == CommandResult { stdout: model.report(game, 0, away) }
    expect read_file("split") == read_file("whole")
  })
}

test "in any world, long and split absences print the model's reports and save the same file" (
  game: drawn.Game,
  absences: Absences,
) with scenarios {
  check_against_model(game, absences)
}

test "long and split absences match the model where food keeps freezing and thawing" (
  game: drawn.Game,
  food: drawn.Item,
  freezes: drawn.Schedule,
  absences: Absences,
) with scenarios {
  check_against_model(game.with_freezing_food(food, freezes), absences)
}

test "long and split absences match the model where a fire is saved as embers" (
  game: drawn.Game,
  fuel: drawn.Share,
  embers: drawn.EmberMinutes,
  absences: Absences,
) with scenarios {
  check_against_model(game.with_embers(fuel, embers), absences)
}

test "long and split absences match the model where rates stop with next to nothing left" (
  game: drawn.Game,
  food: drawn.Item,
  freezes: drawn.Schedule,
  misses: [[model.NearMiss; 3]; 4],
  absences: Absences,
) with scenarios {
  end = game.start() + game.tick_of(0, absences.sum(((hours, _)) => hours) * 60)
  check_against_model(
    model.with_near_misses(game.with_freezing_food(food, freezes), misses, end),
    absences,
  )
}
