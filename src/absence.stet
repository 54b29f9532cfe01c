// One absence: from the camp that was read to the report and the camp that's saved.
import ./camp { Camp, Entry, left_running, running_diary, running_in_two_parts }
import ./clocks { Clocks }
import ./report { Report }
import ./save { Save, can_be_saved, can_still_be_saved }
import ./sky { Sky }
import ./ticks { Ratio, Ticks }
import ./world { World }

part proofs/absence

pub spec fn clocks_of(left: Save, ratio: Ratio) -> Clocks {
  Clocks { ratio, left_real: left.real_time, left_game: left.camp.now }
}

pub fn play(take left: Save, ratio: Ratio, sky: Sky, length: Duration) -> Report {
  spec start = clocks_of(old left, ratio)
  claim succeeds == start.can_count(length)
  claim if succeeds {
    result.clocks == start
      and result.camp.now == start.left_game + length.micros() / 1000 * ratio.game
      and result.camp == left_running((old left).camp, sky, result.camp.now)
      and result.diary == running_diary((old left).camp, sky, result.camp.now)
  }

  clocks = Clocks { ratio, left_real: left.real_time, left_game: left.camp.now }
  diary = left.camp.advance(sky, clocks.return_after(length))
  Report { clocks, diary, camp: left.camp }
}

// Returns the camp's file for the moment at which the player returns.
pub fn saved_after(report: Report, world: World) -> Text {
  Save { real_time: report.clocks.real_time_at(report.camp.now), camp: report.camp }.to_json(world)
}
