// One absence: from the camp that was read to the report and the camp that's saved.
import ./camp {
  Camp, Entry, freezes_in, left_running, running_diary, running_in_two_parts, still_fits,
}
import ./clocks { Clocks }
import ./report { Report }
import ./save { Save, can_be_saved, can_still_be_saved }
import ./sky { Sky }
import ./ticks { Ratio, Ticks }
import ./world { World }

part promises/absence, proofs/absence

pub const max_freezes = 10_000

// The diary would say "freezes" more than `max_freezes` times.
pub data TooManyFreezes {}

pub spec fn clocks_of(left: Save, ratio: Ratio) -> Clocks {
  Clocks { ratio, left_real: left.real_time, left_game: left.camp.now }
}

pub fn play(take left: Save, ratio: Ratio, sky: Sky, length: Duration) -> Report {
  proved require left.camp.fits(sky)

  spec start = clocks_of(old left, ratio)
  spec back = start.left_game + length.micros() / 1000 * ratio.game
  claim succeeds
    == (start.can_count(length) and freezes_in(running_diary((old left).camp, sky, back)) <= 10_000)
  claim if succeeds {
    result.clocks == start
      and result.camp.now == back
      and result.camp == left_running((old left).camp, sky, result.camp.now)
      and result.diary == running_diary((old left).camp, sky, result.camp.now)
  }

  clocks = Clocks { ratio, left_real: left.real_time, left_game: left.camp.now }
  until = clocks.return_after(length)
  if left.camp.freezes_more_than(max_freezes, sky, until) { fail TooManyFreezes {} }
  diary = left.camp.advance(sky, until)
  Report { clocks, diary, camp: left.camp }
}

// Returns the camp's file for the moment at which the player returns.
pub fn saved_after(report: Report, world: World) -> Text {
  Save { real_time: report.clocks.real_time_at(report.camp.now), camp: report.camp }.to_json(world)
}
