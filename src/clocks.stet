// Converts between the real clock and ticks, from the moment at which the player left.
import time { Offset, Timestamp }
import ./ticks { Ratio, Ticks, ms_per_minute }

// Milliseconds since 1970, and the offset from UTC in which to show them.
pub type RealTime { pub readonly ms: Int, pub readonly offset: Offset }
  claim can_be_written(@ms, @offset)

// Says whether a time is in the years 0 to 9999, both in UTC and on the player's clock.
fn can_be_written(ms: Int, offset: Offset) -> Bool {
  time.min_millis <= ms <= time.max_millis
    and time.min_millis <= ms + offset * ms_per_minute <= time.max_millis
}

pub RealTime is Shown, FromText {
  misfit = "must be a time such as 2027-01-07T22:00:00+01:00, in whole milliseconds"

  spec fn printed(self) -> List<u8> {
    claim is_utf8(result)
      and time.parsed_timestamp(result)
        == (@ms.floor_div(1000), @ms.floor_mod(1000) * 1_000_000, Int(@offset))

    nanos = @ms.floor_mod(1000) * 1_000_000
    digits = time.without_trailing_zeros(zero_padded(nanos, 9))
    proof time.fraction_digits_give_nanos(nanos)
    proof time.timestamp_round_trip(@ms.floor_div(1000), digits, @offset)
    time.timestamp_text(@ms.floor_div(1000), digits, @offset)
  }

  fn text(self) -> Text {
    claim result == @printed()

    Timestamp.of(Moment.from_ms(@ms)).format_with_offset(@offset)
  }

  fn read(text: Str) -> RealTime? {
    claim every real: RealTime {
      if text == real.printed() { result == real }
    }

    (timestamp, offset) = Timestamp.parse_zoned(text) catch _ { return none }
    ms = timestamp.moment().ms()
    if Timestamp.of(Moment.from_ms(ms)) != timestamp or not can_be_written(ms, offset) {
      return none
    }

    RealTime { ms, offset }
  }
}

// The moment at which a clock in UTC shows what the player's clock shows now.
pub fn RealTime.wall_clock(self) -> Moment { Moment.from_ms(@ms + @offset * ms_per_minute) }

// `left_real` and `left_game` are the same moment.
pub data Clocks { ratio: Ratio, left_real: RealTime, left_game: Ticks }

pub table BadAbsence | message: Str {
  negative           | "the player can't return before leaving"
  too_fine           | "the absence must be a whole number of milliseconds"
  past_real_calendar | "the absence ends after the real year 9999"
  past_game_calendar | "the absence ends after the last game year that can be counted"
}

// The absence is a whole number of milliseconds, and ends before either clock runs out.
pub spec fn Clocks.can_count(self, absence: Duration) -> Bool {
  ms = absence.micros() / 1000
  absence.micros() >= 0
    and absence.micros() % 1000 == 0
    and @left_real.ms + ms + max(@left_real.offset, 0) * 60_000 <= time.max_millis
    and @left_game + ms * @ratio.game <= 4_000_000_000_000_000_000
}

// Returns the moment at which the player returns from an absence in real time.
pub fn Clocks.return_after(self, absence: Duration) -> Ticks {
  // The conversion is exact, so short absences add up to a long one.
  claim if succeeds {
    result >= @left_game and (result - @left_game) * 1000 == absence.micros() * @ratio.game
  }

  claim succeeds == @can_count(absence)

  if absence < 0s { fail BadAbsence.negative }
  if absence.micros() % 1000 != 0 { fail BadAbsence.too_fine }
  if max(@left_real.ms, @left_real.wall_clock().ms()) + absence.ms() > time.max_millis {
    fail BadAbsence.past_real_calendar
  }

  Ticks.of(i128(absence.ms()) * @ratio.ticks_per_real_ms() + @left_game)
    else fail BadAbsence.past_game_calendar
}

// The tick `at` falls in this real millisecond, which is counted from 1970.
pub spec fn Clocks.is_during(self, at: Int, real_ms: Int) -> Bool {
  gone = real_ms - @left_real.ms
  gone * @ratio.game <= at - @left_game < (gone + 1) * @ratio.game
}

// Returns the real millisecond in which a moment of the absence falls.
pub fn Clocks.real_time_at(self, at: Ticks) -> RealTime {
  require at >= @left_game

  claim @is_during(at, result.ms) and result.offset == @left_real.offset

  ms = @left_real.ms + (at - @left_game) / @ratio.ticks_per_real_ms()
  if not can_be_written(ms, @left_real.offset) { panic("an absence ends by the year 9999") }
  RealTime { ..@left_real, ms }
}
