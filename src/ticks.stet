// The tick, which is the unit of time that both clocks share. Its length is chosen so that a real
// millisecond and a game millisecond are each a whole number of ticks, so the clocks never drift.

// A length of time, or a moment counted from the midnight that begins the game's year 1. At any
// ratio, this holds more than 10,000 years of either clock.
pub type Ticks = Int where 0 <= it <= 4_000_000_000_000_000_000

// This limit keeps every amount that's worked out from a ratio inside an i128.
pub const max_ratio_term = 10_000
pub type RatioTerm = Int where 1 <= it <= max_ratio_term

pub const ms_per_minute = 60_000
pub const ms_per_hour = 60 * ms_per_minute

// While `real` minutes pass for the player, `game` minutes pass in the game.
pub data Ratio { real: RatioTerm, game: RatioTerm }

// Returns the ratio in its lowest terms, or none if a term isn't positive or is still too large.
pub fn Ratio.reduced(real: Int, game: Int) -> Ratio? {
  claim if result is some(lowest) { lowest.real * game == lowest.game * real }
  claim if 1 <= real <= 10_000 and 1 <= game <= 10_000 { result is not none }

  if real < 1 or game < 1 { return none }
  common = real.gcd(game)
  Ratio { real: try RatioTerm.of(real / common), game: try RatioTerm.of(game / common) }
}

pub fn Ratio.ticks_per_real_ms(self) -> RatioTerm { @game }

pub fn Ratio.ticks_per_game_ms(self) -> RatioTerm { @real }

pub fn Ratio.ticks_per_game_minute(self) -> Ticks { ms_per_minute * @ticks_per_game_ms() }

expect Ratio.reduced(70, 1440) == Ratio { real: 7, game: 144 }
expect Ratio.reduced(1200, 86_400) == Ratio { real: 1, game: 72 }
expect Ratio.reduced(0, 12) is none
expect Ratio.reduced(1, 10_001) is none
