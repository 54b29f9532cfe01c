// Rates per real minute, game hour or night, and how much they give between two moments.
import ./sky {
  Sky, daylight_is_counted, during_the_day, during_the_night, one_tick, years_are_alike,
}
import ./ticks { Ratio, Ticks, ms_per_hour, ms_per_minute }

part promises/rates, proofs/rates

// Fuel and progress are counted in grains. A grain is so small that any rate per real minute or
// game hour gives a whole number of them in each tick.
pub type Grains = i128 where it >= 0

// The amount in a rate, as a designer writes it. The limit keeps a rate's total inside an i128.
pub type Millionths = Decimal(6)
pub type Amount = Millionths where 0 <= it <= 1_000_000

fn grains_per_millionth(ratio: Ratio) -> Grains { ms_per_hour * ratio.real * ratio.game }

// A unit is one of fuel, or one percent of progress.
pub fn grains_per_unit(ratio: Ratio) -> Grains { 1_000_000 * grains_per_millionth(ratio) }

pub type Period = real_minute | game_hour | night
pub type Hours = any_time | by_day | by_night

// One part of a rate, such as "2 per game hour by day".
pub data Term { amount: Amount, period: Period, hours: Hours = :any_time }
  where period != :night or hours == :any_time

pub data Rate { per_light_tick: Grains = 0, per_dark_tick: Grains = 0, per_night: Grains = 0 }

pub fn Rate.of_term(term: Term, ratio: Ratio) -> Rate {
  grains = grains_per_millionth(ratio) * term.amount.units
  per_tick = match term.period {
    :real_minute => grains / (ms_per_minute * ratio.ticks_per_real_ms())
    :game_hour => grains / (ms_per_hour * ratio.ticks_per_game_ms())
    :night => return Rate { per_night: grains }
  }

  Rate {
    per_light_tick: if term.hours == :by_night { 0 } else { per_tick },
    per_dark_tick: if term.hours == :by_day { 0 } else { per_tick },
  }
}

pub fn Rate.plus(self, other: Rate) -> Rate {
  Rate {
    per_light_tick: @per_light_tick + other.per_light_tick,
    per_dark_tick: @per_dark_tick + other.per_dark_tick,
    per_night: @per_night + other.per_night,
  }
}

// Adds up the terms that a designer joined with `+`.
pub fn Rate.of_terms(terms: [Term], ratio: Ratio) -> Rate {
  claim result.is_sum_of(terms, ratio)

  var rate = Rate {}
  for term in terms { rate = rate.plus(Rate.of_term(term, ratio)) }

  rate
}

pub spec fn Rate.is_sum_of(self, terms: [Term], ratio: Ratio) -> Bool {
  @per_light_tick == terms.sum(term => Rate.of_term(term, ratio).per_light_tick)
    and @per_dark_tick == terms.sum(term => Rate.of_term(term, ratio).per_dark_tick)
    and @per_night == terms.sum(term => Rate.of_term(term, ratio).per_night)
}

// Says whether both are above zero by day, or both by night, however long those are.
pub fn Rate.overlaps(self, other: Rate) -> Bool {
  (@per_light_tick > 0 and other.per_light_tick > 0) or (@runs_by_night() and other.runs_by_night())
}

fn Rate.runs_by_night(self) -> Bool { @per_dark_tick > 0 or @per_night > 0 }

// The least amounts per night give no grain in some dark ticks, but they still run in those.
pub fn Rate.runs(self, is_light: Bool) -> Bool {
  if is_light { @per_light_tick > 0 } else { @runs_by_night() }
}

// Returns the number of ticks since the start of year 1 in which the rate has run.
pub fn Rate.time_run(self, sky: Sky, at: Ticks) -> Ticks {
  claim result == @time_run_at(sky, at)

  elapsed = sky.elapsed(at)
  by_day = if @runs(is_light: true) { elapsed.daylight } else { 0 }
  by_night = if @runs(is_light: false) { elapsed.darkness } else { 0 }
  by_day + by_night
}

// Returns all that the rate has given since the start of year 1. Only the share of an unfinished
// night is rounded. Gains are differences of these totals, so that rounding never builds up, and
// doesn't depend on where an absence is split.
pub fn Rate.total(self, sky: Sky, at: Ticks) -> Grains {
  claim result == @total_at(sky, at)

  proof one_tick(sky, at)
  elapsed = sky.elapsed(at)
  tonight = if elapsed.night is some(night) {
    @per_night.mul_div(night.gone, night.length, :floor) else never
  } else {
    0
  }

  @per_light_tick * elapsed.daylight
    + @per_dark_tick * elapsed.darkness
    + @per_night * elapsed.nights
    + tonight
}

// Returns what the rate gives from one moment to another.
pub fn Rate.gain(self, sky: Sky, from: Ticks, to: Ticks) -> Grains {
  require from <= to

  claim result == @given(sky, from, to)

  @total(sky, to) - @total(sky, from)
}
