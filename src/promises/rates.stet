// The promises that a rate gives what its designer wrote.
part of rates

// Over any stretch of time, a term per real minute or game hour gives its amount times the number
// of those, with no rounding. `by day` counts only the light ones, and `by night` only the dark.
pub proof fn timed_term_is_exact(term: Term, ratio: Ratio, sky: Sky, from: Ticks, to: Int) {
  require term.period != :night, from <= to

  spec period = if term.period == :real_minute {
    60_000 * ratio.game
  } else {
    3_600_000 * ratio.real
  }

  spec counted = match term.hours {
    :any_time => to - from
    :by_day => sky.light_ticks(from, to)
    :by_night => to - from - sky.light_ticks(from, to)
  }

  claim Rate.of_term(term, ratio).given(sky, from, to) * period * 1_000_000
    == term.amount.units * grains_per_unit(ratio) * counted

  spec rate = Rate.of_term(term, ratio)
  spec per_tick = term.amount.units
    * if term.period == :real_minute { 60 * ratio.real } else { ratio.game }
  prove rate.per_light_tick == if term.hours == :by_night { 0 } else { per_tick }
  prove rate.per_dark_tick == if term.hours == :by_day { 0 } else { per_tick }
  daylight_is_counted(sky, from, to)
  prove rate.given(sky, from, to)
    == rate.per_light_tick * sky.light_ticks(from, to)
      + rate.per_dark_tick * (to - from - sky.light_ticks(from, to))
}

// An amount per night is spread evenly from a day's sunset to the next day's sunrise. What has been
// given is rounded down to a grain, so a whole night gives all of it.
pub proof fn night_is_spread_evenly(
  amount: Amount,
  ratio: Ratio,
  sky: Sky,
  evening: Int,
  from: Ticks,
  to: Int,
) {
  require sky.sunset(evening) <= from < to <= sky.sunrise(evening + 1)
  decreases to

  spec rate = Rate.of_term(Term { amount, period: :night }, ratio)
  spec sunset = sky.sunset(evening)
  spec length = sky.sunrise(evening + 1) - sunset
  claim is_worth(rate.per_night, amount, ratio)
  claim rate.given(sky, from, to)
    == rate.per_night * (to - sunset) / length - rate.per_night * (from - sunset) / length

  if from < to - 1 {
    night_is_spread_evenly(amount, ratio, sky, evening, from, to - 1)
  }

  during_the_night(sky, evening, to - 1)
  share_of_one_tick(rate, sky, to - 1)
}

spec fn is_worth(grains: Int, amount: Amount, ratio: Ratio) -> Bool {
  grains * 1_000_000 == amount.units * grains_per_unit(ratio)
}

// An amount per night gives nothing while the sun is up, even if that's all day.
pub proof fn no_night_by_day(
  amount: Amount,
  ratio: Ratio,
  sky: Sky,
  day: Int,
  from: Ticks,
  to: Ticks,
) {
  require sky.sunrise(day) <= from <= to <= sky.sunset(day)
  decreases to

  spec rate = Rate.of_term(Term { amount, period: :night }, ratio)
  claim rate.given(sky, from, to) == 0

  if from < to {
    no_night_by_day(amount, ratio, sky, day, from, to - 1)
    during_the_day(sky, day, to - 1)  // The last tick is a light one, so it adds nothing.
    given_in_one_tick(rate, sky, to - 1)
  }
}

// Over any stretch of time, a rate with `+` gives the sum of what its terms would give alone.
pub proof fn terms_add_up(
  rate: Rate,
  terms: [Term],
  ratio: Ratio,
  sky: Sky,
  from: Ticks,
  to: Ticks,
) {
  require rate.is_sum_of(terms, ratio), terms.count(term => term.period == :night) <= 1
  decreases terms.size

  claim rate.given(sky, from, to)
    == terms.sum(term => Rate.of_term(term, ratio).given(sky, from, to))

  if terms.last() is some(term) {
    spec earlier = terms[..terms.size - 1]
    spec last = Rate.of_term(term, ratio)
    sums_of_terms(earlier, ratio)
    spec rest = Rate {
      per_light_tick: rate.per_light_tick - last.per_light_tick,
      per_dark_tick: rate.per_dark_tick - last.per_dark_tick,
      per_night: rate.per_night - last.per_night,
    }

    terms_add_up(rest, earlier, ratio, sky, from, to)
    totals_add_up(rate, rest, last, sky, from)
    totals_add_up(rate, rest, last, sky, to)
  }
}
