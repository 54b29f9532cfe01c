// What a rate gives in exact arithmetic, and the lemmas about it.
part of rates

pub spec fn Rate.total_at(self, sky: Sky, at: Int) -> Int {
  opaque
  tonight = if sky.night_gone(at) > 0 and sky.night_length(at) > 0 {
    @per_night * sky.night_gone(at) / sky.night_length(at)
  } else {
    0
  }

  @per_light_tick * sky.daylight_until(at)
    + @per_dark_tick * (at - sky.daylight_until(at))
    + @per_night * sky.nights_until(at)
    + tonight
}

pub spec fn Rate.given(self, sky: Sky, from: Int, to: Int) -> Int {
  @total_at(sky, to) - @total_at(sky, from)
}

pub spec fn Rate.time_run_at(self, sky: Sky, at: Int) -> Int {
  opaque
  by_day = if @per_light_tick > 0 { sky.daylight_until(at) } else { 0 }
  by_night = if @per_dark_tick + @per_night > 0 { at - sky.daylight_until(at) } else { 0 }
  by_day + by_night
}

// Nothing that's meant for the night is given by day, nor the other way around.
pub proof fn given_in_one_tick(rate: Rate, sky: Sky, at: Int) {
  require at >= 0

  spec given = rate.given(sky, at, at + 1)
  claim if sky.is_light(at) { given == rate.per_light_tick } else { given >= rate.per_dark_tick }
  claim if rate.per_night == 0 and not sky.is_light(at) { given == rate.per_dark_tick }

  one_tick(sky, at)
}

pub proof fn never_negative(rate: Rate, sky: Sky, from: Int, to: Int) {
  require 0 <= from <= to
  decreases to - from

  claim rate.given(sky, from, to) >= 0

  if from < to {
    never_negative(rate, sky, from, to - 1)
    given_in_one_tick(rate, sky, to - 1)
  }
}

proof fn sums_of_terms(terms: [Term], ratio: Ratio) {
  claim terms.sum(term => Rate.of_term(term, ratio).per_light_tick) >= 0
  claim terms.sum(term => Rate.of_term(term, ratio).per_dark_tick) >= 0

  spec per_night = terms.sum(term => Rate.of_term(term, ratio).per_night)
  claim per_night >= 0 and (per_night == 0 or terms.count(term => term.period == :night) > 0)

  if terms.size > 0 { sums_of_terms(terms[..terms.size - 1], ratio) }
}

// Two shares of an unfinished night would each be rounded, so only one rate may have a share.
proof fn totals_add_up(both: Rate, a: Rate, b: Rate, sky: Sky, at: Int) {
  require both.per_light_tick == a.per_light_tick + b.per_light_tick
  require both.per_dark_tick == a.per_dark_tick + b.per_dark_tick
  require both.per_night == a.per_night + b.per_night, a.per_night == 0 or b.per_night == 0

  claim both.total_at(sky, at) == a.total_at(sky, at) + b.total_at(sky, at)
}

proof fn share_of_one_tick(rate: Rate, sky: Sky, at: Int) {
  require at >= 0, not sky.is_light(at)

  spec gone = sky.night_gone(at)
  spec length = sky.night_length(at)
  claim length > 0
    and rate.given(sky, at, at + 1)
      == rate.per_dark_tick + rate.per_night * (gone + 1) / length - rate.per_night * gone / length

  one_tick(sky, at)
}

pub proof fn same_every_year(rate: Rate, sky: Sky, years: Int, at: Int) {
  require years >= 0, at >= 0

  spec later = years * sky.year_length() + at
  claim rate.given(sky, later, later + 1) == rate.given(sky, at, at + 1)

  years_are_alike(sky, years, at)
  if sky.is_light(at) {
    given_in_one_tick(rate, sky, at)
    given_in_one_tick(rate, sky, later)
  } else {
    share_of_one_tick(rate, sky, at)
    share_of_one_tick(rate, sky, later)
  }
}

// A tick counts toward the time run just if the rate runs in it, and in that tick of any later
// year.
pub proof fn run_in_one_tick(rate: Rate, sky: Sky, years: Int, at: Int) {
  require years >= 0, at >= 0

  spec runs = rate.runs(sky.is_light(years * sky.year_length() + at))
  claim rate.time_run_at(sky, at + 1) - rate.time_run_at(sky, at) == if runs { 1 } else { 0 }

  years_are_alike(sky, years, at)
  one_tick(sky, at)
}
