// What a rate gives in exact arithmetic, and the proofs that this is what its designer wrote.
part of rates

pub spec fn Rate.total_at(self, sky: Sky, at: Int) -> Int {
  opaque
  tonight = if sky.night_gone(at) > 0 and sky.night_length(at) > 0 {
    @per_night * sky.night_gone(at) / sky.night_length(at)
  } else {
    0
  }

  @per_light_tick * sky.daylight_until(at)
    + @per_dark_tick * (at - sky.daylight_until(at))
    + @per_night * sky.nights_until(at)
    + tonight
}

pub spec fn Rate.given(self, sky: Sky, from: Int, to: Int) -> Int {
  @total_at(sky, to) - @total_at(sky, from)
}

// Nothing that's meant for the night is given by day, nor the other way around.
pub proof fn given_in_one_tick(rate: Rate, sky: Sky, at: Int) {
  require at >= 0

  spec given = rate.given(sky, at, at + 1)
  claim if sky.is_light(at) { given == rate.per_light_tick } else { given >= rate.per_dark_tick }
  claim if rate.per_night == 0 and not sky.is_light(at) { given == rate.per_dark_tick }

  one_tick(sky, at)
}

pub proof fn never_negative(rate: Rate, sky: Sky, from: Int, to: Int) {
  require 0 <= from <= to
  decreases to - from

  claim rate.given(sky, from, to) >= 0

  if from < to {
    never_negative(rate, sky, from, to - 1)
    given_in_one_tick(rate, sky, to - 1)
  }
}

spec fn is_worth(grains: Int, amount: Amount, ratio: Ratio) -> Bool {
  grains * 1_000_000 == amount.units * grains_per_unit(ratio)
}

pub proof fn any_real_minute_gives_the_amount(amount: Amount, ratio: Ratio, sky: Sky, from: Ticks) {
  spec rate = Rate.of_term(Term { amount, period: :real_minute }, ratio)
  spec to = from + 60_000 * ratio.ticks_per_real_ms()
  claim is_worth(rate.given(sky, from, to), amount, ratio)
}

pub proof fn any_game_hour_gives_the_amount(amount: Amount, ratio: Ratio, sky: Sky, from: Ticks) {
  spec rate = Rate.of_term(Term { amount, period: :game_hour }, ratio)
  spec to = from + 3_600_000 * ratio.ticks_per_game_ms()
  claim is_worth(rate.given(sky, from, to), amount, ratio)
}

spec fn night_begins(sky: Sky, at: Int) -> Bool { not sky.is_light(at) and sky.night_gone(at) == 0 }

proof fn through_the_night(sky: Sky, sunset: Ticks, at: Int) {
  require night_begins(sky, sunset), sunset <= at < sunset + sky.night_length(sunset)
  decreases at - sunset

  claim not sky.is_light(at) and sky.night_gone(at) == at - sunset
  claim sky.night_length(at) == sky.night_length(sunset)
  claim sky.nights_until(at) == sky.nights_until(sunset)

  if at > sunset {
    through_the_night(sky, sunset, at - 1)
    one_tick(sky, at - 1)
  }
}

pub proof fn any_night_gives_the_amount(amount: Amount, ratio: Ratio, sky: Sky, sunset: Ticks) {
  require night_begins(sky, sunset)

  spec rate = Rate.of_term(Term { amount, period: :night }, ratio)
  spec sunrise = sunset + sky.night_length(sunset)
  claim is_worth(rate.given(sky, sunset, sunrise), amount, ratio)

  through_the_night(sky, sunset, sunrise - 1)
  one_tick(sky, sunrise - 1)
}
