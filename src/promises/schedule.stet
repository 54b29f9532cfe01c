// The promises about rates that change with the season.
part of schedule

// At every moment, the rate is the one that was written for the season on the game's clock.
pub proof fn rate_keeps_to_the_seasons(
  schedule: Schedule,
  usually: Rate,
  exceptions: Map<Text, Rate>,
  calendar: Calendar,
  ratio: Ratio,
  sky: Sky,
  date: GameDate,
  at: Ticks,
) {
  require sky.follows(calendar, ratio), schedule.follows(usually, exceptions, calendar, sky)
  require calendar.meaning(date, ratio) == at

  spec written = exceptions.get(date.season) else usually
  claim schedule.rate_at(at) == written
  claim schedule.given(sky, at, at + 1) == written.given(sky, at, at + 1)

  spec index = calendar.seasons.find_where(season => season.name == date.season) else 0
  spec days = calendar.days_before(index) + date.day - 1
  spec time = days * sky.day_length + date.time.ms_since_midnight() * ratio.real + date.ticks
  if schedule is :seasonal(seasons) {
    prove calendar.days_before(index + 1)
      == calendar.days_before(index) + calendar.seasons[index].days
    prove at == (date.year - 1) * seasons.ticks_before[seasons.rates.size] + time
    during_the_season(seasons, date.year - 1, index, time)
  }
}

// While a schedule has one rate, all that's proved of that rate holds of the schedule.
pub proof fn gives_what_its_rate_does(
  schedule: Schedule,
  rate: Rate,
  sky: Sky,
  from: Int,
  to: Int,
) {
  require 0 <= from <= to, every at in from..to { schedule.rate_at(at) == rate }
  decreases to - from

  claim schedule.given(sky, from, to) == rate.given(sky, from, to)

  if from < to { gives_what_its_rate_does(schedule, rate, sky, from, to - 1) }
}

// If the amount per night changes at `turn`, each part of that night gives its share of its own
// amount. That's exact if the two are equal, and otherwise within a trillionth of a unit.
pub proof fn night_across_two_seasons(
  schedule: Schedule,
  first: Amount,
  second: Amount,
  ratio: Ratio,
  sky: Sky,
  evening: Int,
  sunset: Ticks,
  turn: Ticks,
  sunrise: Ticks,
) {
  spec before = Rate.of_term(Term { amount: first, period: :night }, ratio)
  spec after = Rate.of_term(Term { amount: second, period: :night }, ratio)

  require sunset == sky.sunset(evening),
    sunrise == sky.sunrise(evening + 1),
    sunset < turn < sunrise
  require every at in sunset..turn { schedule.rate_at(at) == before }
  require every at in turn..sunrise { schedule.rate_at(at) == after }

  spec length = sunrise - sunset
  spec shares = before.per_night * (turn - sunset) + after.per_night * (sunrise - turn)
  spec error = schedule.given(sky, sunset, sunrise) * length - shares
  claim max(error, -error) * 1_000_000_000_000 < grains_per_unit(ratio) * length
  claim if first == second { error == 0 }

  gives_what_its_rate_does(schedule, before, sky, sunset, turn)
  gives_what_its_rate_does(schedule, after, sky, turn, sunrise)
  night_is_spread_evenly(first, ratio, sky, evening, sunset, turn)
  night_is_spread_evenly(second, ratio, sky, evening, turn, sunrise)
  two_shares(before.per_night, after.per_night, turn - sunset, length)
  prove -length < error < length
}
