// Why a schedule's running totals give each tick the rate that was written for its season.
part of schedule

pub proof fn never_negative(schedule: Schedule, sky: Sky, from: Int, to: Int) {
  require 0 <= from <= to
  decreases to - from

  claim schedule.given(sky, from, to) >= 0

  if from < to {
    never_negative(schedule, sky, from, to - 1)
    rates.never_negative(schedule.rate_at(to - 1), sky, to - 1, to)
  }
}

// While a schedule has one rate, all that's proved of that rate holds of the schedule.
pub proof fn gives_what_its_rate_does(
  schedule: Schedule,
  rate: Rate,
  sky: Sky,
  from: Int,
  to: Int,
) {
  require 0 <= from <= to, every at in from..to { schedule.rate_at(at) == rate }
  decreases to - from

  claim schedule.given(sky, from, to) == rate.given(sky, from, to)

  if from < to { gives_what_its_rate_does(schedule, rate, sky, from, to - 1) }
}

proof fn runs_when_its_rate_does(schedule: Schedule, rate: Rate, sky: Sky, at: Ticks) {
  require schedule == :all_year(rate)
  decreases at

  claim schedule.time_run_at(sky, at) == rate.time_run_at(sky, at)

  if at > 0 {
    runs_when_its_rate_does(schedule, rate, sky, at - 1)
    run_in_one_tick(rate, sky, 0, at - 1)
  }
}

proof fn during_the_season(seasons: SeasonRates, years: Int, index: Size, time: Int) {
  require years >= 0, index < seasons.rates.size
  require seasons.ticks_before[index] <= time < seasons.ticks_before[index + 1]

  spec year_length = seasons.ticks_before[seasons.rates.size]
  claim seasons.rate_at(years * year_length + time) == seasons.rates[index]
}

proof fn totals_count_every_tick(
  schedule: Schedule,
  seasons: SeasonRates,
  sky: Sky,
  years: Int,
  index: Size,
  time: Int,
) {
  require schedule is :seasonal(own) and own == Frozen.of(seasons)
  require seasons.fits(sky), years >= 0, index < seasons.rates.size
  require seasons.ticks_before[index] <= time <= seasons.ticks_before[index + 1]
  decreases (years, index, time)

  spec count = seasons.rates.size
  spec start = seasons.ticks_before[index]
  claim schedule.total_at(sky, years * sky.year_length() + time)
    == years * seasons.given_before[count]
      + seasons.given_before[index]
      + seasons.rates[index].given(sky, start, time)
  claim schedule.time_run_at(sky, years * sky.year_length() + time)
    == years * seasons.run_before[count]
      + seasons.run_before[index]
      + seasons.rates[index].time_run_at(sky, time)
      - seasons.rates[index].time_run_at(sky, start)

  if time > start {
    totals_count_every_tick(schedule, seasons, sky, years, index, time - 1)
    during_the_season(seasons, years, index, time - 1)
    same_every_year(seasons.rates[index], sky, years, time - 1)
    run_in_one_tick(seasons.rates[index], sky, years, time - 1)
  } else if index > 0 {
    totals_count_every_tick(schedule, seasons, sky, years, index - 1, time)
  } else if years > 0 {
    totals_count_every_tick(schedule, seasons, sky, years - 1, count - 1, sky.year_length())
  }
}

// At every moment, the rate is the one that was written for the season on the game's clock.
pub proof fn rate_keeps_to_the_seasons(
  schedule: Schedule,
  usually: Rate,
  exceptions: Map<Text, Rate>,
  calendar: Calendar,
  ratio: Ratio,
  sky: Sky,
  date: GameDate,
  at: Ticks,
) {
  require sky.follows(calendar, ratio), schedule.follows(usually, exceptions, calendar, sky)
  require calendar.meaning(date, ratio) == at

  spec written = exceptions.get(date.season) else usually
  claim schedule.rate_at(at) == written
  claim schedule.given(sky, at, at + 1) == written.given(sky, at, at + 1)

  spec index = calendar.seasons.find_where(season => season.name == date.season) else 0
  spec days = calendar.days_before(index) + date.day - 1
  spec time = days * sky.day_length + date.time.ms_since_midnight() * ratio.real + date.ticks
  if schedule is :seasonal(seasons) {
    prove calendar.days_before(index + 1)
      == calendar.days_before(index) + calendar.seasons[index].days
    prove at == (date.year - 1) * seasons.ticks_before[seasons.rates.size] + time
    during_the_season(seasons, date.year - 1, index, time)
  }
}

// If the amount per night changes at `turn`, each part of that night gives its share of its own
// amount. That's exact if the two are equal, and otherwise within a trillionth of a unit.
pub proof fn night_across_two_seasons(
  schedule: Schedule,
  first: Amount,
  second: Amount,
  ratio: Ratio,
  sky: Sky,
  evening: Int,
  sunset: Ticks,
  turn: Ticks,
  sunrise: Ticks,
) {
  spec before = Rate.of_term(Term { amount: first, period: :night }, ratio)
  spec after = Rate.of_term(Term { amount: second, period: :night }, ratio)

  require sunset == sky.sunset(evening),
    sunrise == sky.sunrise(evening + 1),
    sunset < turn < sunrise
  require every at in sunset..turn { schedule.rate_at(at) == before }
  require every at in turn..sunrise { schedule.rate_at(at) == after }

  spec length = sunrise - sunset
  spec shares = before.per_night * (turn - sunset) + after.per_night * (sunrise - turn)
  spec error = schedule.given(sky, sunset, sunrise) * length - shares
  claim max(error, -error) * 1_000_000_000_000 < grains_per_unit(ratio) * length
  claim if first == second { error == 0 }

  gives_what_its_rate_does(schedule, before, sky, sunset, turn)
  gives_what_its_rate_does(schedule, after, sky, turn, sunrise)
  night_is_spread_evenly(first, ratio, sky, evening, sunset, turn)
  night_is_spread_evenly(second, ratio, sky, evening, turn, sunrise)
  two_shares(before.per_night, after.per_night, turn - sunset, length)
  prove -length < error < length
}

proof fn two_shares(first: Int, second: Int, gone: Int, length: Int) {
  require first >= 0, second >= 0, 0 < gone < length

  spec given = first * gone / length + second * length / length - second * gone / length
  spec error = given * length - (first * gone + second * (length - gone))
  claim -length < error < length and (first != second or error == 0)
}
