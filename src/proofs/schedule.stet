// Why a schedule's running totals give each tick the rate that was written for its season.
part of schedule

pub proof fn never_negative(schedule: Schedule, sky: Sky, from: Int, to: Int) {
  require 0 <= from <= to
  decreases to - from

  claim schedule.given(sky, from, to) >= 0

  if from < to {
    never_negative(schedule, sky, from, to - 1)
    rates.never_negative(schedule.rate_at(to - 1), sky, to - 1, to)
  }
}

proof fn runs_when_its_rate_does(schedule: Schedule, rate: Rate, sky: Sky, at: Ticks) {
  require schedule == :all_year(rate)
  decreases at

  claim schedule.time_run_at(sky, at) == rate.time_run_at(sky, at)

  if at > 0 {
    runs_when_its_rate_does(schedule, rate, sky, at - 1)
    run_in_one_tick(rate, sky, 0, at - 1)
  }
}

proof fn during_the_season(seasons: SeasonRates, years: Int, index: Size, time: Int) {
  require years >= 0, index < seasons.rates.size
  require seasons.ticks_before[index] <= time < seasons.ticks_before[index + 1]

  spec year_length = seasons.ticks_before[seasons.rates.size]
  claim seasons.rate_at(years * year_length + time) == seasons.rates[index]
}

proof fn totals_count_every_tick(
  schedule: Schedule,
  seasons: SeasonRates,
  sky: Sky,
  years: Int,
  index: Size,
  time: Int,
) {
  require schedule is :seasonal(own) and own == Frozen.of(seasons)
  require seasons.fits(sky), years >= 0, index < seasons.rates.size
  require seasons.ticks_before[index] <= time <= seasons.ticks_before[index + 1]
  decreases (years, index, time)

  spec count = seasons.rates.size
  spec start = seasons.ticks_before[index]
  claim schedule.total_at(sky, years * sky.year_length() + time)
    == years * seasons.given_before[count]
      + seasons.given_before[index]
      + seasons.rates[index].given(sky, start, time)
  claim schedule.time_run_at(sky, years * sky.year_length() + time)
    == years * seasons.run_before[count]
      + seasons.run_before[index]
      + seasons.rates[index].time_run_at(sky, time)
      - seasons.rates[index].time_run_at(sky, start)

  if time > start {
    totals_count_every_tick(schedule, seasons, sky, years, index, time - 1)
    during_the_season(seasons, years, index, time - 1)
    same_every_year(seasons.rates[index], sky, years, time - 1)
    run_in_one_tick(seasons.rates[index], sky, years, time - 1)
  } else if index > 0 {
    totals_count_every_tick(schedule, seasons, sky, years, index - 1, time)
  } else if years > 0 {
    totals_count_every_tick(schedule, seasons, sky, years - 1, count - 1, sky.year_length())
  }
}

proof fn two_shares(first: Int, second: Int, gone: Int, length: Int) {
  require first >= 0, second >= 0, 0 < gone < length

  spec given = first * gone / length + second * length / length - second * gone / length
  spec error = given * length - (first * gone + second * (length - gone))
  claim -length < error < length and (first != second or error == 0)
}
