// A rate that may change with the season, and how much it gives between two moments. Like the sky,
// it keeps a year's running totals, so it never walks through the seasons.
import ./calendar { Calendar, GameDate }
import ./rates {
  Amount, Grains, Rate, Term, grains_per_unit, night_is_spread_evenly, run_in_one_tick,
  same_every_year,
}
import ./sky { Sky }
import ./ticks { Ratio, Ticks }

part search, promises/schedule, proofs/schedule, proofs/search

pub type Schedule = all_year(Rate) | seasonal(Frozen<SeasonRates>)

pub type SeasonRates {
  rates: List<Rate>,  // These are in the calendar's order.

  // These count from New Year to the start of each season, and last to the end of the year.
  ticks_before: List<Ticks>,
  given_before: List<Grains>,
  run_before: List<Ticks>,  // These count only the ticks in which the rate is above zero.
}
  claim @rates.size > 0
  claim @ticks_before.size == @rates.size + 1 and @ticks_before[0] == 0
  claim @given_before.size == @rates.size + 1 and @given_before[0] == 0
  claim @run_before.size == @rates.size + 1 and @run_before[0] == 0
  claim every i, start in @ticks_before {
    every earlier in 0..i { @ticks_before[earlier] < start }
  }

// The running totals were worked out under this sky.
pub spec fn Schedule.fits(self, sky: Sky) -> Bool {
  opaque
  :seasonal(seasons) = self else return true
  seasons.fits(sky)
}

spec fn SeasonRates.fits(self, sky: Sky) -> Bool {
  @ticks_before[@rates.size] == sky.year_length() and every i, rate in @rates {
    (start, end) = (@ticks_before[i], @ticks_before[i + 1])
    @given_before[i + 1] == @given_before[i] + rate.given(sky, start, end)
      and @run_before[i + 1]
        == @run_before[i] + rate.time_run_at(sky, end) - rate.time_run_at(sky, start)
  }
}

// The rate during the tick that begins at `at`.
pub spec fn Schedule.rate_at(self, at: Int) -> Rate {
  opaque
  match self {
    :all_year(rate) => rate
    :seasonal(seasons) => seasons.rate_at(at)
  }
}

spec fn SeasonRates.rate_at(self, at: Int) -> Rate {
  time = at % @ticks_before[@rates.size]
  @rates[@ticks_before[1..].find_where(end => time < end) else 0]
}

// Each tick gives what the rate of its own season gives in it.
pub spec fn Schedule.total_at(self, sky: Sky, at: Int) -> Int {
  opaque
  if at <= 0 { return 0 }
  @total_at(sky, at - 1) + @rate_at(at - 1).given(sky, at - 1, at)
}

pub spec fn Schedule.given(self, sky: Sky, from: Int, to: Int) -> Int {
  @total_at(sky, to) - @total_at(sky, from)
}

// The rate is above zero in the tick that begins at `at`.
pub spec fn Schedule.is_above_zero(self, sky: Sky, at: Int) -> Bool {
  opaque
  if at < 0 { return false }
  rate = @rate_at(at)
  if sky.is_light(at) { rate.per_light_tick > 0 } else { rate.per_dark_tick + rate.per_night > 0 }
}

spec fn Schedule.time_run_at(self, sky: Sky, at: Int) -> Int {
  if at <= 0 { return 0 }
  @time_run_at(sky, at - 1) + if @is_above_zero(sky, at - 1) { 1 } else { 0 }
}

// In each season of the calendar, it has the rate that's named for it, or else the usual one.
pub spec fn Schedule.follows(
  self,
  usually: Rate,
  exceptions: Map<Text, Rate>,
  calendar: Calendar,
  sky: Sky,
) -> Bool {
  :seasonal(seasons) = self else return false
  seasons.rates == calendar.seasons.map(season => exceptions.get(season.name) else usually)
    and every i, start in seasons.ticks_before { start == calendar.days_before(i) * sky.day_length }
}

// `exceptions` has the names of the seasons that don't have the usual rate.
pub fn Schedule.by_season(
  usually: Rate,
  exceptions: Map<Text, Rate>,
  calendar: Calendar,
  sky: Sky,
) -> Schedule {
  proved require sky.year_length() == calendar.days_before(calendar.seasons.size) * sky.day_length

  claim result.fits(sky) and result.follows(usually, exceptions, calendar, sky)

  rates = calendar.seasons.map(season => exceptions.get(season.name) else usually)
  :seasonal(Frozen.of(SeasonRates(rates, calendar, sky)))
}

fn SeasonRates.new(rates: [Rate], calendar: Calendar, sky: Sky) -> SeasonRates {
  proved require rates.size == calendar.seasons.size
  proved require sky.year_length() == calendar.days_before(calendar.seasons.size) * sky.day_length

  claim result.fits(sky) and result.rates == rates
  claim every i, start in result.ticks_before { start == calendar.days_before(i) * sky.day_length }

  var ticks_before: List<Ticks> = [0], given_before: List<Grains> = [0]
  var run_before: List<Ticks> = [0]
  for index, season in calendar.seasons {
    invariant ticks_before.size == index + 1
      and given_before.size == index + 1
      and given_before[0] == 0
    invariant run_before.size == index + 1 and run_before[0] == 0
    invariant every i, at in ticks_before { at == calendar.days_before(i) * sky.day_length }

    // Each season so far adds what its own rate gives.
    invariant every i in 0..index {
      given_before[i + 1]
        == given_before[i] + rates[i].given(sky, ticks_before[i], ticks_before[i + 1])
    }

    start = ticks_before[index]
    end = start + season.days * sky.day_length
    ticks_before.push(end)
    given_before.push(given_before[index] + rates[index].gain(sky, start, end))
    run = rates[index].time_run(sky, end) - rates[index].time_run(sky, start)
    run_before.push(run_before[index] + run)
  }

  SeasonRates { rates, ticks_before, given_before, run_before }
}

// `index` is the season's position in the calendar.
pub fn Schedule.in_season(self, index: Size) -> Rate {
  match self {
    :all_year(rate) => rate
    :seasonal(seasons) => seasons.rates[index]
  }
}

// Returns the position of the season at a time of year.
fn SeasonRates.season_at(self, time: Ticks) -> Size {
  @ticks_before.partition_point(start => start <= time) - 1
}

// Says whether the rate is above zero in the tick that begins at `at`.
pub fn Schedule.runs(self, sky: Sky, at: Ticks) -> Bool {
  claim result == @is_above_zero(sky, at)

  rate = match self {
    :all_year(only) => only
    :seasonal(seasons) =>
      seasons.rates[seasons.season_at(at % seasons.ticks_before[seasons.rates.size])]
  }

  rate.runs(is_light: sky.elapsed(at).night is none)
}

// Returns a running total of what the schedule has given.
fn Schedule.total(self, sky: Sky, at: Ticks) -> Grains {
  proved require @fits(sky)

  // A plain rate's total includes the part of the first night that came before year 1.
  spec head_start = if self is :all_year(rate) { rate.total_at(sky, 0) } else { 0 }
  claim result == head_start + @total_at(sky, at)

  match self {
    :all_year(rate) => {
      proof gives_what_its_rate_does(self, rate, sky, 0, at)
      rate.total(sky, at)
    }
    :seasonal(seasons) => {
      year_length = seasons.ticks_before[seasons.rates.size]
      (years, time) = (at / year_length, at % year_length)
      season = seasons.season_at(time)
      proof totals_count_every_tick(self, seasons, sky, years, season, time)
      seasons.given_before[seasons.rates.size] * years
        + seasons.given_before[season]
        + seasons.rates[season].gain(sky, seasons.ticks_before[season], time)
    }
  }
}

// Returns what the schedule gives from one moment to another.
pub fn Schedule.gain(self, sky: Sky, from: Ticks, to: Ticks) -> Grains {
  require from <= to
  proved require @fits(sky)

  claim result == @given(sky, from, to)

  @total(sky, to) - @total(sky, from)
}

// Returns a running total of the ticks in which the rate has been above zero.
fn Schedule.time_run(self, sky: Sky, at: Ticks) -> Ticks {
  proved require @fits(sky)

  claim result == @time_run_at(sky, at)

  match self {
    :all_year(rate) => {
      proof runs_when_its_rate_does(self, rate, sky, at)
      rate.time_run(sky, at)
    }
    :seasonal(seasons) => {
      year_length = seasons.ticks_before[seasons.rates.size]
      (years, time) = (at / year_length, at % year_length)
      season = seasons.season_at(time)
      proof totals_count_every_tick(self, seasons, sky, years, season, time)
      rate = seasons.rates[season]
      this_season = rate.time_run(sky, time) - rate.time_run(sky, seasons.ticks_before[season])
      seasons.run_before[seasons.rates.size] * years + seasons.run_before[season] + this_season
    }
  }
}
