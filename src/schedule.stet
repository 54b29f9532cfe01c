// A rate that may change with the season, and how much it gives between two moments. Like the sky,
// it keeps a year's running totals, so it never walks through the seasons.
import ./calendar { Calendar, GameDate }
import ./rates {
  Amount, Grains, Rate, Term, grains_per_unit, night_is_spread_evenly, same_every_year,
}
import ./sky { Sky }
import ./ticks { Ratio, Ticks }

part proofs/schedule

pub type Schedule = all_year(Rate) | seasonal(Frozen<SeasonRates>)

pub type SeasonRates {
  rates: List<Rate>,  // These are in the calendar's order.

  // These count from New Year to the start of each season, and last to the end of the year.
  ticks_before: List<Ticks>,
  given_before: List<Grains>,
}
  claim @rates.size > 0
  claim @ticks_before.size == @rates.size + 1 and @ticks_before[0] == 0
  claim @given_before.size == @rates.size + 1 and @given_before[0] == 0
  claim every i, start in @ticks_before {
    every earlier in 0..i { @ticks_before[earlier] < start }
  }

// The running totals were worked out under this sky.
pub spec fn Schedule.fits(self, sky: Sky) -> Bool {
  opaque
  if self is :seasonal(seasons) { seasons.fits(sky) } else { true }
}

spec fn SeasonRates.fits(self, sky: Sky) -> Bool {
  @ticks_before[@rates.size] == sky.year_length() and every i, rate in @rates {
    @given_before[i + 1]
      == @given_before[i] + rate.given(sky, @ticks_before[i], @ticks_before[i + 1])
  }
}

// The rate during the tick that begins at `at`.
pub spec fn Schedule.rate_at(self, at: Int) -> Rate {
  opaque
  match self {
    :all_year(rate) => rate
    :seasonal(seasons) => seasons.rate_at(at)
  }
}

spec fn SeasonRates.rate_at(self, at: Int) -> Rate {
  time = at % @ticks_before[@rates.size]
  @rates[@ticks_before[1..].find_where(end => time < end) else 0]
}

// Each tick gives what the rate of its own season gives in it.
pub spec fn Schedule.total_at(self, sky: Sky, at: Int) -> Int {
  opaque
  if at <= 0 { return 0 }
  @total_at(sky, at - 1) + @rate_at(at - 1).given(sky, at - 1, at)
}

pub spec fn Schedule.given(self, sky: Sky, from: Int, to: Int) -> Int {
  @total_at(sky, to) - @total_at(sky, from)
}

// In each season of the calendar, it has the rate that's named for it, or else the usual one.
pub spec fn Schedule.follows(
  self,
  usually: Rate,
  exceptions: Map<Text, Rate>,
  calendar: Calendar,
  sky: Sky,
) -> Bool {
  :seasonal(seasons) = self else return false
  seasons.rates == calendar.seasons.map(season => exceptions.get(season.name) else usually)
    and every i, start in seasons.ticks_before { start == calendar.days_before(i) * sky.day_length }
}

// `exceptions` has the names of the seasons that don't have the usual rate.
pub fn Schedule.by_season(
  usually: Rate,
  exceptions: Map<Text, Rate>,
  calendar: Calendar,
  sky: Sky,
) -> Schedule {
  proved require sky.year_length() == calendar.days_before(calendar.seasons.size) * sky.day_length

  claim result.fits(sky) and result.follows(usually, exceptions, calendar, sky)

  rates = calendar.seasons.map(season => exceptions.get(season.name) else usually)
  var ticks_before: List<Ticks> = [0], given_before: List<Grains> = [0]
  for index, season in calendar.seasons {
    invariant ticks_before.size == index + 1
      and given_before.size == index + 1
      and given_before[0] == 0
    invariant every i, at in ticks_before { at == calendar.days_before(i) * sky.day_length }

    invariant every i in 0..index {
      given_before[i + 1]
        == given_before[i] + rates[i].given(sky, ticks_before[i], ticks_before[i + 1])
    }

    start = ticks_before[index]
    end = start + season.days * sky.day_length
    ticks_before.push(end)
    given_before.push(given_before[index] + rates[index].gain(sky, start, end))
  }

  :seasonal(Frozen.of(SeasonRates { rates, ticks_before, given_before }))
}

// `index` is the season's position in the calendar.
pub fn Schedule.in_season(self, index: Size) -> Rate {
  match self {
    :all_year(rate) => rate
    :seasonal(seasons) => seasons.rates[index]
  }
}

// Returns all that the rates have given since the start of year 1.
fn SeasonRates.total(self, sky: Sky, at: Ticks) -> Grains {
  proved require @fits(sky)

  claim result == Schedule.seasonal(Frozen.of(self)).total_at(sky, at)

  year_length = @ticks_before[@rates.size]
  (years, time) = (at / year_length, at % year_length)
  season = @ticks_before.partition_point(start => start <= time) - 1
  proof totals_count_every_tick(self, sky, years, season, time)
  @given_before[@rates.size] * years
    + @given_before[season]
    + @rates[season].gain(sky, @ticks_before[season], time)
}

// Returns what the schedule gives from one moment to another.
pub fn Schedule.gain(self, sky: Sky, from: Ticks, to: Ticks) -> Grains {
  require from <= to
  proved require @fits(sky)

  claim result == @given(sky, from, to)

  match self {
    :all_year(rate) => {
      proof gives_what_its_rate_does(self, rate, sky, from, to)
      rate.gain(sky, from, to)
    }
    :seasonal(seasons) => seasons.total(sky, to) - seasons.total(sky, from)
  }
}

// Returns the first moment after `from` by which the schedule has given `goal`, or `limit` if that
// comes sooner.
pub fn Schedule.reaches(self, goal: Grains, sky: Sky, from: Ticks, limit: Ticks) -> Ticks {
  require from < limit, goal > 0
  proved require @fits(sky)

  claim from < result <= limit
  claim every at in from..result { @given(sky, from, at) < goal }
  claim result == limit or @given(sky, from, result) >= goal

  // Most goals are beyond the limit, and those need no search.
  var short: Ticks = if @gain(sky, from, limit - 1) < goal { limit - 1 } else { from }
  var enough = limit
  while enough - short > 1 {
    invariant @given(sky, from, short) < goal

    middle = short + (enough - short) / 2
    if @gain(sky, from, middle) < goal { short = middle } else { enough = middle }
  }

  prove every at in from..enough { @given(sky, from, at) < goal } by {
    never_negative(self, sky, at, short)
  }

  enough
}
