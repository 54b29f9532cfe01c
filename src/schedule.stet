// A rate that may change with the season, and how much it gives between two moments. Like the sky,
// it keeps a year's running totals, so it never walks through the seasons.
import ./calendar { Calendar, GameDate }
import ./rates {
  Amount, Grains, Rate, Term, given_in_one_tick, grains_per_unit, night_is_spread_evenly,
  same_every_year,
}
import ./sky { Sky }
import ./ticks { Ratio, Ticks }

part proofs/schedule

// Less than this is taken for a rounding error, if it's left when its rate stops.
pub type Sliver = Grains where it > 0

// `stopwatches` count the ticks in which the rates are above zero, to find where they stop.
pub type Schedule =
  | all_year(Rate)
  | seasonal(rates: Frozen<SeasonRates>, stopwatches: Frozen<SeasonRates>)

pub type SeasonRates {
  rates: List<Rate>,  // These are in the calendar's order.

  // These count from New Year to the start of each season, and last to the end of the year.
  ticks_before: List<Ticks>,
  given_before: List<Grains>,
}
  claim @rates.size > 0
  claim @ticks_before.size == @rates.size + 1 and @ticks_before[0] == 0
  claim @given_before.size == @rates.size + 1 and @given_before[0] == 0
  claim every i, start in @ticks_before {
    every earlier in 0..i { @ticks_before[earlier] < start }
  }

// The running totals were worked out under this sky.
pub spec fn Schedule.fits(self, sky: Sky) -> Bool {
  opaque
  :seasonal(seasons, stopwatches) = self else return true
  seasons.fits(sky)
    and stopwatches.fits(sky)
    and stopwatches.ticks_before == seasons.ticks_before
    and stopwatches.rates == seasons.rates.map(rate => rate.stopwatch())
}

spec fn SeasonRates.fits(self, sky: Sky) -> Bool {
  @ticks_before[@rates.size] == sky.year_length() and every i, rate in @rates {
    @given_before[i + 1]
      == @given_before[i] + rate.given(sky, @ticks_before[i], @ticks_before[i + 1])
  }
}

// The rate during the tick that begins at `at`.
pub spec fn Schedule.rate_at(self, at: Int) -> Rate {
  opaque
  match self {
    :all_year(rate) => rate
    :seasonal(seasons, _) => seasons.rate_at(at)
  }
}

spec fn SeasonRates.rate_at(self, at: Int) -> Rate {
  time = at % @ticks_before[@rates.size]
  @rates[@ticks_before[1..].find_where(end => time < end) else 0]
}

// Each tick gives what the rate of its own season gives in it.
pub spec fn Schedule.total_at(self, sky: Sky, at: Int) -> Int {
  opaque
  if at <= 0 { return 0 }
  @total_at(sky, at - 1) + @rate_at(at - 1).given(sky, at - 1, at)
}

pub spec fn Schedule.given(self, sky: Sky, from: Int, to: Int) -> Int {
  @total_at(sky, to) - @total_at(sky, from)
}

// The rate is above zero in the tick that begins at `at`.
pub spec fn Schedule.is_above_zero(self, sky: Sky, at: Int) -> Bool {
  opaque
  if at < 0 { return false }
  rate = @rate_at(at)
  if sky.is_light(at) { rate.per_light_tick > 0 } else { rate.per_dark_tick + rate.per_night > 0 }
}

pub spec fn Schedule.stops_at(self, sky: Sky, at: Int) -> Bool {
  @is_above_zero(sky, at - 1) and not @is_above_zero(sky, at)
}

// From `from` to `to`, there's always some of the amount left, and a sliver whenever the rate
// stops.
pub spec fn Schedule.leaves_some(
  self,
  amount: Int,
  sliver: Int,
  sky: Sky,
  from: Int,
  to: Int,
) -> Bool {
  decreases to - from

  if to <= from { return true }
  amount - @given(sky, from, to) >= (if @stops_at(sky, to) { sliver } else { 1 })
    and @leaves_some(amount, sliver, sky, from, to - 1)
}

// In each season of the calendar, it has the rate that's named for it, or else the usual one.
pub spec fn Schedule.follows(
  self,
  usually: Rate,
  exceptions: Map<Text, Rate>,
  calendar: Calendar,
  sky: Sky,
) -> Bool {
  :seasonal(seasons, _) = self else return false
  seasons.rates == calendar.seasons.map(season => exceptions.get(season.name) else usually)
    and every i, start in seasons.ticks_before { start == calendar.days_before(i) * sky.day_length }
}

// `exceptions` has the names of the seasons that don't have the usual rate.
pub fn Schedule.by_season(
  usually: Rate,
  exceptions: Map<Text, Rate>,
  calendar: Calendar,
  sky: Sky,
) -> Schedule {
  proved require sky.year_length() == calendar.days_before(calendar.seasons.size) * sky.day_length

  claim result.fits(sky) and result.follows(usually, exceptions, calendar, sky)

  rates = calendar.seasons.map(season => exceptions.get(season.name) else usually)
  :seasonal(
    Frozen.of(SeasonRates(rates, calendar, sky)),
    Frozen.of(SeasonRates(rates.map(rate => rate.stopwatch()), calendar, sky)),
  )
}

fn SeasonRates.new(rates: [Rate], calendar: Calendar, sky: Sky) -> SeasonRates {
  proved require rates.size == calendar.seasons.size
  proved require sky.year_length() == calendar.days_before(calendar.seasons.size) * sky.day_length

  claim result.fits(sky) and result.rates == rates
  claim every i, start in result.ticks_before { start == calendar.days_before(i) * sky.day_length }

  var ticks_before: List<Ticks> = [0], given_before: List<Grains> = [0]
  for index, season in calendar.seasons {
    invariant ticks_before.size == index + 1
      and given_before.size == index + 1
      and given_before[0] == 0
    invariant every i, at in ticks_before { at == calendar.days_before(i) * sky.day_length }

    // Each season so far adds what its own rate gives.
    invariant every i in 0..index {
      given_before[i + 1]
        == given_before[i] + rates[i].given(sky, ticks_before[i], ticks_before[i + 1])
    }

    start = ticks_before[index]
    end = start + season.days * sky.day_length
    ticks_before.push(end)
    given_before.push(given_before[index] + rates[index].gain(sky, start, end))
  }

  SeasonRates { rates, ticks_before, given_before }
}

// `index` is the season's position in the calendar.
pub fn Schedule.in_season(self, index: Size) -> Rate {
  match self {
    :all_year(rate) => rate
    :seasonal(seasons, _) => seasons.rates[index]
  }
}

// Returns the position of the season at a time of year.
fn SeasonRates.season_at(self, time: Ticks) -> Size {
  @ticks_before.partition_point(start => start <= time) - 1
}

// Says whether the rate is above zero in the tick that begins at `at`.
pub fn Schedule.runs(self, sky: Sky, at: Ticks) -> Bool {
  claim result == @is_above_zero(sky, at)

  rate = match self {
    :all_year(only) => only
    :seasonal(seasons, _) =>
      seasons.rates[seasons.season_at(at % seasons.ticks_before[seasons.rates.size])]
  }

  rate.runs(is_light: sky.elapsed(at).night is none)
}

// Returns a running total of what the schedule has given.
fn Schedule.total(self, sky: Sky, at: Ticks) -> Grains {
  proved require @fits(sky)

  // A plain rate's total includes the part of the first night that came before year 1.
  spec head_start = if self is :all_year(rate) { rate.total_at(sky, 0) } else { 0 }
  claim result == head_start + @total_at(sky, at)

  match self {
    :all_year(rate) => {
      proof gives_what_its_rate_does(self, rate, sky, 0, at)
      rate.total(sky, at)
    }
    :seasonal(seasons, _) => {
      year_length = seasons.ticks_before[seasons.rates.size]
      (years, time) = (at / year_length, at % year_length)
      season = seasons.season_at(time)
      proof totals_count_every_tick(self, seasons, sky, years, season, time)
      seasons.given_before[seasons.rates.size] * years
        + seasons.given_before[season]
        + seasons.rates[season].gain(sky, seasons.ticks_before[season], time)
    }
  }
}

// Returns what the schedule gives from one moment to another.
pub fn Schedule.gain(self, sky: Sky, from: Ticks, to: Ticks) -> Grains {
  require from <= to
  proved require @fits(sky)

  claim result == @given(sky, from, to)

  @total(sky, to) - @total(sky, from)
}

// Returns the first moment after `from` by which the schedule has given `goal`, or `limit` if that
// comes sooner.
fn Schedule.reaches(self, goal: Grains, sky: Sky, from: Ticks, limit: Ticks) -> Ticks {
  require from < limit, goal > 0
  proved require @fits(sky)

  claim from < result <= limit
  claim every at in from..result { @given(sky, from, at) < goal }
  claim result == limit or @given(sky, from, result) >= goal

  target = @total(sky, from) + goal

  // Most goals are beyond the limit, and those need no search.
  var short: Ticks = if @total(sky, limit - 1) < target { limit - 1 } else { from }
  var enough = limit
  while enough - short > 1 {
    invariant @given(sky, from, short) < goal

    middle = short + (enough - short) / 2
    if @total(sky, middle) < target { short = middle } else { enough = middle }
  }

  prove every at in from..enough { @given(sky, from, at) < goal } by {
    never_negative(self, sky, at, short)
  }

  enough
}

// Returns a schedule that gives 1 in each tick in which this one runs.
fn Schedule.stopwatch(self) -> Schedule {
  match self {
    :all_year(rate) => :all_year(rate.stopwatch())
    :seasonal(_, stopwatches) => :seasonal(stopwatches, stopwatches)
  }
}

// Returns the first moment after `from` at which the rate stops, or `limit` if that comes sooner.
fn Schedule.next_stop(self, sky: Sky, from: Ticks, limit: Ticks) -> Ticks {
  require from < limit
  proved require @fits(sky)

  claim from < result <= limit
  claim every at in from + 1..result { not @stops_at(sky, at) }
  claim result == limit or @stops_at(sky, result)

  stopwatch = @stopwatch()

  // There's no stop to search for if the rate runs in just the last ticks, or in all or none.
  proof stopwatch_counts(self, sky, from, limit)
  running = Ticks(stopwatch.gain(sky, from, limit))
  proof stopwatch_counts(self, sky, from, limit - running)
  proof stopwatch_counts(self, sky, limit - running, limit)
  if stopwatch.gain(sky, limit - running, limit) == running { return limit }

  started = stopwatch.reaches(1, sky, from, limit)
  var unbroken = started, latest = limit
  while unbroken < latest {
    invariant started <= unbroken <= latest <= limit
    invariant stopwatch.given(sky, started, unbroken) == unbroken - started
    invariant latest == limit or stopwatch.given(sky, started, latest + 1) != latest + 1 - started

    middle = latest - (latest - unbroken) / 2
    if stopwatch.gain(sky, started, middle) == middle - started {
      unbroken = middle
    } else {
      latest = middle - 1
    }
  }

  proof idle_and_then_running(self, sky, from, started, unbroken)
  unbroken
}

// Returns the first moment after `from` at which nothing is left of `amount`, or less than `sliver`
// is left as the rate stops. Returns `limit` if that comes sooner.
pub fn Schedule.finishes(
  self,
  amount: Grains,
  sliver: Sliver,
  sky: Sky,
  from: Ticks,
  limit: Ticks,
) -> Ticks {
  require from < limit, amount > 0
  proved require @fits(sky)

  claim from < result <= limit
  claim every at in from..limit { @leaves_some(amount, sliver, sky, from, at) == (at < result) }

  // No stop matters until less than a sliver is left.
  nearly: Ticks = if amount < sliver {
    from + 1
  } else {
    @reaches(amount - sliver + 1, sky, from, limit)
  }

  var end = nearly
  if nearly < limit {
    left = amount - @gain(sky, from, nearly)
    if left > 0 {
      end = @next_stop(sky, nearly - 1, @reaches(left, sky, nearly, limit))
    }
  }

  proof never_negative(self, sky, nearly, end)
  end
}
