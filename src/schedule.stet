// A rate that may change with the season, and how much it gives between two moments. Like the sky,
// it keeps a year's running totals, so it never walks through the seasons.
import ./calendar { Calendar }
import ./rates { Grains, Rate }
import ./sky { Sky }
import ./ticks { Ticks }

pub type Schedule = all_year(Rate) | seasonal(Frozen<SeasonRates>)

pub type SeasonRates {
  rates: List<Rate>,  // These are in the calendar's order.

  // These count from New Year to the start of each season, and last to the end of the year.
  ticks_before: List<Ticks>,
  given_before: List<Grains>,
}

// `exceptions` has the names of the seasons that don't have the usual rate.
pub fn Schedule.by_season(
  usually: Rate,
  exceptions: Map<Text, Rate>,
  calendar: Calendar,
  sky: Sky,
) -> Schedule {
  rates = calendar.seasons.map(season => exceptions.get(season.name) else usually)
  var ticks_before: List<Ticks> = [0], given_before: List<Grains> = [0]
  for index, season in calendar.seasons {
    start = ticks_before[index]
    end = start + season.days * sky.day_length
    ticks_before.push(end)
    given_before.push(given_before[index] + rates[index].gain(sky, start, end))
  }

  :seasonal(Frozen.of(SeasonRates { rates, ticks_before, given_before }))
}

// Returns all that the rates have given since the start of year 1.
fn SeasonRates.total(self, sky: Sky, at: Ticks) -> Grains {
  year_length = @ticks_before[@rates.size]
  (years, time) = (at / year_length, at % year_length)
  season = @ticks_before.partition_point(start => start <= time) - 1
  @given_before[@rates.size] * years
    + @given_before[season]
    + @rates[season].gain(sky, @ticks_before[season], time)
}

// Returns what the schedule gives from one moment to another.
pub fn Schedule.gain(self, sky: Sky, from: Ticks, to: Ticks) -> Grains {
  require from <= to

  match self {
    :all_year(rate) => rate.gain(sky, from, to)
    :seasonal(seasons) => seasons.total(sky, to) - seasons.total(sky, from)
  }
}
