// The game's year: its seasons and dates, and when the sun rises and sets on each day.
must only panic explicitly

import time { TimeOfDay }
import ./ticks { Ratio, Ticks, max_ratio_term, ms_per_minute }

part proofs/calendar

pub const minutes_per_day = 1440
const ms_per_day = minutes_per_day * ms_per_minute

// Minutes since midnight. A sun that doesn't set has its sunset at 24:00.
pub type Minute = Int where 0 <= it <= minutes_per_day

// The two are equal on a day when the sun doesn't rise.
pub data SunTimes { sunrise: Minute, sunset: Minute } where sunrise <= sunset

// A year has to fit in `Ticks` at any ratio. The sun's times are kept for each of its days.
pub const max_year_days = 4_000_000
pub type SeasonLength = Int where 1 <= it <= 100_000

// `sun` is for the season's first day. From there it moves evenly toward the next season's, unless
// the season is steady.
pub data Season { name: Text, days: SeasonLength, sun: SunTimes, is_steady: Bool = false }

// A date names its season, so no two may share a name.
pub data Calendar { seasons: List<Season> }
  where seasons.size > 0
    and every i, season in seasons {
      every earlier in 0..i { seasons[earlier].name != season.name }
    }
    and fit_in_a_year(seasons)

pub fn fit_in_a_year(seasons: [Season]) -> Bool {
  // The first test keeps the sum from overflowing.
  seasons.size <= max_year_days and seasons.sum(season => season.days) <= max_year_days
}

// Years and days count from 1. `ticks` is what's left over after the time's last millisecond.
pub data GameDate { year: Int, season: Text, day: Int, time: TimeOfDay, ticks: Int = 0 }

// The days of the year that come before the season at `index`.
pub spec fn Calendar.days_before(self, index: Int) -> Int {
  @seasons[..index.clamp(0, @seasons.size)].sum(season => season.days)
}

// The minutes of sunrise and sunset that the designer asked for, once `gone` days of the season at
// `index` have passed.
pub spec fn Calendar.designed_sun(self, index: Int, gone: Int) -> (Int, Int) {
  opaque
  season = @seasons.get(index) else return (0, 0)
  first = season.sun
  goal = if season.is_steady { first } else { (@seasons.get(index + 1) else @seasons[0]).sun }
  (
    first.sunrise + ((goal.sunrise - first.sunrise) * gone).floor_div(season.days),
    first.sunset + ((goal.sunset - first.sunset) * gone).floor_div(season.days),
  )
}

// Returns the sun's times once `days_gone` days of the season have passed, rounded down to the
// minute.
fn Season.sun_after(self, days_gone: Size, next: SunTimes) -> SunTimes {
  require days_gone < @days

  if @is_steady { return @sun }
  days_left = @days - days_gone
  SunTimes {
    sunrise: (@sun.sunrise * days_left + next.sunrise * days_gone) / @days,
    sunset: (@sun.sunset * days_left + next.sunset * days_gone) / @days,
  }
}

// `year` has the designer's times for the first `count` days of the season at `index`.
pub spec fn Calendar.is_listed(self, year: [SunTimes], index: Int, count: Int) -> Bool {
  every gone in 0..count {
    year.get(@days_before(index) + gone) is some(sun)
      and (sun.sunrise, sun.sunset) == @designed_sun(index, gone)
  }
}

// Lists the sun's times for each day of the year.
pub fn Calendar.sun_times(self) -> List<SunTimes> {
  claim result.size == @days_before(@seasons.size)
  claim every index, season in @seasons { @is_listed(result, index, season.days) }

  var year = List<SunTimes>()
  for index, season in @seasons {
    invariant year.size == @days_before(index)

    next = @seasons[(index + 1) % @seasons.size]
    for days_gone in 0..season.days {
      invariant year.size == @days_before(index) + days_gone and @is_listed(year, index, days_gone)
      invariant every i in 0..index { @is_listed(year, i, @seasons[i].days) }

      proof sun_moves_evenly(self, index, days_gone)
      year.push(season.sun_after(days_gone, next.sun))
    }
  }

  year
}

fn Calendar.days_per_year(self) -> Int { @seasons.sum(season => season.days) }

// The moment that a date stands for, or none if the calendar has no such date.
pub spec fn Calendar.meaning(self, date: GameDate, ratio: Ratio) -> Int? {
  index = try @seasons.find_where(season => season.name == date.season)
  if date.year < 1 or not 1 <= date.day <= @seasons[index].days { return none }
  if not 0 <= date.ticks < ratio.real { return none }

  days = (date.year - 1) * @days_before(@seasons.size) + @days_before(index) + date.day - 1
  (days * 86_400_000 + date.time.ms_since_midnight()) * ratio.real + date.ticks
}

pub fn Calendar.date_at(self, at: Ticks, ratio: Ratio) -> GameDate {
  claim @meaning(result, ratio) == at

  (ms, ticks) = (at / ratio.ticks_per_game_ms(), at % ratio.ticks_per_game_ms())
  time_of_day = TimeOfDay.from_ms_since_midnight(ms % ms_per_day)
  year = ms / ms_per_day / @days_per_year() + 1
  var day = ms / ms_per_day % @days_per_year() + 1
  spec day_of_year = day
  for index, season in @seasons {
    invariant day >= 1 and day + @days_before(index) == day_of_year

    if day <= season.days {
      return GameDate { year, season: season.name, day, time: time_of_day, ticks }
    }

    day -= season.days
  }

  panic("each day of the year is in a season")
}

pub table BadDate | message: Str {
  season          | "the calendar has no such season"
  day             | "the season has no such day"
  ticks           | "`ticks` must be from 0 to 9,999"
  year            | "the year is out of range"
}

// The moment that a saved date is taken for. Its `ticks` may be those of any ratio.
pub spec fn Calendar.reading(self, date: GameDate, ratio: Ratio) -> Int? {
  @meaning(
    if ratio.real <= date.ticks <= 9999 { GameDate { ..date, ticks: 0 } } else { date },
    ratio,
  )
}

pub fn Calendar.moment_of(self, date: GameDate, ratio: Ratio) -> Ticks {
  claim succeeds == (@reading(date, ratio) is some(at) and at <= 4_000_000_000_000_000_000)
  claim if succeeds { @reading(date, ratio) == result }

  index = @seasons.find_where(season => season.name == date.season) else fail BadDate.season
  if not 1 <= date.day <= @seasons[index].days { fail BadDate.day }
  if not 0 <= date.ticks < max_ratio_term { fail BadDate.ticks }
  if date.year < 1 { fail BadDate.year }

  day_of_year = @seasons[..index].sum(season => season.days) + date.day - 1
  days = Size.of(i128(date.year - 1) * @days_per_year() + day_of_year) else fail BadDate.year
  ms = i128(days) * ms_per_day + date.time.ms_since_midnight()

  // Ticks that would make a game millisecond are another ratio's, and a date doesn't say which.
  ticks = if date.ticks < ratio.ticks_per_game_ms() { date.ticks } else { 0 }
  Ticks.of(ms * ratio.ticks_per_game_ms() + ticks) else fail BadDate.year
}
