import ./calendar { Season, SeasonLength, SunTimes }
import ./sky { Day }

// Seasons of these lengths, which are called "0", "1" and so on. The tests make their own skies.
fn calendar_of(lengths: [SeasonLength]) -> Calendar {
  sun = SunTimes { sunrise: 0, sunset: 0 }
  Calendar {
    seasons: List.filled_by(lengths.size, i => Season { name: "{i}", days: lengths[i], sun }),
  }
}

// A year of three days, each of 24 ticks, whose sun is up from 6 to 15.
fn three_days() -> Sky {
  Sky.of_days(List.filled(3, Day { sunrise: 6, sunset: 15 }), 24)
}

// The year's last day has the second rate.
fn two_seasons(usually: Rate, last_day: Rate) -> Schedule {
  Schedule.by_season(usually, Map.of_pairs([("1", last_day)]), calendar_of([2, 1]), three_days())
}

test "a rate changes at midnight on a season's first day, in every year" {
  schedule = two_seasons(Rate { per_dark_tick: 1 }, Rate { per_dark_tick: 7 })
  (tick, given) = each((0, 1), (47, 1), (48, 7), (71, 7))
  at = each(0, 1, 1_000_000_000_000_000) * 72 + tick
  expect schedule.gain(three_days(), at, at + 1) == given
}

test "each part of a night that spans two seasons gives its share of its own amount" {
  schedule = two_seasons(Rate { per_night: 30 }, Rate { per_night: 150 })
  expect schedule.gain(three_days(), 39, 54) == 18 + 60
  expect schedule.gain(three_days(), 63, 78) == 90 + 12
}

test "such a night rounds by less than a grain, and only if the amounts differ" {
  (first, second) = (each(0..20), each(0..20))
  schedule = two_seasons(Rate { per_night: first }, Rate { per_night: second })
  error = Int(schedule.gain(three_days(), 39, 54)) * 15 - (first * 9 + second * 6)
  expect error.abs() < 15 and (first != second or error == 0)
}

type Hour = Int where 0 <= it <= 24
type Length = Int where 1 <= it <= 3
data SmallSeason { days: Length, sun: (Hour, Hour), rate: (u8, u8, u8) }
type SmallYear = List<SmallSeason> where 1 <= it.size <= 5

// Returns the year's schedule, its sky, and the rate on each of its days.
fn small_year(year: SmallYear) -> (Schedule, Sky, List<Rate>) {
  var days = List<Day>(), daily = List<Rate>(), exceptions = Map<Text, Rate>()
  for index, season in year {
    ((a, b), (light, dark, night)) = (season.sun, season.rate)
    rate = Rate { per_light_tick: light, per_dark_tick: dark, per_night: night }
    days.grow_by(season.days, Day { sunrise: min(a, b), sunset: max(a, b) })
    daily.grow_by(season.days, rate)
    if index > 0 { exceptions["{index}"] = rate }
  }

  sky = Sky.of_days(days, 24)
  calendar = calendar_of(year.map(season => SeasonLength(season.days)))
  (Schedule.by_season(daily[0], exceptions, calendar, sky), sky, daily)
}

test "a gain is the sum of what each tick's own season gives" (
  year: SmallYear,
  from: u32,
  ticks: u8,
) {
  (schedule, sky, daily) = small_year(year)
  var expected: i128 = 0
  end = Int(from) + Int(ticks) * 4
  for at in Int(from)..end {
    expected += daily[at / 24 % daily.size].gain(sky, at, at + 1)
  }

  expect schedule.gain(sky, from, end) == expected
}
