import ./calendar { Season, SeasonLength, SunTimes }
import ./sky { Day }

// Seasons of these lengths, which are called "0", "1" and so on. The tests make their own skies.
fn calendar_of(lengths: [SeasonLength]) -> Calendar {
  sun = SunTimes { sunrise: 0, sunset: 0 }
  Calendar {
    seasons: List.filled_by(lengths.size, i => Season { name: "{i}", days: lengths[i], sun }),
  }
}

// A year of three days, each of 24 ticks, whose sun is up from 6 to 15.
fn three_days() -> Sky {
  Sky.of_days(List.filled(3, Day { sunrise: 6, sunset: 15 }), 24)
}

// The year's last day has the second rate.
fn two_seasons(usually: Rate, last_day: Rate) -> Schedule {
  Schedule.by_season(usually, Map.of_pairs([("1", last_day)]), calendar_of([2, 1]), three_days())
}

test "a rate changes at midnight on a season's first day, in every year" {
  schedule = two_seasons(Rate { per_dark_tick: 1 }, Rate { per_dark_tick: 7 })
  (tick, given) = each((0, 1), (47, 1), (48, 7), (71, 7))
  at = each(0, 1, 1_000_000_000_000_000) * 72 + tick
  expect schedule.gain(three_days(), at, at + 1) == given
}

test "each part of a night that spans two seasons gives its share of its own amount" {
  schedule = two_seasons(Rate { per_night: 30 }, Rate { per_night: 150 })
  expect schedule.gain(three_days(), 39, 54) == 18 + 60
  expect schedule.gain(three_days(), 63, 78) == 90 + 12
}

test "such a night rounds by less than a grain, and only if the amounts differ" {
  (first, second) = (each(0..20), each(0..20))
  schedule = two_seasons(Rate { per_night: first }, Rate { per_night: second })
  error = Int(schedule.gain(three_days(), 39, 54)) * 15 - (first * 9 + second * 6)
  expect error.abs() < 15 and (first != second or error == 0)
}

test "a goal that's met at sunrise is reached then, and not later in the idle day" {
  sky = Sky.of_days([Day { sunrise: 9, sunset: 18 }, Day { sunrise: 6, sunset: 15 }], 24)
  schedule = Schedule.all_year(Rate { per_night: 36 })
  expect schedule.reaches(36, sky, 12, 1000) == 30
  expect schedule.reaches(37, sky, 12, 1000) == 40
  expect schedule.reaches(37, sky, 12, 35) == 35
}

test "a goal that's just missed in one year is reached when its season comes again" {
  schedule = two_seasons(Rate {}, Rate { per_light_tick: 1, per_dark_tick: 1 })
  expect schedule.reaches(24, three_days(), 0, 1000) == 72
  expect schedule.reaches(25, three_days(), 0, 1000) == 121
}

test "a rate of nothing never reaches its goal" {
  expect Schedule.all_year(Rate {}).reaches(1, three_days(), 0, 1000) == 1000
}

type Hour = Int where 0 <= it <= 24
type Length = Int where 1 <= it <= 3
data SmallSeason { days: Length, sun: (Hour, Hour), rate: (u8, u8, u8) }
type SmallYear = List<SmallSeason> where 1 <= it.size <= 5

// Returns the year's schedule, its sky, and the rate on each of its days.
fn small_year(year: SmallYear) -> (Schedule, Sky, List<Rate>) {
  var days = List<Day>(), daily = List<Rate>(), exceptions = Map<Text, Rate>()
  for index, season in year {
    ((a, b), (light, dark, night)) = (season.sun, season.rate)
    rate = Rate { per_light_tick: light, per_dark_tick: dark, per_night: night }
    days.grow_by(season.days, Day { sunrise: min(a, b), sunset: max(a, b) })
    daily.grow_by(season.days, rate)
    if index > 0 { exceptions["{index}"] = rate }
  }

  sky = Sky.of_days(days, 24)
  calendar = calendar_of(year.map(season => SeasonLength(season.days)))
  (Schedule.by_season(daily[0], exceptions, calendar, sky), sky, daily)
}

test "a gain is the sum of what each tick's own season gives" (
  year: SmallYear,
  from: u32,
  ticks: u8,
) {
  (schedule, sky, daily) = small_year(year)
  var expected: i128 = 0
  end = Int(from) + Int(ticks) * 4
  for at in Int(from)..end {
    expected += daily[at / 24 % daily.size].gain(sky, at, at + 1)
  }

  expect schedule.gain(sky, from, end) == expected
}

test "the next stop is the first tick at zero that follows one above zero" (
  year: SmallYear,
  from: u32,
  ticks: u8,
) {
  (schedule, sky, daily) = small_year(year)
  limit = Int(from) + Int(ticks) * 4 + 1
  var expected = limit, was_running = false
  for at in Int(from)..limit {
    rate = daily[at / 24 % daily.size]
    is_running = if sky.elapsed(at).night is none {
      rate.per_light_tick > 0
    } else {
      rate.per_dark_tick + rate.per_night > 0
    }

    expect schedule.runs(sky, at) == is_running
    if was_running and not is_running { expected = min(expected, at) }
    was_running = is_running
  }

  expect schedule.next_stop(sky, from, limit) == expected
}

test "less than a sliver is finished at a sunrise, a sunset or a new season, and a sliver waits" {
  (schedule, given, stop, later) = each(
    (Schedule.all_year(Rate { per_dark_tick: 1 }), 6, 6, 18),
    (Schedule.all_year(Rate { per_light_tick: 1 }), 9, 15, 33),
    (two_seasons(Rate { per_light_tick: 1, per_dark_tick: 1 }, Rate {}), 48, 48, 75),
  )
  expect schedule.finishes(given + each(0..3), 3, three_days(), 0, 1000) == stop
  expect schedule.finishes(given + 3, 3, three_days(), 0, 1000) == later
  expect schedule.finishes(given - 1, 3, three_days(), 0, 1000) == stop - 1
}

test "a rate that's zero at first has to run before it can stop" {
  schedule = two_seasons(Rate {}, Rate { per_light_tick: 1 })
  expect schedule.finishes(10, 50, three_days(), 0, 1000) == 63
  expect schedule.finishes(10, 50, three_days(), 63, 1000) == 135
}

test "a rate per night doesn't stop in a tick for which its share rounds to nothing" {
  expect Schedule.all_year(Rate { per_night: 3 }).finishes(5, 50, three_days(), 15, 1000) == 30
}
