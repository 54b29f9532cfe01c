fn hours(sunrise: Int, sunset: Int) -> SunTimes {
  SunTimes { sunrise: sunrise * 60, sunset: sunset * 60 }
}

fn two_seasons(is_winter_steady: Bool = false) -> Calendar {
  Calendar {
    seasons: [
      Season { name: "Summer", days: 3, sun: hours(4, 20) },
      Season { name: "Winter", days: 2, sun: hours(10, 14), is_steady: is_winter_steady },
    ],
  }
}

fn noon(year: Int, season: Str, day: Int) -> GameDate {
  GameDate { year, season, day, time: TimeOfDay.from_ms_since_midnight(ms_per_day / 2) }
}

const one_to_twelve = Ratio { real: 1, game: 12 }

test "daylight moves toward the next season's, and the last season's toward the first" {
  expect two_seasons().sun_times()
    == [hours(4, 20), hours(6, 18), hours(8, 16), hours(10, 14), hours(7, 17)]
}

test "a steady season keeps its daylight" {
  expect two_seasons(is_winter_steady: true).sun_times()[3..] == [hours(10, 14), hours(10, 14)]
}

test "dates run through the seasons and into the next year" {
  (days, date) = each(
    (0, noon(1, "Summer", 1)),
    (3, noon(1, "Winter", 1)),
    (4, noon(1, "Winter", 2)),
    (5, noon(2, "Summer", 1)),
  )
  expect two_seasons().date_at(days * ms_per_day + ms_per_day / 2, one_to_twelve) == date
}

test "any moment's date leads back to that moment" (at: Ticks, ratio: Ratio) {
  calendar = two_seasons()
  expect calendar.moment_of(calendar.date_at(at, ratio), ratio) == at
}

test "a date that isn't in the calendar is refused" {
  calendar = two_seasons()
  expect calendar.moment_of(noon(1, "Spring", 1), one_to_twelve) fails :season
  expect calendar.moment_of(noon(1, "Winter", each(0, 3)), one_to_twelve) fails :day
  expect calendar.moment_of(noon(each(0, Int.max_value()), "Winter", 1), one_to_twelve) fails :year
  expect calendar.moment_of(
    GameDate { ..noon(1, "Winter", 1), ticks: each(-1, 10_000) },
    one_to_twelve,
  ) fails :ticks
}

test "ticks that make a game millisecond or more count as 0" {
  (written, counted) = each((0, 0), (6, 6), (7, 0), (8, 0), (9999, 0))
  date = GameDate { ..noon(1, "Summer", 1), ticks: written }
  expect two_seasons().moment_of(date, Ratio { real: 7, game: 144 }) == ms_per_day / 2 * 7 + counted
}
