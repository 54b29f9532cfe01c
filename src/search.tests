import ./sky { Day }

test "a goal that's met at sunrise is reached then, and not later in the idle day" {
  sky = Sky.of_days([Day { sunrise: 9, sunset: 18 }, Day { sunrise: 6, sunset: 15 }], 24)
  schedule = Schedule.all_year(Rate { per_night: 36 })
  expect schedule.reaches(36, sky, 12, 1000) == 30
  expect schedule.reaches(37, sky, 12, 1000) == 40
  expect schedule.reaches(37, sky, 12, 35) == 35
}

test "a goal that's just missed in one year is reached when its season comes again" {
  schedule = two_seasons(Rate {}, Rate { per_light_tick: 1, per_dark_tick: 1 })
  expect schedule.reaches(24, three_days(), 0, 1000) == 72
  expect schedule.reaches(25, three_days(), 0, 1000) == 121
}

test "a rate of nothing never reaches its goal" {
  expect Schedule.all_year(Rate {}).reaches(1, three_days(), 0, 1000) == 1000
}

test "the next stop is the first tick at zero that follows one above zero" (
  year: SmallYear,
  from: u32,
  ticks: u8,
) {
  (schedule, sky, daily) = small_year(year)
  limit = Int(from) + Int(ticks) * 4 + 1
  var expected = limit, was_running = false
  for at in Int(from)..limit {
    rate = daily[at / 24 % daily.size]
    is_running = if sky.elapsed(at).night is none {
      rate.per_light_tick > 0
    } else {
      rate.per_dark_tick + rate.per_night > 0
    }

    expect schedule.runs(sky, at) == is_running
    if was_running and not is_running { expected = min(expected, at) }
    was_running = is_running
  }

  expect schedule.next_stop(sky, from, limit) == expected
}

test "less than a sliver is finished at a sunrise, a sunset or a new season, and a sliver waits" {
  (schedule, given, stop, later) = each(
    (Schedule.all_year(Rate { per_dark_tick: 1 }), 6, 6, 18),
    (Schedule.all_year(Rate { per_light_tick: 1 }), 9, 15, 33),
    (two_seasons(Rate { per_light_tick: 1, per_dark_tick: 1 }, Rate {}), 48, 48, 75),
  )
  expect schedule.finishes(given + each(0..3), 3, three_days(), 0, 1000) == stop
  expect schedule.finishes(given + 3, 3, three_days(), 0, 1000) == later
  expect schedule.finishes(given - 1, 3, three_days(), 0, 1000) == stop - 1
}

test "a rate that's zero at first has to run before it can stop" {
  schedule = two_seasons(Rate {}, Rate { per_light_tick: 1 })
  expect schedule.finishes(10, 50, three_days(), 0, 1000) == 63
  expect schedule.finishes(10, 50, three_days(), 63, 1000) == 135
}

test "a rate per night doesn't stop in a tick for which its share rounds to nothing" {
  expect Schedule.all_year(Rate { per_night: 3 }).finishes(5, 50, three_days(), 15, 1000) == 30
}
