import ./calendar { Season, SunTimes }

// A year of these days, each of which lasts 24 ticks.
fn sky_of(suns: [(DayTicks, DayTicks)]) -> Sky {
  Sky.of_days(suns.map(((sunrise, sunset)) => Day { sunrise, sunset }), 24)
}

test "a night runs from one day's sunset to the next day's sunrise, even at New Year" {
  sky = sky_of([(6, 18), (9, 15)])
  expect sky.elapsed(12) == Elapsed { daylight: 6, darkness: 6, nights: 1, night: none }
  expect sky.elapsed(18).night == Night { gone: 0, length: 15 }
  expect sky.elapsed(32).night == Night { gone: 14, length: 15 }
  expect sky.elapsed(33) == Elapsed { daylight: 12, darkness: 21, nights: 2, night: none }
  expect sky.elapsed(50)
    == Elapsed { daylight: 18, darkness: 32, nights: 2, night: Night { gone: 11, length: 15 } }
}

test "the midnight sun has no nights" {
  expect sky_of([(0, 24)]).elapsed(100)
    == Elapsed { daylight: 100, darkness: 0, nights: 0, night: none }
}

test "in the polar night, each night begins as the last one ends" {
  expect sky_of([(12, 12)]).elapsed(36)
    == Elapsed { daylight: 0, darkness: 36, nights: 2, night: Night { gone: 0, length: 24 } }
}

test "a calendar's minutes become ticks" (ratio: Ratio) {
  season = Season { name: "Always", days: 3, sun: SunTimes { sunrise: 480, sunset: 960 } }
  hour = ticks.ms_per_hour * ratio.ticks_per_game_ms()
  elapsed = Sky(Calendar { seasons: [season] }, ratio).elapsed(1000 * 24 * hour)
  expect elapsed.daylight == 8000 * hour and elapsed.nights == 1000
}
