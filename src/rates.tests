import ./sky { Day }

// Days of 24 ticks, with a night of 12 after the first and one of 18 after the second.
fn uneven_nights() -> Sky {
  Sky.of_days([Day { sunrise: 9, sunset: 18 }, Day { sunrise: 6, sunset: 15 }], 24)
}

test "a short night and a long one give the same amount, spread evenly" {
  (sky, rate) = (uneven_nights(), Rate { per_night: 36 })
  expect rate.gain(sky, 18, 30) == 36 and rate.gain(sky, 39, 57) == 36
  expect rate.gain(sky, 18, 19) == 3 and rate.gain(sky, 39, 40) == 2
  expect rate.gain(sky, 30, 39) == 0
}

test "where a game day takes 70 real minutes, 12 per real minute is 35 per game hour" {
  ratio = Ratio { real: 7, game: 144 }
  hours = each(Hours.all)
  expect Rate.of_term(Term { amount: 12, period: :real_minute, hours }, ratio)
    == Rate.of_term(Term { amount: 35, period: :game_hour, hours }, ratio)
}

test "terms for the day and for the night add up" {
  ratio = Ratio { real: 1, game: 1 }
  by_day = Rate.of_term(Term { amount: 2, period: :game_hour, hours: :by_day }, ratio)
  by_night = Rate.of_term(Term { amount: 3, period: :game_hour, hours: :by_night }, ratio)
  expect by_day.plus(by_night) == Rate { per_light_tick: 2_000_000, per_dark_tick: 3_000_000 }
}
