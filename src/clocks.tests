fn leaving(real: Str, game: Ticks = 0) -> Clocks {
  left_real = RealTime.read(real) else panic("that's a time")
  Clocks { ratio: Ratio { real: 7, game: 144 }, left_real, left_game: game }
}

test "at 7 to 144, 70 real minutes are exactly a game day" {
  clocks = leaving("2027-01-07T23:00:00+01:00")
  back = clocks.return_after(70m)
  expect back == 24 * ticks.ms_per_hour * clocks.ratio.ticks_per_game_ms()
  expect "{clocks.real_time_at(back)}" == "2027-01-08T00:10:00+01:00"
  expect "{clocks.real_time_at(back - 1)}" == "2027-01-08T00:09:59.999+01:00"
}

test "a real time keeps its offset and its milliseconds" {
  text = each(
    "2027-01-07T22:00:00Z",
    "1969-12-31T23:59:59.999-03:30",
    "9999-12-31T23:59:59.999+01:00",
    "0000-01-01T00:00:00Z",
  )
  expect RealTime.read(text)?.text() == text
}

test "a real time needs an offset, and nothing finer than a millisecond" {
  expect RealTime.read(each("2027-01-07T22:00:00", "2027-01-07T22:00:00.000000001Z")) is none
}

test "a real time's decimals after the ninth are dropped" {
  expect RealTime.read("2027-01-07T22:00:00.0000000001Z")?.text() == "2027-01-07T22:00:00Z"
}

test "an absence that the clocks can't count is refused" {
  clocks = leaving("2027-01-07T22:00:00Z")
  expect clocks.return_after(-1ms) fails :negative
  expect clocks.return_after(1500us) fails :too_fine
  expect leaving(each("9999-12-31T23:00:00+01:00", "9999-12-31T22:00:00-01:00"))
    .return_after(1h) fails :past_real_calendar
  expect leaving("2027-01-07T22:00:00Z", 4_000_000_000_000_000_000)
    .return_after(1ms) fails :past_game_calendar
}
