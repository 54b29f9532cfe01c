// The promises about when the sun is up.
part of sky

// In every year, the sun rises and sets on each day of each season when the designer said.
pub proof fn sun_keeps_to_the_seasons(
  sky: Sky,
  calendar: Calendar,
  ratio: Ratio,
  years_gone: Int,
  index: Size,
  gone: Size,
) {
  require sky.follows(calendar, ratio)
  require years_gone >= 0, index < calendar.seasons.size, gone < calendar.seasons[index].days

  spec number =
    years_gone * calendar.days_before(calendar.seasons.size) + calendar.days_before(index) + gone
  spec sun = calendar.designed_sun(index, gone)
  claim sky.sunrise(number) == (number * 1440 + sun.0) * 60_000 * ratio.real
  claim sky.sunset(number) == (number * 1440 + sun.1) * 60_000 * ratio.real
}

// It's light just when the game's clock shows a time from that date's sunrise up to its sunset.
pub proof fn light_by_the_clock(
  sky: Sky,
  calendar: Calendar,
  ratio: Ratio,
  date: GameDate,
  index: Size,
  at: Ticks,
) {
  require sky.follows(calendar, ratio), calendar.meaning(date, ratio) == at
  require index < calendar.seasons.size, calendar.seasons[index].name == date.season

  spec sun = calendar.designed_sun(index, date.day - 1)
  claim sky.is_light(at) == (sun.0 * 60_000 <= date.time.ms_since_midnight() < sun.1 * 60_000)

  prove calendar.seasons.find_where(season => season.name == date.season) == index
  sun_keeps_to_the_seasons(sky, calendar, ratio, date.year - 1, index, date.day - 1)
}
