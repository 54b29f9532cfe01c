// The proofs that dates and days are those of the designer's seasons.
part of calendar

// A date that was saved at one ratio is read as the same game millisecond at any other.
pub proof fn keeps_its_millisecond(
  calendar: Calendar,
  date: GameDate,
  at: Ticks,
  from: Ratio,
  to: Ratio,
) {
  require calendar.meaning(date, from) == at

  claim calendar.reading(date, to) is some(moment) and moment / to.real == at / from.real
}

proof fn weighted_mean(from: Minute, to: Minute, gone: Size, days: SeasonLength) {
  require gone < days

  claim (from * (days - gone) + to * gone) / days == from + ((to - from) * gone).floor_div(days)
}

proof fn sun_moves_evenly(calendar: Calendar, index: Size, gone: Size) {
  require index < calendar.seasons.size, gone < calendar.seasons[index].days

  spec season = calendar.seasons[index]
  spec next = calendar.seasons[(index + 1) % calendar.seasons.size]
  spec sun = season.sun_after(gone, next.sun)
  claim (sun.sunrise, sun.sunset) == calendar.designed_sun(index, gone)

  weighted_mean(season.sun.sunrise, next.sun.sunrise, gone, season.days)
  weighted_mean(season.sun.sunset, next.sun.sunset, gone, season.days)
}
