// The totals of `Sky.elapsed` in exact arithmetic, and the proof that each tick adds to them just
// what it should.
part of sky

spec fn total_until(totals: [Int], day: Int) -> Int {
  days_per_year = totals.size - 1
  if days_per_year < 1 or day < 0 { return 0 }
  day / days_per_year * totals[days_per_year] + totals[day % days_per_year]
}

// No day adds more than `most` to these totals.
proof fn total_is_bounded(totals: [Int], day: Int, most: Int) {
  require totals.size > 1, day >= 0, every i, total in totals { 0 <= total <= i * most }

  claim 0 <= total_until(totals, day) <= day * most
}

spec fn Sky.sun_on(self, number: Int) -> Day { @days[number.floor_mod(@days.size)] }

pub spec fn Sky.daylight_until(self, at: Int) -> Int {
  opaque
  today = @sun_on(at / @day_length)
  total_until(@daylight_before, at / @day_length)
    + max(min(at % @day_length, today.sunset) - today.sunrise, 0)
}

pub spec fn Sky.nights_until(self, at: Int) -> Int {
  opaque
  number = at / @day_length
  total_until(
    @dawns_before,
    if at % @day_length < @sun_on(number).sunrise { number } else { number + 1 },
  )
}

// The time since the sun set, or 0 while it's up.
pub spec fn Sky.night_gone(self, at: Int) -> Int {
  opaque
  (number, time) = (at / @day_length, at % @day_length)
  if time < @sun_on(number).sunrise { return @day_length - @sun_on(number - 1).sunset + time }
  max(time - @sun_on(number).sunset, 0)
}

// The time from sunset to sunrise, for a moment between them.
pub spec fn Sky.night_length(self, at: Int) -> Int {
  opaque
  (number, time) = (at / @day_length, at % @day_length)
  evening = if time < @sun_on(number).sunrise { number - 1 } else { number }
  @day_length - @sun_on(evening).sunset + @sun_on(evening + 1).sunrise
}

proof fn count_up(n: Int, period: Int) {
  require period > 0, n >= 0

  claim if n % period + 1 < period {
    (n + 1) / period == n / period and (n + 1) % period == n % period + 1
  } else {
    (n + 1) / period == n / period + 1 and (n + 1) % period == 0
  }
}

proof fn total_of_one_day(totals: [Int], day: Int) {
  require totals.size > 1, totals[0] == 0, day >= 0

  spec index = day % (totals.size - 1)
  claim total_until(totals, day + 1) == total_until(totals, day) + totals[index + 1] - totals[index]
}

proof fn one_day(sky: Sky, number: Int) {
  require number >= 0

  spec today = sky.sun_on(number)
  claim total_until(sky.daylight_before, number + 1)
    == total_until(sky.daylight_before, number) + today.sunset - today.sunrise
  claim total_until(sky.dawns_before, number + 1)
    == total_until(sky.dawns_before, number)
      + dawns_between(sky.sun_on(number - 1), today, sky.day_length)

  total_of_one_day(sky.daylight_before, number)
  if number > 0 { count_up(number - 1, sky.days.size) }
}

// A light tick adds only daylight. A dark one adds to the night, and the night's last one ends it.
pub proof fn one_tick(sky: Sky, at: Int) {
  require at >= 0

  claim sky.daylight_until(at + 1) == sky.daylight_until(at) + if sky.is_light(at) { 1 } else { 0 }
  claim if sky.is_light(at) {
    sky.night_gone(at) == 0
  } else {
    0 <= sky.night_gone(at) < sky.night_length(at)
  }

  claim if sky.is_light(at) {
    sky.nights_until(at + 1) == sky.nights_until(at) and sky.night_gone(at + 1) == 0
  } else if sky.night_gone(at) + 1 < sky.night_length(at) {
    sky.nights_until(at + 1) == sky.nights_until(at)
      and sky.night_gone(at + 1) == sky.night_gone(at) + 1
      and sky.night_length(at + 1) == sky.night_length(at)
  } else {
    sky.nights_until(at + 1) == sky.nights_until(at) + 1 and sky.night_gone(at + 1) == 0
  }

  count_up(at, sky.day_length)
  one_day(sky, at / sky.day_length + 1)
}

pub spec fn Sky.light_ticks(self, from: Int, to: Int) -> Int {
  decreases to - from

  if to <= from { return 0 }
  @light_ticks(from, to - 1) + if @is_light(to - 1) { 1 } else { 0 }
}

pub proof fn daylight_is_counted(sky: Sky, from: Int, to: Int) {
  require 0 <= from <= to
  decreases to - from

  claim sky.daylight_until(to) - sky.daylight_until(from) == sky.light_ticks(from, to)

  if from < to {
    daylight_is_counted(sky, from, to - 1)
    one_tick(sky, to - 1)
  }
}

proof fn on_the_day(day_length: Int, number: Int, at: Int) {
  require day_length > 0, at >= 0, number * day_length <= at < (number + 1) * day_length

  claim at / day_length == number and at % day_length == at - number * day_length
}

pub proof fn during_the_day(sky: Sky, number: Int, at: Int) {
  require at >= 0, sky.sunrise(number) <= at < sky.sunset(number)

  claim sky.is_light(at)
}

pub proof fn during_the_night(sky: Sky, evening: Int, at: Int) {
  require at >= 0, sky.sunset(evening) <= at < sky.sunrise(evening + 1)

  claim not sky.is_light(at) and sky.night_gone(at) == at - sky.sunset(evening)
  claim sky.night_length(at) == sky.sunrise(evening + 1) - sky.sunset(evening)

  if at >= (evening + 1) * sky.day_length { on_the_day(sky.day_length, evening + 1, at) }
}

proof fn whole_periods(count: Int, period: Int, rest: Int) {
  require period > 0

  claim (count * period + rest).floor_div(period) == count + rest.floor_div(period)
  claim (count * period + rest).floor_mod(period) == rest.floor_mod(period)
}

pub proof fn years_are_alike(sky: Sky, years: Int, at: Int) {
  require years >= 0, at >= 0

  spec later = years * sky.year_length() + at
  claim later >= 0 and sky.is_light(later) == sky.is_light(at)
  claim sky.night_gone(later) == sky.night_gone(at)
  claim sky.night_length(later) == sky.night_length(at)

  spec number = at / sky.day_length
  spec later_number = years * sky.days.size + number
  whole_periods(years * sky.days.size, sky.day_length, at)

  // A night depends on the days on both sides of it.
  prove sky.sun_on(later_number - 1) == sky.sun_on(number - 1) by {
    whole_periods(years, sky.days.size, number - 1)
  }

  prove sky.sun_on(later_number) == sky.sun_on(number) by {
    whole_periods(years, sky.days.size, number)
  }

  prove sky.sun_on(later_number + 1) == sky.sun_on(number + 1) by {
    whole_periods(years, sky.days.size, number + 1)
  }
}
