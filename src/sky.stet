// Says how much daylight and how many nights have gone by at any moment, without walking through
// the days. Every rate is worked out from these totals.
must only panic explicitly

import ./calendar { Calendar, GameDate, max_year_days, minutes_per_day }
import ./ticks { Ratio, Ticks, ms_per_minute }

part promises/sky, proofs/sky

// A time of day, or a day's length, in ticks.
pub type DayTicks = Int where 0 <= it <= minutes_per_day * ms_per_minute * ticks.max_ratio_term

pub data Day { sunrise: DayTicks, sunset: DayTicks } where sunrise <= sunset

pub type Sky {
  pub readonly day_length: DayTicks,
  days: List<Day>,  // These are one year's, and every year is the same.

  // Running totals for the start of each day, and last for the whole year. A dawn is a sunrise that
  // ends a night, so there's none under the midnight sun.
  daylight_before: List<Int>,
  dawns_before: List<Int>,
}
  claim @day_length > 0 and @days.size > 0
  claim every day in @days { day.sunset <= @day_length }
  claim @daylight_before.size == @days.size + 1 and @daylight_before[0] == 0
  claim @dawns_before.size == @days.size + 1 and @dawns_before[0] == 0
  claim every i, total in @daylight_before { 0 <= total <= i * @day_length }
  claim every i, total in @dawns_before { 0 <= total <= i }
  claim every i, day in @days {
    @daylight_before[i + 1] == @daylight_before[i] + day.sunset - day.sunrise
  }
  claim every i, day in @days {
    @dawns_before[i + 1]
      == @dawns_before[i] + dawns_between(@days[previous(i, @days.size)], day, @day_length)
  }

// What has gone by since the start of year 1.
pub data Elapsed {
  daylight: Ticks,
  darkness: Ticks,
  nights: Int,    // Only those that have ended count.
  night: Night?,  // This is none while the sun is up.
}

// A night that's under way.
pub data Night { gone: Ticks, length: Ticks } where gone < length

fn previous(index: Int, size: Size) -> Int {
  if index <= 0 { size - 1 } else { index - 1 }
}

fn night_between(evening: Day, morning: Day, day_length: DayTicks) -> Int {
  day_length - evening.sunset + morning.sunrise
}

fn dawns_between(evening: Day, morning: Day, day_length: DayTicks) -> Int {
  if night_between(evening, morning, day_length) > 0 { 1 } else { 0 }
}

// The moments at which the sun rises and sets on a day, where year 1 begins with day 0.
pub spec fn Sky.sunrise(self, number: Int) -> Int { number * @day_length + @sun_on(number).sunrise }

pub spec fn Sky.sunset(self, number: Int) -> Int { number * @day_length + @sun_on(number).sunset }

pub spec fn Sky.year_length(self) -> Int { @days.size * @day_length }

// The sky has a day of 24 game hours for each day of the calendar, with the designer's sun.
pub spec fn Sky.follows(self, calendar: Calendar, ratio: Ratio) -> Bool {
  minute = 60_000 * ratio.real
  @day_length == 1440 * minute
    and @days.size == calendar.days_before(calendar.seasons.size)
    and every index, season in calendar.seasons {
      every gone in 0..season.days {
        @days.get(calendar.days_before(index) + gone) is some(day)
          and day.sunrise == calendar.designed_sun(index, gone).0 * minute
          and day.sunset == calendar.designed_sun(index, gone).1 * minute
      }
    }
}

pub fn Sky.new(calendar: Calendar, ratio: Ratio) -> Sky {
  claim result.follows(calendar, ratio)

  minute = ms_per_minute * ratio.ticks_per_game_ms()
  days = calendar.sun_times()
    .map(sun => Day { sunrise: sun.sunrise * minute, sunset: sun.sunset * minute })
  Sky.of_days(days, minutes_per_day * minute)
}

pub fn Sky.of_days(take days: List<Day>, day_length: DayTicks) -> Sky {
  require day_length > 0, 0 < days.size <= max_year_days, days.all(day => day.sunset <= day_length)

  var daylight_before: List<Int> = [0], dawns_before: List<Int> = [0]
  for index, day in days {
    yesterday = days[previous(index, days.size)]
    daylight_before.push(daylight_before[index] + day.sunset - day.sunrise)
    dawns_before.push(dawns_before[index] + dawns_between(yesterday, day, day_length))
  }

  Sky { day_length, days, daylight_before, dawns_before }
}

// Extends one year's running totals to the start of any day.
fn total_before(totals: [Int], day: Int) -> Int {
  proved require totals.size > 1, day >= 0, totals.all(total => total >= 0)
  proved require total_until(totals, day) <= Int.max_value()

  claim result == total_until(totals, day)

  days_per_year = totals.size - 1
  day / days_per_year * totals[days_per_year] + totals[day % days_per_year]
}

fn Sky.day(self, number: Int) -> Day { @days[number.floor_mod(@days.size)] }

// Says whether the sun is up during the tick that begins at `at`.
pub spec fn Sky.is_light(self, at: Int) -> Bool {
  today = @days[(at / @day_length).floor_mod(@days.size)]
  today.sunrise <= at % @day_length < today.sunset
}

pub fn Sky.elapsed(self, at: Ticks) -> Elapsed {
  claim result.daylight == @daylight_until(at) and result.darkness == at - result.daylight
  claim result.nights == @nights_until(at)
  claim (result.night is none) == @is_light(at)
  claim if result.night is some(night) {
    night.gone == @night_gone(at) and night.length == @night_length(at)
  }

  (number, time) = (at / @day_length, at % @day_length)
  proof total_is_bounded(@daylight_before, number, @day_length)
  today = @day(number)
  daylight =
    total_before(@daylight_before, number) + time.clamp(today.sunrise, today.sunset) - today.sunrise
  nights = total_before(@dawns_before, if time < today.sunrise { number } else { number + 1 })
  night: Night? = if time < today.sunrise {
    length = night_between(@day(number - 1), today, @day_length)
    Night { gone: length - (today.sunrise - time), length }
  } else if time >= today.sunset {
    Night { gone: time - today.sunset, length: night_between(today, @day(number + 1), @day_length) }
  } else {
    none
  }

  Elapsed { daylight, darkness: at - daylight, nights, night }
}
