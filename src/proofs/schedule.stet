// What a schedule gives, one tick at a time.
part of schedule

pub proof fn never_negative(schedule: Schedule, sky: Sky, from: Int, to: Int) {
  require 0 <= from <= to
  decreases to - from

  claim schedule.given(sky, from, to) >= 0

  if from < to {
    never_negative(schedule, sky, from, to - 1)
    rates.never_negative(schedule.rate_at(to - 1), sky, to - 1, to)
  }
}
