// Why counting the ticks in which a rate runs tells where it stops.
part of schedule

proof fn stopwatch_in_one_tick(schedule: Schedule, sky: Sky, at: Int) {
  require schedule.fits(sky), at >= 0

  claim schedule.stopwatch().given(sky, at, at + 1)
    == if schedule.is_above_zero(sky, at) { 1 } else { 0 }

  given_in_one_tick(schedule.rate_at(at).stopwatch(), sky, at)
}

proof fn stopwatch_counts(schedule: Schedule, sky: Sky, from: Int, to: Int) {
  require schedule.fits(sky), 0 <= from <= to
  decreases to - from

  spec count = schedule.stopwatch().given(sky, from, to)
  claim 0 <= count <= to - from
  claim if count == 0 {
    every at in from..to { not schedule.is_above_zero(sky, at) }
  }

  claim if count == to - from {
    every at in from..to { schedule.is_above_zero(sky, at) }
  }

  if from < to {
    stopwatch_counts(schedule, sky, from, to - 1)
    stopwatch_in_one_tick(schedule, sky, to - 1)
  }
}

// A rate that's idle before the tick that ends at `started`, and runs from then to `to`, doesn't
// stop on the way.
proof fn idle_and_then_running(
  schedule: Schedule,
  sky: Sky,
  from: Ticks,
  started: Ticks,
  to: Ticks,
) {
  spec stopwatch = schedule.stopwatch()

  require schedule.fits(sky), from < started <= to
  require stopwatch.given(sky, from, started - 1) < 1,
    stopwatch.given(sky, started, to) == to - started

  claim every at in from + 1..to { not schedule.stops_at(sky, at) }
  claim if stopwatch.given(sky, from, started) >= 1 and stopwatch.given(sky, to, to + 1) != 1 {
    schedule.stops_at(sky, to)
  }

  stopwatch_counts(schedule, sky, from, started - 1)
  stopwatch_in_one_tick(schedule, sky, started - 1)
  stopwatch_counts(schedule, sky, started, to)
}
