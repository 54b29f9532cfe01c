// Why counting the ticks in which a rate runs tells whether it stops.
part of schedule

spec fn Schedule.run_between(self, sky: Sky, from: Int, to: Int) -> Int {
  @time_run_at(sky, to) - @time_run_at(sky, from)
}

proof fn run_is_bounded(schedule: Schedule, sky: Sky, from: Int, to: Int) {
  require 0 <= from <= to
  decreases to - from

  claim 0 <= schedule.run_between(sky, from, to) <= to - from

  if from < to { run_is_bounded(schedule, sky, from, to - 1) }
}

proof fn runs_last_unless_it_stops(schedule: Schedule, sky: Sky, from: Int, to: Int) {
  require 0 <= from < to
  decreases to - from

  spec run = schedule.run_between(sky, from, to)
  claim 0 <= run <= to - from
  claim (schedule.run_between(sky, to - run, to) < run)
    == any at in from + 1..to { schedule.stops_at(sky, at) }

  if from < to - 1 {
    runs_last_unless_it_stops(schedule, sky, from, to - 1)

    // If it has run and not stopped by the last tick, it ran in the tick before that one.
    spec earlier = schedule.run_between(sky, from, to - 1)
    if earlier > 0 {
      run_is_bounded(schedule, sky, to - 1 - earlier, to - 2)
      run_is_bounded(schedule, sky, to - earlier, to - 1)
    }
  }
}
