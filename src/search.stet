// Finds when an amount is used up, by searching a schedule's running totals by halves.
part of schedule

// Less than this is taken for a rounding error, if it's left when its rate stops.
pub type Sliver = Grains where it > 0

pub spec fn Schedule.stops_at(self, sky: Sky, at: Int) -> Bool {
  @is_above_zero(sky, at - 1) and not @is_above_zero(sky, at)
}

// From `from` to `to`, there's always some of the amount left, and a sliver whenever the rate
// stops.
pub spec fn Schedule.leaves_some(
  self,
  amount: Int,
  sliver: Int,
  sky: Sky,
  from: Int,
  to: Int,
) -> Bool {
  decreases to - from

  if to <= from { return true }
  amount - @given(sky, from, to) >= (if @stops_at(sky, to) { sliver } else { 1 })
    and @leaves_some(amount, sliver, sky, from, to - 1)
}

// Returns the first moment after `from` at which nothing is left of `amount`, or less than `sliver`
// is left as the rate stops. Returns `limit` if that comes sooner.
pub fn Schedule.finishes(
  self,
  amount: Grains,
  sliver: Sliver,
  sky: Sky,
  from: Ticks,
  limit: Ticks,
) -> Ticks {
  require from < limit, amount > 0
  proved require @fits(sky)

  claim from < result <= limit
  claim every at in from..limit { @leaves_some(amount, sliver, sky, from, at) == (at < result) }

  // No stop matters until less than a sliver is left.
  nearly: Ticks = if amount < sliver {
    from + 1
  } else {
    @reaches(amount - sliver + 1, sky, from, limit)
  }

  var end = nearly
  if nearly < limit {
    left = amount - @gain(sky, from, nearly)
    if left > 0 {
      end = @next_stop(sky, nearly - 1, @reaches(left, sky, nearly, limit))
    }
  }

  proof never_negative(self, sky, nearly, end)
  end
}

// Returns the first moment after `from` by which the schedule has given `goal`, or `limit` if that
// comes sooner.
fn Schedule.reaches(self, goal: Grains, sky: Sky, from: Ticks, limit: Ticks) -> Ticks {
  require from < limit, goal > 0
  proved require @fits(sky)

  claim from < result <= limit
  claim every at in from..result { @given(sky, from, at) < goal }
  claim result == limit or @given(sky, from, result) >= goal

  target = @total(sky, from) + goal

  // Most goals are beyond the limit, and those need no search.
  var short: Ticks = if @total(sky, limit - 1) < target { limit - 1 } else { from }
  var enough = limit
  while enough - short > 1 {
    invariant @given(sky, from, short) < goal

    middle = short + (enough - short) / 2
    if @total(sky, middle) < target { short = middle } else { enough = middle }
  }

  prove every at in from..enough { @given(sky, from, at) < goal } by {
    never_negative(self, sky, at, short)
  }

  enough
}

// Returns the first moment after `from` at which the rate stops, or `limit` if that comes sooner.
fn Schedule.next_stop(self, sky: Sky, from: Ticks, limit: Ticks) -> Ticks {
  require from < limit
  proved require @fits(sky)

  claim from < result <= limit
  claim every at in from + 1..result { not @stops_at(sky, at) }
  claim result == limit or @stops_at(sky, result)

  if not @stops_between(sky, from, limit) { return limit }

  // This looks for the last moment that has no stop before it, which is the first stop.
  var in_time: Ticks = from + 1, too_late = limit
  while too_late - in_time > 1 {
    // There's no stop before `in_time`, and there is one before `too_late`.
    invariant every at in from + 1..in_time { not @stops_at(sky, at) }
    invariant any at in from + 1..too_late { @stops_at(sky, at) }

    middle = in_time + (too_late - in_time) / 2
    if @stops_between(sky, from, middle) { too_late = middle } else { in_time = middle }
  }

  in_time
}

// Says whether the rate stops after `from` and before `to`. If it doesn't, it runs on to the end
// once it has started, so the ticks in which it runs are just the last ones.
fn Schedule.stops_between(self, sky: Sky, from: Ticks, to: Ticks) -> Bool {
  require from < to
  proved require @fits(sky)

  claim result == any at in from + 1..to { @stops_at(sky, at) }

  proof runs_last_unless_it_stops(self, sky, from, to)
  run_by_the_end = @time_run(sky, to)
  run = run_by_the_end - @time_run(sky, from)
  run_by_the_end - @time_run(sky, to - run) < run
}
