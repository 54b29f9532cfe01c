// Finds out how often food would freeze, without moving the whole camp to every event.
part of camp

pub spec fn freezes_in(diary: [Entry]) -> Int { diary.count(entry => entry.event == :froze) }

// Says whether the diary up to `until` would have more than `limit` freezes. Items don't affect one
// another, so each is followed alone, and an event costs no more in a large camp than in a small
// one.
pub fn Camp.freezes_more_than(self, limit: Size, sky: Sky, until: Ticks) -> Bool {
  require @now <= until
  proved require @fits(sky)

  claim result == (freezes_in(running_diary(self, sky, until)) > limit)
  claim terminates

  if @now == until { return false }
  deaths = @fires.map(fire => fire.warm_until(@sliver, sky, @now, until))
  var count = 0
  proof freezes_of_all(self, sky, until)
  for index, item in @items {
    invariant count == freezes_of_first(index, self, sky, until) and count <= limit

    var alone = @with_only(item, deaths)
    spec start = alone
    spec earlier = count
    proof adds_its_freezes(start, self, index, deaths, sky, until)
    while alone.now < until {
      invariant @now <= alone.now <= until and alone == left_running(start, sky, alone.now)
      invariant alone.fits(sky)
      invariant count == earlier + freezes_in(running_diary(start, sky, alone.now))
        and count <= limit

      spec left = alone.now
      count += alone.step(sky, until).count(entry => entry.event == :froze)
      proof running_in_two_parts(start, sky, left, alone.now)
      proof running_in_two_parts(start, sky, alone.now, until)
      if count > limit { return true }
    }
  }

  false
}

// Returns when the fire dies, or `limit` if that comes sooner.
fn Fire.warm_until(self, sliver: Sliver, sky: Sky, now: Ticks, limit: Ticks) -> Ticks {
  require now < limit
  proved require @burns.fits(sky)

  claim dies_at(self, result, sliver, sky, now, limit)

  if not @is_burning() { return min(now + @embers_left, limit) }
  out_of_fuel = @burns.finishes(@fuel, sliver, sky, now, limit)
  min(out_of_fuel + @ember_time, limit)
}

// Returns a camp of just this item and the last of its fires to die, which keeps it as warm as they
// all would.
fn Camp.with_only(self, item: Item, deaths: [Ticks]) -> Camp {
  claim has_last_fire(result, self, item, deaths)

  var fires = List<Fire>(), near = List<Size>()
  if item.near.max_by(index => deaths[index]) is some(last) {
    (fires, near) = ([@fires[last]], [0])
  }

  Camp {
    now: @now,
    fires,
    items: [Item { ..item, near }],
    full_progress: @full_progress,
    sliver: @sliver,
  }
}
