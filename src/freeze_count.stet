// Finds out how often food would freeze, without moving the whole camp to every event.
part of camp

pub spec fn freezes_in(diary: [Entry]) -> Int { diary.count(entry => entry.event == :froze) }

// Says whether the diary up to `until` would have more than `limit` freezes. Items don't affect one
// another, so each is followed alone, and an event costs no more in a large camp than in a small
// one.
pub fn Camp.freezes_more_than(self, limit: Size, sky: Sky, until: Ticks) -> Bool {
  require @now <= until

  claim result == (freezes_in(running_diary(self, sky, until)) > limit)

  if @now == until { return false }
  deaths = @fires.map(fire => fire.burns_until(sky, @now, until))
  var count = 0
  for item in @items {
    var alone = @with_only(item, deaths)
    while alone.now < until {
      count += alone.step(sky, until).count(entry => entry.event == :froze)
      if count > limit { return true }
    }
  }

  false
}

// Returns when the fire dies, or `limit` if that comes sooner.
fn Fire.burns_until(self, sky: Sky, now: Ticks, limit: Ticks) -> Ticks {
  require now < limit

  if @is_burning() { @burns.reaches(@fuel, sky, now, limit) } else { now }
}

// Returns a camp of just this item and the last of its fires to die, which keeps it as warm as they
// all would.
fn Camp.with_only(self, item: Item, deaths: [Ticks]) -> Camp {
  var fires = List<Fire>(), near = List<Size>()
  if item.near.max_by(index => deaths[index]) is some(last) {
    (fires, near) = ([@fires[last]], [0])
  }

  Camp { now: @now, fires, items: [Item { ..item, near }], full_progress: @full_progress }
}
