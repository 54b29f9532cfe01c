// What a game that was left running would do, one tick at a time. This is the definition that
// `Camp.advance` is proved to match. It never runs, and calls none of the code that moves the camp.
part of camp

pub spec fn left_running(camp: Camp, sky: Sky, until: Ticks) -> Camp {
  decreases until

  claim result.now == max(camp.now, until)
  claim result.full_progress == camp.full_progress
  claim result.fires.size == camp.fires.size and result.items.size == camp.items.size

  if until <= camp.now { return camp }
  at_present_rates(left_running(camp, sky, until - 1), sky, until)
}

spec fn at_present_rates(camp: Camp, sky: Sky, to: Ticks) -> Camp {
  Camp {
    now: to,
    fires: camp.fires.map(fire => burned(fire, sky, camp.now, to)),
    items: camp.items.map(item => progressed(item, camp, sky, to)),
    full_progress: camp.full_progress,
  }
}

spec fn burned(fire: Fire, sky: Sky, from: Ticks, to: Ticks) -> Fire {
  if fire.fuel == 0 {
    return Fire { ..fire, embers_left: max(fire.embers_left - max(to - from, 0), 0) }
  }

  Fire { ..fire, fuel: max(fire.fuel - gained(fire.burns, sky, from, to), 0) }
}

spec fn progressed(item: Item, camp: Camp, sky: Sky, to: Ticks) -> Item {
  rate = rate_of(item, camp.fires) else return item
  progress = item.progress + gained(rate, sky, camp.now, to)
  if progress < camp.full_progress { return chilled(Item { ..item, progress }, camp, sky, to) }
  match item.state {
    :frozen(food) => Item {
      ..item,
      state: :fresh(food),
      progress: item.spoilage,
      freezing: 0,
      spoilage: 0,
    }
    :fresh(_) => Item { ..item, state: :spoiled, progress: 0, freezing: 0 }
    :wet(_) => Item { ..item, state: :dry, progress: 0 }
    :spoiled | :dry => item
  }
}

// Only food that hasn't spoiled by `to` can freeze then.
spec fn chilled(item: Item, camp: Camp, sky: Sky, to: Ticks) -> Item {
  (:fresh(food), some(rate)) = (item.state, freezing_rate_of(item, camp.fires)) else return item
  freezing = item.freezing + gained(rate, sky, camp.now, to)
  if freezing < camp.full_progress { return Item { ..item, freezing } }
  Item { ..item, state: :frozen(food), progress: 0, freezing: 0, spoilage: item.progress }
}

spec fn freezing_rate_of(item: Item, fires: [Fire]) -> Schedule? {
  if item.state is :fresh(food) and not is_warmed(item, fires) { food.freezes } else { none }
}

spec fn rate_of(item: Item, fires: [Fire]) -> Schedule? {
  match item.state {
    :frozen(food) => if is_warmed(item, fires) { food.thaws.warm } else { food.thaws.cold }
    :fresh(food) => if is_warmed(item, fires) { food.spoils.warm } else { food.spoils.cold }
    :wet(dries) => if is_warmed(item, fires) { dries.warm } else { dries.cold }
    :spoiled | :dry => none
  }
}

pub spec fn is_warmed(item: Item, fires: [Fire]) -> Bool {
  any index in item.near { index < fires.size and gives_warmth(fires[index]) }
}

pub spec fn gives_warmth(fire: Fire) -> Bool { fire.fuel > 0 or fire.embers_left > 0 }

spec fn gained(rate: Schedule, sky: Sky, from: Ticks, to: Int) -> Int {
  claim result >= 0

  if to < from { return 0 }
  proof never_negative(rate, sky, from, to)
  rate.given(sky, from, to)
}

// The diary of a game that was left running, which looks for news after every tick.
pub spec fn running_diary(camp: Camp, sky: Sky, until: Ticks) -> [Entry] {
  decreases until

  if until <= camp.now { return [] }
  running_diary(camp, sky, until - 1)
    + news(left_running(camp, sky, until - 1), left_running(camp, sky, until))
}

spec fn news(before: Camp, after: Camp) -> [Entry] {
  changes(before, after, after.items.size)
    + fire_changes(before, after, after.fires.size)
    + chills(before, after, after.items.size)
}

// Each of these three looks at the first `count` items or fires.
spec fn changes(before: Camp, after: Camp, count: Int) -> [Entry] {
  (some(was), some(item)) = (before.items.get(count - 1), after.items.get(count - 1)) else return []
  earlier = changes(before, after, count - 1)
  event: Event = match (was.state, item.state) {
    (:frozen(_), :fresh(_)) => :thawed
    (:fresh(_), :frozen(_)) => :froze
    (:fresh(_), :spoiled) => :spoiled
    (:wet(_), :dry) => :dried
    else => return earlier
  }

  earlier + [Entry { at: after.now, name: was.name, event }]
}

spec fn fire_changes(before: Camp, after: Camp, count: Int) -> [Entry] {
  (some(was), some(fire)) = (before.fires.get(count - 1), after.fires.get(count - 1)) else return []
  earlier = fire_changes(before, after, count - 1)
  if was.fuel > 0 and fire.fuel == 0 and fire.embers_left > 0 {
    return earlier + [Entry { at: after.now, name: was.name, event: :burned_down }]
  }

  if not gives_warmth(was) or gives_warmth(fire) { return earlier }
  earlier + [Entry { at: after.now, name: was.name, event: :died }]
}

spec fn chills(before: Camp, after: Camp, count: Int) -> [Entry] {
  item = after.items.get(count - 1) else return []
  earlier = chills(before, after, count - 1)
  if item.state is :spoiled | :dry { return earlier }
  if not is_warmed(item, before.fires) or is_warmed(item, after.fires) { return earlier }
  earlier + [Entry { at: after.now, name: item.name, event: :went_cold }]
}
