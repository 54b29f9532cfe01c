// What a game that was left running would do, one tick at a time. This is the definition that
// `Camp.advance` is proved to match. It never runs, and calls none of the code that moves the camp.
part of camp

pub spec fn left_running(camp: Camp, sky: Sky, until: Ticks) -> Camp {
  decreases until

  claim result.now == max(camp.now, until)
  claim result.full_progress == camp.full_progress and result.sliver == camp.sliver
  claim result.fires.size == camp.fires.size and result.items.size == camp.items.size

  if until <= camp.now { return camp }
  at_present_rates(left_running(camp, sky, until - 1), sky, until)
}

spec fn at_present_rates(camp: Camp, sky: Sky, to: Ticks) -> Camp {
  fires = camp.fires.map(fire => burned(fire, camp.sliver, sky, camp.now, to))
  items = camp.items.map(item => progressed(item, camp, fires, sky, to))
  Camp { ..camp, now: to, fires, items }
}

// `rate` is above zero in the tick that ends at `at`, and `next` isn't in the tick after it.
spec fn drops_to_zero(rate: Schedule?, next: Schedule?, sky: Sky, at: Int) -> Bool {
  (rate?.is_above_zero(sky, at - 1) else false) and not (next?.is_above_zero(sky, at) else false)
}

// An event happens once nothing is left, or when its rate stops with less than a sliver left.
spec fn is_due(left: Int, sliver: Sliver, rate_stops: Bool) -> Bool {
  left <= 0 or (rate_stops and left < sliver)
}

spec fn burned(fire: Fire, sliver: Sliver, sky: Sky, from: Ticks, to: Ticks) -> Fire {
  if fire.fuel == 0 {
    return Fire { ..fire, embers_left: max(fire.embers_left - max(to - from, 0), 0) }
  }

  left = fire.fuel - gained(fire.burns, sky, from, to)
  is_spent = is_due(left, sliver, drops_to_zero(fire.burns, fire.burns, sky, to))
  if is_spent {
    Fire { ..fire, fuel: 0, embers_left: fire.ember_time }
  } else {
    Fire { ..fire, fuel: left }
  }
}

// How far an item has come toward being thawed, spoiled or dry.
pub spec fn progress_of(item: Item) -> Grains {
  match item.state {
    :frozen(food) => food.thawing
    :fresh(food) => food.spoilage
    :wet(hide) => hide.drying
    :spoiled | :dry => 0
  }
}

spec fn with_progress(item: Item, progress: Grains) -> Item {
  state: State = match item.state {
    :frozen(food) => :frozen(FrozenFood { ..food, thawing: progress })
    :fresh(food) => :fresh(FreshFood { ..food, spoilage: progress })
    :wet(hide) => :wet(WetHide { ..hide, drying: progress })
    :spoiled | :dry => item.state
  }

  Item { ..item, state }
}

pub spec fn freezing_of(item: Item) -> Grains {
  if item.state is :fresh(food) { food.freezing } else { 0 }
}

spec fn with_freezing(item: Item, freezing: Grains) -> Item {
  :fresh(food) = item.state else return item
  Item { ..item, state: :fresh(FreshFood { ..food, freezing }) }
}

// `fires_then` are the camp's fires as they are at `to`.
spec fn progressed(item: Item, camp: Camp, fires_then: [Fire], sky: Sky, to: Ticks) -> Item {
  rate = rate_of(item, camp.fires) else return item
  next = if is_due_to_freeze(item, camp, sky, to) { none } else { rate_of(item, fires_then) }
  progress = progress_of(item) + gained(rate, sky, camp.now, to)
  if not is_due(camp.full_progress - progress, camp.sliver, drops_to_zero(rate, next, sky, to)) {
    return chilled(with_progress(item, progress), camp, sky, to)
  }

  state: State = match item.state {
    :frozen(food) => :fresh(FreshFood { kind: food.kind, spoilage: food.spoilage, freezing: 0 })
    :fresh(_) => :spoiled
    :wet(_) => :dry
    :spoiled | :dry => item.state
  }

  Item { ..item, state }
}

// Only food that hasn't spoiled by `to` can freeze then.
spec fn chilled(item: Item, camp: Camp, sky: Sky, to: Ticks) -> Item {
  (:fresh(food), some(rate)) = (item.state, freezing_rate_of(item, camp.fires)) else return item
  if is_due_to_freeze(item, camp, sky, to) {
    Item {
      ..item,
      state: :frozen(FrozenFood { kind: food.kind, spoilage: food.spoilage, thawing: 0 }),
    }
  } else {
    with_freezing(item, food.freezing + gained(rate, sky, camp.now, to))
  }
}

spec fn is_due_to_freeze(item: Item, camp: Camp, sky: Sky, to: Ticks) -> Bool {
  rate = freezing_rate_of(item, camp.fires) else return false
  left = camp.full_progress - freezing_of(item) - gained(rate, sky, camp.now, to)
  is_due(left, camp.sliver, drops_to_zero(rate, rate, sky, to))
}

spec fn freezing_rate_of(item: Item, fires: [Fire]) -> Schedule? {
  if item.state is :fresh(food) and not is_warmed(item, fires) { food.kind.freezes } else { none }
}

spec fn rate_of(item: Item, fires: [Fire]) -> Schedule? {
  match item.state {
    :frozen(food) => if is_warmed(item, fires) {
      food.kind.thaws.warm
    } else {
      food.kind.thaws.cold
    }
    :fresh(food) => if is_warmed(item, fires) {
      food.kind.spoils.warm
    } else {
      food.kind.spoils.cold
    }
    :wet(hide) => if is_warmed(item, fires) { hide.dries.warm } else { hide.dries.cold }
    :spoiled | :dry => none
  }
}

pub spec fn is_warmed(item: Item, fires: [Fire]) -> Bool {
  any index in item.near { index < fires.size and gives_warmth(fires[index]) }
}

pub spec fn gives_warmth(fire: Fire) -> Bool { fire.fuel > 0 or fire.embers_left > 0 }

spec fn gained(rate: Schedule, sky: Sky, from: Ticks, to: Int) -> Int {
  claim result >= 0

  if to < from { return 0 }
  proof never_negative(rate, sky, from, to)
  rate.given(sky, from, to)
}

// The diary of a game that was left running, which looks for news after every tick.
pub spec fn running_diary(camp: Camp, sky: Sky, until: Ticks) -> [Entry] {
  decreases until

  if until <= camp.now { return [] }
  running_diary(camp, sky, until - 1)
    + news(left_running(camp, sky, until - 1), left_running(camp, sky, until))
}

spec fn news(before: Camp, after: Camp) -> [Entry] {
  changes(before, after, after.items.size)
    + fire_changes(before, after, after.fires.size)
    + chills(before, after, after.items.size)
}

// Each of these three looks at the first `count` items or fires.
spec fn changes(before: Camp, after: Camp, count: Int) -> [Entry] {
  (some(was), some(item)) = (before.items.get(count - 1), after.items.get(count - 1)) else return []
  earlier = changes(before, after, count - 1)
  event: Event = match (was.state, item.state) {
    (:frozen(_), :fresh(_)) => :thawed
    (:fresh(_), :frozen(_)) => :froze
    (:fresh(_), :spoiled) => :spoiled
    (:wet(_), :dry) => :dried
    else => return earlier
  }

  earlier + [Entry { at: after.now, name: was.name, event }]
}

spec fn fire_changes(before: Camp, after: Camp, count: Int) -> [Entry] {
  (some(was), some(fire)) = (before.fires.get(count - 1), after.fires.get(count - 1)) else return []
  earlier = fire_changes(before, after, count - 1)
  if was.fuel > 0 and fire.fuel == 0 and fire.embers_left > 0 {
    return earlier + [Entry { at: after.now, name: was.name, event: :burned_down }]
  }

  if not gives_warmth(was) or gives_warmth(fire) { return earlier }
  earlier + [Entry { at: after.now, name: was.name, event: :died }]
}

spec fn chills(before: Camp, after: Camp, count: Int) -> [Entry] {
  item = after.items.get(count - 1) else return []
  earlier = chills(before, after, count - 1)
  if item.state is :spoiled | :dry { return earlier }
  if not is_warmed(item, before.fires) or is_warmed(item, after.fires) { return earlier }
  earlier + [Entry { at: after.now, name: item.name, event: :went_cold }]
}
