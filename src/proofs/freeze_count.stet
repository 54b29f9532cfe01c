// Why counting each item's freezes alone gives the number in the whole camp's diary.
part of camp

// How often the camp's first `count` items have frozen by `until`.
spec fn freezes_of_first(count: Int, camp: Camp, sky: Sky, until: Ticks) -> Int {
  decreases until

  if until <= camp.now { return 0 }
  freezes_of_first(count, camp, sky, until - 1)
    + freezes_in(changes(left_running(camp, sky, until - 1), left_running(camp, sky, until), count))
}

proof fn only_changes_freeze(before: Camp, after: Camp, count: Int) {
  claim freezes_in(fire_changes(before, after, count)) == 0
  claim freezes_in(chills(before, after, count)) == 0

  if count > 0 { only_changes_freeze(before, after, count - 1) }
}

proof fn freezes_of_all(camp: Camp, sky: Sky, until: Ticks) {
  decreases until

  claim freezes_of_first(0, camp, sky, until) == 0
  claim freezes_of_first(camp.items.size, camp, sky, until)
    == freezes_in(running_diary(camp, sky, until))

  if camp.now < until {
    spec before = left_running(camp, sky, until - 1)
    spec after = left_running(camp, sky, until)
    freezes_of_all(camp, sky, until - 1)
    only_changes_freeze(before, after, camp.fires.size)
    only_changes_freeze(before, after, camp.items.size)
  }
}

proof fn more_items_change_more(before: Camp, after: Camp, few: Int, many: Int) {
  require 0 <= few <= many <= before.items.size, after.items.size == before.items.size
  decreases many

  claim freezes_in(changes(before, after, few)) <= freezes_in(changes(before, after, many))

  if few < many { more_items_change_more(before, after, few, many - 1) }
}

proof fn more_items_freeze_more(count: Int, camp: Camp, sky: Sky, until: Ticks) {
  require 0 <= count <= camp.items.size
  decreases until

  claim freezes_of_first(count, camp, sky, until)
    <= freezes_of_first(camp.items.size, camp, sky, until)

  if camp.now < until {
    more_items_freeze_more(count, camp, sky, until - 1)
    more_items_change_more(
      left_running(camp, sky, until - 1),
      left_running(camp, sky, until),
      count,
      camp.items.size,
    )
  }
}

// Up to `until`, the fire is warm just before `death`.
spec fn dies_at(
  fire: Fire,
  death: Ticks,
  sliver: Sliver,
  sky: Sky,
  from: Ticks,
  until: Ticks,
) -> Bool {
  every at in from..until { is_still_warm(fire, sliver, sky, from, at) == (at < death) }
}

// `alone` has only the item at `index`.
spec fn has_only(alone: Camp, camp: Camp, index: Size) -> Bool {
  alone.now == camp.now
    and alone.full_progress == camp.full_progress
    and alone.sliver == camp.sliver
    and alone.items.size == 1
    and index < camp.items.size
    and alone.items[0] == Item { ..camp.items[index], near: alone.items[0].near }
}

spec fn is_as_warm(alone: Camp, camp: Camp, index: Size, sky: Sky, at: Ticks) -> Bool {
  has_only(alone, camp, index)
    and is_warmed(alone.items[0], left_running(alone, sky, at).fires)
      == is_warmed(camp.items[index], left_running(camp, sky, at).fires)
}

proof fn warm_until_the_last_death(
  camp: Camp,
  item: Item,
  deaths: [Ticks],
  sky: Sky,
  at: Ticks,
  until: Ticks,
) {
  require camp.now <= at < until, deaths.size == camp.fires.size
  require every i, fire in camp.fires {
    dies_at(fire, deaths[i], camp.sliver, sky, camp.now, until)
  }

  claim is_warmed(item, left_running(camp, sky, at).fires)
    == any i in item.near { i < deaths.size and at < deaths[i] }

  prove every i in 0..camp.fires.size {
    gives_warmth(left_running(camp, sky, at).fires[i]) == (at < deaths[i])
  } by {
    fire_cools_alone(camp, sky, i, at)
  }
}

proof fn stays_near(camp: Camp, sky: Sky, index: Size, until: Ticks) {
  require index < camp.items.size
  decreases until

  claim left_running(camp, sky, until).items[index].near == camp.items[index].near

  if camp.now < until { stays_near(camp, sky, index, until - 1) }
}

proof fn one_tick_alone(alone: Camp, camp: Camp, index: Size, sky: Sky, to: Ticks) {
  require has_only(alone, camp, index)
  require is_warmed(alone.items[0], alone.fires) == is_warmed(camp.items[index], camp.fires)

  spec after = at_present_rates(camp, sky, to)
  spec alone_after = at_present_rates(alone, sky, to)
  claim if is_warmed(alone.items[0], alone_after.fires)
      == is_warmed(camp.items[index], after.fires) {
    has_only(alone_after, after, index)
  }

  // Whether a warm item goes cold at `to` may decide its state, but it can't freeze then.
  claim freezes_in(changes(camp, after, index + 1))
    == freezes_in(changes(camp, after, index)) + freezes_in(changes(alone, alone_after, 1))
}

proof fn freezes_as_often_alone(alone: Camp, camp: Camp, index: Size, sky: Sky, until: Ticks) {
  require has_only(alone, camp, index)
  require every at in camp.now..until { is_as_warm(alone, camp, index, sky, at) }
  decreases until

  claim if is_as_warm(alone, camp, index, sky, until) {
    has_only(left_running(alone, sky, until), left_running(camp, sky, until), index)
  }

  claim freezes_of_first(index + 1, camp, sky, until)
    == freezes_of_first(index, camp, sky, until) + freezes_of_first(1, alone, sky, until)

  if camp.now < until {
    freezes_as_often_alone(alone, camp, index, sky, until - 1)
    stays_near(camp, sky, index, until - 1)
    stays_near(alone, sky, 0, until - 1)
    one_tick_alone(
      left_running(alone, sky, until - 1),
      left_running(camp, sky, until - 1),
      index,
      sky,
      until,
    )
  }
}

// `alone` has no fire if the item is near none, and otherwise just the last of them to die.
spec fn has_last_fire(alone: Camp, camp: Camp, item: Item, deaths: [Ticks]) -> Bool {
  if item.near.is_empty() { return alone.fires.is_empty() }
  alone.items.get(0)?.near == [0] and any last in item.near {
    last < camp.fires.size
      and last < deaths.size
      and alone.fires == [camp.fires[last]]
      and every i in item.near { i >= deaths.size or deaths[i] <= deaths[last] }
  }
}

// An item's own camp has the freezes that it adds to those of the items before it.
proof fn adds_its_freezes(
  alone: Camp,
  camp: Camp,
  index: Size,
  deaths: [Ticks],
  sky: Sky,
  until: Ticks,
) {
  require has_only(alone, camp, index), has_last_fire(alone, camp, camp.items[index], deaths)
  require deaths.size == camp.fires.size
  require every i, fire in camp.fires {
    dies_at(fire, deaths[i], camp.sliver, sky, camp.now, until)
  }

  spec total =
    freezes_of_first(index, camp, sky, until) + freezes_in(running_diary(alone, sky, until))
  claim total == freezes_of_first(index + 1, camp, sky, until)
  claim total <= freezes_in(running_diary(camp, sky, until))

  prove every at in camp.now..until { is_as_warm(alone, camp, index, sky, at) } by {
    // In both camps, the item is warm until the same fire dies.
    warm_until_the_last_death(camp, camp.items[index], deaths, sky, at, until)
    if alone.fires.size > 0 { fire_cools_alone(alone, sky, 0, at) }
  }

  freezes_as_often_alone(alone, camp, index, sky, until)
  freezes_of_all(alone, sky, until)
  freezes_of_all(camp, sky, until)
  more_items_freeze_more(index + 1, camp, sky, until)
}
