// What a game that was left running would do, one tick at a time. This is the definition that
// `Camp.advance` is proved to match. It never runs, and calls none of the code that moves the camp.
part of camp

pub spec fn left_running(camp: Camp, sky: Sky, until: Ticks) -> Camp {
  decreases until

  claim result.now == max(camp.now, until)

  if until <= camp.now { return camp }
  at_present_rates(left_running(camp, sky, until - 1), sky, until)
}

spec fn at_present_rates(camp: Camp, sky: Sky, to: Ticks) -> Camp {
  Camp {
    now: to,
    fires: camp.fires.map(fire => burned(fire, sky, camp.now, to)),
    items: camp.items.map(item => progressed(item, camp, sky, to)),
    full_progress: camp.full_progress,
  }
}

spec fn burned(fire: Fire, sky: Sky, from: Ticks, to: Ticks) -> Fire {
  Fire { ..fire, fuel: max(fire.fuel - gained(fire.burns, sky, from, to), 0) }
}

spec fn progressed(item: Item, camp: Camp, sky: Sky, to: Ticks) -> Item {
  rate = rate_of(item, camp.fires) else return item
  progress = item.progress + gained(rate, sky, camp.now, to)
  if progress < camp.full_progress { return Item { ..item, progress } }
  match item.state {
    :frozen(_, spoils) => Item { ..item, state: :fresh(spoils), progress: 0 }
    :fresh(_) => Item { ..item, state: :spoiled, progress: 0 }
    :wet(_) => Item { ..item, state: :dry, progress: 0 }
    :spoiled | :dry => item
  }
}

spec fn rate_of(item: Item, fires: [Fire]) -> Rate? {
  match item.state {
    :frozen(thaws, _) => if is_warmed(item, fires) { thaws.warm } else { thaws.cold }
    :fresh(spoils) => if is_warmed(item, fires) { spoils.warm } else { spoils.cold }
    :wet(dries) => if is_warmed(item, fires) { dries.warm } else { dries.cold }
    :spoiled | :dry => none
  }
}

pub spec fn is_warmed(item: Item, fires: [Fire]) -> Bool {
  any index in item.near { index < fires.size and fires[index].fuel > 0 }
}

spec fn gained(rate: Rate, sky: Sky, from: Ticks, to: Int) -> Int {
  claim result >= 0

  if to < from { return 0 }
  proof never_negative(rate, sky, from, to)
  rate.given(sky, from, to)
}
