// The promises of SPEC.md, and those about embers, freezing and slivers. `Camp.advance` equals
// `left_running`, so they hold of both. The other files in this folder have the rest of what's
// promised to users, and proofs/ has the lemmas that they rely on.
part of camp

// One long absence gives exactly the same camp and diary as any number of short ones.
pub fn splitting_changes_nothing(camp: Camp, sky: Sky, visits: [Ticks], until: Ticks) -> Bool {
  require camp.now <= until, visits.is_sorted(), visits.all(visit => camp.now <= visit <= until)
  proved require camp.fits(sky)

  claim result

  var split = copy camp, split_diary = List<Entry>()
  for visit in visits {
    invariant camp.now <= split.now <= until and split == left_running(camp, sky, split.now)
    invariant split_diary == running_diary(camp, sky, split.now)

    spec left = split.now
    proof still_fits(camp, sky, left)
    split_diary.append(split.advance(sky, visit))
    proof running_in_two_parts(camp, sky, left, visit)
  }

  proof running_in_two_parts(camp, sky, split.now, until)
  split_diary.append(split.advance(sky, until))

  var whole = copy camp
  whole_diary = whole.advance(sky, until)
  whole == split and whole_diary == split_diary
}

// Fuel never goes below zero and never grows. A fire that still burns has lost just what its rate
// gives, and it only runs out sooner if its rate has stopped with less than a sliver left.
pub proof fn fuel_only_burns_down(camp: Camp, sky: Sky, index: Size, until: Ticks) {
  require index < camp.fires.size, camp.now <= until

  spec fire = camp.fires[index]
  spec used = fire.burns.given(sky, camp.now, until)
  spec fuel = left_running(camp, sky, until).fires[index].fuel
  claim 0 <= fuel <= fire.fuel
  claim fuel == 0 or fuel == fire.fuel - used
  claim (fuel > 0)
    == (fire.fuel > 0 and fire.burns.leaves_some(fire.fuel, camp.sliver, sky, camp.now, until))

  fire_burns_alone(camp, sky, index, until)
}

// Embers never burst into flame again, and a dead fire stays dead.
pub proof fn no_fire_comes_back(camp: Camp, sky: Sky, index: Size, from: Ticks, until: Ticks) {
  require index < camp.fires.size, camp.now <= from <= until
  decreases until

  spec was = left_running(camp, sky, from).fires[index]
  spec fire = left_running(camp, sky, until).fires[index]
  claim if was.is_embers() { fire.fuel == 0 and not fire.is_burning() }
  claim if not gives_warmth(was) { not gives_warmth(fire) }

  if from < until { no_fire_comes_back(camp, sky, index, from, until - 1) }
}

// A fire whose fuel runs out at `spent` is embers, and warm, for just their time, under any sky.
pub proof fn embers_last_their_time(camp: Camp, sky: Sky, index: Size, spent: Ticks, at: Ticks) {
  require index < camp.fires.size, camp.now < spent <= at
  require left_running(camp, sky, spent - 1).fires[index].fuel > 0
  require left_running(camp, sky, spent).fires[index].fuel == 0

  spec fire = left_running(camp, sky, at).fires[index]
  claim fire.is_embers() == (at - spent < camp.fires[index].ember_time)
  claim gives_warmth(fire) == fire.is_embers()

  fire_burns_alone(camp, sky, index, spent - 1)
  running_in_two_parts(camp, sky, spent, at)
  fire_burns_alone(left_running(camp, sky, spent), sky, index, at)
}

// If an item's last fire dies at `death`, the item gets the warm rate up to that exact moment, and
// the cold rate from then on, which is also when it starts to freeze. This follows it for as long
// as it's at least a sliver from its next state.
pub proof fn rate_changes_as_the_fire_dies(
  camp: Camp,
  sky: Sky,
  index: Size,
  pace: Pace,
  death: Ticks,
  until: Ticks,
) {
  require index < camp.items.size, camp.now <= death <= until
  require camp.items[index].state.pace() == pace
  require every at in camp.now..death {
    is_warmed(camp.items[index], left_running(camp, sky, at).fires)
  }

  require not is_warmed(camp.items[index], left_running(camp, sky, death).fires)
  decreases until

  spec item = camp.items[index]
  spec progress = progress_of(item)
    + gained(pace.warm, sky, camp.now, death)
    + gained(pace.cold, sky, death, until)
  spec freezes = freezing_rate_of(item, [])
  spec freezing = freezing_of(item)
    + if freezes is some(rate) { gained(rate, sky, death, until) } else { 0 }
  claim if max(progress, freezing) + camp.sliver <= camp.full_progress {
    left_running(camp, sky, until).items[index]
      == with_freezing(with_progress(item, progress), freezing)
  }

  if until == death {
    progress_while_warm(camp, sky, index, pace, death)
  } else {
    rate_changes_as_the_fire_dies(camp, sky, index, pace, death, until - 1)
    stays_cold(camp, sky, item, death, until - 1)
    never_negative(pace.cold, sky, until - 1, until)
    never_negative(freezes else pace.cold, sky, until - 1, until)
  }
}

// How spoiled an item is. A hide never is.
pub spec fn spoilage_of(item: Item, full: Grains) -> Int {
  match item.state {
    :frozen(food) => food.spoilage
    :fresh(food) => food.spoilage
    :spoiled => full
    :wet(_) | :dry => 0
  }
}

// However often food freezes and thaws, its spoilage never goes down.
pub proof fn food_never_gets_fresher(camp: Camp, sky: Sky, index: Size, from: Ticks, until: Ticks) {
  require index < camp.items.size, camp.now <= from <= until
  decreases until

  claim spoilage_of(left_running(camp, sky, from).items[index], camp.full_progress)
    <= spoilage_of(left_running(camp, sky, until).items[index], camp.full_progress)

  if from < until { food_never_gets_fresher(camp, sky, index, from, until - 1) }
}

// Spoilage doesn't change while food is frozen, up to and including the moment at which it thaws.
pub proof fn frozen_food_keeps(camp: Camp, sky: Sky, index: Size, from: Ticks, until: Ticks) {
  require index < camp.items.size, camp.now <= from <= until
  require every at in from..until { left_running(camp, sky, at).items[index].state is :frozen(_) }
  decreases until

  claim spoilage_of(left_running(camp, sky, from).items[index], camp.full_progress)
    == spoilage_of(left_running(camp, sky, until).items[index], camp.full_progress)

  if from < until { frozen_food_keeps(camp, sky, index, from, until - 1) }
}

// Nothing freezes while it's warm. Nor does a hide, spoiled food or a kind without `freezes`.
pub proof fn only_cold_fresh_food_freezes(camp: Camp, sky: Sky, index: Size, at: Ticks) {
  require index < camp.items.size, camp.now < at

  spec before = left_running(camp, sky, at - 1)
  spec was = before.items[index]
  spec item = left_running(camp, sky, at).items[index]
  claim if freezing_of(item) > freezing_of(was)
      or (item.state is :frozen(_) and was.state is not :frozen(_)) {
    was.state is :fresh(food) and food.kind.freezes is not none and not is_warmed(was, before.fires)
  }
}

// When a fire's rate stops, it's never left to burn on with less than a sliver.
pub proof fn no_fire_waits_on_a_sliver(camp: Camp, sky: Sky, index: Size, at: Ticks) {
  require index < camp.fires.size, camp.now < at, camp.fires[index].burns.stops_at(sky, at)

  spec fuel = left_running(camp, sky, at).fires[index].fuel
  claim fuel == 0 or fuel >= camp.sliver

  fire_burns_alone(camp, sky, index, at)
}

spec fn is_in_same_state(a: Item, b: Item) -> Bool {
  (a.state, b.state) is (:frozen(_), :frozen(_))
    | (:fresh(_), :fresh(_))
    | (:spoiled, :spoiled)
    | (:wet(_), :wet(_))
    | (:dry, :dry)
}

// Nor is an item left less than a sliver from thawing, spoiling, drying or freezing when that
// stops.
pub proof fn no_item_waits_on_a_sliver(camp: Camp, sky: Sky, index: Size, at: Ticks) {
  require index < camp.items.size, camp.now < at

  spec before = left_running(camp, sky, at - 1)
  spec after = left_running(camp, sky, at)
  spec was = before.items[index]
  spec item = after.items[index]
  spec most = camp.full_progress - camp.sliver
  spec rate = rate_of(was, before.fires)
  claim if is_in_same_state(item, was)
      and drops_to_zero(rate, rate_of(item, after.fires), sky, at) {
    progress_of(item) <= most
  }

  claim if was.state is :fresh(_)
      and item.state is :frozen(_)
      and drops_to_zero(rate, none, sky, at) {
    spoilage_of(item, camp.full_progress) <= most
  }

  claim if is_in_same_state(item, was)
      and freezing_rate_of(was, before.fires)?.stops_at(sky, at) == true {
    freezing_of(item) <= most
  }
}
