// Why jumping from event to event gives the same camp as going tick by tick.
part of camp

spec fn has_fuel(fire: Fire, sliver: Sliver, sky: Sky, from: Ticks, to: Int) -> Bool {
  fire.fuel > 0 and fire.burns.leaves_some(fire.fuel, sliver, sky, from, to)
}

spec fn fire_keeps_state(fire: Fire, camp: Camp, sky: Sky, to: Int) -> Bool {
  if fire.fuel > 0 { return has_fuel(fire, camp.sliver, sky, camp.now, to) }
  fire.embers_left == 0 or to - camp.now < fire.embers_left
}

spec fn keeps_state(item: Item, camp: Camp, sky: Sky, to: Int) -> Bool {
  is_unfinished(progress_of(item), rate_of(item, camp.fires), camp, sky, to)
    and is_unfinished(freezing_of(item), freezing_rate_of(item, camp.fires), camp, sky, to)
}

spec fn is_unfinished(done: Grains, rate: Schedule?, camp: Camp, sky: Sky, to: Int) -> Bool {
  rate?.leaves_some(camp.full_progress - done, camp.sliver, sky, camp.now, to) else true
}

pub proof fn still_fits(camp: Camp, sky: Sky, until: Ticks) {
  require camp.fits(sky)
  decreases until

  claim left_running(camp, sky, until).fits(sky)

  if camp.now < until { still_fits(camp, sky, until - 1) }
}

// No fire or item has changed state by `to`.
spec fn is_quiet(camp: Camp, sky: Sky, to: Int) -> Bool {
  (every fire in camp.fires { fire_keeps_state(fire, camp, sky, to) })
    and every item in camp.items { keeps_state(item, camp, sky, to) }
}

proof fn quiet_earlier(camp: Camp, sky: Sky, to: Ticks) {
  require camp.now < to, is_quiet(camp, sky, to)

  claim is_quiet(camp, sky, to - 1)
}

proof fn jumps_join(camp: Camp, sky: Sky, middle: Ticks, to: Ticks) {
  require camp.now < middle <= to, is_quiet(camp, sky, middle)

  spec halfway = at_present_rates(camp, sky, middle)
  claim at_present_rates(halfway, sky, to) == at_present_rates(camp, sky, to)

  spec fires = at_present_rates(camp, sky, to).fires
  prove every i, item in camp.items {
    progressed(halfway.items[i], halfway, fires, sky, to) == progressed(item, camp, fires, sky, to)
  }
}

proof fn jump_skips_nothing(camp: Camp, sky: Sky, to: Ticks) {
  require camp.now < to, is_quiet(camp, sky, to - 1)
  decreases to

  claim at_present_rates(camp, sky, to) == left_running(camp, sky, to)

  if camp.now < to - 1 {
    quiet_earlier(camp, sky, to - 1)  // So a jump that's a tick shorter skips nothing either.
    jump_skips_nothing(camp, sky, to - 1)
    jumps_join(camp, sky, to - 1, to)
  }
}

pub proof fn running_in_two_parts(camp: Camp, sky: Sky, middle: Ticks, until: Ticks) {
  require camp.now <= middle <= until
  decreases until

  spec halfway = left_running(camp, sky, middle)
  claim left_running(halfway, sky, until) == left_running(camp, sky, until)
  claim running_diary(camp, sky, middle) + running_diary(halfway, sky, until)
    == running_diary(camp, sky, until)

  if middle < until { running_in_two_parts(camp, sky, middle, until - 1) }
}

// The two camps differ in nothing that the diary looks at.
spec fn look_alike(a: Camp, b: Camp) -> Bool {
  a.fires.size == b.fires.size
    and a.items.size == b.items.size
    and (every i, fire in a.fires {
      fire.name == b.fires[i].name
        and (fire.fuel > 0) == (b.fires[i].fuel > 0)
        and gives_warmth(fire) == gives_warmth(b.fires[i])
    })
    and every i, item in a.items {
      item.name == b.items[i].name and is_in_same_state(item, b.items[i])
    }
}

proof fn same_news(a: Camp, b: Camp, later: Camp, count: Int) {
  require look_alike(a, b)

  claim changes(a, b, count) == [] and fire_changes(a, b, count) == [] and chills(a, b, count) == []
  claim changes(a, later, count) == changes(b, later, count)
  claim fire_changes(a, later, count) == fire_changes(b, later, count)
  claim chills(a, later, count) == chills(b, later, count)

  if count > 0 { same_news(a, b, later, count - 1) }
}

proof fn jump_misses_no_news(camp: Camp, sky: Sky, to: Ticks) {
  require camp.now < to, is_quiet(camp, sky, to - 1)
  decreases to

  spec later = at_present_rates(camp, sky, to)
  claim running_diary(camp, sky, to) == news(camp, later)

  jump_skips_nothing(camp, sky, to)
  if camp.now < to - 1 {
    spec earlier = at_present_rates(camp, sky, to - 1)
    quiet_earlier(camp, sky, to - 1)
    jump_misses_no_news(camp, sky, to - 1)
    same_news(camp, earlier, later, camp.items.size)
    same_news(camp, earlier, later, camp.fires.size)
  }
}

proof fn last_tick_of_fire(camp: Camp, sky: Sky, index: Size, at: Ticks) {
  require index < camp.fires.size, camp.now < at

  spec was = left_running(camp, sky, at - 1).fires[index]
  claim left_running(camp, sky, at).fires[index] == burned(was, camp.sliver, sky, at - 1, at)
}

proof fn fire_burns_alone(camp: Camp, sky: Sky, index: Size, until: Ticks) {
  require index < camp.fires.size, camp.now <= until
  decreases until

  spec fire = camp.fires[index]
  spec later = left_running(camp, sky, until).fires[index]
  claim later == Fire { ..fire, fuel: later.fuel, embers_left: later.embers_left }
  claim (later.fuel > 0) == has_fuel(fire, camp.sliver, sky, camp.now, until)
  claim if fire.fuel > 0 { later.embers_left <= fire.ember_time }
  claim if later.fuel > 0 {
    later.fuel == fire.fuel - gained(fire.burns, sky, camp.now, until)
  }

  claim if fire.fuel == 0 { later == burned(fire, camp.sliver, sky, camp.now, until) }

  if camp.now < until {
    fire_burns_alone(camp, sky, index, until - 1)
    last_tick_of_fire(camp, sky, index, until)
  }
}

// A fire's embers have faded by less than `age` just if it still had fuel that long ago.
proof fn embers_tell_the_time(camp: Camp, sky: Sky, index: Size, age: Ticks, at: Ticks) {
  require index < camp.fires.size, camp.now <= at
  require camp.fires[index].fuel > 0, 0 < age <= camp.fires[index].ember_time
  decreases at

  spec fire = camp.fires[index]
  spec later = left_running(camp, sky, at).fires[index]
  spec faded = if later.fuel > 0 { 0 } else { fire.ember_time - later.embers_left }
  claim (faded < age) == has_fuel(fire, camp.sliver, sky, camp.now, at - age)

  if camp.now < at {
    fire_burns_alone(camp, sky, index, at - 1)
    if age > 1 { embers_tell_the_time(camp, sky, index, age - 1, at - 1) }
  }
}

spec fn is_still_warm(fire: Fire, sliver: Sliver, sky: Sky, from: Ticks, at: Int) -> Bool {
  if fire.fuel == 0 { return at - from < fire.embers_left }
  has_fuel(fire, sliver, sky, from, at - fire.ember_time)
}

proof fn fire_cools_alone(camp: Camp, sky: Sky, index: Size, at: Ticks) {
  require index < camp.fires.size, camp.now <= at

  spec fire = camp.fires[index]
  claim gives_warmth(left_running(camp, sky, at).fires[index])
    == is_still_warm(fire, camp.sliver, sky, camp.now, at)

  fire_burns_alone(camp, sky, index, at)
  if fire.fuel > 0 and fire.ember_time > 0 {
    embers_tell_the_time(camp, sky, index, fire.ember_time, at)
  }
}

proof fn stays_cold(camp: Camp, sky: Sky, item: Item, from: Ticks, until: Ticks) {
  require camp.now <= from <= until, not is_warmed(item, left_running(camp, sky, from).fires)
  decreases until

  claim not is_warmed(item, left_running(camp, sky, until).fires)

  if from < until { stays_cold(camp, sky, item, from, until - 1) }
}

proof fn progress_while_warm(camp: Camp, sky: Sky, index: Size, pace: Pace, until: Ticks) {
  require index < camp.items.size, camp.now <= until, camp.items[index].state.pace() == pace
  require every at in camp.now..until {
    is_warmed(camp.items[index], left_running(camp, sky, at).fires)
  }

  decreases until

  spec item = camp.items[index]
  spec progress = progress_of(item) + gained(pace.warm, sky, camp.now, until)
  claim if progress + camp.sliver <= camp.full_progress {
    left_running(camp, sky, until).items[index] == with_progress(item, progress)
  }

  if camp.now < until {
    progress_while_warm(camp, sky, index, pace, until - 1)
    never_negative(pace.warm, sky, until - 1, until)
  }
}
