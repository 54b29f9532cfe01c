// What becomes of a saved camp when the designers change the ratio.
part of save

// A camp that was saved in one world opens in the other, at the same real time and game
// millisecond, and with the same fires and items.
pub fn opens_at_any_ratio(saved: Save, world: World, tuned: World) -> ProofOnly<Bool> {
  proved require can_be_saved(saved.camp, world), keeps_calendar_and_kinds(tuned, world)
  proved require clock_reaches(saved.camp.now, world.ratio, tuned.ratio)

  claim succeeds and result

  spec file = saved.to_file(world)
  proof stays_valid(file, saved, world, tuned)
  opened = Save.parse(saved.to_json(world), tuned)
  proof is_read_alike(file, saved, world, opened, tuned)
  proof_only(
    opened.real_time == saved.real_time
      and is_same_camp(saved.camp, world.ratio, opened.camp, tuned.ratio)
  )
}

// A world holds its rates in grains and ticks, so those may all differ.
pub spec fn keeps_calendar_and_kinds(tuned: World, world: World) -> Bool {
  tuned.calendar == world.calendar and every kind: Text {
    tuned.fires.has(kind) == world.fires.has(kind)
      and tuned.food.has(kind) == world.food.has(kind)
      and tuned.hides.has(kind) == world.hides.has(kind)
  }
}

// At the new ratio, the game's clock can count to the end of the millisecond that `at` is in.
pub spec fn clock_reaches(at: Ticks, from: Ratio, to: Ratio) -> Bool {
  (at / from.real + 1) * to.real - 1 <= 4_000_000_000_000_000_000
}

spec fn is_same_camp(saved: Camp, from: Ratio, opened: Camp, to: Ratio) -> Bool {
  opened.now / to.real == saved.now / from.real
    and opened.fires.size == saved.fires.size
    and opened.items.size == saved.items.size
    and (every i, fire in saved.fires { is_same_fire(fire, from, opened.fires[i], to) })
    and every i, item in saved.items { is_same_item(item, from, opened.items[i], to) }
}

spec fn is_same_fire(saved: Fire, from: Ratio, opened: Fire, to: Ratio) -> Bool {
  opened.name == saved.name
    and opened.kind == saved.kind
    and opened.is_burning() == saved.is_burning()
    and is_within_a_trillionth(saved.fuel, from, opened.fuel, to)
    and opened.is_embers() == saved.is_embers()
    and (saved.is_burning()
      or is_rounded(opened.embers_left, saved.embers_left * to.real, from.real, :up))
}

spec fn is_same_item(saved: Item, from: Ratio, opened: Item, to: Ratio) -> Bool {
  opened.name == saved.name
    and opened.kind == saved.kind
    and opened.near == saved.near
    and state_name(opened.state) == state_name(saved.state)
    and every field: Percentage {
      is_within_a_trillionth(grains_of(opened, field), to, grains_of(saved, field), from)
    }
}

// The second amount is no less than the first, and less than a trillionth of a unit more.
spec fn is_within_a_trillionth(low: Int, low_ratio: Ratio, high: Int, high_ratio: Ratio) -> Bool {
  gap = high * grains_per_unit(low_ratio) - low * grains_per_unit(high_ratio)
  gap >= 0 and gap * 1_000_000_000_000 < grains_per_unit(low_ratio) * grains_per_unit(high_ratio)
}

proof fn stays_valid(file: CampFile, saved: Save, world: World, tuned: World) {
  require file.describes(saved, world), keeps_calendar_and_kinds(tuned, world)
  require clock_reaches(saved.camp.now, world.ratio, tuned.ratio)

  claim file.is_valid(tuned)

  keeps_its_millisecond(world.calendar, file.left.game, saved.camp.now, world.ratio, tuned.ratio)
  prove every i, fire in file.fires { fire.is_valid(tuned) } by {
    keeps_its_limits(fire.fuel, saved.camp.fires[i].fuel, unit_in(world), max_units)
    if fire.embers_left is some(minutes) {
      keeps_its_limits(minutes.value, saved.camp.fires[i].embers_left, minute_in(world), 10_000)
    }
  }

  prove every i, item in file.items { item.is_valid(file.fires, tuned) } by {
    prove every field: Percentage { item.percent(field).is_below(100) } by {
      keeps_its_limits(
        item.percent(field),
        grains_of(saved.camp.items[i], field),
        unit_in(world),
        100,
      )
    }

    keeps_its_limits(
      item.percent(:progress),
      grains_of(saved.camp.items[i], :progress),
      unit_in(world),
      100,
    )
  }
}

proof fn is_read_alike(file: CampFile, saved: Save, world: World, opened: Save, tuned: World) {
  require file.describes(saved, world), file.is_read_as(opened, tuned)
  require tuned.calendar == world.calendar

  claim is_same_camp(saved.camp, world.ratio, opened.camp, tuned.ratio)

  spec from = unit_in(world)
  spec to = unit_in(tuned)
  prove every i, fire in saved.camp.fires {
    is_same_fire(fire, world.ratio, opened.camp.fires[i], tuned.ratio)
  } by {
    spec loaded = opened.camp.fires[i]
    changes_parts(file.fires[i].fuel, fire.fuel, from, loaded.fuel, to, :up)
    if fire.fuel == 0 {
      changes_parts(
        file.fires[i].minutes_left(),
        fire.embers_left,
        minute_in(world),
        loaded.embers_left,
        minute_in(tuned),
        :up,
      )
    }
  }

  prove every i, item in saved.camp.items {
    is_same_item(item, world.ratio, opened.camp.items[i], tuned.ratio)
  } by {
    spec loaded = opened.camp.items[i]
    prove every field: Percentage {
      is_rounded(grains_of(loaded, field), grains_of(item, field) * to, from, :down)
    } by {
      changes_parts(
        file.items[i].percent(field),
        grains_of(item, field),
        from,
        grains_of(loaded, field),
        to,
        :down,
      )
    }

    names_tell_fires_apart(file.fires, file.items[i].near, item.near, loaded.near)
  }
}

proof fn names_tell_fires_apart(fires: [SavedFire], names: [Text], a: [Size], b: [Size]) {
  require are_distinct(fires.map(fire => fire.name)), a.size == names.size, b.size == names.size
  require every i, index in a { index < fires.size and names[i] == fires[index].name }
  require every i, index in b { index < fires.size and names[i] == fires[index].name }

  claim a == b
}
