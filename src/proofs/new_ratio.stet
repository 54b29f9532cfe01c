// Why a saved camp stays valid, and is only rounded, when the designers change the ratio.
part of save

proof fn stays_valid(file: CampFile, saved: Save, world: World, tuned: World) {
  require file.describes(saved, world), keeps_calendar_and_kinds(tuned, world)
  require clock_reaches(saved.camp.now, world.ratio, tuned.ratio)

  claim file.is_valid(tuned)

  keeps_its_millisecond(world.calendar, file.left.game, saved.camp.now, world.ratio, tuned.ratio)
  prove every i, fire in file.fires { fire.is_valid(tuned) } by {
    keeps_its_limits(fire.fuel, saved.camp.fires[i].fuel, unit_in(world), max_units)
    if fire.embers_left is some(minutes) {
      keeps_its_limits(minutes.value, saved.camp.fires[i].embers_left, minute_in(world), 10_000)
    }
  }

  prove every i, item in file.items { item.is_valid(file.fires, tuned) } by {
    prove every field: Percentage { item.percent(field).is_below(100) } by {
      keeps_its_limits(
        item.percent(field),
        grains_of(saved.camp.items[i], field),
        unit_in(world),
        100,
      )
    }

    keeps_its_limits(
      item.percent(:progress),
      grains_of(saved.camp.items[i], :progress),
      unit_in(world),
      100,
    )
  }
}

proof fn is_read_alike(file: CampFile, saved: Save, world: World, opened: Save, tuned: World) {
  require file.describes(saved, world), file.is_read_as(opened, tuned)
  require tuned.calendar == world.calendar

  claim is_same_camp(saved.camp, world.ratio, opened.camp, tuned.ratio)

  spec from = unit_in(world)
  spec to = unit_in(tuned)
  prove every i, fire in saved.camp.fires {
    is_same_fire(fire, world.ratio, opened.camp.fires[i], tuned.ratio)
  } by {
    spec loaded = opened.camp.fires[i]
    changes_parts(file.fires[i].fuel, fire.fuel, from, loaded.fuel, to, :up)
    if fire.fuel == 0 {
      changes_parts(
        file.fires[i].minutes_left(),
        fire.embers_left,
        minute_in(world),
        loaded.embers_left,
        minute_in(tuned),
        :up,
      )
    }
  }

  prove every i, item in saved.camp.items {
    is_same_item(item, world.ratio, opened.camp.items[i], tuned.ratio)
  } by {
    spec loaded = opened.camp.items[i]
    prove every field: Percentage {
      is_rounded(grains_of(loaded, field), grains_of(item, field) * to, from, :down)
    } by {
      changes_parts(
        file.items[i].percent(field),
        grains_of(item, field),
        from,
        grains_of(loaded, field),
        to,
        :down,
      )
    }

    names_tell_fires_apart(file.fires, file.items[i].near, item.near, loaded.near)
  }
}

proof fn names_tell_fires_apart(fires: [SavedFire], names: [Text], a: [Size], b: [Size]) {
  require are_distinct(fires.map(fire => fire.name)), a.size == names.size, b.size == names.size
  require every i, index in a { index < fires.size and names[i] == fires[index].name }
  require every i, index in b { index < fires.size and names[i] == fires[index].name }

  claim a == b
}
