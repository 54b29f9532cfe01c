// What a camp's file means, and which camps a file can hold.
part of save

spec fn are_distinct(names: [Text]) -> Bool {
  every i, name in names {
    every earlier in 0..i { names[earlier] != name }
  }
}

spec fn CampFile.names(self) -> [Text] {
  @fires.map(fire => fire.name) + @items.map(item => item.name)
}

// The grains in a unit, and the ticks in a game minute.
spec fn unit_in(world: World) -> Int { grains_per_unit(world.ratio) }

spec fn minute_in(world: World) -> Int { 60_000 * world.ratio.real }

// An item's three percentages, which are all read and saved alike.
type Percentage = progress | freezing | spoilage

spec fn SavedItem.percent(self, field: Percentage) -> Quantity {
  match field {
    :progress => @progress.value
    :freezing => or_zero(@freezing)
    :spoilage => or_zero(@spoilage)
  }
}

spec fn SavedFire.minutes_left(self) -> Quantity { or_zero(@embers_left) }

// What a field of the file stands for. Fresh food's spoilage is written there as its `progress`.
spec fn grains_of(item: Item, field: Percentage) -> Grains {
  match field {
    :progress => progress_of(item)
    :freezing => freezing_of(item)
    :spoilage => if item.state is :frozen(food) { food.spoilage } else { 0 }
  }
}

// A file has kinds in place of rates, so a camp's rates have to be the world's.
pub spec fn can_be_saved(camp: Camp, world: World) -> Bool {
  camp.full_progress == 100 * unit_in(world)
    and camp.sliver * 10_000_000 == unit_in(world)
    and are_distinct(camp.fires.map(fire => fire.name) + camp.items.map(item => item.name))
    and (every fire in camp.fires { fire_fits(fire, world) })
    and every item in camp.items { item_fits(item, camp.fires.size, world) }
}

spec fn fire_fits(fire: Fire, world: World) -> Bool {
  not fire.name.is_blank()
    and world.fires.get(fire.kind) is some(kind)
    and kind.burns == fire.burns
    and fire.fuel <= max_units * unit_in(world)
    and fire.embers_left <= 10_000 * minute_in(world)
    and fire.ember_time == kind.embers * minute_in(world)
}

spec fn item_fits(item: Item, fire_count: Int, world: World) -> Bool {
  (food, hide) = (world.food.get(item.kind), world.hides.get(item.kind))
  has_its_kinds_rates = match item.state {
    :frozen(piece) => food == piece.kind
    :fresh(piece) => food == piece.kind
    :spoiled => food is not none
    :wet(piece) => hide == piece.dries
    :dry => hide is not none
  }

  has_its_kinds_rates
    and not item.name.is_blank()
    and (every field: Percentage { grains_of(item, field) < 100 * unit_in(world) })
    and every index in item.near { index < fire_count }
}

// Only the game clock's limit depends on the ratio.
spec fn CampFile.is_valid(self, world: World) -> Bool {
  are_distinct(@names())
    and world.calendar.reading(@left.game, world.ratio) is some(now)
    and now <= 4_000_000_000_000_000_000
    and (every fire in @fires { fire.is_valid(world) })
    and every item in @items { item.is_valid(@fires, world) }
}

spec fn SavedFire.is_valid(self, world: World) -> Bool {
  world.fires.has(@kind)
    and (@embers_left is none or @fuel.is_zero())
    and @minutes_left().is_at_most(10_000)
}

spec fn SavedItem.is_valid(self, fires: [SavedFire], world: World) -> Bool {
  (if @state is :wet | :dry { world.hides.has(@kind) } else { world.food.has(@kind) })
    and (every field: Percentage { @percent(field).is_below(100) })
    and (@state is not :spoiled | :dry or @percent(:progress).is_zero())
    and (@freezing is none or @state == :fresh)
    and (@spoilage is none or @state == :frozen)
    and every name in @near { fires.any(fire => fire.name == name) }
}

spec fn SavedFire.is_read_as(self, fire: Fire, world: World) -> Bool {
  fire_fits(fire, world)
    and @name == fire.name
    and @kind == fire.kind
    and @fuel.rounds_to(fire.fuel, unit_in(world), :up)
    and (fire.fuel == 0 or @embers_left is none)
    and @minutes_left().rounds_to(fire.embers_left, minute_in(world), :up)
}

spec fn SavedItem.is_read_as(self, item: Item, fires: [SavedFire], world: World) -> Bool {
  item_fits(item, fires.size, world)
    and @name == item.name
    and @kind == item.kind
    and @state == state_name(item.state)
    and (every field: Percentage {
      @percent(field).rounds_to(grains_of(item, field), unit_in(world), :down)
    })
    and @near.size == item.near.size
    and every i, index in item.near { @near[i] == fires[index].name }
}

spec fn CampFile.is_read_as(self, save: Save, world: World) -> Bool {
  camp = save.camp
  are_distinct(@names())
    and @left.real == save.real_time
    and world.calendar.reading(@left.game, world.ratio) == camp.now
    and camp.full_progress == 100 * unit_in(world)
    and camp.sliver * 10_000_000 == unit_in(world)
    and @fires.size == camp.fires.size
    and @items.size == camp.items.size
    and (every i, fire in @fires { fire.is_read_as(camp.fires[i], world) })
    and every i, item in @items { item.is_read_as(camp.items[i], @fires, world) }
}

// A file describes what it's read as, if reading rounds nothing.
spec fn SavedFire.describes(self, fire: Fire, world: World) -> Bool {
  @is_read_as(fire, world)
    and @fuel.is_exactly(fire.fuel, unit_in(world))
    and (@embers_left is not none) == fire.is_embers()
    and @minutes_left().is_exactly(fire.embers_left, minute_in(world))
}

spec fn SavedItem.describes(self, item: Item, fires: [SavedFire], world: World) -> Bool {
  @is_read_as(item, fires, world)
    and (every field: Percentage {
      @percent(field).is_exactly(grains_of(item, field), unit_in(world))
    })
    and (@freezing is none) == (grains_of(item, :freezing) == 0)
    and (@spoilage is none) == (grains_of(item, :spoilage) == 0)
}

spec fn CampFile.describes(self, save: Save, world: World) -> Bool {
  camp = save.camp
  @is_read_as(save, world)
    and world.calendar.meaning(@left.game, world.ratio) == camp.now
    and (every i, fire in @fires { fire.describes(camp.fires[i], world) })
    and every i, item in @items { item.describes(camp.items[i], @fires, world) }
}

// No absence leads to a camp that a file can't hold.
pub proof fn can_still_be_saved(camp: Camp, world: World, sky: Sky, until: Ticks) {
  require can_be_saved(camp, world)
  decreases until

  claim can_be_saved(left_running(camp, sky, until), world)

  if camp.now < until {
    can_still_be_saved(camp, world, sky, until - 1)
    spec before = left_running(camp, sky, until - 1)
    spec after = left_running(camp, sky, until)
    prove after.fires.map(fire => fire.name) == before.fires.map(fire => fire.name)
    prove after.items.map(item => item.name) == before.items.map(item => item.name)
    prove every fire in after.fires { fire_fits(fire, world) }
    prove every item in after.items { item_fits(item, after.fires.size, world) }
  }
}
