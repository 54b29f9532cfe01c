import ./sky { Day }

// Days of 24 ticks, whose sun is up from 6 to 18.
fn even_days() -> Sky { Sky.of_days([Day { sunrise: 6, sunset: 18 }], 24) }

fn per_tick(grains: Grains) -> Schedule {
  :all_year(Rate { per_light_tick: grains, per_dark_tick: grains })
}

fn pace(warm: Grains, cold: Grains) -> Pace { Pace { warm: per_tick(warm), cold: per_tick(cold) } }

fn food(thaws: Pace, spoils: Pace, freezes: Grains? = none) -> Frozen<FoodKind> {
  Frozen.of(FoodKind { thaws, spoils, freezes: freezes.map(grains => per_tick(grains)) })
}

fn frozen(kind: Frozen<FoodKind>, spoilage: Grains = 0) -> State {
  :frozen(FrozenFood { kind, spoilage })
}

fn fresh(kind: Frozen<FoodKind>, spoilage: Grains = 0) -> State {
  :fresh(FreshFood { kind, spoilage })
}

fn wet(dries: Pace, drying: Grains = 0) -> State { :wet(WetHide { dries, drying }) }

// With no fuel, it has only just burned down.
fn fire(fuel: Grains, burns: Grains = 1, embers: Ticks = 0) -> Fire {
  embers_left: Ticks = if fuel == 0 { embers } else { 0 }
  Fire { name: "fire", kind: "fire", burns: per_tick(burns), ember_time: embers, fuel, embers_left }
}

// A camp with one item, which is near all of the fires.
fn camp_of(fires: [Fire], state: State, sliver: Sliver = 1) -> Camp {
  item = Item {
    name: "item",
    kind: "item",
    near: List.filled_by(fires.size, index => index),
    state,
  }

  Camp { now: 0, fires, items: [item], full_progress: 100, sliver }
}

fn after(take camp: Camp, until: Ticks) -> Camp {
  _ = camp.advance(even_days(), until)
  camp
}

test "a hide dries at the cold rate from the moment that its fire dies" {
  (until, progress) = each((4, 40), (5, 50), (6, 51), (20, 65))
  expect after(camp_of([fire(5)], wet(pace(10, 1))), until).items[0].state.progress() == progress
}

test "a fire that runs out within a tick lasts that tick, and ends with no fuel" {
  camp = after(camp_of([fire(7, burns: 3)], wet(pace(10, 0))), 1000)
  expect camp.fires[0].fuel == 0 and camp.items[0].state.progress() == 30
}

test "an item stays warm until its last fire dies, and two fires are no warmer than one" {
  expect after(camp_of([fire(8), fire(3)], wet(pace(10, 0))), 50).items[0].state.progress() == 80
}

test "food starts to spoil when it has thawed" {
  camp = camp_of([fire(10)], frozen(food(pace(25, 0), pace(5, 1))))
  expect after(camp, 3).items[0].state is :frozen(_)
  expect after(camp, 4).items[0].state is :fresh(FreshFood { spoilage: 0, .. })
  expect after(camp, 79).items[0].state is :fresh(FreshFood { spoilage: 99, .. })
  expect after(camp, 80).items[0].state is :spoiled
}

test "a fire that burns nothing outlasts the longest absence" {
  camp = after(camp_of([fire(1, burns: 0)], wet(pace(1, 0))), 4_000_000_000_000_000_000)
  expect camp.fires[0].fuel == 1 and camp.items[0].state is :dry
}

fn diary(take camp: Camp, until: Ticks) -> Text {
  camp.advance(even_days(), until).map(entry => "{entry.at} {entry.event.name}").join(", ")
}

test "the diary has each event at its own moment" {
  camp = camp_of([fire(10), fire(2)], frozen(food(pace(25, 0), pace(5, 1))))
  expect diary(camp, 1000) == "2 died, 4 thawed, 10 died, 10 went_cold, 80 spoiled"
}

test "what finishes just as its fire dies is written first" {
  expect diary(camp_of([fire(10)], wet(pace(10, 0))), 50) == "10 dried, 10 died"
  expect diary(camp_of([fire(10)], frozen(food(pace(10, 0), pace(0, 0)))), 50)
    == "10 thawed, 10 died, 10 went_cold"
}

test "a fire that dies as the player returns is in that absence's diary, and not the next" {
  camp = camp_of([fire(10)], :dry)
  expect diary(camp, 10) == "10 died"
  expect diary(after(camp, 10), 20) == ""
}

test "cold food freezes, and keeps the spoilage that it had by then" {
  camp = camp_of([fire(10)], fresh(food(pace(50, 0), pace(2, 1), freezes: 25)))
  expect after(camp, 10).items[0].state is :fresh(FreshFood { spoilage: 20, freezing: 0, .. })
  expect after(camp, 13).items[0].state is :fresh(FreshFood { spoilage: 23, freezing: 75, .. })
  expect after(camp, each(14, 1000)).items[0].state
    is :frozen(FrozenFood { spoilage: 24, thawing: 0, .. })
  expect diary(camp, 1000) == "10 died, 10 went_cold, 14 froze"
}

test "food that would spoil and freeze in the same tick spoils" {
  expect diary(camp_of([], fresh(food(pace(0, 0), pace(0, 10), freezes: 11))), 50) == "10 spoiled"
  expect diary(camp_of([], fresh(food(pace(0, 0), pace(0, 10), freezes: 12))), 50) == "9 froze"
}

test "food that thaws by day and freezes by night spoils a little each time" {
  thaws = Pace { warm: per_tick(0), cold: :all_year(Rate { per_light_tick: 10 }) }
  kind = FoodKind { thaws, spoils: pace(0, 5), freezes: :all_year(Rate { per_night: 200 }) }
  expect diary(camp_of([], frozen(Frozen.of(kind))), 1000)
    == "16 thawed, 24 froze, 40 thawed, 48 froze, 64 thawed, 68 spoiled"
}

test "freezes are counted from when an item's last fire dies" {
  fires: List<Fire> = [fire(0), fire(3), fire(each(8, 7)), fire(8), fire(1)]
  camp = camp_of(fires, fresh(food(pace(0, 0), pace(0, 0), freezes: 50)))
  expect not camp.freezes_more_than(0, even_days(), 9)
    and camp.freezes_more_than(0, even_days(), 10)
}

test "embers are as warm as flames, from the end of the tick in which the fuel runs out" {
  camp = camp_of([fire(7, burns: 3, embers: 4)], wet(pace(10, 1)))
  expect diary(camp, 20) == "3 burned_down, 7 died, 7 went_cold"
  expect after(camp, 5).fires[0] is Fire { fuel: 0, embers_left: 2, .. }
  expect after(camp, 8).items[0].state.progress() == 71
}

test "the last fire to die needn't be the last to have fuel" {
  fires: List<Fire> = [fire(8), each(fire(2, embers: 10), fire(0, embers: 12))]
  camp = camp_of(fires, fresh(food(pace(0, 0), pace(0, 0), freezes: 50)))
  expect diary(camp, 20).ends_with("8 died, 12 died, 12 went_cold, 14 froze")
  expect not camp.freezes_more_than(0, even_days(), 13)
    and camp.freezes_more_than(0, even_days(), 14)
}

test "embers may outlast the game's clock" {
  last = 4_000_000_000_000_000_000
  camp = Camp { ..camp_of([fire(2, embers: 10)], :dry), now: last - 5 }
  expect not camp.freezes_more_than(0, even_days(), last)
  expect after(camp, last).fires[0].embers_left == 7
}

test "going cold finishes what's all but done, unless the cold rate carries on" {
  (progress, cold, events) = each(
    (48, 0, "5 dried, 5 died"),
    (47, 0, "5 died, 5 went_cold"),
    (48, 1, "5 died, 5 went_cold, 7 dried"),
  )
  expect diary(camp_of([fire(5)], wet(pace(10, cold), progress), sliver: 3), 50) == events
}

test "a rate doesn't stop at sunrise if the item goes cold just then, and dries on by day" {
  dries = Pace { warm: :all_year(Rate { per_dark_tick: 10 }), cold: per_tick(1) }
  expect diary(camp_of([fire(6)], wet(dries, 38), sliver: 3), 50) == "6 died, 6 went_cold, 8 dried"
  expect diary(camp_of([fire(7)], wet(dries, 38), sliver: 3), 50) == "6 dried, 7 died"
}

test "food that's all but spoiled spoils as it freezes, but only if it was spoiling" {
  (spoils, progress, events) = each((1, 92, "6 spoiled"), (1, 89, "6 froze"), (0, 98, "6 froze"))
  freezes = Schedule.all_year(Rate { per_dark_tick: each(16, 17) })
  kind = Frozen.of(FoodKind { thaws: pace(0, 0), spoils: pace(0, spoils), freezes })
  expect diary(camp_of([], fresh(kind, progress), sliver: 5), 50) == events
}

test "food that thaws as it goes cold hasn't begun to spoil, so that doesn't stop" {
  camp = camp_of([fire(4)], frozen(food(pace(24, 0), pace(5, 0)), spoilage: 99), sliver: 5)
  expect diary(camp, 4_000_000_000_000_000_000) == "4 thawed, 4 died, 4 went_cold"
}

// A small world, whose numbers are low enough for events to fall together.
type Hour = Int where 0 <= it <= 24
type Few = Int where 0 <= it <= 4
type Many = Int where 0 <= it <= 99
data SmallRate { light: Few, dark: Few, night: Many }
data SmallPace { warm: SmallRate, cold: SmallRate }
data SmallFire { burns: SmallRate, fuel: Many, embers: Many }
type Stage = frozen | fresh | spoiled | wet | dry

data SmallItem {
  near: List<Few>,
  stage: Stage,
  progress: Many,
  thaws_or_dries: SmallPace,
  spoils: SmallPace,
  freezes: SmallRate?,
  freezing: Many,
  spoilage: Many,
}

type Suns = List<(Hour, Hour)> where 1 <= it.size <= 4

data SmallWorld {
  suns: Suns,
  sliver: Sliver,
  now: Size,
  fires: List<SmallFire>,
  ember_times: List<Int>,  // Each fire's `embers` started from this.
  items: List<SmallItem>,
}

fn SmallRate.real(self) -> Schedule {
  :all_year(Rate { per_light_tick: @light, per_dark_tick: @dark, per_night: @night })
}

fn SmallPace.real(self) -> Pace { Pace { warm: @warm.real(), cold: @cold.real() } }

fn SmallWorld.real(self) -> Camp {
  var camp = Camp { now: @now, fires: [], items: [], full_progress: 100, sliver: @sliver }
  for index, small in @fires {
    camp.fires.push(Fire {
      name: "f{index}",
      kind: "",
      burns: small.burns.real(),
      ember_time: @ember_times[index],
      fuel: small.fuel,
      embers_left: if small.fuel == 0 { small.embers } else { 0 },
    })
  }

  for index, item in @items {
    kind = Frozen.of(FoodKind {
      thaws: item.thaws_or_dries.real(),
      spoils: item.spoils.real(),
      freezes: item.freezes?.real(),
    })

    state: State = match item.stage {
      :frozen => :frozen(FrozenFood { kind, spoilage: item.spoilage, thawing: item.progress })
      :fresh => :fresh(FreshFood { kind, spoilage: item.progress, freezing: item.freezing })
      :spoiled => :spoiled
      :wet => :wet(WetHide { dries: item.thaws_or_dries.real(), drying: item.progress })
      :dry => :dry
    }

    near = item.near.filter(at => at < @fires.size).map(at => Size(at))
    camp.items.push(Item { name: "i{index}", kind: "", near, state })
  }

  camp
}

// Returns how much of the night is gone and its length, or none by day. The model keeps no totals.
// It looks up the sun afresh for every tick.
fn SmallWorld.night(self) -> (Int, Int)? {
  for day in @now / 24 - 1..=@now / 24 {
    (evening, morning) = (@suns[day.floor_mod(@suns.size)], @suns[(day + 1) % @suns.size])
    sunset = day * 24 + max(evening.0, evening.1)
    sunrise = (day + 1) * 24 + min(morning.0, morning.1)
    if sunset <= @now < sunrise { return (@now - sunset, sunrise - sunset) }
  }

  none
}

fn SmallWorld.gain(self, rate: SmallRate) -> Int {
  (gone, length) = @night() else return rate.light
  rate.dark + rate.night * (gone + 1) / length - rate.night * gone / length
}

fn SmallWorld.is_on(self, rate: SmallRate) -> Bool {
  if @night() is none { rate.light > 0 } else { rate.dark + rate.night > 0 }
}

fn SmallWorld.is_done(self, left: Int, has_stopped: Bool) -> Bool {
  left < if has_stopped { @sliver } else { 1 }
}

fn has_fire(item: SmallItem, fires: [SmallFire]) -> Bool {
  item.near.any(index => index < fires.size and fires[index].fuel + fires[index].embers > 0)
}

fn SmallWorld.tick(edit self, edit entries: List<Entry>) {
  was = copy self
  @now += 1
  next_tick = copy self
  var fire_entries = List<Entry>()
  for index, edit small in @fires {
    if small.fuel > 0 {
      left = small.fuel - was.gain(small.burns)
      has_stopped = was.is_on(small.burns) and not next_tick.is_on(small.burns)
      small.fuel = if was.is_done(left, has_stopped) { 0 } else { left }
      event: Event = if small.embers > 0 { :burned_down } else { :died }
      if small.fuel == 0 {
        fire_entries.push(Entry { at: @now, name: "f{index}", event })
      }
    } else if small.embers > 0 {
      small.embers -= 1
      if small.embers == 0 {
        fire_entries.push(Entry { at: @now, name: "f{index}", event: :died })
      }
    }
  }

  for index, edit item in @items {
    (next, event): (Stage, Event) = match item.stage {
      :frozen => (:fresh, :thawed)
      :fresh => (:spoiled, :spoiled)
      :wet => (:dry, :dried)
      :spoiled | :dry => continue
    }

    rates = if item.stage == :fresh { item.spoils } else { item.thaws_or_dries }
    rate = if has_fire(item, was.fires) { rates.warm } else { rates.cold }
    next_rate = if has_fire(item, @fires) { rates.warm } else { rates.cold }
    var freezes = false
    if item.stage == :fresh and not has_fire(item, was.fires) and item.freezes is some(frost) {
      freezing = item.freezing + was.gain(frost)
      freezes = was.is_done(100 - freezing, was.is_on(frost) and not next_tick.is_on(frost))
      if not freezes { item.freezing = freezing }
    }

    progress = item.progress + was.gain(rate)
    if was.is_done(
      100 - progress,
      was.is_on(rate) and (freezes or not next_tick.is_on(next_rate)),
    ) {
      item.progress = 0
      if item.stage == :frozen { (item.progress, item.freezing) = (item.spoilage, 0) }
      item.stage = next
      entries.push(Entry { at: @now, name: "i{index}", event })
    } else if freezes {
      (item.stage, item.progress, item.spoilage) = (:frozen, 0, progress)
      entries.push(Entry { at: @now, name: "i{index}", event: :froze })
    } else {
      item.progress = progress
    }
  }

  entries.append(fire_entries)
  for index, item in @items {
    if item.stage is :spoiled | :dry { continue }
    if has_fire(item, was.fires) and not has_fire(item, @fires) {
      entries.push(Entry { at: @now, name: "i{index}", event: :went_cold })
    }
  }
}

test "long and split absences both match a model that goes tick by tick" (
  suns: Suns,
  start: Many,
  leeway: Many,
  fires: List<SmallFire>,
  items: List<SmallItem>,
  absences: List<Many>,
) {
  sky = Sky.of_days(suns.map(((a, b)) => Day { sunrise: min(a, b), sunset: max(a, b) }), 24)
  ember_times = fires.map(small => Int(small.embers))
  var model = SmallWorld { suns, sliver: leeway + 1, now: start, fires, ember_times, items }
  var model_diary = List<Entry>()
  var whole = model.real(), split = model.real(), split_diary = List<Entry>()
  for absence in absences {
    for _ in 0..absence { model.tick(edit model_diary) }
    split_diary.append(split.advance(sky, model.now))
    expect split == model.real() and split_diary == model_diary
  }

  freezes = model_diary.count(entry => entry.event == :froze)
  expect not whole.freezes_more_than(freezes, sky, model.now)
  expect freezes == 0 or whole.freezes_more_than(freezes - 1, sky, model.now)

  expect whole.advance(sky, model.now) == model_diary
  expect whole == model.real()
}
