// The camp's file: what the player left, and when on both clocks. A run writes the same form that
// it reads, so one absence can start where another ended.
import json { Json }
import ./calendar { GameDate, keeps_its_millisecond }
import ./camp {
  Camp, Fire, FreshFood, FrozenFood, Item, State, WetHide, embers_last_their_time, freezing_of,
  gives_warmth, left_running, max_ember_minutes, progress_of,
}
import ./clocks { RealTime }
import ./quantity {
  Quantity, Unchecked, Wording, changes_parts, is_rounded, keeps_its_limits, max_units,
}
import ./rates { Grains, grains_per_unit }
import ./schedule { Sliver }
import ./sky { Sky }
import ./ticks { Ratio, Ticks }
import ./world { Mistake, Name, World }

part promises/save, proofs/save, proofs/new_ratio

// `real_time` is the same moment as the camp's `now`.
pub data Save { real_time: RealTime, camp: Camp }

data CampFile { left: BothClocks, fires: List<SavedFire> = [], items: List<SavedItem> = [] }

CampFile is Json { is_saved = true }

data BothClocks { real: RealTime, game: GameDate }

// `embers_left` is in game minutes. Only a fire that has burned down to embers has it.
data SavedFire { name: Name, kind: Text, fuel: Quantity, embers_left: Unchecked<InMinutes>? = none }

SavedFire is Json { null_is_none = false }

data SavedItem {
  name: Name,
  kind: Text,
  state: StateName,
  progress: Unchecked<InPercent> = Unchecked(:decimal(0)),
  freezing: Unchecked<InPercent>? = none,
  spoilage: Unchecked<InPercent>? = none,
  near: List<Text> = [],
}

SavedItem is Json { null_is_none = false }

type StateName = frozen | fresh | spoiled | wet | dry

pub fn Save.parse(source: [u8], world: World) -> Save {
  claim if succeeds {
    can_be_saved(result.camp, world) and result.camp.fits(world.sky)
  }

  json.decode_strict<CampFile>(source).load(world)
}

fn CampFile.load(self, world: World) -> Save {
  claim succeeds == @is_valid(world)
  claim if succeeds {
    can_be_saved(result.camp, world) and @is_read_as(result, world)
  }

  claim every save: Save {
    if @describes(save, world) { succeeds and result == save }
  }

  check_names(self)
  now = world.calendar.moment_of(@left.game, world.ratio) catch bad_date {
    fail Mistake { place: "left.game", reason: bad_date.message }
  }

  var fires = List<Fire>(), items = List<Item>()
  for index, fire in @fires {
    invariant fires.size == index and every i in 0..index { @fires[i].is_read_as(fires[i], world) }
    invariant every i in 0..index {
      every other: Fire {
        if @fires[i].describes(other, world) { fires[i] == other }
      }
    }

    fires.push(fire.load(world, "fires[{index}]"))
  }

  prove are_distinct(@fires.map(fire => fire.name))

  for index, item in @items {
    invariant items.size == index
      and every i in 0..index { @items[i].is_read_as(items[i], @fires, world) }
    invariant every i in 0..index {
      every other: Item {
        if @items[i].describes(other, @fires, world) { items[i] == other }
      }
    }

    items.push(item.load(@fires, world, "items[{index}]"))
  }

  Save {
    real_time: @left.real,
    camp: Camp { now, fires, items, full_progress: full_progress(world), sliver: sliver(world) },
  }
}

fn full_progress(world: World) -> Grains { 100 * grains_per_unit(world.ratio) }

// This is a ten-millionth of a unit, which is a whole number of grains at any ratio.
fn sliver(world: World) -> Sliver { grains_per_unit(world.ratio) / 10_000_000 }

// The diary has only names to tell things apart.
fn check_names(file: CampFile) {
  claim succeeds == are_distinct(file.names())

  names = file.fires.map(fire => fire.name) + file.items.map(item => item.name)
  var taken = Set<Name>()
  for index, name in names {
    invariant are_distinct(names[..index])
    invariant every other: Name { taken.has(other) == names[..index].has(other) }

    if taken.has(name) {
      place = if index < file.fires.size { "fires" } else { "items" }
      fail Mistake { place, reason: "the name \"{name}\" is already taken" }
    }

    taken.add(name)
  }
}

fn SavedFire.load(self, world: World, place: Str) -> Fire {
  claim succeeds == @is_valid(world)
  claim if succeeds { @is_read_as(result, world) }
  claim if succeeds and @fuel.is_zero() and @embers_left is none { not gives_warmth(result) }
  claim every fire: Fire {
    if @describes(fire, world) { succeeds and result == fire }
  }

  kind = world.fires.get(@kind) else fail Mistake {
    place: "{place}.kind",
    reason: "the world has no kind of fire called \"{@kind}\"",
  }

  // Fuel is rounded up, so that reading never puts out a fire.
  fuel = @fuel.grains(world.ratio, :up)
  if @embers_left is not none and fuel > 0 {
    fail Mistake { place: "{place}.embers_left", reason: "is only for a fire with no fuel" }
  }

  embers_left = load_embers(or_zero(@embers_left), world.ratio, "{place}.embers_left")
  ember_time = kind.embers * world.ratio.ticks_per_game_minute()
  Fire { name: @name, kind: @kind, burns: kind.burns, ember_time, fuel, embers_left }
}

data InMinutes {}

InMinutes is Wording { range = "from 0 to {max_ember_minutes.with_commas()}" }

// The time is rounded up to a tick, so that reading never puts out embers.
fn load_embers(minutes: Quantity, ratio: Ratio, place: Str) -> Ticks {
  claim succeeds == minutes.is_at_most(10_000)
  claim if succeeds {
    minutes.rounds_to(result, 60_000 * ratio.real, :up) and result <= 10_000 * 60_000 * ratio.real
  }

  claim every exact: Ticks {
    if minutes.is_exactly(exact, 60_000 * ratio.real) and exact <= 10_000 * 60_000 * ratio.real {
      succeeds and result == exact
    }
  }

  left = minutes.in_parts(ratio.ticks_per_game_minute(), :up)
  if left > max_ember_minutes * ratio.ticks_per_game_minute() {
    fail Mistake { place, reason: "must be at most {max_ember_minutes.with_commas()}" }
  }

  Ticks(left)
}

fn SavedItem.load(self, fires: [SavedFire], world: World, place: Str) -> Item {
  proved require are_distinct(fires.map(fire => fire.name))

  claim succeeds == @is_valid(fires, world)
  claim if succeeds { @is_read_as(result, fires, world) }
  claim every item: Item {
    if @describes(item, fires, world) { succeeds and result == item }
  }

  var state = load_state(@state, @kind, world) else fail Mistake {
    place: "{place}.kind",
    reason: "the world has no kind called \"{@kind}\" that can be {@state.name}",
  }

  state.add_progress(load_percent(@progress.value, world, "{place}.progress"))

  // Even what would be rounded away is a mistake, or the ratio would decide which files are valid.
  if @state is :spoiled | :dry and @progress.value.grains(world.ratio, :up) > 0 {
    fail Mistake { place: "{place}.progress", reason: "must be 0 for what's already {@state.name}" }
  }

  if @freezing is not none and @state != :fresh {
    fail Mistake { place: "{place}.freezing", reason: "is only for fresh food" }
  }

  if @spoilage is not none and @state != :frozen {
    fail Mistake { place: "{place}.spoilage", reason: "is only for frozen food" }
  }

  if edit state is :fresh(food) {
    food.freezing = load_percent(or_zero(@freezing), world, "{place}.freezing")
  }

  if edit state is :frozen(food) {
    food.spoilage = load_percent(or_zero(@spoilage), world, "{place}.spoilage")
  }

  near: List<Size> = @near.map(
    name => fires.find_where(fire => fire.name == name)
      else fail Mistake { place: "{place}.near", reason: "the camp has no fire called \"{name}\"" }
  )

  Item { name: @name, kind: @kind, near, state }
}

data InPercent {}

InPercent is Wording { range = "at least 0 and less than 100" }

// A percentage is rounded down, so that reading never finishes an item.
fn load_percent(percent: Quantity, world: World, place: Str) -> Grains {
  claim succeeds == percent.is_below(100)
  claim if succeeds {
    percent.rounds_to(result, unit_in(world), :down) and result < full_progress(world)
  }

  claim if succeeds and percent.is_zero() { result == 0 }
  claim every exact: Grains {
    if succeeds and percent.is_exactly(exact, unit_in(world)) { result == exact }
  }

  grains = percent.grains(world.ratio, :down)
  if grains >= full_progress(world) { fail Mistake { place, reason: "must be less than 100" } }

  grains
}

// An optional amount is left out of a file when it's 0, and is read as 0 when it's left out.
fn or_zero<W: Wording>(field: Unchecked<W>?) -> Quantity { field?.value else :decimal(0) }

fn unless_zero<W: Wording>(parts: i128, parts_per_unit: i128) -> Unchecked<W>? {
  require parts_per_unit > 0

  claim (result is none) == (parts == 0) and or_zero(result).is_exactly(parts, parts_per_unit)

  if parts == 0 { none } else { Unchecked(Quantity.of_parts(parts, parts_per_unit)) }
}

// Returns the state with all of its percentages at 0.
fn load_state(name: StateName, kind_name: Str, world: World) -> State? {
  (food, hide) = (world.food.get(kind_name), world.hides.get(kind_name))
  match name {
    :frozen => food.map(kind => State.frozen(FrozenFood { kind }))
    :fresh => food.map(kind => State.fresh(FreshFood { kind }))
    :spoiled => food.map(_ => State.spoiled)
    :wet => hide.map(dries => State.wet(WetHide { dries }))
    :dry => hide.map(_ => State.dry)
  }
}

table state_name(state: State) -> StateName {
  :frozen(_) => :frozen
  :fresh(_)  => :fresh
  :spoiled   => :spoiled
  :wet(_)    => :wet
  :dry       => :dry
}

fn Save.to_file(self, world: World) -> CampFile {
  claim if can_be_saved(@camp, world) { result.describes(self, world) }

  left = BothClocks { real: @real_time, game: world.calendar.date_at(@camp.now, world.ratio) }
  var fires = List<SavedFire>(), items = List<SavedItem>()
  for index, fire in @camp.fires {
    invariant fires.size == index
    invariant if can_be_saved(@camp, world) {
      every i in 0..index { fires[i].describes(@camp.fires[i], world) }
    }

    fuel = Quantity.of_grains(fire.fuel, world.ratio)
    embers_left = unless_zero<InMinutes>(fire.embers_left, world.ratio.ticks_per_game_minute())
    fires.push(SavedFire { name: fire.name, kind: fire.kind, fuel, embers_left })
  }

  unit = grains_per_unit(world.ratio)
  for index, item in @camp.items {
    invariant items.size == index
    invariant if can_be_saved(@camp, world) {
      every i in 0..index { items[i].describes(@camp.items[i], fires, world) }
    }

    items.push(SavedItem {
      name: item.name,
      kind: item.kind,
      state: state_name(item.state),
      progress: Unchecked(Quantity.of_grains(item.state.progress(), world.ratio)),
      freezing: if item.state is :fresh(food) { unless_zero(food.freezing, unit) } else { none },
      spoilage: if item.state is :frozen(food) { unless_zero(food.spoilage, unit) } else { none },
      near: item.near.map(position => @camp.fires[position].name),
    })
  }

  prove if can_be_saved(@camp, world) {
    fires.map(fire => fire.name) == @camp.fires.map(fire => fire.name)
      and items.map(item => item.name) == @camp.items.map(item => item.name)
  }

  CampFile { left, fires, items }
}

fn CampFile.to_json(self) -> Text {
  claim json.decode_strict<CampFile>(result) == self

  // std doesn't claim that indenting adds no broken escape, which a strict reader would refuse.
  compact = json.encode(self)
  indented = json.pretty(compact) + "\n"
  if json.has_lone_surrogate(indented) { compact } else { indented }
}

pub fn Save.to_json(self, world: World) -> Text {
  claim if can_be_saved(@camp, world) { Save.parse(result, world) == self }

  @to_file(world).to_json()
}
