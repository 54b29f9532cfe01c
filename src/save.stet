// The camp's file: what the player left, and when on both clocks. A run writes the same form that
// it reads, so one absence can start where another ended.
import json { Json }
import ./calendar { GameDate }
import ./camp { Camp, Fire, Item, State }
import ./clocks { RealTime }
import ./quantity { Quantity }
import ./rates { Grains, grains_per_unit }
import ./world { Mistake, Name, World }

// `real_time` is the same moment as the camp's `now`.
pub data Save { real_time: RealTime, camp: Camp }

data CampFile { left: BothClocks, fires: List<SavedFire> = [], items: List<SavedItem> = [] }

CampFile is Json { is_saved = true }

data BothClocks { real: RealTime, game: GameDate }
data SavedFire { name: Name, kind: Text, fuel: Quantity }

data SavedItem {
  name: Name,
  kind: Text,
  state: StateName,
  progress: Quantity = :decimal(0),
  near: List<Text> = [],
}

type StateName = frozen | fresh | spoiled | wet | dry

pub fn Save.parse(source: [u8], world: World) -> Save {
  file = json.decode_strict<CampFile>(source)
  check_names(file)
  now = world.calendar.moment_of(file.left.game, world.ratio) catch bad_date {
    fail Mistake { place: "left.game", reason: bad_date.message }
  }

  var fires = List<Fire>(), items = List<Item>()
  for index, fire in file.fires { fires.push(fire.load(world, "fires[{index}]")) }
  for index, item in file.items { items.push(item.load(fires, world, "items[{index}]")) }
  Save {
    real_time: file.left.real,
    camp: Camp { now, fires, items, full_progress: full_progress(world) },
  }
}

fn full_progress(world: World) -> Grains { 100 * grains_per_unit(world.ratio) }

// The diary has only names to tell things apart.
fn check_names(file: CampFile) {
  var taken = Set<Text>()
  for (place, names) in [
    ("fires", file.fires.map(fire => fire.name)),
    ("items", file.items.map(item => item.name)),
  ] {
    for name in names {
      if taken.has(name) {
        fail Mistake { place, reason: "the name \"{name}\" is already taken" }
      }

      taken.add(name)
    }
  }
}

fn load_grains(quantity: Quantity, world: World, place: Str) -> Grains {
  quantity.grains(world.ratio) else fail Mistake {
    place,
    reason: "{quantity} can't be held exactly at this world's ratio, so write it as a decimal",
  }
}

fn SavedFire.load(self, world: World, place: Str) -> Fire {
  burns = world.fires.get(@kind) else fail Mistake {
    place: "{place}.kind",
    reason: "the world has no kind of fire called \"{@kind}\"",
  }

  Fire { name: @name, kind: @kind, burns, fuel: load_grains(@fuel, world, "{place}.fuel") }
}

fn SavedItem.load(self, fires: [Fire], world: World, place: Str) -> Item {
  state = @load_state(world) else fail Mistake {
    place: "{place}.kind",
    reason: "the world has no kind called \"{@kind}\" that can be {@state.name}",
  }

  progress = load_grains(@progress, world, "{place}.progress")
  if progress >= full_progress(world) {
    fail Mistake { place: "{place}.progress", reason: "must be less than 100" }
  }

  if progress > 0 and @state is :spoiled | :dry {
    fail Mistake { place: "{place}.progress", reason: "must be 0 for what's already {@state.name}" }
  }

  near: List<Size> = @near.map(
    name => fires.find_where(fire => fire.name == name)
      else fail Mistake { place: "{place}.near", reason: "the camp has no fire called \"{name}\"" }
  )

  Item { name: @name, kind: @kind, near, state, progress }
}

fn SavedItem.load_state(self, world: World) -> State? {
  (food, hide) = (world.food.get(@kind), world.hides.get(@kind))
  match @state {
    :frozen => food.map(kind => State.frozen(kind.thaws, kind.spoils))
    :fresh => food.map(kind => State.fresh(kind.spoils))
    :spoiled => food.map(_ => State.spoiled)
    :wet => hide.map(dries => State.wet(dries))
    :dry => hide.map(_ => State.dry)
  }
}

table state_name(state: State) -> StateName {
  :frozen(_, _) => :frozen
  :fresh(_)     => :fresh
  :spoiled      => :spoiled
  :wet(_)       => :wet
  :dry          => :dry
}

pub fn Save.to_json(self, world: World) -> Text {
  left = BothClocks { real: @real_time, game: world.calendar.date_at(@camp.now, world.ratio) }
  fires = @camp.fires.map(fire => SavedFire {
    name: fire.name,
    kind: fire.kind,
    fuel: Quantity.of_grains(fire.fuel, world.ratio),
  })

  items = @camp.items.map(item => SavedItem {
    name: item.name,
    kind: item.kind,
    state: state_name(item.state),
    progress: Quantity.of_grains(item.progress, world.ratio),
    near: item.near.map(index => @camp.fires[index].name),
  })

  json.pretty(json.encode(CampFile { left, fires, items })) + "\n"
}
