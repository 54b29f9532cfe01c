import ./drawn
import ./tests/inputs { at_ratio, complaint_from, example_camp, norrland }
import ./ticks

// Returns what's said of the example once `was` is replaced in it.
fn complaint(was: Str, replacement: Str) -> Text {
  complaint_from(() => Save.parse(example_camp.replace(was, replacement), World.parse(norrland)))
}

test "the example's moment, fuel and items are read" {
  world = World.parse(norrland)
  camp = Save.parse(example_camp, world).camp
  expect camp.now == (28 * 24 + 17) * 3_600_000
  expect camp.fires[1].fuel == 40 * grains_per_unit(world.ratio)
  expect camp.items[1].near == [0, 1] and camp.items[2].near == [] and camp.items[4].near == [1]
  expect camp.items[3].state.progress() * 10 == camp.full_progress
}

test "a game time is cut to the millisecond" {
  world = World.parse(norrland)
  expect Save.parse(example_camp.replace(`"17:00"`, `"17:00:00.0009"`), world)
    == Save.parse(example_camp, world)
}

test "a camp that's saved at any tick reads back the same" (
  ratio: ticks.Ratio,
  hours: u8,
  extra: u16,
) {
  world = World.parse(at_ratio(norrland, ratio.real, ratio.game))
  var saved = Save.parse(example_camp, world)
  until = saved.camp.now + Int(hours) * ticks.ms_per_hour * world.ratio.ticks_per_game_ms() + extra
  _ = saved.camp.advance(world.sky, until)
  expect Save.parse(saved.to_json(world), world) == saved
}

test "any camp in any world reads back the same, whatever is in its names" (
  game: drawn.Game,
  suffix: Text,
  minutes: u8,
  extra: u16,
) {
  world = World.parse(game.world_file())
  var saved = Save.parse(game.camp_file(suffix), world)
  expect saved.camp.now == game.start()

  until = game.start() + game.tick_of(0, minutes) + extra
  _ = saved.camp.advance(world.sky, until)
  expect Save.parse(saved.to_json(world), world) == saved
}

test "a camp at the game clock's last tick reads back" (game: drawn.Game) {
  world = World.parse(game.world_file())
  var saved = Save.parse(game.camp_file(), world)
  last = 4_000_000_000_000_000_000

  // Food that keeps freezing would have the absence refused, so such a camp is left later.
  if saved.camp.freezes_more_than(100, world.sky, last) {
    saved.camp.now = last - game.tick_of(100, 0)
  }

  _ = saved.camp.advance(world.sky, last)
  expect Save.parse(saved.to_json(world), world) == saved
}

fn amounts_in(state: State) -> List<Grains> {
  match state {
    :frozen(food) => [food.thawing, food.spoilage]
    :fresh(food) => [food.spoilage, food.freezing]
    :wet(hide) => [hide.drying]
    :spoiled | :dry => []
  }
}

test "any saved camp opens at any other ratio, with each amount within a trillionth" (
  game: drawn.Game,
  ratio: Ratio,
  minutes: u8,
  extra: u16,
) {
  world = World.parse(game.world_file())
  var saved = Save.parse(game.camp_file(), world)
  until = game.start() + game.tick_of(0, minutes) + extra
  _ = saved.camp.advance(world.sky, until)

  tuned = World.parse(drawn.Game { ..game, ratio: (ratio.real, ratio.game) }.world_file())
  opened = Save.parse(saved.to_json(world), tuned)
  expect opened.real_time == saved.real_time
  expect opened.camp.now / tuned.ratio.real == until / world.ratio.real
  expect opened.camp.fires.map(fire => (fire.name, fire.kind, fire.is_burning()))
    == saved.camp.fires.map(fire => (fire.name, fire.kind, fire.is_burning()))
  expect opened.camp.items.map(item => (item.name, item.kind, item.near, state_name(item.state)))
    == saved.camp.items.map(item => (item.name, item.kind, item.near, state_name(item.state)))

  // Amounts are compared in a part of a unit that divides both worlds' grains.
  (was, now) = (world.ratio.real * world.ratio.game, tuned.ratio.real * tuned.ratio.game)
  unit = grains_per_unit(world.ratio) * now
  for i, fire in saved.camp.fires {
    added = opened.camp.fires[i].fuel * was - fire.fuel * now
    expect 0 <= added * 1_000_000_000_000 < unit
  }

  for i, item in saved.camp.items {
    after = amounts_in(opened.camp.items[i].state)
    for position, before in amounts_in(item.state) {
      lost = before * now - after[position] * was
      expect 0 <= lost * 1_000_000_000_000 < unit
    }
  }
}

test "saved embers have the same time left at any other ratio, up to the end of a tick" (
  drawn_game: drawn.Game,
  fuel: drawn.Share,
  embers: drawn.EmberMinutes,
  ratio: Ratio,
  extra: u16,
) {
  game = drawn_game.with_embers(fuel, embers)
  world = World.parse(game.world_file())
  var saved = Save.parse(game.camp_file(), world)
  _ = saved.camp.advance(world.sky, game.start() + game.tick_of(0, 120) + extra)

  tuned = World.parse(drawn.Game { ..game, ratio: (ratio.real, ratio.game) }.world_file())
  opened = Save.parse(saved.to_json(world), tuned)
  expect opened.camp.fires[0].embers_left
    == (saved.camp.fires[0].embers_left * tuned.ratio.real).ceil_div(world.ratio.real)
}

test "fuel can't start below zero" {
  expect complaint(`"fuel": 10`, each(`"fuel": -1`, `"fuel": "-1/3"`))
    .starts_with("fires[0].fuel: must be from 0")
}

test "an amount that falls between two grains is accepted, unless it's too much" {
  expect complaint(`"fuel": 10`, each(`"fuel": "10/3"`, `"fuel": "10/7"`)) == ""
  expect complaint(`"fuel": 10`, `"fuel": "7000000001/7"`)
    .starts_with("fires[0].fuel: must be from 0")
  expect complaint(`"progress": 10`, `"progress": "701/7"`)
    == "items[3].progress: must be less than 100"
}

test "only a fire with no fuel may have embers left, even of 0" {
  (fuel, minutes) = (each("10", `"1/100000000000000000039"`), each(0, 30))
  expect complaint(`"fuel": 10`, "\"fuel\": {fuel}, \"embers_left\": {minutes}")
    == "fires[0].embers_left: is only for a fire with no fuel"
}

// Returns what's said of the example once its cooking fire is embers, with this much time left.
fn embers_complaint(minutes: Str) -> Text {
  complaint(`"fuel": 10`, `"fuel": 0, "embers_left": ` + minutes)
}

test "embers may have from 0 to 10,000 game minutes left" {
  expect embers_complaint(each("0", "1.5", `"10/7"`, "10000")) == ""
  expect embers_complaint(each("10000.000001", "1000000000"))
    == "fires[0].embers_left: must be at most 10,000"
  expect embers_complaint(each("-1", "null")).starts_with("fires[0].embers_left: ")
}

test "progress has to fit the state" {
  expect complaint(`"progress": 10`, `"progress": 100`)
    == "items[3].progress: must be less than 100"
  expect complaint(`"wet"`, `"dry"`) == "items[3].progress: must be 0 for what's already dry"
  expect complaint(`"wet", "progress": 10`, `"dry", "progress": "1/100000000000000000039"`)
    == "items[3].progress: must be 0 for what's already dry"
}

// Returns what's said of the example once its hare pelt is in this state, and has this member.
fn member_complaint(state: StateName, name: Str, value: Str) -> Text {
  kind = if state is :wet | :dry { "thin" } else { "fish" }
  complaint(
    `"thin", "state": "wet", "progress": 10`,
    "\"{kind}\", \"state\": \"{state.name}\", \"{name}\": {value}",
  )
}

test "only fresh food may have freezing, and only frozen food spoilage, even of 0" {
  (name, owner) = each(("freezing", StateName.fresh), ("spoilage", StateName.frozen))
  state = each(StateName.all)
  expect member_complaint(state, name, each("0", "40", `"10/7"`))
    == if state == owner { "" } else { "items[3].{name}: is only for {owner.name} food" }
}

test "freezing and spoilage have the limits of progress" {
  (name, state) = each(("freezing", StateName.fresh), ("spoilage", StateName.frozen))
  value = each("100", `"701/7"`, "-1", "0.0000001", "null")
  refused = member_complaint(state, name, value)
  expect refused.starts_with("items[3].{name}: ")
  expect refused == member_complaint(state, "progress", value).replace("progress", name)
}

table Field   | limit: Int    | is_included: Bool | words: Str {
  fuel        | 1_000_000_000 | true              | "a billion"
  embers_left | 10_000        | true              | "10,000"
  progress    | 100           | false             | "less than 100"
  freezing    | 100           | false             | "less than 100"
  spoilage    | 100           | false             | "less than 100"
}

fn Field.complaint_of(self, value: Str) -> Text {
  match self {
    :fuel => complaint(`"fuel": 10`, "\"fuel\": {value}")
    :embers_left => embers_complaint(value)
    :progress | :freezing => member_complaint(:fresh, @name, value)
    :spoilage => member_complaint(:frozen, @name, value)
  }
}

type Form = whole | sevenths | too_fine | no_number

test "an amount is held to its field's limit, and a refusal gives that one and no other" (
  field: Field,
  near: Field?,
  offset: i8,
  form: Form,
) {
  number = (near?.limit else 0) + offset
  said = field.complaint_of(match form {
    :whole => "{number}"
    :sevenths => "\"{number * 7}/7\""
    :too_fine => "{number}.0000001"
    :no_number => "\"{number}%\""
  })

  is_in_range = 0 <= number < field.limit or (field.is_included and number == field.limit)
  if is_in_range and form is :whole | :sevenths {
    expect said == ""
  } else {
    expect said.contains("].{field.name}: ")
    for other in Field.all {
      expect said.contains(other.words) == (other.words == field.words)
    }
  }
}

test "each name has to refer to one thing" {
  expect complaint("campfire", "stove")
    == `fires[0].kind: the world has no kind of fire called "stove"`
  expect complaint("thin", "meat")
    == `items[3].kind: the world has no kind called "meat" that can be wet`
  expect complaint(`["nying"]`, `["sauna"]`) == `items[4].near: the camp has no fire called "sauna"`
  expect complaint("elk hide", "nying") == `items: the name "nying" is already taken`
  expect complaint("Höst", "Autumn") == "left.game: the calendar has no such season"
}
