// The worlds and camps that tests start from, and what's said of a wrong one.
import json
import ../world { Mistake }

pub const small_world: Str = embed "../../examples/small-world.json"
pub const norrland: Str = embed "../../examples/norrland.json"
pub const seasonal: Str = embed "../../examples/seasons.json"

// Every night lasts from 17:00 to 07:00. A test adds the kinds that it needs.
pub const endless_spring: Str = `
  {
    "ratio": {"real": 1, "game": 12},
    "seasons": [{"name": "Vår", "days": 10, "sunrise": "07:00", "sunset": "17:00"}]
  }
  `

// Returns the world with the members of `changes` merged into it, at any depth. Anything but an
// object, such as the list of seasons, is replaced whole.
pub fn changed(base: Str, changes: Str) -> Text { merged(tree_of(base), tree_of(changes)).json() }

pub fn at_ratio(base: Str, real: Int, game: Int) -> Text {
  changed(base, "\{\"ratio\": \{\"real\": {real}, \"game\": {game}}}")
}

fn tree_of(text: Str) -> json.Tree {
  json.Tree.read_json(text) else panic("a test's world is JSON")
}

fn merged(take base: json.Tree, changes: json.Tree) -> json.Tree {
  :object(members) = changes else return changes
  if base is not :object(_) { return changes }
  for index, name in members.names {
    _ = base.put(name, merged(base.get(name) else :null, members.values[index]))
  }

  base
}

pub const small_camp: Str = embed "../../examples/small-camp.json"
pub const example_camp: Str = embed "../../examples/camp.json"

// The report on `example_camp` in `norrland`, whose times and amounts were checked by hand.
pub const nine_hours: Str = embed "../../examples/nine-hours.txt"

// Returns a camp that's left when the example is, unless it has another `date` in year 1. `fires`
// and `items` are what's in those lists.
pub fn camp_of(
  fires: Str = "",
  items: Str = "",
  ticks: Int = 0,
  date: Str = `"season": "Höst", "day": 9, "time": "17:00"`,
) -> Text {
  game = "\{\"year\": 1, {date}, \"ticks\": {ticks}}"
  left = `{"real": "2027-01-07T22:00:00+01:00", "game": ` + game + "}"
  "\{\"left\": {left}, \"fires\": [{fires}], \"items\": [{items}]}"
}

// Returns where and why `parse` refuses its file, or "" if it doesn't.
pub fn complaint_from<T>(parse: fn() -> T fails Mistake | json.Error) -> Text {
  _ = parse() catch e {
    return match e {
      Mistake(mistake) => "{mistake.place}: {mistake.reason}"
      json.Error(error) => "{error.path}: {error.reason}"
    }
  }

  ""
}
