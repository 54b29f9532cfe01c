// The worlds and camps that tests start from, and what's said of a wrong one.
import json
import ../world { Mistake }

pub const norrland: Str = embed "../../examples/norrland.json"
pub const seasonal: Str = embed "../../examples/seasons.json"
pub const example_camp: Str = embed "../../examples/camp.json"

// Returns a camp that's left when the example is, unless it has another `date` in year 1. `fires`
// and `items` are what's in those lists.
pub fn camp_of(
  fires: Str = "",
  items: Str = "",
  ticks: Int = 0,
  date: Str = `"season": "Höst", "day": 9, "time": "17:00"`,
) -> Text {
  game = "\{\"year\": 1, {date}, \"ticks\": {ticks}}"
  left = `{"real": "2027-01-07T22:00:00+01:00", "game": ` + game + "}"
  "\{\"left\": {left}, \"fires\": [{fires}], \"items\": [{items}]}"
}

// Returns where and why `parse` refuses its file, or "" if it doesn't.
pub fn complaint_from<T>(parse: fn() -> T fails Mistake | json.Error) -> Text {
  _ = parse() catch e {
    return match e {
      Mistake(mistake) => "{mistake.place}: {mistake.reason}"
      json.Error(error) => "{error.path}: {error.reason}"
    }
  }

  ""
}
