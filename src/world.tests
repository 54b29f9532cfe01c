import ./tests/inputs { complaint_from, norrland }

// Returns what's said of the example once `was` is replaced in it.
fn complaint(was: Str, replacement: Str) -> Text {
  complaint_from(() => World.parse(norrland.replace(was, replacement)))
}

test "the example's ratio, seasons and kinds are read" {
  world = World.parse(norrland)
  expect world.ratio == Ratio { real: 1, game: 12 }
  expect world.calendar.seasons[3]
    == Season { name: "Vinter", days: 10, sun: SunTimes { sunrise: 600, sunset: 840 } }
  expect world.fires.keys() == ["campfire", "log fire"]
  expect world.food.get("meat")?.thaws.cold == :all_year(Rate {})
}

test "each phrase has its own period and hours" {
  (text, light, dark, night) = each(
    ("0", 0, 0, 0),
    ("0.000001 per real minute", 60, 60, 0),
    ("0.000001 per real minute by day", 60, 0, 0),
    ("0.000001 per real minute by night", 0, 60, 0),
    ("0.000001 per game hour", 12, 12, 0),
    ("0.000001 per game hour by day", 12, 0, 0),
    ("0.000001 per game hour by night", 0, 12, 0),
    ("0.000001 per night", 0, 0, 43_200_000),
    (" 0.000001 per game hour+0.000002  per real minute by day ", 132, 12, 0),
  )
  expect parse_rate(text, :fuel, Ratio { real: 1, game: 12 }, "")
    == Rate { per_light_tick: light, per_dark_tick: dark, per_night: night }
}

test "a bad amount is refused" {
  amount = each("-1", "1000000.000001", "0.0000001", "0,25", "5%", "much")
  expect complaint("0.25 per", "{amount} per")
    .starts_with("fires.campfire.burns: \"{amount}\" must be")
  expect complaint("20%", "20")
    .starts_with(`food.meat.thaws.warm: "20" must be an amount such as 2.5%`)
}

test "a rate has to say which clock it means, and say it once" {
  expect complaint("0.25 per real minute", each("0.25 per minute", "0.25", "0.25 per night by day"))
    .starts_with("fires.campfire.burns: after 0.25, write one of: per real minute, ")
  expect complaint("4 per night", "4 per game hour")
    == `fires.log fire.burns: "per game hour" is there twice`
}

test "a bad ratio or calendar is refused" {
  expect complaint(`"game": 12`, each(`"game": 0`, `"game": -1`, `"game": 10001`))
    .starts_with("ratio: ")
  expect complaint("14:00", "09:59") == "seasons[3]: the sun sets before it rises"
  expect complaint("14:00", each("24:01", "14:00:30", "2 pm")).starts_with("seasons[3].sunset: ")
  expect complaint("Vinter", "Höst") == `seasons[3]: the name "Höst" is already taken`
  expect complaint(`"days": 10`, `"days": 0`).starts_with("seasons[0].days: ")
  expect World.parse(`{"ratio": {"real": 1, "game": 1}, "seasons": []}`) fails Mistake {
    place: "seasons",
    ..,
  }
}

test "the sun may stay up until midnight, or not rise at all" {
  expect complaint("14:00", each("24:00", "10:00")) == ""
}

test "a misspelled field isn't skipped" { expect complaint("hides", "hids").contains("hids") }

// Returns what's said of the example once the campfire burns at this rate.
fn rate_complaint(rate: Str) -> Text { complaint(`"0.25 per real minute"`, rate) }

test "a rate by season needs both of its fields, and has plain rates inside" {
  (rate, start) = each(
    (`{"usually": "0"}`, "fires.campfire.burns.in: "),
    (`{"in": {"Vinter": "0"}}`, "fires.campfire.burns.usually: "),
    (`{"usually": "0", "in": {}, "else": "0"}`, "fires.campfire.burns.else: "),
    (`{"usually": {"usually": "0", "in": {}}, "in": {}}`, "fires.campfire.burns.usually: "),
    (`{"usually": "0", "in": {"Sommar": {"usually": "0", "in": {}}}}`, "fires.campfire.burns.in"),
    (`{"usually": "0", "in": {"Sommar": "0", "Sommar": "0"}}`, "fires.campfire.burns.in"),
    (`{"usually": "1% per night", "in": {}}`, `fires.campfire.burns.usually: "1%" must be`),
    (`{"usually": "0", "in": {"Vår": "1 per day"}}`, "fires.campfire.burns.in.Vår: after 1, "),
    ("0", "fires.campfire.burns: "),
  )
  expect rate_complaint(rate).starts_with(start)
}

test "a rate may name no season, but not one that the calendar lacks" {
  expect rate_complaint(`{"usually": "1 per night", "in": {}}`) == ""
  expect rate_complaint(`{"usually": "0", "in": {"Vår": "0", "vinter": "0"}}`)
    == `fires.campfire.burns.in: the calendar has no season called "vinter"`
}

test "`embers` is a whole number from 0 to 10,000, and the same in every season" {
  burns = `"0", "embers": `
  expect rate_complaint(burns + each("0", "1", "10000")) == ""

  wrong = each("-1", "10001", "1.5", "1e30", `"90"`, "null", "true", `{"usually": 9, "in": {}}`)
  expect rate_complaint(burns + wrong).starts_with("fires.campfire.embers: ")
}

test "`freezes` is a single rate in percent" {
  rate = each(`"4 per game hour"`, `{"warm": "0", "cold": "4% per game hour"}`, "null")
  expect complaint(`"meat": {`, `"meat": {"freezes": ` + "{rate},").starts_with("food.meat.freezes")
}

// Returns what's said of the example once its meat has these rates.
fn meat_complaint(freezes: Str, thaws_cold: Str) -> Text {
  complaint(
    `"thaws": { "warm": "20% per game hour", "cold": "0" }`,
    "\"thaws\": \{\"warm\": \"20% per game hour\", \"cold\": {thaws_cold}}, \"freezes\": {freezes}",
  )
}

fn clash_in(season: Str) -> Text {
  "food.meat: in {season}, `freezes` and `thaws.cold` can't both be above zero by day, or both by night"
}

test "cold food can't both freeze and thaw by day, or both by night" {
  (freezes, thaws) = (each(Phrase.all), each(Phrase.all))
  are_apart = (freezes.words.ends_with("day") and thaws.words.ends_with("night"))
    or (freezes.words.ends_with("night") and thaws.words.ends_with("day"))
  expect meat_complaint("\"0.000001% {freezes.words}\"", "\"0.000001% {thaws.words}\"")
    == if are_apart { "" } else { clash_in("Vår") }
  expect meat_complaint("\"0% {freezes.words}\"", "\"1% {thaws.words}\"") == ""
}

test "freezing and thawing are compared season by season" {
  winter = `{"usually": "0", "in": {"Vinter": "4% per game hour"}}`
  expect meat_complaint(winter, `{"usually": "1% per night", "in": {"Vinter": "0"}}`) == ""
  expect meat_complaint(winter, `"1% per night"`) == clash_in("Vinter")

  unused =
    `{"usually": "1% per night", "in": {"Vår": "0", "Sommar": "0", "Höst": "0", "Vinter": "0"}}`
  expect meat_complaint(unused, `"1% per night"`) == ""
}

test "rates that clash by night are refused even under the midnight sun" {
  world = """
    \{"ratio": \{"real": 1, "game": 1},
     "seasons": [\{"name": "Sol", "days": 1, "sunrise": "00:00", "sunset": "24:00"}],
     "food": \{"meat": \{"thaws": \{"warm": "0", "cold": "1% per night"},
                       "spoils": \{"warm": "0", "cold": "0"}, "freezes": "1% per night"}}}
    """
  expect World.parse(world) fails Mistake { place: "food.meat", .. }
}
