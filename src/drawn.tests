// Worlds and camps for tests to draw, and the two files that describe them. This uses none of the
// program's code.
import json
import time

type RatioTerm = Int where 1 <= it <= 10_000
type Minute = Int where 0 <= it <= 1440
type Days = Int where 1 <= it <= 5

pub data Season { days: Days, sun: (Minute, Minute), is_steady: Bool }

pub fn Season.sunrise(self) -> Int { min(@sun.0, @sun.1) }

pub fn Season.sunset(self) -> Int { max(@sun.0, @sun.1) }

// Most of these make something happen within a few game days, and the round ones make ties.
pub table Amount | written: Str | millionths: Int {
  one            | "1"          | 1_000_000
  five           | "5"          | 5_000_000
  quarter        | "0.25"       | 250_000
  uneven         | "13.333337"  | 13_333_337
  fifty          | "50.0"       | 50_000_000
  least          | "0.000001"   | 1
}

pub table Phrase  | words: Str                 | by_day: Bool | by_night: Bool {
  hour            | "per game hour"            | true         | true
  night           | "per night"                | false        | true
  hour_by_day     | "per game hour by day"     | true         | false
  hour_by_night   | "per game hour by night"   | false        | true
  minute          | "per real minute"          | true         | true
  minute_by_day   | "per real minute by day"   | true         | false
  minute_by_night | "per real minute by night" | false        | true
}

type Terms = List<(Phrase, Amount)> where it.size <= 3
pub data Rate { drawn: Terms }

// A rate may have each phrase only once.
pub fn Rate.terms(self) -> Map<Phrase, Amount> { Map.of_pairs(@drawn) }

fn Rate.apart_from(self, other: Rate) -> Rate {
  by_day = other.drawn.any(((phrase, _)) => phrase.by_day)
  by_night = other.drawn.any(((phrase, _)) => phrase.by_night)
  Rate {
    drawn: @drawn.filter(
      ((phrase, _)) => not (by_day and phrase.by_day) and not (by_night and phrase.by_night)
    ),
  }
}

// Without `exceptions`, it's written as a plain rate. Those past the last season are left out.
pub data Schedule { usually: Rate, exceptions: [Rate?; 4]? }

pub fn Schedule.in_season(self, index: Int) -> Rate {
  exceptions = @exceptions else return @usually
  exceptions[index] else @usually
}

pub data Pace { warm: Schedule, cold: Schedule }

type PartCount = Int where 0 <= it < 1200
pub type Trillionths = Int where 0 <= it < 100_000_000_000_000

// An amount of fuel or progress. Some twelfths are decimals and some only fractions. Few ratios can
// hold thirteenths exactly.
pub type Share = twelfths(PartCount) | thirteenths(PartCount) | trillionths(Trillionths)

pub fn Share.fraction(self) -> (Int, Int) {
  match self {
    :twelfths(count) => (count, 12)
    :thirteenths(count) => (count, 13)
    :trillionths(count) => (count, 1_000_000_000_000)
  }
}

pub type EmberMinutes = Int where 0 <= it <= 10_000
pub data Fire { burns: Schedule, fuel: Share, embers: EmberMinutes? }
pub type State = frozen | wet | fresh | spoiled | dry

pub data Item {
  state: State,
  share: Share,
  extra: Share?,  // This is fresh food's freezing, or frozen food's spoilage.
  is_near: [Bool; 3],
  thaws_or_dries: Pace,
  spoils: Pace,
  drawn_freezes: Schedule?,
}

// Returns the drawn rate, less the terms that would have the world refused.
pub fn Item.freezes(self) -> Schedule? {
  drawn = try @drawn_freezes
  var exceptions: [Rate?; 4] = [none, none, none, none]
  for index in 0..4 {
    exceptions[index] = drawn.in_season(index).apart_from(@thaws_or_dries.cold.in_season(index))
  }

  is_allowed = [0, 1, 2, 3].all(index => exceptions[index] == drawn.in_season(index))
  if is_allowed { drawn } else { Schedule { ..drawn, exceptions } }
}

pub fn Item.progress(self) -> Share {
  if @state is :spoiled | :dry { :twelfths(0) } else { @share }
}

type Seasons = List<Season> where 1 <= it.size <= 4
type Fires = List<Fire> where it.size <= 3
type Items = List<Item> where it.size <= 4

// These leave room for a test's absences at any ratio.
type RealMs = Int where -60_000_000_000_000 <= it <= 200_000_000_000_000
type Day = Int where 0 <= it <= 4_000_000

type SavedTicks = Int where 0 <= it <= 9999

pub data Leaving {
  real_ms: RealMs,
  offset: time.Offset,
  day: Day,  // This counts from the first day of year 1.
  minute: Minute,
  ticks: u16,                  // These count from the start of `minute`.
  foreign_ticks: SavedTicks?,  // Another ratio saved these, after the last whole millisecond.
}

pub data Game {
  ratio: (RatioTerm, RatioTerm),
  seasons: Seasons,
  left: Leaving,
  fires: Fires,
  items: Items,
}

// Few drawn items ever freeze. So this adds food that usually thaws in two hours of daylight
// and freezes in a night, and has the drawn rates in any seasons that they name.
pub fn Game.with_freezing_food(self, take food: Item, freezes: Schedule) -> Game {
  if food.state is not :fresh { food.state = :frozen }
  food.thaws_or_dries.cold.usually = Rate { drawn: [(:hour_by_day, :fifty)] }
  food.spoils.cold.usually = Rate { drawn: [(:hour, :quarter)] }
  usually = Rate { drawn: [(:hour_by_night, :uneven), (:night, :fifty)] }
  food.drawn_freezes = Schedule { ..freezes, usually }
  var items: List<Item> = [food]
  items.extend(@items.last_items(3))
  Game { ..self, items }
}

// Few drawn fires are embers when an absence ends. So this puts a fire first that runs out of fuel
// within two game hours.
pub fn Game.with_embers(self, fuel: Share, embers: EmberMinutes) -> Game {
  burns = Schedule { usually: Rate { drawn: [(:hour, :fifty)] }, exceptions: none }
  var fires: List<Fire> = [Fire { burns, fuel, embers }]
  fires.extend(@fires.last_items(2))
  Game { ..self, fires }
}

pub fn Game.ticks_per_game_ms(self) -> Int { @ratio.0 / @ratio.0.gcd(@ratio.1) }

pub fn Game.ticks_per_real_ms(self) -> Int { @ratio.1 / @ratio.0.gcd(@ratio.1) }

pub fn Game.tick_of(self, day: Int, minute: Int) -> Int {
  (day * 1440 + minute) * 60_000 * @ticks_per_game_ms()
}

pub fn Game.start(self) -> Int {
  at = @tick_of(@left.day, @left.minute) + @left.ticks
  foreign = @left.foreign_ticks else return at
  at - at % @ticks_per_game_ms() + if foreign < @ticks_per_game_ms() { foreign } else { 0 }
}

// Gives each day of the year its season's position, and the days of that season before it.
pub fn Game.year(self) -> List<(Int, Int)> {
  var days = List<(Int, Int)>()
  for index, season in @seasons {
    for gone in 0..season.days { days.push((index, gone)) }
  }

  days
}

pub data Date { year: Int, season: Text, day: Int, time: time.TimeOfDay, ticks: Int }

Date is json.Json

pub fn Game.date(self, at: Int) -> Date {
  (year, ms) = (@year(), at / @ticks_per_game_ms())
  (index, gone) = year[ms / 86_400_000 % year.size]
  Date {
    year: ms / 86_400_000 / year.size + 1,
    season: "Årstid {index}",
    day: gone + 1,
    time: time.TimeOfDay.from_ms_since_midnight(ms),
    ticks: at % @ticks_per_game_ms(),
  }
}

fn object(members: [Text]) -> Text { "\{" + members.join(", ") + "}" }

fn Rate.written(self, sign: Str) -> Text {
  terms = @terms().map((phrase, amount) => "{amount.written}{sign} {phrase.words}")
  json.encode(if terms.is_empty() { "0" } else { terms.join(" + ") })
}

fn Schedule.written(self, sign: Str, seasons: Int) -> Text {
  exceptions = @exceptions else return @usually.written(sign)
  var named = List<Text>()
  for index in reverse 0..seasons {
    if exceptions[index] is some(rate) { named.push("\"Årstid {index}\": {rate.written(sign)}") }
  }

  object(["\"usually\": {@usually.written(sign)}", "\"in\": {object(named)}"])
}

fn Pace.written(self, seasons: Int) -> Text {
  object(["\"warm\": {@warm.written("%", seasons)}", "\"cold\": {@cold.written("%", seasons)}"])
}

fn minute_text(minute: Int) -> Text {
  "\"{(minute / 60).zero_pad(2)}:{(minute % 60).zero_pad(2)}\""
}

// Each fire and item has a kind of its own. An item's is the name of both a food and a hide.
pub fn Game.world_file(self) -> Text {
  var seasons = List<Text>(), fires = List<Text>(), food = List<Text>(), hides = List<Text>()
  for index, season in @seasons {
    seasons.push(object([
      "\"name\": \"Årstid {index}\", \"days\": {season.days}, \"steady\": {season.is_steady}",
      "\"sunrise\": {minute_text(season.sunrise())}, \"sunset\": {minute_text(season.sunset())}",
    ]))
  }

  for index, fire in @fires {
    var members: List<Text> = ["\"burns\": {fire.burns.written("", @seasons.size)}"]
    if fire.embers is some(minutes) { members.push("\"embers\": {minutes}") }
    fires.push("\"wood {index}\": {object(members)}")
  }

  for index, item in @items {
    (first, spoils) =
      (item.thaws_or_dries.written(@seasons.size), item.spoils.written(@seasons.size))
    var rates: List<Text> = ["\"thaws\": {first}", "\"spoils\": {spoils}"]
    if item.freezes() is some(freezes) {
      rates.push("\"freezes\": {freezes.written("%", @seasons.size)}")
    }

    food.push("\"sort {index}\": {object(rates)}")
    hides.push("\"sort {index}\": \{\"dries\": {first}}")
  }

  object([
    "\"ratio\": \{\"real\": {@ratio.0}, \"game\": {@ratio.1}}, \"seasons\": [{seasons.join(", ")}]",
    "\"fires\": {object(fires)}, \"food\": {object(food)}, \"hides\": {object(hides)}",
  ])
}

fn Share.written(self) -> Text {
  (count, per_unit) = @fraction()
  if per_unit == 12 and count % 3 == 0 {
    "{count / 12}.{count % 12 / 3 * 25}"
  } else {
    "\"{count}/{per_unit}\""
  }
}

// `suffix` is added to the name of each fire and item.
pub fn Game.camp_file(self, suffix: Str = "") -> Text {
  fire_names = List.filled_by(@fires.size, index => json.encode("fire {index}{suffix}"))
  var fires = List<Text>(), items = List<Text>()
  for index, fire in @fires {
    fires.push(object([
      "\"name\": {fire_names[index]}, \"kind\": \"wood {index}\"",
      "\"fuel\": {fire.fuel.written()}",
    ]))
  }

  for index, item in @items {
    var near = List<Text>()
    for position, name in reverse fire_names {
      if item.is_near[position] { near.push(name) }
    }

    var members: List<Text> = [
      "\"name\": {json.encode("item {index}{suffix}")}, \"kind\": \"sort {index}\"",
      "\"state\": \"{item.state.name}\", \"progress\": {item.progress().written()}",
      "\"near\": [{near.join(", ")}]",
    ]
    if item.extra is some(extra) {
      if item.state == :fresh { members.push("\"freezing\": {extra.written()}") }
      if item.state == :frozen { members.push("\"spoilage\": {extra.written()}") }
    }

    items.push(object(members))
  }

  real = time.Timestamp.of(Moment.from_ms(@left.real_ms)).format_with_offset(@left.offset)
  var date = @date(@start())
  if @left.foreign_ticks is some(ticks) { date.ticks = ticks }
  object([
    "\"left\": \{\"real\": \"{real}\", \"game\": {json.encode(date)}}",
    "\"fires\": [{fires.join(", ")}], \"items\": [{items.join(", ")}]",
  ])
}
