// The designers' file: the ratio, the calendar, and the rates of each kind of fire, food and hide.
import json { Json }
import time { TimeOfDay }
import ./calendar {
  Calendar, Minute, Season, SeasonLength, SunTimes, fit_in_a_year, max_year_days, minutes_per_day,
}
import ./camp { FoodKind, Pace, max_ember_minutes }
import ./rates { Amount, Hours, Millionths, Period, Rate, Term }
import ./schedule { Schedule }
import ./sky { Sky }
import ./ticks { Ratio, max_ratio_term, ms_per_minute }

pub type EmberMinutes = Int where 0 <= it <= max_ember_minutes
pub data FireKind { burns: Schedule, embers: EmberMinutes }

pub type World {
  pub readonly ratio: Ratio,
  pub readonly calendar: Calendar,
  pub readonly sky: Sky,
  pub readonly fires: Map<Text, FireKind> = Map(),
  pub readonly food: Map<Text, Frozen<FoodKind>> = Map(),
  pub readonly hides: Map<Text, Pace> = Map(),
}
  claim @sky.follows(@calendar, @ratio)
  claim every _, kind in @fires { kind.burns.fits(@sky) }
  claim every _, kind in @food { kind.fits(@sky) }
  claim every _, dries in @hides { dries.fits(@sky) }

// A mistake in a file that's well formed, such as a name that refers to nothing.
pub data Mistake { place: Text, reason: Text }

data WorldFile {
  ratio: WrittenRatio,
  seasons: List<WrittenSeason>,
  fires: Map<Text, WrittenFire> = Map(),
  food: Map<Text, WrittenFood> = Map(),
  hides: Map<Text, WrittenHide> = Map(),
}

WorldFile is Json

pub type Name = Text where not it.is_blank(), "can't be blank"

data WrittenRatio { real: Int, game: Int }

data WrittenSeason {
  name: Name,
  days: SeasonLength,
  sunrise: Text,
  sunset: Text,
  steady: Bool = false,
}

data WrittenFire { burns: WrittenRate, embers: EmberMinutes = 0 }
data WrittenFood { thaws: WrittenPace, spoils: WrittenPace, freezes: WrittenRate? }

WrittenFood is Json { null_is_none = false }

data WrittenHide { dries: WrittenPace }
data WrittenPace { warm: WrittenRate, cold: WrittenRate }

type WrittenRate = all_year(Text) | by_season(WrittenBySeason)

WrittenRate is Json { tag = :untagged }

data WrittenBySeason { usually: Text, exceptions: Map<Text, Text> }

WrittenBySeason is Json { exceptions as "in" }

// Says whether a file is a JSON object with `seasons`. It's read as leniently as it can be, since a
// world with mistakes is still a designer's work.
pub fn is_a_world(source: [u8]) -> Bool {
  lenient = json.Options { allow_duplicates: true, allow_comments: true, keep_deeper_raw: true }
  file = json.parse_with(source.utf8_lossy(), lenient) catch _ { return false }
  file.root().get("seasons") is not none
}

pub fn World.parse(source: [u8]) -> World {
  file = json.decode_strict<WorldFile>(source)
  ratio = Ratio.reduced(file.ratio.real, file.ratio.game) else fail Mistake {
    place: "ratio",
    reason: "both numbers must be from 1 to {max_ratio_term}, in lowest terms",
  }

  calendar = parse_calendar(file.seasons)
  var world = World { ratio, calendar, sky: Sky(calendar, ratio) }
  for kind, fire in file.fires {
    burns = parse_schedule(fire.burns, :fuel, world, "fires.{kind}.burns")
    world.fires[kind] = FireKind { burns, embers: fire.embers }
  }

  for kind, food in file.food {
    world.food[kind] = Frozen.of(parse_food(food, world, "food.{kind}"))
  }

  for kind, hide in file.hides {
    world.hides[kind] = parse_pace(hide.dries, world, "hides.{kind}.dries")
  }

  world
}

fn parse_calendar(written: [WrittenSeason]) -> Calendar {
  var seasons = List<Season>()
  for index, season in written {
    place = "seasons[{index}]"
    if seasons.any(earlier => earlier.name == season.name) {
      fail Mistake { place, reason: "the name \"{season.name}\" is already taken" }
    }

    sunrise = parse_minute(season.sunrise, "{place}.sunrise")
    sunset = parse_minute(season.sunset, "{place}.sunset")
    if sunset < sunrise {
      fail Mistake { place, reason: "the sun sets before it rises" }
    }

    sun = SunTimes { sunrise, sunset }
    seasons.push(Season { name: season.name, days: season.days, sun, is_steady: season.steady })
  }

  if seasons.is_empty() {
    fail Mistake { place: "seasons", reason: "there must be at least one" }
  }

  if not fit_in_a_year(seasons) {
    fail Mistake {
      place: "seasons",
      reason: "a year can have at most {max_year_days.with_commas()} days",
    }
  }

  Calendar { seasons }
}

fn parse_minute(text: Str, place: Str) -> Minute {
  if text == "24:00" { return minutes_per_day }
  if text.size == "HH:MM".size and TimeOfDay.parse(text) is some(time_of_day) {
    return time_of_day.ms_since_midnight() / ms_per_minute
  }

  fail Mistake { place, reason: "must be a time from 00:00 to 24:00" }
}

// The sign keeps a designer from taking a fire's rate for a share of its fuel.
table Unit | sign: Str {
  fuel     | ""
  percent  | "%"
}

table Phrase      | words: Str                 | period: Period | hours: Hours {
  minute          | "per real minute"          | :real_minute   | :any_time
  minute_by_day   | "per real minute by day"   | :real_minute   | :by_day
  minute_by_night | "per real minute by night" | :real_minute   | :by_night
  hour            | "per game hour"            | :game_hour     | :any_time
  hour_by_day     | "per game hour by day"     | :game_hour     | :by_day
  hour_by_night   | "per game hour by night"   | :game_hour     | :by_night
  night           | "per night"                | :night         | :any_time
}

fn parse_food(food: WrittenFood, world: World, place: Str) -> FoodKind {
  claim if succeeds { result.fits(world.sky) }

  kind = FoodKind {
    thaws: parse_pace(food.thaws, world, "{place}.thaws"),
    spoils: parse_pace(food.spoils, world, "{place}.spoils"),
    freezes: food.freezes.map(rate => parse_schedule(rate, :percent, world, "{place}.freezes")),
  }

  freezes = kind.freezes else return kind
  for index, season in world.calendar.seasons {
    if freezes.in_season(index).overlaps(kind.thaws.cold.in_season(index)) {
      fail Mistake {
        place,
        reason: "in {season.name}, `freezes` and `thaws.cold` can't both be above zero by day, or both by night",
      }
    }
  }

  kind
}

fn parse_pace(pace: WrittenPace, world: World, place: Str) -> Pace {
  claim if succeeds { result.fits(world.sky) }

  Pace {
    warm: parse_schedule(pace.warm, :percent, world, "{place}.warm"),
    cold: parse_schedule(pace.cold, :percent, world, "{place}.cold"),
  }
}

fn parse_schedule(written: WrittenRate, unit: Unit, world: World, place: Str) -> Schedule {
  claim if succeeds { result.fits(world.sky) }

  match written {
    :all_year(text) => :all_year(parse_rate(text, unit, world.ratio, place))
    :by_season(rates) => parse_by_season(rates, unit, world, place)
  }
}

fn parse_by_season(written: WrittenBySeason, unit: Unit, world: World, place: Str) -> Schedule {
  claim if succeeds { result.fits(world.sky) }

  usually = parse_rate(written.usually, unit, world.ratio, "{place}.usually")
  seasons = Set.of(world.calendar.seasons.map(season => season.name))
  var exceptions = Map<Text, Rate>()
  for name, text in written.exceptions {
    if not seasons.has(name) {
      fail Mistake { place: "{place}.in", reason: "the calendar has no season called \"{name}\"" }
    }

    exceptions[name] = parse_rate(text, unit, world.ratio, "{place}.in.{name}")
  }

  Schedule.by_season(usually, exceptions, world.calendar, world.sky)
}

fn parse_rate(text: Str, unit: Unit, ratio: Ratio, place: Str) -> Rate {
  Rate.of_terms(parse_terms(text, unit, place), ratio)
}

// Reads a rate such as "1 per game hour + 4 per night", or "0".
fn parse_terms(text: Str, unit: Unit, place: Str) -> List<Term> {
  // The proof that terms add up relies on this.
  claim if succeeds { result.count(term => term.period == :night) <= 1 }

  var terms = List<Term>(), used = List<Phrase>()
  if text.trim().trim_suffix(unit.sign) == "0" { return terms }
  for term in text.split('+') {
    invariant terms.count(each => each.period == :night) == if used.has(:night) { 1 } else { 0 }

    (number, words) = term.trim().cut(' ')
    amount = parse_amount(number, unit) else fail Mistake {
      place,
      reason: "\"{number}\" must be an amount such as 2.5{unit.sign}, from 0 to a million, with at most 6 decimals",
    }

    phrase = Phrase.all.first_where(known => words?.trim() == known.words) else fail Mistake {
      place,
      reason: "after {number}, write one of: {Phrase.all.map(known => known.words).join(", ")}",
    }

    if used.has(phrase) {
      fail Mistake { place, reason: "\"{phrase.words}\" is there twice" }
    }

    used.push(phrase)
    terms.push(Term { amount, period: phrase.period, hours: phrase.hours })
  }

  terms
}

fn parse_amount(text: Str, unit: Unit) -> Amount? {
  Amount.of(try Millionths.read(try text.strip_suffix(unit.sign)))
}
