// What's printed when the player returns: the diary in both clocks, and then the camp.
import time
import unicode
import ./camp { Camp, Entry, Event, Fire, Item }
import ./clocks { Clocks }
import ./rates { Grains, grains_per_unit }
import ./sky { Sky }
import ./ticks { Ratio, Ticks, ms_per_hour, ms_per_minute }
import ./calendar { Calendar, GameDate }

pub data Report { clocks: Clocks, diary: List<Entry>, camp: Camp }

pub fn Report.render(self, calendar: Calendar, sky: Sky) -> Text {
  (away, ratio) = (@camp.now - @clocks.left_game, @clocks.ratio)
  real = length_text(away / ratio.ticks_per_real_ms())
  game = length_text(away / ratio.ticks_per_game_ms())
  var sections: List<Text> = [
    "You were away for {real}, which is {game} in the game.\n",
    @diary_table(calendar, sky),
  ]
  if not @camp.fires.is_empty() { sections.push(fire_table(@camp.fires, ratio)) }
  if not @camp.items.is_empty() { sections.push(item_table(@camp, ratio)) }
  sections.join("\n")
}

// Writes a length of time such as "4d 12h" or "1m 0.5s".
fn length_text(take ms: Int) -> Text {
  var parts = List<Text>()
  for (unit, letter) in [(24 * ms_per_hour, "d"), (ms_per_hour, "h"), (ms_per_minute, "m")] {
    if ms >= unit { parts.push("{ms / unit}{letter}") }
    ms %= unit
  }

  if ms > 0 or parts.is_empty() { parts.push("{thousandths_text(ms)}s") }
  parts.join(" ")
}

type Thousandths = Decimal(3)

fn thousandths_text(count: Int) -> Text { Thousandths.units(count).text().without_trailing_zeros() }

fn amount_text(grains: Grains, ratio: Ratio, rounding: Round) -> Text {
  count = grains.mul_div(1000, grains_per_unit(ratio), rounding)
    else panic("a grain is less than a thousandth")
  thousandths_text(Int(count))
}

table event_text(event: Event) -> Str {
  :thawed      => "thaws"
  :froze       => "freezes"
  :spoiled     => "spoils"
  :dried       => "is dry"
  :burned_down => "burns down to embers"
  :died        => "burns out"
  :went_cold   => "goes cold"
}

// What a line of the diary says of its moment. `date` and `time` are on the player's clock.
data Stamp { date: time.Date, time: time.TimeOfDay, game: GameDate, is_day: Bool }

fn Stamp.new(at: Ticks, clocks: Clocks, calendar: Calendar, sky: Sky) -> Stamp {
  // The two dates are the same moment.
  spec wall_ms = time.epoch_day(result.date) * 86_400_000 + result.time.ms_since_midnight()
  claim clocks.is_during(at, wall_ms - clocks.left_real.offset * 60_000)
  claim calendar.meaning(result.game, clocks.ratio) == at
  claim result.is_day == sky.is_light(at)

  real = clocks.real_time_at(at).wall_clock()
  Stamp {
    date: time.date(real),
    time: time.time_of_day(real),
    game: calendar.date_at(at, clocks.ratio),
    is_day: sky.elapsed(at).night is none,
  }
}

fn Report.diary_table(self, calendar: Calendar, sky: Sky) -> Text {
  var lines: List<(Ticks, Text)> = [(@clocks.left_game, "you leave")]
  for entry in @diary {
    lines.push((entry.at, "{entry.name} {event_text(entry.event)}"))
  }

  lines.push((@camp.now, "you return"))

  var rows: List<List<Text>> = [
    ["REAL TIME ({offset_text(@clocks.left_real.offset)})", "GAME TIME", "SKY", "EVENT"],
  ]
  for (at, what) in lines {
    stamp = Stamp(at, @clocks, calendar, sky)
    game = stamp.game
    rows.push([
      "{stamp.date} {time_text(stamp.time)}",
      "year {game.year}, {game.season} {game.day}, {time_text(game.time)}",
      if stamp.is_day { "day" } else { "night" },
      what,
    ])
  }

  unicode.format_table(rows, [])
}

fn offset_text(offset: time.Offset) -> Text {
  sign = if offset < 0 { "-" } else { "+" }
  "{sign}{(offset.abs() / 60).zero_pad(2)}:{(offset.abs() % 60).zero_pad(2)}"
}

fn time_text(clock: time.TimeOfDay) -> Text {
  "{clock.hour.zero_pad(2)}:{clock.minute.zero_pad(2)}:{clock.second.zero_pad(2)}"
}

fn fire_table(fires: [Fire], ratio: Ratio) -> Text {
  var rows: List<List<Text>> = [["FIRE", "KIND", "STATE", "FUEL"]]
  for fire in fires {
    // Fuel is rounded up, so that a fire that still burns never shows 0.
    fuel = amount_text(fire.fuel, ratio, :ceiling)
    state = if fire.is_burning() { "burning" } else if fire.is_embers() { "embers" } else { "out" }
    rows.push([fire.name, fire.kind, state, fuel])
  }

  unicode.format_table(rows, [])
}

fn item_table(camp: Camp, ratio: Ratio) -> Text {
  var rows: List<List<Text>> = [["ITEM", "KIND", "WARMTH", "STATE"]]
  for item in camp.items {
    warmth = if item.is_warm(camp.fires) { "warm" } else { "cold" }
    rows.push([item.name, item.kind, warmth, state_text(item, ratio)])
  }

  unicode.format_table(rows, [])
}

fn state_text(item: Item, ratio: Ratio) -> Text {
  match item.state {
    :frozen(food) => "frozen"
      + percent_text(food.thawing, "thawed", ratio)
      + extra_text(food.spoilage, "spoiled", ratio)
    :fresh(food) => "fresh"
      + percent_text(food.spoilage, "spoiled", ratio)
      + extra_text(food.freezing, "frozen", ratio)
    :spoiled => "spoiled"
    :wet(hide) => "wet" + percent_text(hide.drying, "dry", ratio)
    :dry => "dry"
  }
}

// It's rounded down, so that what's unfinished never shows 100%.
fn percent_text(grains: Grains, word: Str, ratio: Ratio) -> Text {
  ", {amount_text(grains, ratio, :floor)}% {word}"
}

fn extra_text(grains: Grains, word: Str, ratio: Ratio) -> Text {
  if grains == 0 { "" } else { percent_text(grains, word, ratio) }
}
