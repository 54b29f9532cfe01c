// The report that README.md and NOTES.md call for, worked out with none of the program's code. The
// program moves the whole camp from event to event, by a year's running totals. This follows each
// fire and item alone, and adds up its days and nights one at a time.
import time
import ./drawn { Fire, Game, Item, Pace, Rate, Schedule, Share, State, Trillionths }

fn floor_of(a: i128, b: i128, divisor: i128) -> i128 { a.mul_div(b, divisor, :floor) else never }

fn grains_per_unit(game: Game) -> i128 {
  i128(3_600_000_000_000) * game.ticks_per_game_ms() * game.ticks_per_real_ms()
}

// Returns the ticks at which the sun rises and sets on a day.
fn sun_on(game: Game, day: Int) -> (Int, Int) {
  year = game.year()
  (index, gone) = year[day.floor_mod(year.size)]
  season = game.seasons[index]
  next = if season.is_steady { season } else { game.seasons[(index + 1) % game.seasons.size] }
  sunrise = season.sunrise() + ((next.sunrise() - season.sunrise()) * gone).floor_div(season.days)
  sunset = season.sunset() + ((next.sunset() - season.sunset()) * gone).floor_div(season.days)
  (game.tick_of(day, sunrise), game.tick_of(day, sunset))
}

// What a rate gives in `light` ticks of day, and over a part of a night that's `night` ticks long.
fn part_gain(game: Game, rate: Rate, light: Int, dark_from: Int, dark_to: Int, night: Int) -> i128 {
  (minute, hour) = (60_000 * game.ticks_per_real_ms(), game.tick_of(0, 60))
  dark = dark_to - dark_from
  var total: i128 = 0
  for phrase, amount in rate.terms() {
    grains = grains_per_unit(game) / 1_000_000 * amount.millionths
    total += match phrase {
      :minute => floor_of(grains, light + dark, minute)
      :minute_by_day => floor_of(grains, light, minute)
      :minute_by_night => floor_of(grains, dark, minute)
      :hour => floor_of(grains, light + dark, hour)
      :hour_by_day => floor_of(grains, light, hour)
      :hour_by_night => floor_of(grains, dark, hour)
      :night if dark == 0 => 0
      :night => floor_of(grains, dark_to, night) - floor_of(grains, dark_from, night)
    }
  }

  total
}

fn gain(game: Game, schedule: Schedule, from: Int, to: Int) -> i128 {
  year = game.year()
  var total: i128 = 0
  for day in from / game.tick_of(1, 0) - 1..=to / game.tick_of(1, 0) {
    ((sunrise, sunset), (dawn, _)) = (sun_on(game, day), sun_on(game, day + 1))
    light = to.clamp(sunrise, sunset) - from.clamp(sunrise, sunset)
    (dark_from, dark_to) = (from.clamp(sunset, dawn) - sunset, to.clamp(sunset, dawn) - sunset)

    // After midnight, the night is in the next day's season.
    midnight = (game.tick_of(day + 1, 0) - sunset).clamp(dark_from, dark_to)
    today = schedule.in_season(year[day.floor_mod(year.size)].0)
    tomorrow = schedule.in_season(year[(day + 1) % year.size].0)
    total += part_gain(game, today, light, dark_from, midnight, dawn - sunset)
    total += part_gain(game, tomorrow, 0, midnight, dark_to, dawn - sunset)
  }

  total
}

// Returns the first tick of `from..=to` by which something is done, or `to + 1`.
fn first_tick(from: Int, to: Int, is_done: fn(Int) -> Bool) -> Int {
  var low = from, high = to + 1
  while low < high {
    middle = low + (high - low) / 2
    if is_done(middle) { high = middle } else { low = middle + 1 }
  }

  low
}

// One amount that's being used up from the tick `from`, at a rate that may turn cold.
data Run { pace: Pace, cold_from: Int, from: Int }

fn Run.gain_by(self, game: Game, to: Int) -> i128 {
  turn = @cold_from.clamp(@from, to)
  gain(game, @pace.warm, @from, turn) + gain(game, @pace.cold, turn, to)
}

// Says whether the rate that's written for the tick that begins at `at` is above zero.
fn Run.is_on(self, game: Game, at: Int) -> Bool {
  (year, day) = (game.year(), at / game.tick_of(1, 0))
  (sunrise, sunset) = sun_on(game, day)
  schedule = if at < @cold_from { @pace.warm } else { @pace.cold }
  schedule.in_season(year[day % year.size].0)
    .terms()
    .any((phrase, _) => if sunrise <= at < sunset { phrase.by_day } else { phrase.by_night })
}

// Lists the moments up to `end` at which the rate stops.
fn Run.stops(self, game: Game, end: Int) -> List<Int> {
  var turns: List<Int> = [@cold_from]
  for day in @from / game.tick_of(1, 0)..=end / game.tick_of(1, 0) {
    (sunrise, sunset) = sun_on(game, day)
    turns.extend([game.tick_of(day, 0), sunrise, sunset])
  }

  turns.sorted().filter(at => @from < at <= end and @is_on(game, at - 1) and not @is_on(game, at))
}

fn Run.leaves_under_a_ten_millionth(self, game: Game, amount: i128, at: Int) -> Bool {
  amount - @gain_by(game, at) < grains_per_unit(game) / 10_000_000
}

// Returns the tick at which the amount's event happens, or `end + 1`.
fn Run.due(self, game: Game, amount: i128, end: Int) -> Int {
  in_full = first_tick(@from, end, at => @gain_by(game, at) >= amount)
  for at in @stops(game, min(in_full, end)) {
    if @leaves_under_a_ten_millionth(game, amount, at) { return at }
  }

  in_full
}

fn burning(game: Game, fire: Fire) -> Run {
  Run { pace: Pace { warm: fire.burns, cold: fire.burns }, cold_from: 0, from: game.start() }
}

fn rounded_up(game: Game, share: Share) -> i128 {
  (count, per_unit) = share.fraction()
  -floor_of(-grains_per_unit(game), count, per_unit)
}

// Returns when a fire's fuel runs out, and when it dies. Either may just be some time after `end`.
fn life_of(game: Game, fire: Fire, end: Int) -> (Int, Int) {
  fuel = rounded_up(game, fire.fuel)
  spent = burning(game, fire).due(game, fuel, end)
  (spent, spent + game.tick_of(0, if fuel == 0 { 0 } else { fire.embers else 0 }))
}

fn goes_cold(game: Game, item: Item, deaths: [Int]) -> Int {
  var at = game.start()
  for position, death in deaths {
    if item.is_near[position] { at = max(at, death) }
  }

  at
}

// Returns how an item in this state makes progress, and how it freezes.
fn runs_of(item: Item, state: State, cold_from: Int, from: Int) -> (Run, Run) {
  nothing = Schedule { usually: Rate { drawn: [] }, exceptions: none }
  pace = if state == :fresh { item.spoils } else { item.thaws_or_dries }
  freezes = if state == :fresh { item.freezes() else nothing } else { nothing }
  (
    Run { pace, cold_from, from },
    Run { pace: Pace { warm: nothing, cold: freezes }, cold_from, from },
  )
}

// The events of one tick are listed in this order.
type Group = change | fire | chill
data Event { at: Int, group: Group, text: Text }

// An item's state at the end of an absence, and when it changed on the way there. `extra` is fresh
// food's freezing, or frozen food's spoilage.
data Story { state: State, progress: i128, extra: i128, changes: List<(Int, Text)> = [] }

fn rounded_down(game: Game, share: Share) -> i128 {
  (count, per_unit) = share.fraction()
  floor_of(grains_per_unit(game), count, per_unit)
}

fn follow(game: Game, item: Item, cold_from: Int, end: Int) -> Story {
  full = 100 * grains_per_unit(game)
  var story = Story {
    state: item.state,
    progress: rounded_down(game, item.progress()),
    extra: item.extra.map(share => rounded_down(game, share)) else 0,
  }

  var from = game.start()
  loop {
    (next, words): (State, Text) = match story.state {
      :frozen => (:fresh, "thaws")
      :fresh => (:spoiled, "spoils")
      :wet => (:dry, "is dry")
      :spoiled | :dry => return story
    }

    (changing, freezing) = runs_of(item, story.state, cold_from, from)
    done = changing.due(game, full - story.progress, end)
    frozen = freezing.due(game, full - story.extra, end)
    to = min(min(done, frozen), end)
    progress = story.progress + changing.gain_by(game, to)
    extra = story.extra + freezing.gain_by(game, to)
    spoils_as_it_freezes = frozen == to
      and changing.is_on(game, to - 1)
      and changing.leaves_under_a_ten_millionth(game, full - story.progress, to)
    if done == to or spoils_as_it_freezes {
      spoilage = if next == :fresh { extra } else { 0 }
      story = Story {
        state: next,
        progress: spoilage,
        extra: 0,
        changes: story.changes + [(to, words)],
      }
    } else if frozen == to {
      story = Story {
        state: :frozen,
        progress: 0,
        extra: progress,
        changes: story.changes + [(to, "freezes")],
      }
    } else {
      return Story { ..story, progress, extra }
    }

    from = to
  }
}

fn thousandths_text(count: i128) -> Text {
  "{count / 1000}.{Int(count % 1000).zero_pad(3)}".trim_end_chars("0").trim_suffix(".")
}

fn length_text(ms: Int) -> Text {
  parts: List<Text> = [
    "{ms / 86_400_000}d",
    "{ms / 3_600_000 % 24}h",
    "{ms / 60_000 % 60}m",
    "{thousandths_text(ms % 60_000)}s",
  ]
  if ms == 0 {
    "0s"
  } else {
    parts.filter(text => text.size > 2 or text[0] != '0').join(" ")
  }
}

fn table_text(rows: [List<Text>]) -> Text {
  var text = ""
  for row in rows {
    for column in 0..row.size - 1 {
      width = rows.map(other => other[column].char_count()).max() else never
      text.add(row[column].pad_end(width + 2))
    }

    text.add("{row[row.size - 1]}\n")
  }

  text
}

// Returns a time such as 2027-01-07T22:00:00+01:00, rounded down to the second.
fn real_time(game: Game, at: Int) -> Text {
  ms = game.left.real_ms + (at - game.start()) / game.ticks_per_real_ms()
  time.Timestamp.of(Moment.from_seconds(ms.floor_div(1000)))
    .format_with_offset(game.left.offset)
    .replace("Z", "+00:00")
}

fn diary_row(game: Game, at: Int, what: Str) -> List<Text> {
  (sunrise, sunset) = sun_on(game, at / game.tick_of(1, 0))
  date = game.date(at)
  [
    real_time(game, at)[..19].replace("T", " "),
    "year {date.year}, {date.season} {date.day}, {date.time.text()[..8]}",
    if sunrise <= at < sunset { "day" } else { "night" },
    what,
  ]
}

fn diary_text(game: Game, events: [Event], left: Int, end: Int) -> Text {
  var rows: List<List<Text>> = [
    ["REAL TIME ({real_time(game, left)[19..]})", "GAME TIME", "SKY", "EVENT"],
    diary_row(game, left, "you leave"),
  ]
  for event in events.sorted_by(each => (each.at, Int(each.group))) {
    if left < event.at <= end { rows.push(diary_row(game, event.at, event.text)) }
  }

  rows.push(diary_row(game, end, "you return"))
  table_text(rows)
}

fn Story.state_text(self, game: Game) -> Text {
  percent = thousandths_text(floor_of(@progress, 1000, grains_per_unit(game)))
  extra = thousandths_text(floor_of(@extra, 1000, grains_per_unit(game)))
  match @state {
    :frozen if @extra > 0 => "frozen, {percent}% thawed, {extra}% spoiled"
    :frozen => "frozen, {percent}% thawed"
    :fresh if @extra > 0 => "fresh, {percent}% spoiled, {extra}% frozen"
    :fresh => "fresh, {percent}% spoiled"
    :wet => "wet, {percent}% dry"
    :spoiled | :dry => @state.name
  }
}

// Returns the report of one absence. Both of its ends are in real milliseconds since the player
// first left, so the model never saves or reloads a camp.
pub fn report(game: Game, left_ms: Int, back_ms: Int) -> Text {
  left = game.start() + left_ms * game.ticks_per_real_ms()
  end = game.start() + back_ms * game.ticks_per_real_ms()

  var deaths = List<Int>()
  var events = List<Event>(), fires: List<List<Text>> = [["FIRE", "KIND", "STATE", "FUEL"]]
  for index, fire in game.fires {
    (spent, death) = life_of(game, fire, end)
    if death > spent {
      events.push(Event { at: spent, group: :fire, text: "fire {index} burns down to embers" })
    }

    deaths.push(death)
    events.push(Event { at: death, group: :fire, text: "fire {index} burns out" })
    unburned = rounded_up(game, fire.fuel) - burning(game, fire).gain_by(game, end)
    fuel = if spent > end { -floor_of(-unburned, 1000, grains_per_unit(game)) } else { 0 }
    state = if spent > end { "burning" } else if death > end { "embers" } else { "out" }
    fires.push(["fire {index}", "wood {index}", state, thousandths_text(fuel)])
  }

  var items: List<List<Text>> = [["ITEM", "KIND", "WARMTH", "STATE"]]
  for index, item in game.items {
    cold_from = goes_cold(game, item, deaths)
    story = follow(game, item, cold_from, end)
    for (at, words) in story.changes {
      events.push(Event { at, group: :change, text: "item {index} {words}" })
    }

    if story.state is not :spoiled | :dry or story.changes.any(((at, _)) => at > cold_from) {
      events.push(Event { at: cold_from, group: :chill, text: "item {index} goes cold" })
    }

    warmth = if cold_from > end { "warm" } else { "cold" }
    items.push(["item {index}", "sort {index}", warmth, story.state_text(game)])
  }

  in_game = length_text((end - left) / game.ticks_per_game_ms())
  var text = "You were away for {length_text(back_ms - left_ms)}, which is {in_game} in the game.\n"
  text.add("\n{diary_text(game, events, left, end)}")
  for rows in [fires, items] {
    if rows.size > 1 { text.add("\n{table_text(rows)}") }
  }

  text
}

pub table Shortfall | trillionths: Int {
  least             | 1
  just_under        | 99_998
  at_the_limit      | 100_000
  just_over         | 100_002
  nothing           | 0
}

// An amount that's short of its event by `shortfall` at one of its rate's stops.
pub data NearMiss { stop: u8, shortfall: Shortfall }

// Returns how much has to be left at the start, or none if no stop comes within 100 units.
fn NearMiss.amount(self, game: Game, run: Run, stops: [Int]) -> Trillionths? {
  amounts = stops
    .filter_map(
      at => Trillionths.of(
        floor_of(run.gain_by(game, at), 1_000_000_000_000, grains_per_unit(game))
          + @shortfall.trillionths
      )
    )
    .filter(amount => amount > 0)
  if amounts.is_empty() { none } else { amounts[Int(@stop) % amounts.size] }
}

fn all_but(left: Trillionths) -> Share { :trillionths(100_000_000_000_000 - left) }

// A drawn amount is hardly ever all but used up as its rate stops. So this changes each fuel,
// freezing and progress to one that is, by `end`.
pub fn with_near_misses(take game: Game, misses: [[NearMiss; 3]; 4], end: Int) -> Game {
  for index in 0..game.fires.size {
    run = burning(game, game.fires[index])
    if misses[index][0].amount(game, run, run.stops(game, end)) is some(fuel) {
      game.fires[index].fuel = :trillionths(fuel)
    }
  }

  deaths = game.fires.map(fire => life_of(game, fire, end).1)
  for index, item in copy game.items {
    (changing, freezing) = runs_of(item, item.state, goes_cold(game, item, deaths), game.start())
    var stops = changing.stops(game, end)
    if misses[index][1].amount(game, freezing, freezing.stops(game, end)) is some(left) {
      game.items[index].extra = all_but(left)
      frozen = freezing.due(game, rounded_up(game, :trillionths(left)), end)
      stops = [frozen] + stops.filter(at => at < frozen)
    }

    if misses[index][2].amount(game, changing, stops) is some(left) {
      game.items[index].share = all_but(left)
    }
  }

  game
}
