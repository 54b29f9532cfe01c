// The camp, and how it moves through time by jumping from one event to the next.
import ./rates { Grains, Rate }
import ./schedule { Schedule, Sliver, never_negative }
import ./sky { Sky }
import ./ticks { Ticks }

part diary, freeze_count, tick_by_tick, promises/camp, proofs/camp, proofs/freeze_count

pub const max_ember_minutes = 10_000

// A fire burns for as long as it has fuel. Then its embers stay warm for a while, and then it dies.
pub data Fire {
  name: Text,
  kind: Text,
  burns: Schedule,
  ember_time: Ticks,  // This is how long its kind's embers last.
  fuel: Grains,
  embers_left: Ticks,
} where fuel == 0 or embers_left == 0

// How fast something happens beside flames or embers, and without them.
pub data Pace { warm: Schedule, cold: Schedule }

// A kind without `freezes` never does.
pub data FoodKind { thaws: Pace, spoils: Pace, freezes: Schedule? = none }

// Each state holds how far its changes have come, and the rates of those that may still be ahead.
pub type State = frozen(FrozenFood) | fresh(FreshFood) | spoiled | wet(WetHide) | dry

pub data FrozenFood { kind: Frozen<FoodKind>, spoilage: Grains = 0, thawing: Grains = 0 }
pub data FreshFood { kind: Frozen<FoodKind>, spoilage: Grains = 0, freezing: Grains = 0 }
pub data WetHide { dries: Pace, drying: Grains = 0 }

// A piece of food or a hide.
pub data Item {
  name: Text,
  kind: Text,
  near: List<Size>,  // These are positions in the camp's fires.
  state: State,
}

pub data Camp {
  now: Ticks,
  fires: List<Fire>,
  items: List<Item>,
  full_progress: Grains,  // This is 100%, at which an item changes state.
  sliver: Sliver,         // Less than this is used up at once when its rate stops.
} where every item in items { item.state.is_below(full_progress) }

fn State.is_below(self, full: Grains) -> Bool {
  match self {
    :frozen(food) => food.spoilage < full and food.thawing < full
    :fresh(food) => food.spoilage < full and food.freezing < full
    :wet(hide) => hide.drying < full
    :spoiled | :dry => true
  }
}

// All of the camp's schedules were made for this sky.
pub spec fn Camp.fits(self, sky: Sky) -> Bool {
  (every fire in @fires { fire.burns.fits(sky) }) and every item in @items { item.state.fits(sky) }
}

spec fn State.fits(self, sky: Sky) -> Bool {
  match self {
    :frozen(food) => food.kind.fits(sky)
    :fresh(food) => food.kind.fits(sky)
    :wet(hide) => hide.dries.fits(sky)
    :spoiled | :dry => true
  }
}

pub spec fn FoodKind.fits(self, sky: Sky) -> Bool {
  @thaws.fits(sky) and @spoils.fits(sky) and (@freezes?.fits(sky) else true)
}

pub spec fn Pace.fits(self, sky: Sky) -> Bool { @warm.fits(sky) and @cold.fits(sky) }

fn State.pace(self) -> Pace? {
  match self {
    :frozen(food) => food.kind.thaws
    :fresh(food) => food.kind.spoils
    :wet(hide) => hide.dries
    :spoiled | :dry => none
  }
}

// Returns how far an item has come at its pace. A camp's file calls this `progress` too.
pub fn State.progress(self) -> Grains {
  match self {
    :frozen(food) => food.thawing
    :fresh(food) => food.spoilage
    :wet(hide) => hide.drying
    :spoiled | :dry => 0
  }
}

pub fn State.add_progress(edit self, gain: Grains) {
  match edit self {
    :frozen(food) => food.thawing += gain
    :fresh(food) => food.spoilage += gain
    :wet(hide) => hide.drying += gain
    :spoiled | :dry => {}
  }
}

// Returns the state that follows once progress has reached 100%.
fn State.finished(self) -> State {
  match self {
    :frozen(food) => :fresh(FreshFood { kind: food.kind, spoilage: food.spoilage })
    :fresh(_) | :spoiled => :spoiled
    :wet(_) | :dry => :dry
  }
}

pub fn Fire.is_burning(self) -> Bool { @fuel > 0 }

pub fn Fire.is_embers(self) -> Bool { @embers_left > 0 }

fn Fire.is_warm(self) -> Bool { @is_burning() or @is_embers() }

pub fn Item.is_warm(self, fires: [Fire]) -> Bool {
  claim result == is_warmed(self, fires)

  @near.any(index => fires[index].is_warm())
}

// Returns none if the item has stopped changing.
fn Item.rate(self, fires: [Fire]) -> Schedule? {
  claim result == rate_of(self, fires)

  pace = try @state.pace()
  if @is_warm(fires) { pace.warm } else { pace.cold }
}

// Returns none unless the item is fresh and cold, and of a kind that freezes.
fn Item.freezing_rate(self, fires: [Fire]) -> Schedule? {
  claim result == freezing_rate_of(self, fires)

  :fresh(food) = @state else return none
  freezes = try food.kind.freezes
  if @is_warm(fires) { none } else { freezes }
}

// Returns when the next fire or item changes state, or `limit` if that comes sooner.
fn Camp.next_event(self, sky: Sky, limit: Ticks) -> Ticks {
  require @now < limit
  proved require @fits(sky)

  claim @now < result <= limit
  claim is_quiet(self, sky, result - 1)

  var next = limit
  for index, fire in @fires {
    invariant every i in 0..index {
      every at in @now..next { fire_keeps_state(@fires[i], self, sky, at) }
    }

    if fire.is_burning() {
      next = fire.burns.finishes(fire.fuel, @sliver, sky, @now, next)
    }

    if fire.is_embers() { next = min(@now + fire.embers_left, next) }
  }

  for index, item in @items {
    invariant every fire in @fires {
      every at in @now..next { fire_keeps_state(fire, self, sky, at) }
    }

    invariant every i in 0..index {
      every at in @now..next { keeps_state(@items[i], self, sky, at) }
    }

    if item.rate(@fires) is some(rate) {
      next = rate.finishes(@full_progress - item.state.progress(), @sliver, sky, @now, next)
    }

    if item.state is :fresh(food) and item.freezing_rate(@fires) is some(rate) {
      next = rate.finishes(@full_progress - food.freezing, @sliver, sky, @now, next)
    }
  }

  next
}

// Says whether the rate that applies until `at` is above zero, and the one from then on isn't.
fn stops(rate: Schedule?, next: Schedule?, sky: Sky, at: Ticks) -> Bool {
  require at > 0

  claim result == drops_to_zero(rate, next, sky, at)

  rate?.runs(sky, at - 1) == true and next?.runs(sky, at) != true
}

// An amount is used up once none is left, or if less than a sliver is left as its rate stops. Few
// amounts are that close, so only for those is `rate_stops` worked out.
fn is_used_up(left: i128, sliver: Sliver, rate_stops: fn() -> Bool) -> Bool {
  left <= 0 or (left < sliver and rate_stops())
}

// Moves an item of `camp` on to `to`, and changes its state if that's due.
fn Item.jump(edit self, camp: Camp, fires_then: [Fire], sky: Sky, to: Ticks) {
  require camp.now < to
  proved require @state.fits(sky)

  claim self == progressed(old self, camp, fires_then, sky, to)

  rate = @rate(camp.fires) else return
  freezes = @chill(camp, sky, to)
  @state.add_progress(rate.gain(sky, camp.now, to))
  finishes = is_used_up(camp.full_progress - @state.progress(), camp.sliver, () => {
    // Spoiling stops if the food freezes.
    stops(rate, if freezes { none } else { @rate(fires_then) }, sky, to)
  })

  // Food that would spoil and freeze in the same tick spoils.
  if finishes {
    @state = @state.finished()
  } else if freezes and @state is :fresh(food) {
    @state = :frozen(FrozenFood { kind: food.kind, spoilage: food.spoilage })
  }
}

// Adds any freezing that an item of `camp` gains by `to`, and says whether it's due to freeze then.
fn Item.chill(edit self, camp: Camp, sky: Sky, to: Ticks) -> Bool {
  require camp.now < to
  proved require @state.fits(sky)

  rate = @freezing_rate(camp.fires) else return false
  :fresh(food) = edit @state else never
  food.freezing += rate.gain(sky, camp.now, to)
  is_used_up(camp.full_progress - food.freezing, camp.sliver, () => stops(rate, rate, sky, to))
}

// Burns fuel or else fades embers, from one moment to another.
fn Fire.jump(edit self, sliver: Sliver, sky: Sky, from: Ticks, to: Ticks) {
  require from < to
  proved require @burns.fits(sky)

  claim self == burned(old self, sliver, sky, from, to)

  if @is_burning() {
    left = @fuel - @burns.gain(sky, from, to)
    if is_used_up(left, sliver, () => stops(@burns, @burns, sky, to)) {
      @fuel = 0
      @embers_left = @ember_time
    } else {
      @fuel = left
    }
  } else {
    @embers_left -= min(to - from, @embers_left)
  }
}

// Moves to `to` at the present rates, so no event may come before it. Returns what happened then.
fn Camp.jump(edit self, sky: Sky, to: Ticks) -> List<Entry> {
  require @now < to
  proved require @fits(sky)

  claim self == at_present_rates(old self, sky, to) and result == news(old self, self)

  before = copy self
  for edit fire in @fires { fire.jump(@sliver, sky, @now, to) }

  // A fire that dies at `to` has warmed the items all the way there.
  for edit item in @items { item.jump(before, @fires, sky, to) }
  @now = to
  entries_between(before, self)
}

// Moves to the next event, or to `limit` if that comes sooner, and returns what happened then.
fn Camp.step(edit self, sky: Sky, limit: Ticks) -> List<Entry> {
  require @now < limit
  proved require @fits(sky)

  claim old @now < @now <= limit and self == left_running(old self, sky, @now)
  claim result == running_diary(old self, sky, @now) and @fits(sky)

  next = @next_event(sky, limit)
  proof jump_skips_nothing(self, sky, next)
  proof jump_misses_no_news(self, sky, next)

  @jump(sky, next)
}

// Moves the camp to `until`, and returns the diary of what happened.
pub fn Camp.advance(edit self, sky: Sky, until: Ticks) -> List<Entry> {
  require @now <= until
  proved require @fits(sky)

  claim self == left_running(old self, sky, until)
  claim result == running_diary(old self, sky, until)
  claim terminates

  var diary = List<Entry>()
  while @now < until {
    // After each jump, the camp and the diary are those of a game that was left running.
    invariant old @now <= @now <= until
      and self == left_running(old self, sky, @now)
      and diary == running_diary(old self, sky, @now)
      and @fits(sky)

    spec left = @now
    diary.append(@step(sky, until))
    proof running_in_two_parts(old self, sky, left, @now)
  }

  diary
}
