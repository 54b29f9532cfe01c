import ./sky { Day }

// Days of 24 ticks, whose sun is up from 6 to 18.
fn even_days() -> Sky { Sky.of_days([Day { sunrise: 6, sunset: 18 }], 24) }

fn per_tick(grains: Grains) -> Rate { Rate { per_light_tick: grains, per_dark_tick: grains } }

fn pace(warm: Grains, cold: Grains) -> Pace { Pace { warm: per_tick(warm), cold: per_tick(cold) } }

fn fire(fuel: Grains, burns: Grains = 1) -> Fire {
  Fire { name: "fire", kind: "fire", burns: per_tick(burns), fuel }
}

// A camp with one item, which is near all of the fires.
fn camp_of(fires: [Fire], state: State) -> Camp {
  item = Item {
    name: "item",
    kind: "item",
    near: List.filled_by(fires.size, index => index),
    state,
  }

  Camp { now: 0, fires, items: [item], full_progress: 100 }
}

fn after(take camp: Camp, until: Ticks) -> Camp {
  _ = camp.advance(even_days(), until)
  camp
}

test "a hide dries at the cold rate from the moment that its fire dies" {
  (until, progress) = each((4, 40), (5, 50), (6, 51), (20, 65))
  expect after(camp_of([fire(5)], :wet(pace(10, 1))), until).items[0].progress == progress
}

test "a fire that runs out within a tick lasts that tick, and ends with no fuel" {
  camp = after(camp_of([fire(7, burns: 3)], :wet(pace(10, 0))), 1000)
  expect camp.fires[0].fuel == 0 and camp.items[0].progress == 30
}

test "an item stays warm until its last fire dies, and two fires are no warmer than one" {
  expect after(camp_of([fire(8), fire(3)], :wet(pace(10, 0))), 50).items[0].progress == 80
}

test "food starts to spoil when it has thawed" {
  camp = camp_of([fire(10)], :frozen(pace(25, 0), pace(5, 1)))
  expect after(camp, 3).items[0].state is :frozen(_, _)
  expect after(camp, 4).items[0] is Item { state: :fresh(_), progress: 0, .. }
  expect after(camp, 79).items[0] is Item { state: :fresh(_), progress: 99, .. }
  expect after(camp, 80).items[0].state is :spoiled
}

test "a fire that burns nothing outlasts the longest absence" {
  camp = after(camp_of([fire(1, burns: 0)], :wet(pace(1, 0))), 4_000_000_000_000_000_000)
  expect camp.fires[0].fuel == 1 and camp.items[0].state is :dry
}

fn diary(take camp: Camp, until: Ticks) -> Text {
  camp.advance(even_days(), until).map(entry => "{entry.at} {entry.event.name}").join(", ")
}

test "the diary has each event at its own moment" {
  camp = camp_of([fire(10), fire(2)], :frozen(pace(25, 0), pace(5, 1)))
  expect diary(camp, 1000) == "2 died, 4 thawed, 10 died, 10 went_cold, 80 spoiled"
}

test "what finishes just as its fire dies is written first" {
  expect diary(camp_of([fire(10)], :wet(pace(10, 0))), 50) == "10 dried, 10 died"
  expect diary(camp_of([fire(10)], :frozen(pace(10, 0), pace(0, 0))), 50)
    == "10 thawed, 10 died, 10 went_cold"
}

test "a fire that dies as the player returns is in that absence's diary, and not the next" {
  camp = camp_of([fire(10)], :dry)
  expect diary(camp, 10) == "10 died"
  expect diary(after(camp, 10), 20) == ""
}
