// The promises about a camp that's read from a file. That a save reads back exactly in the same
// world is claimed by `Save.to_json`, and that a fire with no fuel or embers is out by
// `SavedFire.load`.
part of save

// In any camp that's read, a fire that runs out of fuel stays warm for its kind's game minutes.
pub proof fn embers_last_as_written(
  camp: Camp,
  world: World,
  index: Size,
  spent: Ticks,
  at: Ticks,
) {
  require can_be_saved(camp, world), index < camp.fires.size, camp.now < spent <= at
  require left_running(camp, world.sky, spent - 1).fires[index].fuel > 0
  require left_running(camp, world.sky, spent).fires[index].fuel == 0

  spec is_warm = gives_warmth(left_running(camp, world.sky, at).fires[index])
  claim world.fires.get(camp.fires[index].kind) is some(kind)
    and is_warm == (at - spent < kind.embers * minute_in(world))

  embers_last_their_time(camp, world.sky, index, spent, at)
}

// A camp that was saved in one world opens in the other, at the same real time and game
// millisecond, and with the same fires and items.
pub fn opens_at_any_ratio(saved: Save, world: World, tuned: World) -> ProofOnly<Bool> {
  proved require can_be_saved(saved.camp, world), keeps_calendar_and_kinds(tuned, world)
  proved require clock_reaches(saved.camp.now, world.ratio, tuned.ratio)

  claim succeeds and result

  spec file = saved.to_file(world)
  proof stays_valid(file, saved, world, tuned)
  opened = Save.parse(saved.to_json(world), tuned)
  proof is_read_alike(file, saved, world, opened, tuned)
  proof_only(
    opened.real_time == saved.real_time
      and is_same_camp(saved.camp, world.ratio, opened.camp, tuned.ratio)
  )
}

// A world holds its rates in grains and ticks, so those may all differ.
pub spec fn keeps_calendar_and_kinds(tuned: World, world: World) -> Bool {
  tuned.calendar == world.calendar and every kind: Text {
    tuned.fires.has(kind) == world.fires.has(kind)
      and tuned.food.has(kind) == world.food.has(kind)
      and tuned.hides.has(kind) == world.hides.has(kind)
  }
}

// At the new ratio, the game's clock can count to the end of the millisecond that `at` is in.
pub spec fn clock_reaches(at: Ticks, from: Ratio, to: Ratio) -> Bool {
  (at / from.real + 1) * to.real - 1 <= 4_000_000_000_000_000_000
}

spec fn is_same_camp(saved: Camp, from: Ratio, opened: Camp, to: Ratio) -> Bool {
  opened.now / to.real == saved.now / from.real
    and opened.fires.size == saved.fires.size
    and opened.items.size == saved.items.size
    and (every i, fire in saved.fires { is_same_fire(fire, from, opened.fires[i], to) })
    and every i, item in saved.items { is_same_item(item, from, opened.items[i], to) }
}

spec fn is_same_fire(saved: Fire, from: Ratio, opened: Fire, to: Ratio) -> Bool {
  opened.name == saved.name
    and opened.kind == saved.kind
    and opened.is_burning() == saved.is_burning()
    and is_within_a_trillionth(saved.fuel, from, opened.fuel, to)
    and opened.is_embers() == saved.is_embers()
    and (saved.is_burning()
      or is_rounded(opened.embers_left, saved.embers_left * to.real, from.real, :up))
}

spec fn is_same_item(saved: Item, from: Ratio, opened: Item, to: Ratio) -> Bool {
  opened.name == saved.name
    and opened.kind == saved.kind
    and opened.near == saved.near
    and state_name(opened.state) == state_name(saved.state)
    and every field: Percentage {
      is_within_a_trillionth(grains_of(opened, field), to, grains_of(saved, field), from)
    }
}

// The second amount is no less than the first, and less than a trillionth of a unit more.
spec fn is_within_a_trillionth(low: Int, low_ratio: Ratio, high: Int, high_ratio: Ratio) -> Bool {
  gap = high * grains_per_unit(low_ratio) - low * grains_per_unit(high_ratio)
  gap >= 0 and gap * 1_000_000_000_000 < grains_per_unit(low_ratio) * grains_per_unit(high_ratio)
}
