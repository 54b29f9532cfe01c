// What becomes of a saved camp when the designers change the ratio.
part of save

// A camp that was saved in one world opens in the other, at the same real time and game
// millisecond, and with the same fires and items.
pub fn opens_at_any_ratio(saved: Save, world: World, tuned: World) -> ProofOnly<Bool> {
  proved require can_be_saved(saved.camp, world), keeps_calendar_and_kinds(tuned, world)

  // The game's clock can count to the end of that millisecond at the new ratio.
  proved require (saved.camp.now / world.ratio.real + 1) * tuned.ratio.real - 1
    <= 4_000_000_000_000_000_000

  claim succeeds and result

  opened = Save.parse(saved.to_json(world), tuned)
  proof_only(
    opened.real_time == saved.real_time
      and is_same_camp(saved.camp, world.ratio, opened.camp, tuned.ratio)
  )
}

// A world holds its rates in grains and ticks, so those may all differ.
pub spec fn keeps_calendar_and_kinds(tuned: World, world: World) -> Bool {
  tuned.calendar == world.calendar and every kind: Text {
    tuned.fires.has(kind) == world.fires.has(kind)
      and tuned.food.has(kind) == world.food.has(kind)
      and tuned.hides.has(kind) == world.hides.has(kind)
  }
}

spec fn is_same_camp(saved: Camp, was: Ratio, opened: Camp, now: Ratio) -> Bool {
  opened.now / now.real == saved.now / was.real
    and opened.fires.size == saved.fires.size
    and opened.items.size == saved.items.size
    and (every i, fire in saved.fires { is_same_fire(fire, was, opened.fires[i], now) })
    and every i, item in saved.items { is_same_item(item, was, opened.items[i], now) }
}

spec fn is_same_fire(saved: Fire, was: Ratio, opened: Fire, now: Ratio) -> Bool {
  opened.name == saved.name
    and opened.kind == saved.kind
    and opened.is_burning() == saved.is_burning()
    and is_within_a_trillionth(saved.fuel, was, opened.fuel, now)
}

spec fn is_same_item(saved: Item, was: Ratio, opened: Item, now: Ratio) -> Bool {
  opened.name == saved.name
    and opened.kind == saved.kind
    and opened.near == saved.near
    and state_name(opened.state) == state_name(saved.state)
    and is_within_a_trillionth(opened.progress, now, saved.progress, was)
}

// The second amount is no less than the first, and less than a trillionth of a unit more.
spec fn is_within_a_trillionth(low: Int, low_ratio: Ratio, high: Int, high_ratio: Ratio) -> Bool {
  gap = high * grains_per_unit(low_ratio) - low * grains_per_unit(high_ratio)
  gap >= 0 and gap * 1_000_000_000_000 < grains_per_unit(low_ratio) * grains_per_unit(high_ratio)
}
