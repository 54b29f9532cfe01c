// What's written in the diary as the camp moves.
part of camp

pub type Event = thawed | froze | spoiled | dried | burned_down | died | went_cold

// `name` is the fire's or the item's.
pub data Entry { at: Ticks, name: Text, event: Event }

// Returns none if the item stayed as it was.
table change_of_state(before: State, after: State) -> Event? {
  :frozen(_) | :fresh(_)  => :thawed
  :fresh(_)  | :frozen(_) => :froze
  :fresh(_)  | :spoiled   => :spoiled
  :wet(_)    | :dry       => :dried
  _          | _          => none
}

// Returns none if the fire stayed as it was.
fn change_of_fire(before: Fire, after: Fire) -> Event? {
  if before.is_burning() and after.is_embers() { return :burned_down }
  if before.is_warm() and not after.is_warm() { :died } else { none }
}

// Lists what happened at the end of a jump. An item that finishes just as its fire dies was warm to
// the end, so it comes before the fire.
fn entries_between(before: Camp, after: Camp) -> List<Entry> {
  require before.fires.size == after.fires.size, before.items.size == after.items.size

  claim result == news(before, after)

  var entries = List<Entry>()
  for index, item in before.items {
    invariant entries == changes(before, after, index)

    if change_of_state(item.state, after.items[index].state) is some(event) {
      entries.push(Entry { at: after.now, name: item.name, event })
    }
  }

  spec changed = entries
  for index, fire in before.fires {
    invariant entries == changed + fire_changes(before, after, index)

    if change_of_fire(fire, after.fires[index]) is some(event) {
      entries.push(Entry { at: after.now, name: fire.name, event })
    }
  }

  // The cold makes no difference to what's already dry or spoiled.
  spec changed_or_burned = entries
  for index, item in after.items {
    invariant entries == changed_or_burned + chills(before, after, index)

    if item.state is not :spoiled | :dry
        and item.is_warm(before.fires)
        and not item.is_warm(after.fires) {
      entries.push(Entry { at: after.now, name: item.name, event: :went_cold })
    }
  }

  entries
}
