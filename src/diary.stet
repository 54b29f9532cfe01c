// What's written in the diary as the camp moves.
part of camp

pub type Event = thawed | spoiled | dried | died | went_cold

// `name` is the fire's or the item's.
pub data Entry { at: Ticks, name: Text, event: Event }

// Returns the event that ends this state.
fn State.ending(self) -> Event? {
  match self {
    :frozen(_, _) => :thawed
    :fresh(_) => :spoiled
    :wet(_) => :dried
    :spoiled | :dry => none
  }
}

// Lists what happened at the end of a jump. An item that finishes just as its fire dies was warm to
// the end, so it comes before the fire.
fn entries_between(before: Camp, after: Camp) -> List<Entry> {
  require before.fires.size == after.fires.size, before.items.size == after.items.size

  claim result == news(before, after)

  var entries = List<Entry>()
  for index, item in before.items {
    invariant entries == changes(before, after, index)

    if after.items[index].state != item.state and item.state.ending() is some(event) {
      entries.push(Entry { at: after.now, name: item.name, event })
    }
  }

  spec changed = entries
  for index, fire in before.fires {
    invariant entries == changed + deaths(before, after, index)

    if fire.is_burning() and not after.fires[index].is_burning() {
      entries.push(Entry { at: after.now, name: fire.name, event: :died })
    }
  }

  // The cold makes no difference to what's already dry or spoiled.
  spec changed_or_died = entries
  for index, item in after.items {
    invariant entries == changed_or_died + chills(before, after, index)

    if item.state.ending() is not none
        and item.is_warm(before.fires)
        and not item.is_warm(after.fires) {
      entries.push(Entry { at: after.now, name: item.name, event: :went_cold })
    }
  }

  entries
}
