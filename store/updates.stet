// Turns what a user asks for into what a ring holds. `Write` and `Change` are only the user's
// words:
//
//  1. Each becomes an update of a key or of a name, which gives it a value or removes it. A prefix
//     becomes a removal of each name that it covers.
//  2. The index puts the names in slots, which are updated as keys are.
//  3. Each KeyUpdate becomes one page of the ring.

part of ringstore

// What one page of a ring says of a key or a slot. With no value, it's a removal.
data KeyUpdate { key: Int, value: [u8]? }

fn updates_for(writes: [Write]) -> List<KeyUpdate> {
  // The claims on `commit` call this too, so they wouldn't notice a slip in it.
  claim result.size == writes.size and every at, write in writes {
    result[at].key == write.key and result[at].value == write.value
  }

  writes.map(write => KeyUpdate { key: write.key, value: write.value })
}

fn key_updates(changes: [Change]) -> List<KeyUpdate> {
  changes.filter_map(change => change.to_key())
}

fn name_updates(changes: [Change]) -> List<NameUpdate> {
  changes.filter_map(change => change.to_name())
}

fn prefixes_in(changes: [Change]) -> List<[u8]> { changes.filter_map(change => change.to_prefix()) }

// Adds an update for each slot, whose key comes after the caller's.
fn with_slots(keys: [KeyUpdate], placement: Placement, key_count: Size) -> List<KeyUpdate> {
  claim adds_slots(result, keys, placement, key_count)

  var updates = copy keys
  for done in 0..placement.size {
    updates.push(KeyUpdate {
      key: key_count + placement.key_at(done),
      value: placement.value_at(done),
    })
  }

  updates
}

fn Change.to_key(self) -> KeyUpdate? {
  match self {
    :set_key(key, value) => KeyUpdate { key, value }
    :remove_key(key) => KeyUpdate { key, value: none }
    :set_name(_, _) | :remove_name(_) | :remove_prefix(_) => none
  }
}

fn Change.to_name(self) -> NameUpdate? {
  match self {
    :set_name(name, value) => NameUpdate { name, value }
    :remove_name(name) => NameUpdate { name, value: none }
    :set_key(_, _) | :remove_key(_) | :remove_prefix(_) => none
  }
}

fn Change.to_prefix(self) -> [u8]? {
  if self is :remove_prefix(prefix) { prefix } else { none }
}
