// Turns a transaction's writes or changes into the updates that its ring will hold.

part of ringstore

// What one page of a ring says. With no value, it's a removal.
data Update { key: Int, value: [u8]? }

fn updates_for(writes: [Write]) -> List<Update> {
  // The claims on `commit` call this too, so they wouldn't notice a slip in it.
  claim result.size == writes.size and every at, write in writes {
    result[at].key == write.key and result[at].value == write.value
  }

  writes.map(write => Update { key: write.key, value: write.value })
}

fn key_updates(changes: [Change]) -> List<Update> { changes.filter_map(change => change.to_key()) }

fn name_updates(changes: [Change]) -> List<NameUpdate> {
  changes.filter_map(change => change.to_name())
}

fn prefixes_in(changes: [Change]) -> List<[u8]> { changes.filter_map(change => change.to_prefix()) }

// Adds an update for each slot, whose key comes after the caller's.
fn with_slots(keyed: [Update], placement: Placement, key_count: Size) -> List<Update> {
  claim adds_slots(result, keyed, placement, key_count)

  var updates = copy keyed
  for done in 0..placement.size {
    updates.push(Update {
      key: key_count + placement.key_at(done),
      value: placement.value_at(done),
    })
  }

  updates
}

fn Change.to_key(self) -> Update? {
  match self {
    :set_key(key, value) => Update { key, value }
    :remove_key(key) => Update { key, value: none }
    :set_name(_, _) | :remove_name(_) | :remove_prefix(_) => none
  }
}

fn Change.to_name(self) -> NameUpdate? {
  match self {
    :set_name(name, value) => NameUpdate { name, value }
    :remove_name(name) => NameUpdate { name, value: none }
    :set_key(_, _) | :remove_key(_) | :remove_prefix(_) => none
  }
}

fn Change.to_prefix(self) -> [u8]? {
  if self is :remove_prefix(prefix) { prefix } else { none }
}
