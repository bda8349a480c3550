// Decides whether a call is refused.

part of ringstore

// Every call on a store starts with this, so these two refusals come ahead of any other.
fn Store.check_is_usable(self) {
  if Flash.session() != @session { fail Problem.retired }
  if @is_interrupted { fail Problem.needs_recovery }
}

// `count` includes the transaction's changes to names.
fn Store.refusal(self, updates: [KeyUpdate], count: Size) -> Problem? {
  claim (result is none) == (count <= @max_writes and @allows_keys(updates))
  claim result != Problem.retired

  if count > @max_writes { return :too_many_writes(@max_writes) }

  var keys = Set<Int>()
  for done, update in updates {
    invariant every key: Int {
      keys.has(key) == updates[..done].any(earlier => earlier.key == key)
    }

    if not 0 <= update.key < @key_count { return :no_such_key(update.key) }
    if (update.value?.size else 0) > @max_value_size { return :value_too_large(@max_value_size) }
    if keys.has(update.key) { return :repeated_key(update.key) }
    keys.add(update.key)
  }

  none
}

fn Store.name_refusal(self, updates: [NameUpdate]) -> NameProblem? {
  claim (result is none) == @allows_names(updates)
  claim if result is some(problem) { problem is not :full(_) }

  var seen = Set<List<u8>>()
  for done, update in updates {
    invariant every name: List<u8> {
      seen.has(name) == updates[..done].any(earlier => earlier.name == name)
    }

    NameUpdate { name, value } = update
    if not is_name(name) { return :bad_name_size(name.size) }
    if value is some(bytes) and name.size + bytes.size > @max_record_size() {
      return :record_too_large(@max_record_size())
    }

    if not seen.add(name) { return :repeated_name(name) }
  }

  none
}

fn is_name(bytes: [u8]) -> Bool { 1 <= bytes.size <= max_name_size }
