// The checks that can refuse a call on a store. None of them changes anything, and `Store.apply`
// makes them all, in the order that they have here.

part of ringstore

// Every call on a store starts with this, so these two refusals come ahead of any other.
fn Store.check_is_usable(self) {
  if Flash.session() != @session { fail Problem.retired }
  if @is_interrupted { fail Problem.needs_recovery }
}

// Each change counts as one, however many pages it takes.
fn Store.check_change_count(self, count: Size) {
  if count > @max_writes { fail Problem.too_many_writes(@max_writes) }
}

fn Store.check_keys(self, updates: [KeyUpdate]) {
  claim succeeds == @allows_keys(updates)
  claim never fails Problem.retired

  var seen = Set<Int>()
  for done, update in updates {
    invariant every key: Int {
      seen.has(key) == updates[..done].any(earlier => earlier.key == key)
    }

    KeyUpdate { key, value } = update
    if not 0 <= key < @key_count { fail Problem.no_such_key(key) }
    if (value?.size else 0) > @max_value_size { fail Problem.value_too_large(@max_value_size) }
    if not seen.add(key) { fail Problem.repeated_key(key) }
  }
}

fn Store.check_names(self, updates: [NameUpdate]) {
  claim succeeds == @allows_names(updates)
  claim never fails NameProblem.full(_)

  var seen = Set<List<u8>>()
  for done, update in updates {
    invariant every name: List<u8> {
      seen.has(name) == updates[..done].any(earlier => earlier.name == name)
    }

    NameUpdate { name, value } = update
    check_name_size(name)
    if value is some(bytes) and name.size + bytes.size > @max_record_size() {
      fail NameProblem.record_too_large(@max_record_size())
    }

    if not seen.add(name) { fail NameProblem.repeated_name(name) }
  }
}

fn check_name_size(name: [u8]) {
  if not 1 <= name.size <= max_name_size { fail NameProblem.bad_name_size(name.size) }
}

// Here and below, `names` includes the removals that the prefixes make.
fn Store.check_name_room(self, names: [NameUpdate]) {
  if not @index.has_room_for(names) { fail NameProblem.full(@name_room) }
}

// Only a prefix can make a ring longer than `max_writes`. Its removals can't be split among several
// rings, as a power failure would leave some of them.
fn Store.check_ring_size(self, keys: [KeyUpdate], names: [NameUpdate]) {
  proved require @space.is_ready()

  if keys.size + names.size <= @max_writes { return }

  limit = @space.ring_limit()
  if keys.size + @index.page_count(names) > limit { fail Problem.too_many_writes(limit) }
}
