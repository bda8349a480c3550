// Knows which slot each name is in, and chooses slots for new ones. It's only kept in memory, and
// each opening builds it again from the slots' pages.

part proofs/placement, proofs/ordering

import sorted { SortedMap }
import ./entry { Entry, name_in, value_in }
import ./slot_contents { Contents, is_listing, name_count, value_named }

pub type Name = List<u8>

// Slots are numbered from 0 here.
pub type Slot = Size

// With no value, it's a removal.
pub data NameUpdate { name: [u8], value: [u8]? }

// What a transaction has to write in each slot that it changes.
pub type Placement = Map<Slot, List<u8>?>

pub type Index {
  slots: SortedMap<Name, Slot> = SortedMap.new(),
  // The last is taken first. So a slot that has never been used is only taken when all of the lower
  // ones are full, and a store can be reopened with as little room as it has ever needed.
  free: List<Slot> = [],
  pub readonly contents: ProofOnly<Contents> = proof_only([]),
}
  claim @slots.is_valid() and @slots.size == name_count(@contents)
  claim @slots.size + @free.size == @contents.size
  claim every slot, bytes in @contents {
    if name_in(bytes) is some(name) { @slots.value_of(name) == slot }
  }
  claim every held in @slots.entries() {
    held.value < @contents.size and name_in(@contents[held.value]) == held.key
  }
  claim @free.all_distinct(slot => slot)
  claim every slot in @free { slot < @contents.size and name_in(@contents[slot]) is none }
  // A proof's lists have no limit, but these were all the code's.
  claim every bytes in @contents { (bytes?.size else 0) <= Size.max_items() }

pub fn Index.new() -> Index {
  claim result.contents.is_empty()

  Index {}
}

// Adds the next slot, unless another already has its name.
pub fn Index.add_slot(edit self, contents: [u8]?) -> Bool {
  claim result
    == (name_in(contents) is none
      or (old @contents).all(other => name_in(other) != name_in(contents)))
  claim if result { @contents == old @contents + [contents] }

  slot = @slots.size + @free.size
  if contents is some(bytes) and entry.decode(bytes) is some(found) {
    if @slot_of(found.name) is not none { return false }
    _ = @slots.put(copy found.name, slot)
  } else {
    @free.push(slot)
  }

  @contents = proof_only(@contents + [contents])
  true
}

// Puts the lowest free slot next in line.
pub fn Index.finish_adding(edit self) {
  claim @contents == old @contents

  @free.reverse()
}

pub fn Index.slot_of(self, name: [u8]) -> Slot? {
  claim result == @slots.value_of(name)
  claim (result is none) == (value_named(@contents, name) is none)
  claim if result is some(slot) {
    slot < @contents.size
      and name_in(@contents[slot]) == name
      and value_in(@contents[slot]) == value_named(@contents, name)
  }

  @slots.get(copy name)
}

// Lists the names that begin with the prefix, in byte order.
pub fn Index.list(self, prefix: [u8]) -> List<Name> {
  claim is_listing(result, @contents, prefix)

  var names = List<Name>()
  onward = @slots.iter().at_least(copy prefix)
  spec candidates = onward.entries()
  proof onward.is_ascending_when_valid()  // So the names come out in order.
  for held in onward {
    if not held.key.starts_with(prefix) { break }
    names.push(held.key)
  }

  // This is why the loop can stop at the first name that doesn't match.
  prove every at in names.size..candidates.size { not candidates[at].key.starts_with(prefix) } by {
    // A later match would have made this one match too.
    matches_are_adjacent(prefix, candidates[names.size].key, candidates[at].key)
  }

  names
}

// Whether the names that these updates would leave all fit.
pub fn Index.has_room_for(self, updates: [NameUpdate]) -> Bool {
  claim result == turnover_of(@contents, updates).fits_in(@contents)

  @arriving(updates) <= @free.size + @leaving(updates)
}

// How many slots `place` would write: one for each name that's set, and one for each that leaves
// with no new name to take over its slot.
pub fn Index.page_count(self, updates: [NameUpdate]) -> Int {
  claim result == turnover_of(@contents, updates).pages_needed()

  updates.count(update => update.value is not none) + max(@leaving(updates) - @arriving(updates), 0)
}

fn Index.arriving(self, updates: [NameUpdate]) -> Int {
  claim result == arrivals(@contents, updates)

  updates.count(update => update.value is not none and @slot_of(update.name) is none)
}

fn Index.leaving(self, updates: [NameUpdate]) -> Int {
  claim result == departures(@contents, updates)

  updates.count(update => update.value is none and @slot_of(update.name) is not none)
}

// Makes these updates to the index. The removals go first, so that a new name can take over a slot
// that the same transaction frees. One page then does for both.
pub fn Index.place(edit self, updates: [NameUpdate]) -> Placement {
  spec earlier = old @contents

  proved require updates.all_distinct(update => update.name)
  proved require turnover_of(@contents, updates).fits_in(@contents)

  claim has_updated(updates, earlier, @contents)
  claim is_difference(result, earlier, @contents)
  claim result.size <= turnover_of(earlier, updates).pages_needed() <= updates.size
  claim has_sizes_of(updates, result)

  var placement = Placement()
  for done, update in updates {
    invariant is_difference(placement, earlier, @contents)
    invariant has_sizes_of(updates, placement)
    invariant placement.size <= departures(earlier, updates[..done])
    invariant has_placed_last(placement, @free, departures(earlier, updates[..done]))
    invariant name_count(@contents) == name_count(earlier) - departures(earlier, updates[..done])
    invariant every at, other in updates {
      value_named(@contents, other.name)
        == if at < done and other.value is none { none } else { value_named(earlier, other.name) }
    }

    invariant has_left_others(updates, earlier, @contents)

    if update.value is none { @remove(update.name, edit placement) }
  }

  for done, update in updates {
    invariant is_difference(placement, earlier, @contents)
    invariant has_sizes_of(updates, placement)
    invariant placement.size
      <= updates[..done].count(other => other.value is not none)
        + max(departures(earlier, updates) - arrivals(earlier, updates[..done]), 0)
    invariant has_placed_last(
      placement,
      @free,
      departures(earlier, updates) - arrivals(earlier, updates[..done]),
    )
    invariant name_count(@contents) + arrivals(earlier, updates[done..]) <= earlier.size
    invariant every at, other in updates {
      if at < done or other.value is none {
        value_named(@contents, other.name) == other.value
      } else {
        value_named(@contents, other.name) == value_named(earlier, other.name)
      }
    }

    invariant has_left_others(updates, earlier, @contents)

    if update.value is some(value) { @set(update.name, value, edit placement) }
  }

  placement
}

fn Index.remove(edit self, name: [u8], edit placement: Placement) {
  spec earlier = old @contents

  claim has_only_changed(name, earlier, @contents) and value_named(@contents, name) is none
  claim name_count(@contents) == name_count(earlier) - Int(value_named(earlier, name) is not none)
  claim every slot, bytes in placement { bytes is none or (old placement).get(slot) == some(bytes) }
  claim placement.size <= old placement.size + Int(value_named(earlier, name) is not none)
  claim every count: Int {
    if has_placed_last(old placement, old @free, count) {
      has_placed_last(placement, @free, count + Int(value_named(earlier, name) is not none))
    }
  }

  claim every first: Contents {
    if is_difference(old placement, first, earlier) { is_difference(placement, first, @contents) }
  }

  slot = @slots.remove(copy name) else return
  @free.push(slot)
  @contents = proof_only(@contents.with_item_at(slot, none))
  placement[slot] = none
}

fn Index.set(edit self, name: [u8], value: [u8], edit placement: Placement) {
  spec earlier = old @contents

  proved require value_named(@contents, name) is not none or name_count(@contents) < @contents.size

  claim has_only_changed(name, earlier, @contents) and value_named(@contents, name) == value
  claim name_count(@contents) == name_count(earlier) + Int(value_named(earlier, name) is none)
  claim every slot, bytes in placement {
    bytes?.size == entry.header_size + name.size + value.size
      or (old placement).get(slot) == some(bytes)
  }

  claim placement.size <= old placement.size + 1
  claim every count: Int {
    if has_placed_last(old placement, old @free, count) {
      if value_named(earlier, name) is none {
        has_placed_last(placement, @free, count - 1)
          and (count <= 0 or placement.size == old placement.size)
      } else {
        has_placed_last(placement, @free, count)
      }
    }
  }

  claim every first: Contents {
    if is_difference(old placement, first, earlier) { is_difference(placement, first, @contents) }
  }

  held = @slot_of(name)
  prove held is not none or @free.size > 0  // So the panic can't happen.
  slot = held else @free.pop() else panic("there's room for every new name")
  bytes = entry.encode(Entry { name, value })
  if held is none { _ = @slots.put(copy name, slot) }
  @contents = proof_only(@contents.with_item_at(slot, some(bytes)))
  placement[slot] = bytes
}
