// Knows which slot each name is in, and chooses slots for new ones. It's only kept in memory, and
// each opening builds it again from the slots' pages.

import sorted { SortedMap }
import ./entry { Entry }

pub type Name = List<u8>

// A slot's key in memory.
pub type Slot = Size

// With no value, it's a removal.
pub data NameUpdate { name: [u8], value: [u8]? }

// What a transaction has to write in each slot that it changes.
pub type Placement = Map<Slot, List<u8>?>

pub type Index {
  slots: SortedMap<Name, Slot> = SortedMap.new(),
  // The last is taken first. So a slot that has never been used is only taken when all of the lower
  // ones are full, and a store can be reopened with as little room as it has ever needed.
  free: List<Slot> = [],
}

pub fn Index.new() -> Index { Index {} }

// Adds a slot below all of the others. Returns false if another already has its name.
pub fn Index.add_slot(edit self, slot: Slot, contents: [u8]?) -> Bool {
  if contents is some(bytes) and entry.decode(bytes) is some(found) {
    return @slots.put(copy found.name, slot) is none
  }

  @free.push(slot)
  true
}

pub fn Index.slot_of(self, name: [u8]) -> Slot? { @slots.get(copy name) }

// Lists the names that begin with the prefix, in byte order.
pub fn Index.list(self, prefix: [u8]) -> List<Name> {
  var names = List<Name>()
  for held in @slots.iter().at_least(copy prefix) {
    if not held.key.starts_with(prefix) { break }
    names.push(held.key)
  }

  names
}

// Whether the names that these updates would leave all fit.
pub fn Index.has_room_for(self, updates: [NameUpdate]) -> Bool {
  arriving = updates.count(update => update.value is not none and @slot_of(update.name) is none)
  leaving = updates.count(update => update.value is none and @slot_of(update.name) is not none)
  arriving <= @free.size + leaving
}

// Makes these updates to the index. The removals go first, so that a new name can take over a slot
// that the same transaction frees. One page then does for both.
pub fn Index.place(edit self, updates: [NameUpdate]) -> Placement {
  var placement = Placement()
  for update in updates {
    if update.value is none { @remove(update.name, edit placement) }
  }

  for update in updates {
    if update.value is some(value) { @set(update.name, value, edit placement) }
  }

  placement
}

fn Index.remove(edit self, name: [u8], edit placement: Placement) {
  slot = @slots.remove(copy name) else return
  @free.push(slot)
  placement[slot] = none
}

fn Index.set(edit self, name: [u8], value: [u8], edit placement: Placement) {
  slot = @slot_of(name) else @free.pop() else panic("there's room for every new name")
  _ = @slots.put(copy name, slot)
  placement[slot] = entry.encode(Entry { name, value })
}
