// What the index has to do with a transaction's updates, and how much room and flash they take.

part of names

// How many names a transaction sets, how many of those are new, and how many others leave.
pub spec data Turnover { set: Int, arriving: Int, leaving: Int }

pub spec fn turnover_of(contents: Contents, updates: [NameUpdate]) -> Turnover {
  Turnover {
    set: updates.count(update => update.value is not none),
    arriving: arrivals(contents, updates),
    leaving: departures(contents, updates),
  }
}

pub spec fn Turnover.fits_in(self, contents: Contents) -> Bool {
  name_count(contents) + @arriving - @leaving <= contents.size
}

pub spec fn Turnover.pages_needed(self) -> Int { @set + max(@leaving - @arriving, 0) }

spec fn arrivals(contents: Contents, updates: [NameUpdate]) -> Int {
  updates.count(update => update.value is not none and value_named(contents, update.name) is none)
}

spec fn departures(contents: Contents, updates: [NameUpdate]) -> Int {
  updates.count(update => update.value is none and value_named(contents, update.name) is not none)
}

// Whether each of these names has its new value, and every other has its old one.
pub spec fn has_updated(updates: [NameUpdate], earlier: Contents, later: Contents) -> Bool {
  has_left_others(updates, earlier, later)
    and every update in updates { value_named(later, update.name) == update.value }
}

spec fn has_left_others(updates: [NameUpdate], earlier: Contents, later: Contents) -> Bool {
  every name: Name {
    updates.any(update => update.name == name)
      or value_named(later, name) == value_named(earlier, name)
  }
}

spec fn has_only_changed(name: [u8], earlier: Contents, later: Contents) -> Bool {
  every other: Name {
    other == name or value_named(later, other) == value_named(earlier, other)
  }
}

// Whether each entry that's placed is the size of one of these records.
pub spec fn has_sizes_of(updates: [NameUpdate], placement: Placement) -> Bool {
  every _, contents in placement {
    if contents is some(bytes) {
      any update in updates {
        update.value is some(value)
          and bytes.size == entry.header_size + update.name.size + value.size
      }
    }
  }
}

// Whether writing these slots turns `earlier` into `later`.
pub spec fn is_difference(placement: Placement, earlier: Contents, later: Contents) -> Bool {
  later.size == earlier.size
    and (every slot, bytes in placement { slot < later.size and later[slot] == bytes })
    and every slot, bytes in earlier { placement.has(slot) or later[slot] == bytes }
}

// Whether this many slots, from the end of the free list, already have a page in the placement.
spec fn has_placed_last(placement: Placement, free: [Slot], count: Int) -> Bool {
  count <= free.size and every at, slot in free { at < free.size - count or placement.has(slot) }
}
