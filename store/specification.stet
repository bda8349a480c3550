// The terms that the store's claims are stated in. Some restate a rule of the code, on purpose, so
// that one slip can't change both.

part of ringstore

// Whether the flash stands for this store's pages and has no unfinished ones, and the index has
// just their names.
pub spec fn Store.is_sound(self) -> Bool {
  @holds_its_pages() and @index.contents == slots_in(@space.pages, @key_count)
}

spec fn Store.holds_its_pages(self) -> Bool { holds(@space.image(), @space.pages, []) }

// Whether the flash has said that this session is its latest.
spec fn is_newest(session: Session) -> Bool { Flash.session returned session }

// Whether these keys and names leave room for a write, outside the first block, the spare and the
// open one.
spec fn can_hold(geometry: Geometry, key_count: Int, name_room: Int) -> Bool {
  most_keys = (geometry.block_count - 3) * geometry.pages_per_block - 1
  page.header_size <= geometry.page_size <= max_page_size
    and key_count <= max_key_count
    and (name_room == 0 or most_keys + name_room <= max_key_count)
    and geometry.block_count > 1
    and (key_count + name_room == 0 or key_count + name_room <= most_keys)
}

spec fn Store.allows_keys(self, updates: [KeyUpdate]) -> Bool {
  are_within(updates, @key_count, @max_value_size)
}

// Whether these make a ring. They may include slots.
spec fn Store.can_write(self, updates: [KeyUpdate]) -> Bool {
  are_within(updates, @key_count + @name_room, @max_value_size)
}

spec fn are_within(updates: [KeyUpdate], key_count: Int, value_size: Int) -> Bool {
  updates.all_distinct(update => update.key) and every update in updates {
    0 <= update.key < key_count and if update.value is some(value) { value.size <= value_size }
  }
}

// A name and its value may take a page less 40 bytes.
spec fn Store.allows_names(self, updates: [NameUpdate]) -> Bool {
  page_size = page.header_size + @max_value_size
  updates.all_distinct(update => update.name) and every update in updates {
    1 <= update.name.size <= 64
      and if update.value is some(value) { update.name.size + value.size <= page_size - 40 }
  }
}

// Whether each change has been made, and every other key and name is as it was.
spec fn has_changed(changes: [Change], earlier: Pages, later: Pages, key_count: Size) -> Bool {
  opaque
  (was, now) = (slots_in(earlier, key_count), slots_in(later, key_count))
  key_count <= later.size
    and later.size == earlier.size
    and has_each_name_once(now)
    and (every change in changes {
      match change {
        :set_key(key, value) => 0 <= key < key_count and later[key]?.value == value
        :remove_key(key) => 0 <= key < key_count and later[key]?.value is none
        :set_name(name, value) => value_named(now, name) == value
        :remove_name(name) => value_named(now, name) is none
        :remove_prefix(prefix) => every name: List<u8> {
          if name.starts_with(prefix) and value_named(now, name) is not none {
            changes.any(other => other is :set_name(kept, _) and kept == name)
          }
        }
      }
    })
    and (every key in 0..key_count {
      changes.any(change => change.to_key()?.key == key) or later[key] == earlier[key]
    })
    and every name: List<u8> {
      changes.any(change => change.to_name()?.name == name)
        or changes.any(change => change is :remove_prefix(prefix) and name.starts_with(prefix))
        or value_named(now, name) == value_named(was, name)
    }
}

// Whether every key is as it was, and so is every name, except that those with a prefix have gone.
spec fn has_only_removed(changes: [Change], earlier: Pages, later: Pages, key_count: Size) -> Bool {
  (every key in 0..key_count { later.get(key) == earlier.get(key) }) and every name: List<u8> {
    is_gone = changes.any(change => change is :remove_prefix(prefix) and name.starts_with(prefix))
    value_named(slots_in(later, key_count), name)
      == if is_gone { none } else { value_named(slots_in(earlier, key_count), name) }
  }
}

spec fn has_applied(updates: [KeyUpdate], earlier: Pages, later: Pages) -> Bool {
  later.size == earlier.size
    and (every update in updates {
      later.get(update.key) is some(some(page)) and page.value == update.value
    })
    and every key, page in earlier {
      updates.any(update => update.key == key) or later[key] == page
    }
}

// The pages that a transaction should write.
spec fn ring_for(pages: Pages, updates: [KeyUpdate]) -> [Record] {
  range_list(0, updates.size).map(at => {
    KeyUpdate { key, value } = updates[at]
    next_key = updates[if at + 1 < updates.size { at + 1 } else { 0 }].key
    Record {
      key,
      version: version_in(pages, key) + 1,
      next_key,
      next_version: version_in(pages, next_key) + 1,
      value,
    }
  })
}
