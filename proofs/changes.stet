// Why one ring of updates to keys and slots makes just the changes that were asked for.

part of ringstore

// Whether the updates are those of the keys, and then one for each slot that was placed.
spec fn adds_slots(
  updates: [KeyUpdate],
  keys: [KeyUpdate],
  placement: Placement,
  key_count: Size,
) -> Bool {
  updates.size == keys.size + placement.size
    and keys.is_prefix_of(updates)
    and every at in keys.size..updates.size {
      updates[at].key == key_count + placement.key_at(at - keys.size)
        and updates[at].value == placement.value_at(at - keys.size)
    }
}

proof fn updates_form_a_ring(pages: Pages, updates: [KeyUpdate]) {
  require updates.all_distinct(update => update.key),
    every update in updates { 0 <= update.key < pages.size }

  claim is_ring(pages, ring_for(pages, updates))
  claim has_applied(updates, pages, with_ring(pages, ring_for(pages, updates)))
}

proof fn each_change_is_one_update(changes: [Change]) {
  claim key_updates(changes).size + name_updates(changes).size + prefixes_in(changes).size
    == changes.size

  if changes.size > 0 { each_change_is_one_update(changes[..changes.size - 1]) }
}

proof fn slots_are_within(
  updates: [KeyUpdate],
  keys: [KeyUpdate],
  names: [NameUpdate],
  placement: Placement,
  key_count: Size,
  name_room: Size,
  value_size: Size,
) {
  require adds_slots(updates, keys, placement, key_count)
    and are_within(keys, key_count, value_size)
  require has_sizes_of(names, placement), every slot, _ in placement { slot < name_room }
  require every update in names {
    if update.value is some(value) {
      entry.header_size + update.name.size + value.size <= value_size
    }
  }

  claim are_within(updates, key_count + name_room, value_size)
}

proof fn slots_are_saved(
  updates: [KeyUpdate],
  keys: [KeyUpdate],
  placement: Placement,
  earlier: Pages,
  later: Pages,
  contents: Contents,
  key_count: Size,
) {
  require adds_slots(updates, keys, placement, key_count) and key_count <= earlier.size
  require every update in keys { update.key < key_count }
  require has_applied(updates, earlier, later)
    and is_difference(placement, slots_in(earlier, key_count), contents)

  claim has_applied(keys, earlier[..key_count], later[..key_count])
  claim slots_in(later, key_count) == contents
}

proof fn updates_make_the_changes(
  changes: [Change],
  names: [NameUpdate],
  covered: [List<u8>],
  earlier: Pages,
  later: Pages,
  key_count: Size,
) {
  require key_count <= later.size and later.size == earlier.size
  require has_applied(key_updates(changes), earlier[..key_count], later[..key_count])
  require adds_removals(names, name_updates(changes), covered)
  require are_covered(
    covered,
    slots_in(earlier, key_count),
    prefixes_in(changes),
    name_updates(changes),
  )
  require has_updated(names, slots_in(earlier, key_count), slots_in(later, key_count))
  require has_each_name_once(slots_in(later, key_count))

  claim has_changed(changes, earlier, later, key_count)
}

proof fn prefixes_only_remove(changes: [Change], earlier: Pages, later: Pages, key_count: Size) {
  require changes.all(change => change is :remove_prefix(_))
  require has_changed(changes, earlier, later, key_count)

  claim has_only_removed(changes, earlier, later, key_count)
}
