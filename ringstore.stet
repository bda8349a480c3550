// A transactional store on flash, with no commit record. Each key or name has a page to itself.
// A transaction's pages link into a ring, and it's committed as soon as the ring is closed.
//
//     var store = Store.open(key_count: 100)
//     store.commit([Write { key: 1, value: "" }, Write { key: 2, value: "MSKU 907032" }])
//     cargo = store.get(2)
//
//     store = Store.open(key_count: 100, name_room: 50)
//     store.apply([:set_name("MSKU 907032", "A1"), :remove_key(2)])
//     place = store.get_named("MSKU 907032")
//
// This file has the calls that a user makes, and what's proved of each. Their steps are in store/.

pub module

part store/problems, store/limits, store/refusals, store/updates, store/pages
part store/specification, proofs/changes

import ./core/entry
import ./core/label
import ./core/mirror {
  Image, Mirror, Record, cell_of, data_blocks, device_address, reads_agree_with, record_in,
}
import ./core/names { Index, NameUpdate, Placement, has_sizes_of, has_updated, is_difference }
import ./core/page { Page, Stamp }
import ./core/prefixes {
  add_removals, adds_removals, are_covered, covered_count, covered_names, removals_are_counted,
  turnover_with_prefixes,
}
import ./core/protocol {
  are_current, are_recent, closed_ring_is_present, copies_are_harmless, doubt_is_harmless,
  has_one_page_per_version, holds, is_ring, is_start_of, ring_is_atomic, stands_for, version_in,
  will_stand_for_either, with_ring,
}
import ./core/recovery
import ./core/slot_contents { Contents, has_each_name_once, is_listing, slots_in, value_named }
import ./core/slots { max_key_count, max_slot_count, renumber }
import ./core/space { Space, pages_beside }
import ./core/survival { Pages }
import ./flash { Address, Flash, Geometry, PowerLost, Session }

pub const max_name_size = 64

pub data Write { key: Int, value: [u8] }

pub type Change =
  | set_key(Int, [u8])
  | remove_key(Int)
  | set_name([u8], [u8])
  | remove_name([u8])
  // Removes the names that `names` would list just before the transaction, unless it sets them.
  | remove_prefix([u8])

// A store belongs to the flash that it was opened on. Any later call that opens or formats that
// flash retires it, even one that fails. On another flash it fails as retired too, so long as their
// drivers give different session numbers.
pub unique type Store {
  pub readonly key_count: Size,
  // The most names that can have a value at once.
  pub readonly name_room: Size,
  pub readonly max_value_size: Size,
  // The pages that are left for a transaction once every key and slot has one.
  pub readonly max_writes: Size,
  session: Session,
  space: Space,
  versions: List<u64>,
  index: Index,
  // This is set while a ring is written. If that stops partway, another commit could supersede a
  // missing page, and so make the broken ring look committed.
  is_interrupted: Bool = false,
}
  claim @space.addresses.size == @key_count + @name_room and are_current(@versions, @space.pages)
  claim @space.pages.size == @key_count + @name_room and @index.contents.size == @name_room
  claim @key_count + @name_room <= max_key_count
  claim @key_count + @name_room + @max_writes <= space.capacity(@space.geometry)
  // Between commits, a block is always spare.
  claim @is_interrupted or @space.is_ready()

// Opens the store on the flash, with the keys 0..key_count and room for this many names, and clears
// away any unfinished transaction. A blank flash is an empty store. A later call may ask for more
// keys or more room.
//
// It fails with Unrecognized if the flash holds a store of another geometry, or other data.
pub fn Store.open(key_count: Size, name_room: Size = 0) -> Store
    fails Problem | Unrecognized | Unrecoverable | PowerLost uses Flash {
  claim terminates
  claim never uses Flash except [
    Flash.begin_session,
    Flash.geometry,
    label.inspect,
    label.write,
    recovery.recover,
  ]
  claim never uses Flash except [
    Flash.begin_session,
    Flash.geometry,
    label.inspect,
    label.write,
    Mirror.survey,
    mirror.read_surveyed,
    Mirror.duplicate,
    Mirror.erase,
  ]
  claim if not (succeeds or fails PowerLost(_)) {
    Flash.program never called and Flash.erase never called
  }

  claim every Flash.geometry() returned shape {
    (fails Problem(_))
      == (not can_hold(shape, key_count, name_room) and label.inspect never failed _)
  }

  // However it ends, earlier stores are retired before the flash is looked at.
  claim Flash.begin_session called
  claim before label.inspect(_) { Flash.begin_session called }
  claim if succeeds {
    last Flash.begin_session returned session and session == result.session
  }

  // Nothing is recovered but a store of this geometry or a new chip, and only a new chip is
  // labeled.
  claim before label.inspect(geometry) { Flash.geometry returned geometry }
  claim before label.write(geometry) { label.inspect(geometry) returned :nothing }
  claim before recovery.recover(blocks, _) {
    any label.inspect(geometry) returned _ {
      geometry.block_count > 1 and blocks == data_blocks(geometry)
    }
  }

  claim if succeeds { label.inspect returned :store or label.write returned _ }
  claim if fails Unrecognized(_) { label.inspect failed Unrecognized(_) }

  claim if succeeds {
    result.key_count == key_count and result.name_room == name_room and not result.is_interrupted
  }

  claim if succeeds {
    any Flash.geometry() returned shape {
      result.space.geometry == data_blocks(shape)
        and result.max_value_size == shape.page_size - page.header_size
        and result.max_writes
          == max(shape.block_count - 3, 0) * shape.pages_per_block - key_count - name_room
    }
  }

  // If the flash stands for some pages, the store has just those, and no unfinished page is left.
  // If the power fails first, the flash still stands for them.
  claim every image: Image, pages: Pages {
    if (every Flash.geometry() returned shape {
      shape.block_count > 1 and recovery.is_scanned(image, data_blocks(shape), key_count)
    })
        and stands_for(image, pages)
        and pages.size == key_count + name_room
        and has_each_name_once(slots_in(pages, key_count)) {
      if succeeds {
        result.space.pages == pages and result.is_sound()
      } else {
        not fails Unrecoverable(_) and recovery.has_left(pages)
      }
    }
  }

  // Even if it's damaged, no key goes back by more than one version.
  claim every image: Image {
    if succeeds and recovery.is_scanned(image, result.space.geometry, key_count) {
      are_recent(result.space.pages, image)
    }
  }

  // However many pages it has lost, a flash that opens stands for what was found. So every later
  // commit is as safe as on any other.
  claim every image: Image {
    if succeeds
        and recovery.is_scanned(image, result.space.geometry, key_count)
        and has_one_page_per_version(image.cells) {
      result.is_sound()
    }
  }

  session = Flash.begin_session()
  geometry = Flash.geometry()
  if not page.header_size <= geometry.page_size <= max_page_size {
    fail Problem.bad_page_size(geometry.page_size)
  }

  // This comes first, as a wrong geometry may also be too small for the keys.
  finding = label.inspect(geometry)

  most_records = max_keys_and_names(geometry, key_count)
  if key_count + name_room > most_records { fail Problem.too_many_keys(most_records) }
  if geometry.block_count == 1 { fail Problem.too_few_blocks }

  // Recovery has nothing to write on a new chip, so the label is still the first thing written.
  recovered = recovery.recover(data_blocks(geometry), key_count, name_room)
  if finding == :nothing { label.write(geometry) }
  Store {
    key_count,
    name_room,
    max_value_size: geometry.page_size - page.header_size,
    max_writes: usable_pages(geometry) - key_count - name_room,
    session,
    space: recovered.space,
    versions: recovered.versions,
    index: recovered.index,
  }
}

// Erases the whole flash, whatever it holds, so that it opens as an empty store.
//
// After PowerLost, the flash has all of the old store, or is empty, or is Unrecognized. Format it
// again to finish.
pub fn Store.format() fails PowerLost uses Flash {
  claim terminates
  claim never uses Flash except [Flash.begin_session, Flash.geometry, Flash.erase]

  // However it ends, earlier stores are retired before anything is erased.
  claim Flash.begin_session called
  claim before Flash.erase(_) { Flash.begin_session called }

  // The label is gone before any other block is touched, so what's left of a store never opens.
  claim before Flash.erase(block) { block == 0 or Flash.erase(0) returned _ }
  claim if succeeds {
    any Flash.geometry() returned shape {
      every block in 0..shape.block_count { Flash.erase(block) returned _ }
    }
  }

  _ = Flash.begin_session()
  for block in 0..Flash.geometry().block_count {
    invariant every earlier in 0..block { Flash.erase(earlier) returned _ }

    Flash.erase(block)
  }
}

// Reads a key's value from the flash, or returns none if it has none.
pub fn Store.get(self, key: Int) -> List<u8>? fails Problem | PowerLost uses Flash {
  claim never uses Flash except [Flash.session, Flash.read]
  claim Flash.session called
  claim (fails Problem.retired) == not is_newest(@session)

  // Whatever the flash returns, a value only comes from a whole page of the key's current version.
  claim if succeeds and result is some(value) {
    any Flash.read(_, bytes) returned _ {
      record_in(bytes, @key_count) is some(found)
        and found.key == key
        and found.version == version_in(@space.pages, key)
        and found.value == value
    }
  }

  // If the flash has kept its pages, the result is the committed value.
  claim if is_newest(@session)
      and not @is_interrupted
      and 0 <= key < @key_count
      and reads_agree_with(@space.image(), @key_count) {
    fails PowerLost(_) or (succeeds and result == @space.pages[key]?.value)
  }

  claim if is_newest(@session) and @is_interrupted { fails Problem.needs_recovery }

  @check_is_usable()
  if not 0 <= key < @key_count { fail Problem.no_such_key(key) }

  @read_value(key)
}

// Reads a name's value from the flash, or returns none if it has none.
pub fn Store.get_named(self, name: [u8]) -> List<u8>? fails Problem | NameProblem | PowerLost
    uses Flash {
  claim never uses Flash except [Flash.session, Flash.read]
  claim Flash.session called and Flash.read.calls.size <= 1
  claim (fails Problem.retired) == not is_newest(@session)
  claim if is_newest(@session) and @is_interrupted { fails Problem.needs_recovery }

  // Whatever the flash returns, a value only comes from a whole page that has this name.
  claim if succeeds and result is some(value) {
    any Flash.read(_, bytes) returned _ {
      record_in(bytes, @key_count) is some(found)
        and found.key >= @key_count
        and found.version == version_in(@space.pages, found.key)
        and entry.name_in(found.value) == name
        and entry.value_in(found.value) == value
    }
  }

  // If the flash has kept its pages, the result is the committed value.
  claim if is_newest(@session)
      and not @is_interrupted
      and 1 <= name.size <= 64
      and @is_sound()
      and reads_agree_with(@space.image(), @key_count) {
    fails PowerLost(_)
      or (succeeds and result == value_named(slots_in(@space.pages, @key_count), name))
  }

  @check_is_usable()
  check_name_size(name)

  key = @key_count + try @index.slot_of(name)
  if @read_value(key) is some(bytes) and entry.decode(bytes) is some(found) and found.name == name {
    return found.value
  }

  fail Problem.damaged_page(@stamp(key).key)
}

// Lists the names that have a value and begin with the prefix, in byte order. It reads no page.
pub fn Store.names(self, prefix: [u8] = []) -> List<List<u8>> fails Problem uses Flash {
  claim never uses Flash except [Flash.session]
  claim Flash.session called
  claim (fails Problem.retired) == not is_newest(@session)
  claim if is_newest(@session) {
    if @is_interrupted { fails Problem.needs_recovery } else { succeeds }
  }

  claim if succeeds and @is_sound() {
    is_listing(result, slots_in(@space.pages, @key_count), prefix)
  }

  @check_is_usable()
  @index.list(prefix)
}

// The most bytes that a name and its value can have together.
pub fn Store.max_record_size(self) -> Size { max(@max_value_size - entry.header_size, 0) }

// Makes all of the writes or none of them. Once it returns, they survive any power failure.
//
// A Problem changes nothing. After PowerLost, open the store again and read it to learn whether the
// transaction committed.
pub fn Store.commit(edit self, writes: [Write]) fails Problem | PowerLost uses Flash {
  spec earlier = (old @space).pages
  spec later = with_ring(earlier, ring_for(earlier, updates_for(writes)))

  claim terminates

  // The transaction gives each of its keys the value that was asked for, and changes no other.
  claim if not fails Problem(_) { has_applied(updates_for(writes), earlier, later) }
  claim if not fails Problem(_) { slots_in(later, @key_count) == slots_in(earlier, @key_count) }
  claim if (old self).is_sound() { has_each_name_once(slots_in(earlier, @key_count)) }

  // Once it returns, the flash stands for the new pages.
  claim if succeeds { @space.pages == later and not @is_interrupted }
  claim if succeeds and (old self).is_sound() { @is_sound() }

  // Wherever the power fails, and however that tears a page or a block, the flash stands for all of
  // the transaction or none of it.
  claim if fails PowerLost(_) and (old self).is_sound() {
    will_stand_for_either(@space.image(), earlier, later)
  }

  // Only the newest store gets as far as writing.
  claim Flash.session called
  claim (fails Problem.retired) == not is_newest(@session)
  claim @session == old @session

  // There's no commit record, and the label is out of a Mirror's reach.
  claim never uses Flash except [Flash.session, Space.make_room, Store.write_ring]
  claim never uses Flash except [Flash.session, Mirror.program, Mirror.duplicate, Mirror.erase]
  claim if succeeds { Store.write_ring.calls.size == 1 }

  // Nothing is written between a power failure and the recovery from it.
  claim if fails PowerLost(_) { @is_interrupted }

  // A transaction is never refused for lack of room, and one that's refused changes nothing.
  claim (fails Problem(_))
    == (not is_newest(@session)
      or old @is_interrupted
      or writes.size > @max_writes
      or not (old self).allows_keys(updates_for(writes)))
  claim if fails Problem(_) { Flash.program never called and Flash.erase never called }
  claim if fails Problem(_) { identical(self, old self) }
  claim @max_writes == old @max_writes and @max_value_size == old @max_value_size
  claim @space.geometry == (old @space).geometry

  @check_is_usable()
  @check_change_count(writes.size)
  updates = updates_for(writes)
  @check_keys(updates)

  @is_interrupted = true
  @save(updates)
  @is_interrupted = false
}

// Like `commit`, for a transaction that sets and removes any mix of keys and names. A NameProblem
// changes nothing either.
//
// A prefix counts as one change, but each name that it removes takes a page. If the flash hasn't
// that many beside its live ones, the transaction fails with `too_many_writes`.
pub fn Store.apply(edit self, changes: [Change]) fails Problem | NameProblem | PowerLost
    uses Flash {
  spec earlier = (old @space).pages
  spec held = (old @index).contents

  // How many names are removed by a prefix, and by no other change.
  spec by_prefix = covered_count(held, prefixes_in(changes), name_updates(changes))
  spec turnover = turnover_with_prefixes(held, prefixes_in(changes), name_updates(changes))
  spec ring_size = key_updates(changes).size + turnover.pages_needed()

  claim terminates

  // Once it returns, the flash stands for pages that have just these changes.
  claim if succeeds { not @is_interrupted }
  claim if succeeds and (old self).is_sound() {
    @is_sound() and has_changed(changes, earlier, @space.pages, @key_count)
  }

  // Prefixes on their own take all of their names, and nothing else.
  claim if succeeds
      and (old self).is_sound()
      and changes.all(change => change is :remove_prefix(_)) {
    has_only_removed(changes, earlier, @space.pages, @key_count)
  } by {
    prefixes_only_remove(changes, earlier, @space.pages, @key_count)
  }

  // Wherever the power fails, the flash stands for all of the changes or none of them.
  claim if fails PowerLost(_) and (old self).is_sound() {
    has_each_name_once(slots_in(earlier, @key_count)) and any later: Pages {
      has_changed(changes, earlier, later, @key_count)
        and will_stand_for_either(@space.image(), earlier, later)
    }
  }

  // Only the newest store gets as far as writing.
  claim Flash.session called
  claim (fails Problem.retired) == not is_newest(@session)

  // There's one ring. At most it has a page for each name that a prefix removes, and for each other
  // change.
  claim never uses Flash except [Flash.session, Space.make_room, Store.write_ring]
  claim never uses Flash except [Flash.session, Mirror.program, Mirror.duplicate, Mirror.erase]
  claim if succeeds { Store.write_ring.calls.size == 1 }
  claim before Store.write_ring(_, pages) {
    pages.size <= changes.size - prefixes_in(changes).size + by_prefix
  }

  // Nothing is written between a power failure and the recovery from it.
  claim if fails PowerLost(_) { @is_interrupted }

  // These are all of the reasons for a refusal, and none of them changes anything.
  claim (fails Problem(_))
    == (not is_newest(@session)
      or old @is_interrupted
      or changes.size > @max_writes
      or not (old self).allows_keys(key_updates(changes))
      or (not prefixes_in(changes).is_empty()
        and (old self).allows_names(name_updates(changes))
        and turnover.fits_in(held)
        and ring_size > pages_beside(@space.geometry, earlier)))
  claim if not fails Problem(_) {
    if not (old self).allows_names(name_updates(changes)) {
      fails NameProblem(_) and not fails NameProblem.full(_)
    } else if turnover.fits_in(held) {
      never fails NameProblem(_)
    } else {
      fails NameProblem.full(_)
    }
  }

  claim if fails Problem(_) or fails NameProblem(_) {
    Flash.program never called and Flash.erase never called
  }

  claim if fails Problem(_) or fails NameProblem(_) { identical(self, old self) }
  claim @session == old @session and @key_count == old @key_count and @name_room == old @name_room
  claim @max_writes == old @max_writes and @max_value_size == old @max_value_size
  claim @space.geometry == (old @space).geometry

  @check_is_usable()
  @check_change_count(changes.size)

  keys = key_updates(changes)
  var names = name_updates(changes)
  @check_keys(keys)
  @check_names(names)

  // The last two checks have to count the names that the prefixes remove.
  prefixes = prefixes_in(changes)
  covered = covered_names(@index, prefixes, names)
  add_removals(edit names, covered)
  proof each_change_is_one_update(changes)
  proof removals_are_counted(names, name_updates(changes), covered, @index.contents, prefixes)

  @check_name_room(names)
  @check_ring_size(keys, names)

  // The index runs ahead of the flash from here, but an interrupted store never uses it.
  @is_interrupted = true
  placement = @index.place(names)
  updates = with_slots(keys, placement, @key_count)
  spec later = with_ring(earlier, ring_for(earlier, updates))
  prove @can_write(updates) by {
    slots_are_within(updates, keys, names, placement, @key_count, @name_room, @max_value_size)
  }

  proof updates_form_a_ring(earlier, updates)
  prove if (old self).is_sound() {
    slots_in(later, @key_count) == @index.contents
      and has_changed(changes, earlier, later, @key_count)
  } by {
    slots_are_saved(updates, keys, placement, earlier, later, @index.contents, @key_count)
    updates_make_the_changes(changes, names, covered, earlier, later, @key_count)
  }

  @save(updates)
  @is_interrupted = false
}
