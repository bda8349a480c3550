// Scans the flash for each key's committed page, and clears away what a power failure left behind.

part proofs/histories, proofs/verdicts

import ../flash { Address, Block, Flash, Geometry, PowerLost }
import ./mirror { Cell, Image, Mirror, Record, block_at, read_surveyed, was_found }
import ./names { Index }
import ./page
import ./protocol {
  BrokenRing, are_closed, are_current, are_recent, copies_change_nothing, has_keys_below,
  has_one_page_per_version, holds, is_committed_outside, stands_for, version_in, was_committed,
  will_stand_for,
}
import ./rings { Group, Head, is_committed, obeys_link }
import ./slot_contents { has_each_name_once, slots_in }
import ./slots { looks_like_slot, renumber, renumber_stamp }
import ./space { Space, avoids }
import ./survival { Draft, Pages, survive }

// No power failure causes these. Carrying on could erase someone's data, so the flash is left
// alone. A key is given as it's numbered on the flash.
pub type Unrecoverable = unknown_key(u32) | lost_page(u32) | no_spare_block

Unrecoverable is Shown {
  fn text(self) -> Text {
    match self {
      :unknown_key(key) if looks_like_slot(key) => {
        "the flash has used more room for names than this, so it can't be opened with less"
      }
      :unknown_key(key) => "the flash has key {key}, so it can't be opened with fewer keys"
      :lost_page(key) if looks_like_slot(key) => {
        "the flash is damaged: a page that a name relies on is missing"
      }
      :lost_page(key) => "the flash is damaged: a page that key {key} relies on is missing"
      :no_spare_block => "the flash is damaged: it has no spare block"
    }
  }
}

// A key that has no page is at version 0.
pub data Recovered { space: Space, versions: List<u64>, index: Index }

// One version of a key. Reclamation can leave copies in several blocks, and `twin` is the last of
// the others.
data Found { head: Head, address: Address, twin: Address? = none }

// A key's two highest versions. Only the first can be unfinished.
data History { newest: Found? = none, previous: Found? = none }

data Scan { histories: List<History>, torn_blocks: Set<Block>, mirror: Mirror }

// What recovery has decided, before it changes anything.
data Plan { space: Space, versions: List<u64>, dirty_blocks: List<Block> }

// It's safe to interrupt, since erasing part of a broken ring leaves the rest broken.
pub fn recover(geometry: Geometry, key_count: Size, name_room: Size = 0) -> Recovered {
  claim never uses Flash except [Mirror.survey, read_surveyed, Plan.carry_out]
  claim before read_surveyed(_, _, _) { Plan.carry_out never called }
  claim if fails Unrecoverable(_) { Flash.program never called and Flash.erase never called }
  claim if succeeds {
    result.space.is_ready() and result.space.geometry == geometry
  }

  claim if succeeds {
    result.space.addresses.size == key_count + name_room
      and are_current(result.versions, result.space.pages)
  }

  claim every image: Image {
    if succeeds and is_scanned(image, geometry, key_count) { are_recent(result.space.pages, image) }
  }

  claim every image: Image {
    if succeeds
        and is_scanned(image, geometry, key_count)
        and has_one_page_per_version(image.cells) {
      holds(result.space.image(), result.space.pages, [])
    }
  }

  claim if succeeds { result.index.contents.size == name_room }
  claim every image: Image {
    if succeeds and is_scanned(image, geometry, key_count) {
      result.index.contents == slots_in(result.space.pages, key_count)
    }
  }

  claim every image: Image, pages: Pages {
    if is_scanned(image, geometry, key_count)
        and stands_for(image, pages)
        and pages.size == key_count + name_room
        and has_each_name_once(slots_in(pages, key_count)) {
      if succeeds {
        result.space.pages == pages and holds(result.space.image(), pages, [])
      } else {
        fails PowerLost(_) and has_left(pages)
      }
    }
  }

  var plan = Plan.new(geometry, key_count, scan(geometry, key_count, name_room))
  index = read_names(plan.space, key_count)
  plan.carry_out()
  Recovered { space: plan.space, versions: plan.versions, index }
}

// Reads the name in each slot's committed page.
fn read_names(space: Space, key_count: Size) -> Index {
  spec contents = slots_in(space.pages, key_count)

  proved require space.has_its_pages() and key_count <= space.addresses.size

  claim never uses Flash except [read_surveyed]
  claim if succeeds { result.contents.size == space.addresses.size - key_count }
  claim if was_found(space.image(), key_count) {
    if succeeds {
      result.contents == contents
    } else {
      fails PowerLost(_) or not has_each_name_once(contents)
    }
  }

  var index = Index.new(), bytes = List.filled(space.geometry.page_size, u8(0))
  for slot in key_count..space.addresses.size {
    invariant index.contents.size == slot - key_count
    invariant if was_found(space.image(), key_count) { index.contents.is_prefix_of(contents) }

    damage = Unrecoverable.lost_page(renumber(u32(slot), key_count))
    value = if space.address_of(u32(slot)) is some(address) {
      header = read_surveyed(space.geometry, address, edit bytes) else fail damage
      header.value_in(bytes)
    } else {
      none
    }

    prove if was_found(space.image(), key_count) { value == contents[slot - key_count] }

    // A name is only in two slots if a later page of one has decayed. Removing it from either would
    // bring the other value back.
    if not index.add_slot(value) { fail damage }
  }

  index.finish_adding()
  index
}

// Whether this is the flash that the scan read.
pub spec fn is_scanned(image: Image, geometry: Geometry, key_count: Size) -> Bool {
  was_found(image, key_count)
    and image.geometry == geometry
    and image.cells.size == geometry.pages_per_block * geometry.block_count
}

// Whether the flash still stands for these pages, if the power failed while recovery was changing
// it.
pub spec fn has_left(pages: Pages) -> Bool {
  every Plan.carry_out(plan) failed _ { will_stand_for(plan.space.image(), pages) }
}

fn Plan.new(geometry: Geometry, key_count: Size, take found: Scan) -> Plan {
  spec image = Image { geometry, cells: (old found).mirror.cells }
  spec size = (old found).histories.size

  proved require describes(found.histories, image.cells)
    and image.cells.size == geometry.pages_per_block * geometry.block_count
  proved require every block in found.torn_blocks { block < geometry.block_count }

  claim if succeeds {
    result.can_start()
      and result.space.image() == image
      and result.space.addresses.size == size
      and are_current(result.versions, result.space.pages)
      and are_recent(result.space.pages, image)
  }

  claim if succeeds and has_one_page_per_version(image.cells) {
    are_closed(result.space.pages)
      and is_committed_outside(image, result.space.pages, result.dirty_blocks)
  }

  claim every pages: Pages {
    if stands_for(image, pages) and pages.size == size {
      succeeds
        and result.space.pages == pages
        and is_committed_outside(image, pages, result.dirty_blocks)
    }
  }

  Scan { histories, torn_blocks, mirror } = take found
  var dirty_blocks = torn_blocks
  committed =
    find_committed(geometry, key_count, histories, edit dirty_blocks, proof_only(mirror.cells))
  prove every pages: Pages {
    if stands_for(image, pages) and pages.size == size {
      (every key, kept in committed { locates(kept, pages[key], image.cells) })
        and any block in 0..geometry.block_count { can_spare(geometry, committed, block) }
    }
  } by {
    if stands_for(image, pages) and pages.size == size { spare_is_found(committed, image, pages) }
  }

  // A key may have gone back to a page whose own ring is broken. The next recovery would give that
  // one up too.
  if find_broken_link(committed) is some(key) {
    fail Unrecoverable.lost_page(renumber(u32(key), key_count))
  }

  spare = find_spare(geometry, committed) else fail Unrecoverable.no_spare_block
  versions = committed.map(version_of)
  Plan {
    space: Space.new(
      geometry,
      addresses_outside(geometry, committed, spare),
      mirror,
      writes_in(versions),
    ),
    versions,
    dirty_blocks: dirty_blocks.keys(),
  }
}

// Counts the writes that have ever been committed. The flash keeps no record of its wear, but this
// changes with every commit, so it can choose where each opening starts.
fn writes_in(versions: [u64]) -> u64 {
  var total = u64(0)
  for version in versions { total = total +% version }
  total
}

spec fn Plan.can_start(self) -> Bool {
  @space.is_ready()
    and @space.pages_left == 0
    and @dirty_blocks.all_distinct(block => block)
    and every block in @dirty_blocks { block < @space.geometry.block_count }
}

fn Plan.carry_out(edit self) {
  spec earlier = old @space

  proved require @can_start()

  claim never uses Flash except [Mirror.duplicate, Mirror.erase]
  claim @versions == old @versions
    and @space.has_kept(earlier)
    and if succeeds { @space.is_ready() }
  claim if stands_for(earlier.image(), earlier.pages) {
    will_stand_for(@space.image(), earlier.pages)
  } by {
    copies_change_nothing(@space.image(), earlier.image(), earlier.pages)
  }

  // No unfinished page is left, so none can come back.
  claim if succeeds
      and are_closed(earlier.pages)
      and is_committed_outside(earlier.image(), earlier.pages, old @dirty_blocks) {
    holds(@space.image(), earlier.pages, [])
  }

  @space.purge(@dirty_blocks)
}

// Returns each key's committed page, and adds the blocks that have an unfinished one.
fn find_committed(
  geometry: Geometry,
  key_count: Size,
  histories: [History],
  edit dirty_blocks: Set<Block>,
  cells: ProofOnly<List<Cell>>,
) -> List<Found?> {
  spec image = Image { geometry, cells }

  proved require describes(histories, cells)
    and cells.size == geometry.pages_per_block * geometry.block_count

  // Even on a damaged flash, no key goes back by more than one version.
  claim if succeeds {
    result.size == histories.size and every key, history in histories {
      result[key] == history.newest
        or (result[key] == history.previous
          and version_of(history.previous) + 1 == version_of(history.newest))
    }
  }

  // A page that's given up has no copy that would outlast the dirty blocks.
  claim if succeeds {
    every key, history in histories {
      if history.newest is some(newest) and result[key] != history.newest {
        newest.twin is none and dirty_blocks.has(geometry.block_of(newest.address))
      }
    }
  }

  claim every block in dirty_blocks {
    (old dirty_blocks).has(block) or block < geometry.block_count
  }

  claim every pages: Pages, ring: BrokenRing {
    if is_scan_of(histories, image, pages, ring.drafts) {
      succeeds
        and (every key, kept in result { locates(kept, pages[key], cells) })
        and is_committed_outside(image, pages, dirty_blocks.keys())
    }
  }

  heads =
    List.filled_by(histories.size, key => histories[key].newest?.head else Head.unwritten(u32(key)))
  unfinished = rings.find_unfinished(heads)
  prove are_heads_of(heads, histories)
  prove every pages: Pages, ring: BrokenRing {
    if is_scan_of(histories, image, pages, ring.drafts) {
      lead_to(histories, unfinished, pages, cells)
    }
  } by {
    if is_scan_of(histories, image, pages, ring.drafts) {
      verdicts_lead_to_pages(histories, image, pages, ring.drafts, heads, unfinished)
    }
  }

  var committed = List<Found?>()
  for key, history in histories {
    invariant committed.size == key
    invariant every k, kept in committed {
      if histories[k].newest is some(newest) and unfinished[k] {
        kept == histories[k].previous
          and version_of(kept) + 1 == newest.head.version
          and newest.twin is none
          and dirty_blocks.has(geometry.block_of(newest.address))
      } else {
        kept == histories[k].newest
      }
    }

    invariant every block in dirty_blocks {
      (old dirty_blocks).has(block) or block < geometry.block_count
    }

    if history.newest is some(newest) and unfinished[key] {
      // Only committed pages are copied, so one that has a twin has lost part of its ring.
      if newest.twin is not none or version_of(history.previous) + 1 != newest.head.version {
        fail Unrecoverable.lost_page(renumber(u32(key), key_count))
      }

      dirty_blocks.add(geometry.block_of(newest.address))
      committed.push(history.previous)
    } else {
      committed.push(history.newest)
    }
  }

  committed
}

// Returns a key whose page links to a later version than the one that's being kept.
fn find_broken_link(committed: [Found?]) -> Int? {
  committed.find_where(
    kept => kept is some(found)
      and found.head.next.version > version_of(committed[found.head.next.key])
  )
}

fn scan(geometry: Geometry, key_count: Size, name_room: Size) -> Scan {
  claim never uses Flash except [Mirror.survey]
  claim if succeeds {
    result.histories.size == key_count + name_room
      and describes(result.histories, result.mirror.cells)
  }

  claim if succeeds {
    result.mirror.cells.size == geometry.pages_per_block * geometry.block_count
  }

  claim if succeeds {
    every block in result.torn_blocks { block < geometry.block_count }
  }

  claim every image: Image {
    if was_found(image, key_count)
        and image.cells.size == geometry.pages_per_block * geometry.block_count {
      if succeeds {
        result.mirror.cells == image.cells
      } else if fails Unrecoverable(_) {
        not has_keys_below(image.cells, key_count + name_room)
      }
    }
  }

  var histories = List.filled(key_count + name_room, History {}), torn_blocks = Set<Block>()
  var mirror = Mirror.new(), bytes = List.filled(geometry.page_size, u8(0))
  for address in 0..geometry.page_count() {
    // The histories are right for the pages so far.
    invariant histories.size == key_count + name_room and describes(histories, mirror.cells)
    invariant every image: Image {
      if was_found(image, key_count) { mirror.cells.is_prefix_of(image.cells) }
    }

    reading = mirror.survey(geometry, address, edit bytes, proof_only(key_count))
    if reading is :whole(header) {
      stamp = renumber_stamp(header.stamp, key_count)
      next = renumber_stamp(header.next, key_count)
      highest_key = max(stamp.key, next.key)
      if highest_key >= histories.size {
        fail Unrecoverable.unknown_key(renumber(highest_key, key_count))
      }

      histories[stamp.key].add(Found { head: Head { version: stamp.version, next }, address })
    } else if reading is :bad {
      torn_blocks.add(geometry.block_of(address))
    }
  }

  Scan { histories, torn_blocks, mirror }
}

fn History.add(edit self, found: Found) {
  older = keep_newer(edit @newest, found) else return
  _ = keep_newer(edit @previous, older)
}

// Leaves the higher version in the slot, and returns the lower one if there is one.
fn keep_newer(edit slot: Found?, found: Found) -> Found? {
  if edit slot is some(held) {
    if found.head.version < held.head.version { return found }
    if found.head.version == held.head.version {
      held.twin = found.address
      return none
    }
  }

  replace(edit slot, found)
}

fn version_of(found: Found?) -> u64 { found?.head.version else 0 }

// Returns a block that doesn't hold the only copy of any committed page. If the power failed while
// a block was being reclaimed, that may just be the one that its pages were going to.
fn find_spare(geometry: Geometry, committed: [Found?]) -> Block? {
  claim if result is some(spare) {
    spare < geometry.block_count and can_spare(geometry, committed, spare)
  }

  claim if result is none {
    every block in 0..geometry.block_count { not can_spare(geometry, committed, block) }
  }

  var is_needed = List.filled(geometry.block_count, false)
  for done, kept in committed {
    invariant every block, needed in is_needed {
      needed != can_spare(geometry, committed[..done], block)
    }

    found = kept else continue
    block = geometry.block_of(found.address)
    if found.address_outside(geometry, block) is none { is_needed[block] = true }
  }

  is_needed.find(false)
}

// Chooses a copy of each page, so as to leave the spare block free.
fn addresses_outside(geometry: Geometry, committed: [Found?], spare: Block) -> List<Address?> {
  proved require can_spare(geometry, committed, spare)

  claim never panics
  claim result.size == committed.size and avoids(geometry, result, spare)
  claim every key, kept in committed {
    if kept is some(found) {
      result[key] is some(at) and (at == found.address or at == found.twin)
    } else {
      result[key] is none
    }
  }

  committed.map(kept => kept.map(found => {
    found.address_outside(geometry, spare) else panic("no page is only in the spare block")
  }))
}

// Returns where there's a copy that isn't in this block.
fn Found.address_outside(self, geometry: Geometry, block: Block) -> Address? {
  if geometry.block_of(@address) != block { return @address }
  twin = try @twin
  if geometry.block_of(twin) != block { twin } else { none }
}
