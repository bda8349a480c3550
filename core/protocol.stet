// Says which flashes the store can leave, and which committed pages each one stands for. `commit`
// is proved to leave only such flashes, and `recover` to find those pages on them.

import ../flash { Block }
import ./mirror { Cell, Image, Record, block_at }
import ./survival {
  Draft, Pages, are_whole, has_only_copies, has_only_drafts, survive, survive_without,
}

pub spec data BrokenRing { drafts: List<Draft> }

// Whether the flash stands for these committed pages.
pub spec fn stands_for(image: Image, pages: Pages) -> Bool {
  opaque
  any ring: BrokenRing { holds(image, pages, ring.drafts) }
}

// Whether the flash has all of the committed pages, and apart from their older versions, nothing
// but what's left of one broken ring.
pub spec fn holds(image: Image, pages: Pages, drafts: [Draft]) -> Bool {
  opaque
  are_closed(pages)
    and survive(pages, image)
    and is_broken_ring(pages, drafts)
    and every address, cell in image.cells {
      if cell.page() is some(page) {
        was_committed(pages, page) or drafts.has(Draft { address, page })
      }
    }
}

// Whether a scan could find `found`, once each doubtful page has turned out whole or unreadable.
pub spec fn may_turn_out(image: Image, found: Image) -> Bool {
  found.geometry == image.geometry
    and found.cells.size == image.cells.size
    and every at, cell in image.cells {
      match cell {
        :whole(_) => found.cells[at] == cell
        :doubtful(page) => found.cells[at] == :whole(page) or found.cells[at] == :unreadable
        :erased | :unreadable => found.cells[at] == :unreadable
      }
    }
}

// Whether the next scan is sure to find a flash that stands for these pages.
pub spec fn will_stand_for(image: Image, pages: Pages) -> Bool {
  every found: Image {
    if may_turn_out(image, found) { stands_for(found, pages) }
  }
}

// The same, for one or the other.
pub spec fn will_stand_for_either(image: Image, these: Pages, those: Pages) -> Bool {
  every found: Image {
    if may_turn_out(image, found) { stands_for(found, these) or stands_for(found, those) }
  }
}

pub spec fn version_in(pages: Pages, key: Int) -> Int {
  if 0 <= key < pages.size and pages[key] is some(page) { page.version } else { 0 }
}

// Whether each key has its own page, at this version.
pub spec fn are_current(versions: [u64], pages: Pages) -> Bool {
  versions.size == pages.size and every key, found in pages {
    versions[key] == version_in(pages, key) and if found is some(page) { page.key == key }
  }
}

// Whether each committed page links to a version that has been committed too.
pub spec fn are_closed(pages: Pages) -> Bool {
  every key, found in pages {
    if found is some(page) {
      page.key == key
        and page.version > 0
        and 0 <= page.next_key < pages.size
        and page.next_version <= version_in(pages, page.next_key)
    }
  }
}

// Whether this is a committed page, or an older version of one.
pub spec fn was_committed(pages: Pages, page: Record) -> Bool {
  0 <= page.key < pages.size
    and 0 <= page.next_key < pages.size
    and (pages[page.key] == page or 0 < page.version < version_in(pages, page.key))
}

pub spec fn has_keys_below(cells: [Cell], key_count: Int) -> Bool {
  every cell in cells {
    if cell.page() is some(record) {
      0 <= record.key < key_count and 0 <= record.next_key < key_count
    }
  }
}

// Whether versions start at 1, and pages that share a key and a version are copies of each other.
pub spec fn has_one_page_per_version(cells: [Cell]) -> Bool {
  every cell in cells {
    if cell.page() is some(page) {
      page.version > 0 and every other in cells {
        if other.page() is some(rival) and rival.key == page.key and rival.version == page.version {
          rival == page
        }
      }
    }
  }
}

// Whether no key is more than one version behind any of its pages on the flash.
pub spec fn are_recent(pages: Pages, image: Image) -> Bool {
  every cell in image.cells {
    if cell.page() is some(page) { page.version <= version_in(pages, page.key) + 1 }
  }
}

// Whether any unfinished page is in one of these blocks.
pub spec fn is_committed_outside(image: Image, pages: Pages, blocks: [Block]) -> Bool {
  every at, cell in image.cells {
    if cell.page() is some(page) {
      was_committed(pages, page) or blocks.any(block => block == block_at(image.geometry, at))
    }
  }
}

// Whether this page, and the one that it links to, are their keys' next versions.
pub spec fn comes_next(pages: Pages, page: Record) -> Bool {
  0 <= page.key < pages.size
    and page.version == version_in(pages, page.key) + 1
    and 0 <= page.next_key < pages.size
    and page.next_version == version_in(pages, page.next_key) + 1
}

// Whether these are one transaction's pages, in which each links to the next and the last to the
// first.
pub spec fn is_ring(pages: Pages, ring: [Record]) -> Bool {
  ring.all_distinct(page => page.key) and every at, page in ring {
    comes_next(pages, page)
      and page.next_key == ring[if at + 1 < ring.size { at + 1 } else { 0 }].key
  }
}

// The same, except that no link leads back.
pub spec fn is_broken_ring(pages: Pages, drafts: [Draft]) -> Bool {
  drafts.all_distinct(draft => draft.page.key) and every at, draft in drafts {
    comes_next(pages, draft.page)
      and every earlier in 0..at + 1 { drafts[earlier].page.key != draft.page.next_key }
  }
}

// The committed pages, once this ring is closed.
pub spec fn with_ring(pages: Pages, ring: [Record]) -> Pages {
  claim result.size == pages.size
  claim every key, found in result {
    if ring.all(page => page.key != key) {
      found == pages[key]
    } else {
      found is some(page) and page.key == key and ring.has(page)
    }
  }

  last = ring.last() else return pages
  earlier = with_ring(pages, ring[..ring.size - 1])
  if 0 <= last.key < pages.size { earlier.with_item_at(last.key, some(last)) } else { earlier }
}

// Whether the drafts are the first pages of the ring.
pub spec fn is_start_of(ring: [Record], drafts: [Draft]) -> Bool {
  drafts.size <= ring.size and every at, draft in drafts { draft.page == ring[at] }
}

// Whether the flash has had nothing added but the drafts, and the spare block has none of them.
pub spec fn has_gained(
  image: Image,
  earlier: Image,
  pages: Pages,
  drafts: [Draft],
  spare: Int,
) -> Bool {
  image.geometry == earlier.geometry
    and has_only_drafts(image.cells, earlier.cells, drafts)
    and 0 <= spare < image.geometry.block_count
    and survive_without(pages, image, spare)
    and every draft in drafts { block_at(image.geometry, draft.address) != spare }
}

// A power failure between operations changes nothing.
pub proof fn doubt_is_harmless(image: Image, pages: Pages, drafts: [Draft]) {
  require holds(image, pages, drafts)

  claim every found: Image {
    if may_turn_out(image, found) { stands_for(found, pages) }
  }
}

// Moving committed pages, and erasing any others, changes nothing.
pub proof fn copies_are_harmless(image: Image, earlier: Image, pages: Pages, drafts: [Draft]) {
  require holds(earlier, pages, drafts)
  require survive(pages, image) and has_only_copies(image.cells, earlier.cells, pages)

  claim holds(image, pages, drafts)
}

// The same, even if the power fails meanwhile.
pub proof fn copies_change_nothing(image: Image, earlier: Image, pages: Pages) {
  require survive(pages, image) and has_only_copies(image.cells, earlier.cells, pages)

  claim if stands_for(earlier, pages) { will_stand_for(image, pages) }

  prove every ring: BrokenRing {
    if holds(earlier, pages, ring.drafts) { will_stand_for(image, pages) }
  }
}

// Until its last page is whole, a ring changes nothing.
proof fn broken_ring_is_absent(
  image: Image,
  earlier: Image,
  pages: Pages,
  ring: [Record],
  drafts: [Draft],
  spare: Int,
) {
  require holds(earlier, pages, []) and is_ring(pages, ring) and is_start_of(ring, drafts)
  require has_gained(image, earlier, pages, drafts, spare) and drafts.size < ring.size

  claim holds(image, pages, drafts)
}

// As soon as it is, all of the ring's pages are committed.
pub proof fn closed_ring_is_present(
  image: Image,
  earlier: Image,
  pages: Pages,
  ring: [Record],
  drafts: [Draft],
  spare: Int,
) {
  require holds(earlier, pages, []) and is_ring(pages, ring) and is_start_of(ring, drafts)
  require has_gained(image, earlier, pages, drafts, spare) and drafts.size == ring.size
  require are_whole(drafts, image.cells)

  claim holds(image, with_ring(pages, ring), [])

  after = with_ring(pages, ring)
  unfold holds(earlier, pages, [])
  prove every page in ring { after[page.key] == page }
  prove every key in 0..pages.size { version_in(after, key) >= version_in(pages, key) }
  prove are_closed(after)
  prove survive_without(after, image, spare)
  prove survive(after, image)
}

// So wherever the power fails as a ring is written, it's wholly present or wholly absent.
pub proof fn ring_is_atomic(
  image: Image,
  earlier: Image,
  pages: Pages,
  ring: [Record],
  drafts: [Draft],
  spare: Int,
) {
  require holds(earlier, pages, []) and is_ring(pages, ring) and is_start_of(ring, drafts)
  require has_gained(image, earlier, pages, drafts, spare)
  require are_whole(drafts[..max(drafts.size - 1, 0)], image.cells)

  claim every found: Image {
    if may_turn_out(image, found) {
      stands_for(found, pages) or stands_for(found, with_ring(pages, ring))
    }
  } by {
    if may_turn_out(image, found) {
      if drafts.size < ring.size {
        broken_ring_is_absent(found, earlier, pages, ring, drafts, spare)
      } else {
        if are_whole(drafts, found.cells) {
          closed_ring_is_present(found, earlier, pages, ring, drafts, spare)
        } else {
          // The last page was torn, so it's as if it had never been started.
          broken_ring_is_absent(found, earlier, pages, ring, drafts[..drafts.size - 1], spare)
        }
      }
    }
  }
}

// A flash with no whole page, such as a new one, is an empty store.
pub proof fn blank_flash_is_empty(image: Image, pages: Pages) {
  require image.cells.all(cell => cell.page() is none) and pages.all(found => found is none)

  claim stands_for(image, pages)
}

// The same pages, in a store that has another number of keys.
pub spec fn with_key_count(pages: Pages, key_count: Size) -> Pages {
  range_list(0, key_count).map(key => if key < pages.size { pages[key] } else { none })
}

// A flash can be opened with more keys, or with fewer if no page on it names the rest. The slots
// are the last keys, so this is also how the room for names changes.
pub proof fn key_count_can_change(image: Image, pages: Pages, key_count: Size) {
  require key_count >= pages.size or has_keys_below(image.cells, key_count)

  resized = with_key_count(pages, key_count)
  claim if stands_for(image, pages) {
    stands_for(image, resized)
      and every page in pages[min(key_count, pages.size)..] { page is none }
  }

  prove every ring: BrokenRing {
    if holds(image, pages, ring.drafts) {
      stands_for(image, resized)
        and every page in pages[min(key_count, pages.size)..] { page is none }
    }
  } by {
    if holds(image, pages, ring.drafts) {
      prove has_keys_below(image.cells, key_count)
      prove every key in 0..key_count { version_in(resized, key) == version_in(pages, key) }
      prove survive(resized, image)
      drafts =
        ring.drafts.filter(draft => draft.page.key < key_count and draft.page.next_key < key_count)
      prove is_broken_ring(resized, drafts)
      prove are_closed(resized)
    }
  }
}
