// Why a store that has slots can be opened with another number of keys. The flash doesn't change,
// but the slots follow the keys in memory, so they move up or down. `protocol.key_count_can_change`
// covers another number of slots.

import ./mirror { Cell, Image, Record, cell_of }
import ./protocol {
  BrokenRing, are_closed, holds, is_broken_ring, stands_for, version_in, was_committed,
}
import ./slots { max_key_count }
import ./survival { Draft, Pages, survive, survive_without }

// A store that had `from` keys is opened with `to`.
pub spec data Shift { from: Size, to: Size }

spec fn Shift.drops(self, key: Int) -> Bool { @to <= key < @from }

pub spec fn Shift.keeps(self, page: Record) -> Bool {
  not @drops(page.key) and not @drops(page.next_key)
}

spec fn Shift.key(self, key: Int) -> Int {
  if key < @from { key } else { key - @from + @to }
}

spec fn Shift.page(self, page: Record) -> Record {
  Record { ..page, key: @key(page.key), next_key: @key(page.next_key) }
}

pub spec fn Shift.cell(self, cell: Cell) -> Cell {
  match cell {
    :whole(page) => :whole(@page(page))
    :doubtful(page) => :doubtful(@page(page))
    :erased | :unreadable => cell
  }
}

pub spec fn Shift.image(self, image: Image) -> Image {
  Image { ..image, cells: image.cells.map(cell => @cell(cell)) }
}

// Each key and slot keeps its page, and a new key has none.
pub spec fn Shift.pages(self, pages: Pages) -> Pages {
  require @from <= pages.size

  range_list(0, pages.size - @from + @to).map(key => {
    if @from <= key < @to {
      none
    } else {
      pages[if key < @to { key } else { key - @to + @from }].map(page => @page(page))
    }
  })
}

// This is how the next scan reads each page.
pub proof fn scan_finds_shifted_pages(shift: Shift, bytes: [u8], name_room: Size) {
  require max(shift.from, shift.to) + name_room <= max_key_count

  cell = cell_of(bytes, shift.from)
  claim if (if cell.page() is some(page) {
    shift.keeps(page) and max(page.key, page.next_key) < shift.from + name_room
  }) {
    cell_of(bytes, shift.to) == shift.cell(cell)
  }
}

// So the flash stands for the same values, if no page on it names a key that's left out.
pub proof fn shift_keeps_every_value(shift: Shift, image: Image, pages: Pages) {
  require shift.from <= pages.size
  require every cell in image.cells {
    if cell.page() is some(page) { shift.keeps(page) }
  }

  claim if stands_for(image, pages) { stands_for(shift.image(image), shift.pages(pages)) }
  claim if stands_for(image, pages) {
    every key, found in pages {
      if shift.drops(key) {
        found is none
      } else {
        shift.pages(pages)[shift.key(key)]?.value == found?.value
      }
    }
  }

  prove every ring: BrokenRing {
    if holds(image, pages, ring.drafts) { stands_for(shift.image(image), shift.pages(pages)) }
  } by {
    if holds(image, pages, ring.drafts) { shift_keeps_rings(shift, image, pages, ring.drafts) }
  }
}

proof fn shift_keeps_rings(shift: Shift, image: Image, pages: Pages, drafts: [Draft]) {
  require shift.from <= pages.size and holds(image, pages, drafts)
  require every cell in image.cells {
    if cell.page() is some(page) { shift.keeps(page) }
  }

  claim stands_for(shift.image(image), shift.pages(pages))

  shifted = shift.pages(pages)
  kept = drafts.filter(draft => shift.keeps(draft.page))
  ring = BrokenRing { drafts: kept.map(draft => Draft { ..draft, page: shift.page(draft.page) }) }
  unfold holds(image, pages, drafts)
  prove every key, found in pages {
    shift.drops(key)
      or (shifted[shift.key(key)] == found.map(page => shift.page(page))
        and version_in(shifted, shift.key(key)) == version_in(pages, key))
  }

  prove every found in pages {
    if found is some(page) { shift.keeps(page) }
  }

  prove are_closed(shifted)

  prove survive(shifted, shift.image(image))
  prove is_broken_ring(pages, kept)
  prove is_broken_ring(shifted, ring.drafts)
  prove every address, cell in image.cells {
    if cell.page() is some(page) {
      was_committed(shifted, shift.page(page))
        or ring.drafts.has(Draft { address, page: shift.page(page) })
    }
  }
}
