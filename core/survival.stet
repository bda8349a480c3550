// What has to stay true of the flash while pages are moved and blocks are erased.

import ./mirror { Cell, Image, Record, block_at }

// Each key's committed page, or none if it has never been written.
pub type Pages = List<Record?>

// A page of a transaction that isn't known to be committed.
pub spec data Draft { address: Int, page: Record }

// Whether all of these pages are whole, and would be even if one of the blocks were erased. So
// recovery will find each of them, and have a block to work in.
pub spec fn survive(pages: Pages, image: Image) -> Bool {
  opaque
  any spare in 0..image.geometry.block_count { survive_without(pages, image, spare) }
}

pub spec fn survive_without(pages: Pages, image: Image, block: Int) -> Bool {
  every found in pages {
    if found is some(page) {
      any at, cell in image.cells {
        cell == :whole(page) and block_at(image.geometry, at) != block
      }
    }
  }
}

// Whether all that has been programmed since `earlier` is copies of these pages.
pub spec fn has_only_copies(cells: [Cell], earlier: [Cell], pages: Pages) -> Bool {
  cells.size == earlier.size and every at, cell in cells {
    if cell.page() is some(page) { earlier[at].page() == page or pages.has(page) }
  }
}

// Whether all that has been programmed since `earlier` is these drafts.
pub spec fn has_only_drafts(cells: [Cell], earlier: [Cell], drafts: [Draft]) -> Bool {
  cells.size == earlier.size and every at, cell in cells {
    if cell.page() is some(page) {
      earlier[at].page() == page or drafts.has(Draft { address: at, page })
    }
  }
}

pub spec fn are_whole(drafts: [Draft], cells: [Cell]) -> Bool {
  every draft in drafts { cells.get(draft.address) == Cell.whole(draft.page) }
}
