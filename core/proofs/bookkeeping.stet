// How a Space's tables, counts and cursor agree with each other.

part of space

spec fn Space.has_its_sizes(self) -> Bool {
  @keys.size == @geometry.pages_per_block * @geometry.block_count
    and @blocks.live.size == @geometry.block_count
    and @blocks.pages_per_block == @geometry.pages_per_block
}

spec fn Space.has_matching_tables(self) -> Bool {
  (every key, found in @addresses {
    if found is some(at) {
      at < @keys.size and @keys[at] is some(owner) and owner == key
    }
  })
    and (every at, found in @keys {
      if found is some(key) {
        key < @addresses.size and @addresses[key] is some(home) and home == at
      }
    })
    and (every draft in @pending {
      0 <= draft.address < @keys.size and @keys[draft.address] is none
    })
    and @pending.all_distinct(draft => draft.address)
}

spec fn Space.has_true_counts(self) -> Bool {
  @blocks.live.sum() == @addresses.count(found => found is not none) + @pending.size
    and every block, count in @blocks.live {
      count == live_in(@geometry, @addresses, block) + pending_in(@geometry, @pending, block)
    }
}

spec fn live_in(geometry: Geometry, addresses: [Address?], block: Int) -> Int {
  addresses.count(found => found is some(at) and block_at(geometry, at) == block)
}

spec fn pending_in(geometry: Geometry, pending: [Draft], block: Int) -> Int {
  pending.count(draft => block_at(geometry, draft.address) == block)
}

// The cursor runs to the end of the open block, and nothing is kept beyond it.
spec fn Space.has_clear_cursor(self) -> Bool {
  block = @blocks.open else return @pages_left == 0
  0 < @pages_left <= @geometry.pages_per_block - @blocks.live[block]
    and @cursor + @pages_left == (block + 1) * @geometry.pages_per_block
    and @cursor + @pages_left <= @keys.size
    and (every at in @cursor..@cursor + @pages_left { @keys[at] is none })
    and every draft in @pending { not @cursor <= draft.address < @cursor + @pages_left }
}

// Whether each key's page is whole, at the address that's recorded for it.
spec fn are_at(pages: Pages, addresses: [Address?], cells: [Cell]) -> Bool {
  pages.size == addresses.size and every key, found in addresses {
    if found is some(at) {
      pages[key] is some(page) and cells.get(at) == Cell.whole(page)
    } else {
      pages[key] is none
    }
  }
}

spec fn Space.is_erased_ahead(self) -> Bool {
  every at in @cursor..@cursor + @pages_left { @mirror.cells.get(at) == Cell.erased }
}

// Whether each whole page is still there, unless its block had nothing live.
spec fn Space.is_undisturbed_in(self, cells: [Cell]) -> Bool {
  every at, cell in @mirror.cells {
    if cell is :whole(_) and @blocks.live.get(block_at(@geometry, at)) != 0 {
      cells.get(at) == cell
    }
  }
}

// Whether the blocks that were closed, and had something live, are as they were.
spec fn Space.has_same_closed_blocks(self, earlier: Space, except_block: Block?) -> Bool {
  @blocks.live.size == earlier.blocks.live.size and every block, count in earlier.blocks.live {
    if count > 0 and except_block != block {
      @blocks.live[block] >= count
        and (earlier.blocks.open == block
          or (@blocks.live[block] == count and @blocks.open != block))
    }
  }
}

// A space that has its spare block could lose it, and still have every page.
proof fn spare_is_not_needed(space: Space, cells: [Cell]) {
  require space.is_valid()
    and space.has_its_pages()
    and space.room() >= 0
    and space.is_undisturbed_in(cells)

  claim survive(space.pages, Image { geometry: space.geometry, cells })

  spare = space.spare()
  image = Image { geometry: space.geometry, cells }
  prove every key, found in space.addresses {
    if found is some(at) {
      space.pages[key] is some(page) and cells.get(at) == Cell.whole(page)
    }
  } by {
    if found is some(at) { empty_block_is_avoided(space, block_at(space.geometry, at)) }
  }

  prove survive_without(space.pages, image, spare)
}

proof fn live_pages_are_counted(space: Space) {
  require space.is_ready()

  claim space.blocks.live.sum() == space.pages.count(page => page is not none)
}

proof fn some_block_is_empty(space: Space) {
  require space.is_valid() and space.room() >= 0

  claim any block in 0..space.geometry.block_count { space.blocks.live[block] == 0 }
}

proof fn empty_block_is_avoided(space: Space, block: Int) {
  require space.is_valid() and 0 <= block < space.geometry.block_count

  claim (space.blocks.live[block] == 0)
    == (avoids(space.geometry, space.addresses, block)
      and pending_in(space.geometry, space.pending, block) == 0)
}

// If no block is worth reclaiming, all but the free ones and the open one are wholly live.
proof fn full_blocks_hold_their_pages(live: [Size], open: Block?, pages_per_block: Int) {
  require pages_per_block > 0

  claim if every block, count in live { open == block or count == 0 or count == pages_per_block } {
    live.sum()
      >= (
        live.size - live.count(count => count == 0)
          - Int(open is some(block) and block < live.size and live[block] > 0)
      ) * pages_per_block
  }

  if live.size > 0 {
    full_blocks_hold_their_pages(live[..live.size - 1], open, pages_per_block)
  }
}

// A block's live pages all have different addresses, so it isn't full while one is unused.
proof fn unused_page_leaves_room(space: Space, address: Address) {
  require space.is_valid() and space.pending.is_empty()
  require address < space.keys.size and space.keys[address] is none

  block = block_at(space.geometry, address)
  claim block < space.blocks.live.size and space.blocks.live[block] < space.geometry.pages_per_block

  start = block * space.geometry.pages_per_block
  inside =
    space.addresses.filter(found => found is some(at) and block_at(space.geometry, at) == block)
  pigeonhole_in_range(
    inside + [some(address)],
    found => found else 0,
    start,
    start + space.geometry.pages_per_block,
  )
}
