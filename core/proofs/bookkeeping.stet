// How a Space's tables, counts and cursor agree with each other.

part of space

spec fn Space.has_its_sizes(self) -> Bool {
  @keys.size == @geometry.pages_per_block * @geometry.block_count
    and @blocks.live.size == @geometry.block_count
    and @blocks.pages_per_block == @geometry.pages_per_block
}

spec fn Space.has_matching_tables(self) -> Bool {
  (every key, found in @addresses {
    if found is some(at) {
      at < @keys.size and @keys[at] is some(owner) and owner == key
    }
  })
    and (every at, found in @keys {
      if found is some(key) {
        key < @addresses.size and @addresses[key] is some(home) and home == at
      }
    })
    and (every at in @pending { at < @keys.size and @keys[at] is none })
    and @pending.all_distinct(at => at)
}

spec fn Space.has_true_counts(self) -> Bool {
  @blocks.live.sum() == @addresses.count(found => found is not none) + @pending.size
    and every block, count in @blocks.live {
      count == live_in(@geometry, @addresses, block) + pending_in(@geometry, @pending, block)
    }
}

spec fn live_in(geometry: Geometry, addresses: [Address?], block: Int) -> Int {
  addresses.count(found => found is some(at) and geometry.block_of(at) == block)
}

spec fn pending_in(geometry: Geometry, pending: [Address], block: Int) -> Int {
  pending.count(at => geometry.block_of(at) == block)
}

// The cursor runs to the end of the open block, and nothing is kept beyond it.
spec fn Space.has_clear_cursor(self) -> Bool {
  block = @blocks.open else return @pages_left == 0
  0 < @pages_left <= @geometry.pages_per_block - @blocks.live[block]
    and @cursor + @pages_left == (block + 1) * @geometry.pages_per_block
    and @cursor + @pages_left <= @keys.size
    and every at in @cursor..@cursor + @pages_left { @keys[at] is none and not @pending.has(at) }
}

proof fn empty_block_is_avoided(space: Space, block: Int) {
  require space.is_valid() and 0 <= block < space.geometry.block_count

  claim (space.blocks.live[block] == 0)
    == (avoids(space.geometry, space.addresses, block)
      and pending_in(space.geometry, space.pending, block) == 0)
}

// If no block is worth reclaiming, all but the free ones and the open one are wholly live.
proof fn full_blocks_hold_their_pages(live: [Size], open: Block?, pages_per_block: Int) {
  require pages_per_block > 0

  claim if every block, count in live { open == block or count == 0 or count == pages_per_block } {
    live.sum()
      >= (
        live.size - live.count(count => count == 0)
          - Int(open is some(block) and block < live.size and live[block] > 0)
      ) * pages_per_block
  }

  if live.size > 0 {
    full_blocks_hold_their_pages(live[..live.size - 1], open, pages_per_block)
  }
}
