// Counts the live pages in each block, and keeps a queue of blocks for each count, so that choosing
// a block to fill or to reclaim takes no search of the device. The queue for 0 is the free blocks.

import random
import ../flash { Block, Geometry }
import ./queues { Queues }

pub type Blocks {
  pub readonly pages_per_block: Size,
  pub readonly live: List<Size>,
  queues: Queues,
  // The block that's being filled, which is in no queue.
  pub readonly open: Block? = none,
  pub readonly free_count: Size,
}
  claim @queues.block_count == @live.size and @queues.queue_count == @pages_per_block + 1
  claim if @open is some(block) { block < @live.size }
  claim every count in @live { count <= @pages_per_block }
  claim every block, count in @live {
    @queues.queue_of(block) == if @open == block { none } else { some(count) }
  }
  claim @free_count
    == @live.count(count => count == 0) - Int(@open is some(block) and @live[block] == 0)

pub spec fn Blocks.is_free(self, block: Int) -> Bool {
  0 <= block < @live.size and @live[block] == 0 and @open != block
}

// Every block starts out free.
pub fn Blocks.new(geometry: Geometry) -> Blocks {
  claim result.pages_per_block == geometry.pages_per_block and result.open is none
  claim result.live.size == geometry.block_count and result.live.all(count => count == 0)

  Geometry { pages_per_block, block_count, .. } = geometry
  var queues = Queues.new(block_count, pages_per_block + 1)
  for block in 0..block_count {
    invariant queues.block_count == block_count and queues.queue_count == pages_per_block + 1
    invariant every other in 0..block_count {
      queues.queue_of(other) == if other < block { some(0) } else { none }
    }

    queues.push(0, block)
  }

  Blocks { pages_per_block, live: List.filled(block_count, 0), queues, free_count: block_count }
}

pub fn Blocks.add_page(edit self, block: Block) {
  require block < @live.size and @live[block] < @pages_per_block

  claim never panics

  @set_live(block, @live[block] + 1)
}

pub fn Blocks.remove_page(edit self, block: Block) {
  require block < @live.size and @live[block] > 0

  claim never panics

  @set_live(block, @live[block] - 1)
}

// Opens the block that has been free the longest, which spreads the wear.
pub fn Blocks.open_free(edit self) -> Block {
  require @open is none, @free_count > 0

  claim never panics
  claim (old self).is_free(result) and @open == result and @free_count == old @free_count - 1
  claim @live == old @live and @pages_per_block == old @pages_per_block

  block = @queues.first(0) else panic("a free block is in the queue for 0")
  @queues.remove(block)
  @free_count -= 1
  @open = block
  block
}

pub fn Blocks.close(edit self) {
  require @open is not none

  claim never panics
  claim @open is none and @live == old @live and @pages_per_block == old @pages_per_block

  block = @open.take() else panic("only an open block is closed")
  @queues.push(@live[block], block)
  if @live[block] == 0 { @free_count += 1 }
}

// Has the free blocks start their turns from the one that this seed picks. A plain remainder of the
// seed would keep to a few blocks whenever it grew in steps that share a factor with their number.
pub fn Blocks.rotate_free(edit self, seed: u64) {
  require @open is none

  claim @open is none and @live == old @live and @pages_per_block == old @pages_per_block
  claim @free_count == old @free_count

  if @free_count == 0 { return }

  var rng = random.new(seed)
  for _ in 0..rng.below(@free_count) {
    _ = @open_free()
    @close()
  }
}

// Returns the block that's cheapest to reclaim, of those that aren't free, open or wholly live.
pub fn Blocks.emptiest(self) -> Block? {
  claim never panics
  claim if result is some(block) {
    block < @live.size and @open != block and 0 < @live[block] < @pages_per_block
  }

  claim if result is none {
    every block, count in @live { @open == block or count == 0 or count == @pages_per_block }
  }

  for count in 1..@pages_per_block {
    invariant every block, live in @live { @open == block or not 0 < live < count }

    if @queues.first(count) is some(block) { return block }
  }

  none
}

fn Blocks.set_live(edit self, block: Block, count: Size) {
  require block < @live.size, count <= @pages_per_block

  claim never panics
  claim @live == (old @live).with_item_at(block, count)
  claim @open == old @open and @pages_per_block == old @pages_per_block

  if @open != block {
    @queues.remove(block)
    @queues.push(count, block)
    @free_count += Int(count == 0) - Int(@live[block] == 0)
  }

  @live[block] = count
}
