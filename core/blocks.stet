// Counts the live pages in each block, and keeps a queue of blocks for each count, so that choosing
// a block to fill or to reclaim takes no search of the device. The queue for 0 is the free blocks.

import ../flash { Block, Geometry }

data Node { previous: Size, next: Size }

pub type Blocks {
  live: List<Size>,
  // The queues are circular lists. There's a node for each block, and then an anchor for each
  // count.
  nodes: List<Node>,
  // The block that's being filled, which is in no queue.
  open: Block? = none,
  pub readonly free_count: Size = 0,
}

// Every block starts out free.
pub fn Blocks.new(geometry: Geometry) -> Blocks {
  node_count = geometry.block_count + geometry.pages_per_block + 1
  var blocks = Blocks {
    live: List.filled(geometry.block_count, 0),
    nodes: List.filled_by(node_count, at => Node { previous: at, next: at }),
  }

  for block in 0..geometry.block_count { blocks.enqueue(block) }
  blocks
}

pub fn Blocks.live_pages(self, block: Block) -> Size { @live[block] }

pub fn Blocks.add_page(edit self, block: Block) { @set_live(block, @live[block] + 1) }

pub fn Blocks.remove_page(edit self, block: Block) { @set_live(block, @live[block] - 1) }

// Opens the block that has been free the longest, which spreads the wear.
pub fn Blocks.open_free(edit self) -> Block {
  require @open is none

  block = @first_with(0) else panic("room is made before a page is written")
  @dequeue(block)
  @open = block
  block
}

pub fn Blocks.close(edit self) {
  block = @open.take() else panic("only an open block is closed")
  @enqueue(block)
}

// Returns the block that's cheapest to reclaim, of those that aren't free, open or wholly live.
pub fn Blocks.emptiest(self) -> Block? {
  pages_per_block = @nodes.size - @live.size - 1
  for count in 1..pages_per_block {
    if @first_with(count) is some(block) { return block }
  }

  none
}

fn Blocks.anchor(self, count: Size) -> Size { @live.size + count }

fn Blocks.first_with(self, count: Size) -> Block? {
  first = @nodes[@anchor(count)].next
  if first == @anchor(count) { none } else { first }
}

fn Blocks.set_live(edit self, block: Block, count: Size) {
  is_queued = @open != block
  if is_queued { @dequeue(block) }
  @live[block] = count
  if is_queued { @enqueue(block) }
}

fn Blocks.enqueue(edit self, block: Block) {
  anchor = @anchor(@live[block])
  last = @nodes[anchor].previous
  @nodes[block] = Node { previous: last, next: anchor }
  @nodes[last].next = block
  @nodes[anchor].previous = block
  if @live[block] == 0 { @free_count += 1 }
}

fn Blocks.dequeue(edit self, block: Block) {
  Node { previous, next } = @nodes[block]
  @nodes[previous].next = next
  @nodes[next].previous = previous
  if @live[block] == 0 { @free_count -= 1 }
}
