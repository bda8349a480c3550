// A fixed number of queues of blocks, where a block can leave from the middle in one step.

import ../flash { Block }

data Node { previous: Size, next: Size }

// A block's rank is higher than that of the one before it, so every queue leads back to its anchor.
spec data Rank { value: Int }

// The queues are circular lists. There's a node for each block, and then an anchor for each queue.
pub type Queues {
  pub readonly block_count: Size,
  pub readonly queue_count: Size,
  nodes: List<Node>,
  // Which queue each node is in.
  owners: ProofOnly<List<Int?>>,
  ranks: ProofOnly<List<Rank>>,
}
  claim @nodes.size == @block_count + @queue_count
  claim @owners.size == @nodes.size and @ranks.size == @nodes.size
  claim is_linked(@nodes, @owners, @ranks, @block_count)

pub spec fn Queues.queue_of(self, block: Int) -> Int? {
  if 0 <= block < @block_count { @owners[block] } else { none }
}

pub fn Queues.new(block_count: Size, queue_count: Size) -> Queues {
  claim result.block_count == block_count and result.queue_count == queue_count
  claim every block in 0..block_count { result.queue_of(block) is none }

  node_count = block_count + queue_count
  Queues {
    block_count,
    queue_count,
    nodes: List.filled_by(node_count, at => Node { previous: at, next: at }),
    owners: proof_only(
      range_list(0, node_count)
        .map(at => if at < block_count { none } else { some(at - block_count) })
    ),
    ranks: proof_only(range_list(0, node_count).map(_ => Rank { value: 0 })),
  }
}

// Returns the block that has been in the queue the longest.
pub fn Queues.first(self, queue: Size) -> Block? {
  proved require queue < @queue_count
  claim never panics
  claim if result is some(block) { block < @block_count and @queue_of(block) == queue }
  claim if result is none {
    every block in 0..@block_count { @queue_of(block) != queue }
  }

  anchor = @block_count + queue
  first = @nodes[anchor].next
  prove every block in 0..@block_count {
    if @owners[block] == queue { first != anchor }
  } by {
    member_leads_to_anchor(@nodes, @owners, @ranks, @block_count, block, queue)
  }

  if first == anchor { none } else { first }
}

pub fn Queues.push(edit self, queue: Size, block: Block) {
  proved require queue < @queue_count and block < @block_count and @queue_of(block) is none
  claim never panics
  claim @block_count == old @block_count and @queue_count == old @queue_count
  claim every other in 0..@block_count {
    @queue_of(other) == if other == block { some(queue) } else { (old self).queue_of(other) }
  }

  anchor = @block_count + queue
  last = @nodes[anchor].previous
  @nodes[block] = Node { previous: last, next: anchor }
  @nodes[last].next = block
  @nodes[anchor].previous = block
  @owners = proof_only(@owners.with_item_at(block, some(queue)))
  @ranks = proof_only(@ranks.with_item_at(block, Rank { value: @ranks[last].value + 1 }))
}

pub fn Queues.remove(edit self, block: Block) {
  proved require @queue_of(block) is not none
  claim never panics
  claim @block_count == old @block_count and @queue_count == old @queue_count
  claim every other in 0..@block_count {
    @queue_of(other) == if other == block { none } else { (old self).queue_of(other) }
  }

  Node { previous, next } = @nodes[block]
  @nodes[previous].next = next
  @nodes[next].previous = previous
  @owners = proof_only(@owners.with_item_at(block, none))
}

spec fn is_linked(nodes: [Node], owners: [Int?], ranks: [Rank], block_count: Int) -> Bool {
  opaque
  owners.size == nodes.size and ranks.size == nodes.size and every at, node in nodes {
    ranks[at].value >= 0
      and (at < block_count or owners[at] == at - block_count)
      and if owners[at] is not none {
        node.next < nodes.size
          and node.previous < nodes.size
          and owners[node.next] == owners[at]
          and owners[node.previous] == owners[at]
          and nodes[node.next].previous == at
          and nodes[node.previous].next == at
          and (at >= block_count or ranks[node.previous].value < ranks[at].value)
      }
  }
}

proof fn member_leads_to_anchor(
  nodes: [Node],
  owners: [Int?],
  ranks: [Rank],
  block_count: Int,
  block: Int,
  queue: Int,
) {
  require is_linked(nodes, owners, ranks, block_count)
  require 0 <= block < block_count and 0 <= queue and block_count + queue < nodes.size,
    owners[block] == queue
  decreases ranks[block].value

  claim nodes[block_count + queue].next != block_count + queue

  previous = nodes[block].previous
  if previous < block_count {
    member_leads_to_anchor(nodes, owners, ranks, block_count, previous, queue)
  }
}
