const four_blocks = Geometry { page_size: 64, pages_per_block: 3, block_count: 4 }

type Pick = Int where 0 <= it < 4
type Step = add(Pick) | remove(Pick) | open_or_close

test "the blocks' queues agree with a search of their counts of live pages" (steps: List<Step>) {
  var blocks = Blocks.new(four_blocks), live = [0; 4], open: Int? = none
  for step in steps {
    match step {
      :add(block) => if live[block] < 3 {
        blocks.add_page(block)
        live[block] += 1
      }
      :remove(block) => if live[block] > 0 {
        blocks.remove_page(block)
        live[block] -= 1
      }
      :open_or_close => if open.take() is not none {
        blocks.close()
      } else if live.has(0) {
        block = blocks.open_free()
        expect live[block] == 0
        open = block
      }
    }

    closed = [0, 1, 2, 3].filter(block => open != block).map(block => live[block])
    expect blocks.free_count == closed.count(count => count == 0)
    expect blocks.emptiest().map(block => live[block]) == closed.filter(n => 0 < n < 3).min()
    if blocks.emptiest() is some(block) { expect open != block }
  }
}

test "free blocks take turns" {
  var blocks = Blocks.new(four_blocks)
  for turn in 0..10 {
    expect blocks.open_free() == turn % 4
    blocks.close()
  }
}

test "rotating changes which free block is first, and each still gets its turn" (seed: u64) {
  var blocks = Blocks.new(four_blocks), turns = List<Block>()
  blocks.add_page(1)
  blocks.rotate_free(seed)
  for _ in 0..3 {
    turns.push(blocks.open_free())
    blocks.close()
  }

  expect turns == [0, 2, 3] or turns == [2, 3, 0] or turns == [3, 0, 2]
}
