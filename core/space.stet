// Places pages on the flash, tracks which are live, and reclaims the rest.
//
// One block is always kept spare. Only `evacuate` may use it, and until that has freed another
// block, the spare holds nothing but copies. So wherever the power fails, recovery finds a block to
// work in.

part proofs/bookkeeping

import ../flash { Address, Block, Flash, Geometry }
import ./blocks { Blocks }

pub type Space {
  pub readonly geometry: Geometry,
  blocks: Blocks,
  // Where each key's live page is, and which key's live page is at each address.
  pub readonly addresses: List<Address?>,
  keys: List<u32?>,
  // The part of the open block that's still to be written.
  cursor: Address = 0,
  pub readonly pages_left: Size = 0,
  // The pages that have been appended and not yet assigned, oldest first.
  pub readonly pending: ProofOnly<List<Address>> = proof_only([]),
}

// The most pages that can be in use at once, counting a transaction's old and new versions. It
// leaves out the spare block, and the open one, whose stale pages can't be reclaimed until it's
// full.
pub fn capacity(geometry: Geometry) -> Size {
  max(geometry.block_count - 2, 0) * geometry.pages_per_block
}

// How many pages can be appended without touching the spare. It's negative if there's no spare.
pub spec fn Space.room(self) -> Int {
  @pages_left + (@blocks.free_count - 1) * @geometry.pages_per_block
}

// Whether the space is between transactions, and has its spare block.
pub spec fn Space.is_ready(self) -> Bool { @is_valid() and @pending.is_empty() and @room() >= 0 }

// Whether the tables and the counts agree.
pub spec fn Space.is_valid(self) -> Bool {
  @has_its_sizes() and @has_matching_tables() and @has_true_counts() and @has_clear_cursor()
}

// Takes the address of each key's live page. No block is open at first, since the blank pages of a
// partly written one may have been touched by a program that the power cut short.
pub fn Space.new(geometry: Geometry, addresses: [Address?]) -> Space {
  claim result.geometry == geometry and result.addresses == addresses and result.pages_left == 0
  claim every spare in 0..geometry.block_count {
    if avoids(geometry, addresses, spare) { result.is_ready() }
  }

  var space = Space {
    geometry,
    blocks: Blocks.new(geometry),
    addresses: List.filled(addresses.size, none),
    keys: List.filled(geometry.page_count(), none),
  }

  for key, found in addresses {
    invariant space.is_valid() and space.pending.is_empty() and space.pages_left == 0
    invariant space.geometry == geometry and space.addresses.size == addresses.size
    invariant every k, at in space.addresses {
      at == if k < key { addresses[k] } else { none }
    }

    address = found else continue
    if space.keys[address] is not none { panic("no two keys share a page") }
    space.keep(address)
    space.assign(u32(key), address)
  }

  space
}

// Whether none of these pages is in the block.
pub spec fn avoids(geometry: Geometry, addresses: [Address?], block: Int) -> Bool {
  every found in addresses {
    if found is some(at) { geometry.block_of(at) != block }
  }
}

pub fn Space.address_of(self, key: u32) -> Address? { @addresses[key] }

// Reclaims blocks until this many pages can be appended without touching the spare.
pub fn Space.make_room(edit self, pages: Size) {
  proved require @is_ready() and @addresses.size + pages <= capacity(@geometry)

  claim terminates
  claim if succeeds { @is_ready() and @room() >= pages }
  claim @geometry == old @geometry and @addresses.size == old @addresses.size

  while @pages_left + (@blocks.free_count - 1) * @geometry.pages_per_block < pages {
    invariant @is_ready() and @geometry == old @geometry and @addresses.size == old @addresses.size
    decreases pages - @room()

    @evacuate(@victim())
  }
}

// Chooses a block that's worth reclaiming. Within capacity, there always is one.
fn Space.victim(self) -> Block {
  proved require @is_ready() and @addresses.size + @room() < capacity(@geometry)

  claim never panics
  claim result < @geometry.block_count and @blocks.open != result
  claim 0 < @blocks.live[result] < @geometry.pages_per_block

  proof full_blocks_hold_their_pages(@blocks.live, @blocks.open, @geometry.pages_per_block)
  @blocks.emptiest() else panic("within capacity, some block has a stale page")
}

// Programs the next page. It's kept from then on, but only replaces its key's old page at `assign`.
pub fn Space.append(edit self, bytes: [u8]) -> Address {
  require bytes.size == @geometry.page_size
  proved require @is_valid() and @room() > -@geometry.pages_per_block

  claim @geometry == old @geometry and @addresses == old @addresses
  claim if succeeds {
    @is_valid() and @pending == old @pending + [result] and @room() == (old self).room() - 1
  }

  claim if succeeds {
    every block, count in old @blocks.live {
      if count > 0 and old @blocks.open != block {
        @blocks.live[block] == count and @blocks.open != block
      }
    }
  }

  if @pages_left == 0 { @open_block() }

  address = @cursor
  Flash.program(address, bytes)
  @cursor += 1
  @pages_left -= 1
  @keep(address)
  if @pages_left == 0 { @blocks.close() }
  address
}

// Counts a page as live, so that its block isn't reused.
fn Space.keep(edit self, address: Address) {
  @blocks.add_page(@geometry.block_of(address))
  @pending = proof_only(@pending + [address])
}

// Makes an appended page its key's live one, which lets the old one be erased.
pub fn Space.assign(edit self, key: u32, address: Address) {
  proved require @is_valid() and @pending.first() == address and key < @addresses.size

  claim never panics
  claim @is_valid() and @geometry == old @geometry and @pages_left == old @pages_left
  claim @pending == (old @pending)[1..]
    and @addresses == (old @addresses).with_item_at(key, some(address))
  claim @blocks.open == old @blocks.open
  claim every block, count in old @blocks.live {
    @blocks.live[block]
      == count - Int((old @addresses)[key] is some(stale) and @geometry.block_of(stale) == block)
  }

  claim @room() >= (old self).room()
  claim if (old @addresses)[key] is some(stale) {
    @room()
      == (old self).room()
        + if @blocks.is_free(@geometry.block_of(stale)) { @geometry.pages_per_block } else { 0 }
  }

  if @addresses[key] is some(stale) {
    @keys[stale] = none
    @blocks.remove_page(@geometry.block_of(stale))
  }

  @addresses[key] = address
  @keys[address] = key
  @pending = proof_only(@pending[1..])
}

// Erases these blocks now, after moving their live pages.
pub fn Space.purge(edit self, blocks: [Block]) {
  require @pages_left == 0
  proved require @is_ready() and blocks.all_distinct(block => block)
  proved require every block in blocks { block < @geometry.block_count }

  claim @geometry == old @geometry and @addresses.size == old @addresses.size
  claim if succeeds { @is_ready() }

  // The free ones go first, or one could be opened for another's pages before its own turn came.
  ordered = blocks.sorted_by(block => @blocks.live[block])
  for done, block in ordered {
    invariant @is_ready() and @geometry == old @geometry and @addresses.size == old @addresses.size
    invariant every later in ordered[done..] {
      later < @blocks.live.size
        and @blocks.open != later
        and @blocks.live[later] == (old @blocks.live)[later]
    }

    if @blocks.live[block] > 0 { @evacuate(block) }
    proof empty_block_is_avoided(self, block)
    @erase(block)
  }
}

// Frees a block by copying its live pages byte for byte, so that they keep their versions and
// links.
fn Space.evacuate(edit self, block: Block) {
  proved require @is_ready() and block < @geometry.block_count
  proved require @blocks.open != block and @blocks.live[block] > 0

  claim @geometry == old @geometry and @addresses.size == old @addresses.size
  claim if succeeds { @is_ready() and @blocks.is_free(block) }
  claim if succeeds {
    @room() == (old self).room() + @geometry.pages_per_block - (old @blocks.live)[block]
  }

  claim if succeeds {
    every other, count in old @blocks.live {
      if other != block and count > 0 and old @blocks.open != other {
        @blocks.live[other] == count and @blocks.open != other
      }
    }
  }

  var bytes = List.filled(@geometry.page_size, u8(0))
  start = @geometry.start_of(block)
  for address in start..@geometry.start_of(block + 1) {
    invariant @is_valid() and @pending.is_empty() and @blocks.open != block
    invariant @geometry == old @geometry and @addresses.size == old @addresses.size
    invariant every moved in start..address { @keys[moved] is none }
    invariant @room()
      == (old self).room()
        - (old @blocks.live)[block]
        + if @blocks.live[block] == 0 { @geometry.pages_per_block } else { @blocks.live[block] }
    invariant every other, count in old @blocks.live {
      if other != block and count > 0 and old @blocks.open != other {
        @blocks.live[other] == count and @blocks.open != other
      }
    }

    key = @keys[address] else continue
    prove @geometry.block_of(address) == block
    proof empty_block_is_avoided(self, block)
    prove @blocks.live[block] > 0
    Flash.read(address, edit bytes)
    moved_to = @append(bytes)
    @assign(key, moved_to)
  }

  prove avoids(@geometry, @addresses, block)
  proof empty_block_is_avoided(self, block)
}

// A block is erased even if it reads as blank, since its last erase may have been cut short.
fn Space.open_block(edit self) {
  proved require @is_valid() and @pages_left == 0 and @blocks.free_count > 0

  claim @geometry == old @geometry and @addresses == old @addresses and @pending == old @pending
  claim @blocks.live == old @blocks.live
  claim if succeeds {
    @is_valid()
      and @room() == (old self).room()
      and @blocks.open is some(block)
      and @blocks.live[block] == 0
  }

  block = @blocks.open_free()
  @erase(block)
  @cursor = @geometry.start_of(block)
  @pages_left = @geometry.pages_per_block
}

fn Space.erase(self, block: Block) {
  require @keys[@geometry.start_of(block)..@geometry.start_of(block + 1)].all(key => key is none)
  proved require avoids(@geometry, @addresses, block)
    and pending_in(@geometry, @pending, block) == 0

  Flash.erase(block)
}
