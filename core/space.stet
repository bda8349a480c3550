// Places pages on the flash, tracks which are live, and reclaims the rest.
//
// One block is always kept spare. Only `evacuate` may use it, and until that has freed another
// block, the spare holds nothing but copies. So wherever the power fails, recovery finds a block to
// work in.

part proofs/bookkeeping

// Running out of room would show as a panic, which the other claims say nothing about.
must only panic explicitly

import ../flash { Address, Block, Geometry }
import ./blocks { Blocks }
import ./mirror { Cell, Image, Mirror, Record, block_at, cell_of }
import ./survival {
  Draft, Pages, are_whole, has_only_copies, has_only_drafts, survive, survive_without,
}

pub type Space {
  pub readonly geometry: Geometry,
  blocks: Blocks,
  // Where each key's live page is, and which key's live page is at each address.
  pub readonly addresses: List<Address?>,
  keys: List<u32?>,
  // The part of the open block that's still to be written.
  cursor: Address = 0,
  pub readonly pages_left: Size = 0,
  // The pages that have been appended and not yet assigned, oldest first.
  pub readonly pending: ProofOnly<List<Draft>> = proof_only([]),
  // What each key's live page says.
  pub readonly pages: ProofOnly<Pages>,
  pub readonly mirror: Mirror,
}

// The most pages that can be in use at once, counting a transaction's old and new versions. It
// leaves out the spare block, and the open one, whose stale pages can't be reclaimed until it's
// full.
pub fn capacity(geometry: Geometry) -> Size {
  max(geometry.page_count() - 2 * geometry.pages_per_block, 0)
}

// The most pages that a ring can have, beside the live ones. A key that has never been written
// takes none.
pub fn Space.ring_limit(self) -> Int {
  proved require @is_ready()

  claim result == pages_beside(@geometry, @pages)

  proof live_pages_are_counted(self)
  capacity(@geometry) - @blocks.live.sum()
}

pub spec fn pages_beside(geometry: Geometry, pages: Pages) -> Int {
  capacity(geometry) - pages.count(page => page is not none)
}

// How many pages can be appended without touching the spare. It's negative if there's no spare.
pub spec fn Space.room(self) -> Int {
  @pages_left + (@blocks.free_count - 1) * @geometry.pages_per_block
}

// Whether the space is between transactions, and has its spare block.
pub spec fn Space.is_ready(self) -> Bool {
  @is_valid() and @is_mirrored() and @pending.is_empty() and @room() >= 0
}

// Whether the tables and the counts agree.
pub spec fn Space.is_valid(self) -> Bool {
  @has_its_sizes() and @has_matching_tables() and @has_true_counts() and @has_clear_cursor()
}

// Whether the flash agrees with them too.
pub spec fn Space.is_mirrored(self) -> Bool {
  @has_its_pages() and are_whole(@pending, @mirror.cells) and @is_erased_ahead()
}

pub spec fn Space.has_its_pages(self) -> Bool {
  @mirror.cells.size == @keys.size and are_at(@pages, @addresses, @mirror.cells)
}

pub spec fn Space.image(self) -> Image { Image { geometry: @geometry, cells: @mirror.cells } }

// A block that has no live or pending page.
pub spec fn Space.spare(self) -> Int {
  require @is_valid() and @room() >= 0

  claim 0 <= result < @geometry.block_count and avoids(@geometry, @addresses, result)
  claim every draft in @pending { block_at(@geometry, draft.address) != result }

  some_block_is_empty(self)
  block = range_list(0, @geometry.block_count).first_where(block => @blocks.live[block] == 0) else 0
  empty_block_is_avoided(self, block)
  block
}

pub proof fn has_a_spare(space: Space) {
  require space.is_valid() and space.has_its_pages() and space.room() >= 0

  claim survive_without(space.pages, space.image(), space.spare())
}

// What reclamation keeps to, wherever the power fails: no live page is lost, a block can be spared,
// and nothing is written but copies of live pages.
pub spec fn Space.has_kept(self, earlier: Space) -> Bool {
  @geometry == earlier.geometry
    and @addresses.size == earlier.addresses.size
    and @pages == earlier.pages
    and survive(@pages, @image())
    and has_only_copies(@mirror.cells, earlier.mirror.cells, @pages)
}

// What appending keeps to, wherever the power fails: no live page is lost, a block can be spared,
// and nothing is written but the pending pages, of which only the last may be torn.
pub spec fn Space.has_appended_to(self, earlier: Space) -> Bool {
  @geometry == earlier.geometry
    and @addresses == earlier.addresses
    and @is_valid()
    and @has_its_pages()
    and @room() >= 0
    and has_only_drafts(@mirror.cells, earlier.mirror.cells, @pending)
    and are_whole(@pending[..max(@pending.size - 1, 0)], @mirror.cells)
}

// Takes the address of each key's live page. No block is open at first, since the blank pages of a
// partly written one may have been touched by a program that the power cut short. The seed
// picks which free block is used first.
pub fn Space.new(
  geometry: Geometry,
  addresses: [Address?],
  take mirror: Mirror,
  seed: u64,
) -> Space {
  spec cells = (old mirror).cells

  require addresses.size <= 1 << 32
  proved require cells.size == geometry.pages_per_block * geometry.block_count
  proved require every key, found in addresses {
    if found is some(at) { cells.get(at) is some(:whole(page)) and page.key == key }
  }

  claim result.geometry == geometry and result.addresses == addresses and result.pages_left == 0
  claim result.mirror.cells == cells and result.has_its_pages()
  claim every spare in 0..geometry.block_count {
    if avoids(geometry, addresses, spare) { result.is_ready() }
  }

  var space = Space {
    geometry,
    blocks: Blocks.new(geometry),
    addresses: List.filled(addresses.size, none),
    keys: List.filled(geometry.page_count(), none),
    mirror,
    pages: proof_only(addresses.map(_ => none)),
  }

  for key, found in addresses {
    invariant space.is_valid()
      and space.is_mirrored()
      and space.pending.is_empty()
      and space.pages_left == 0
    invariant space.geometry == geometry
      and space.addresses.size == addresses.size
      and space.mirror.cells == cells
    invariant every k, at in space.addresses {
      at == if k < key { addresses[k] } else { none }
    }

    address = found else continue
    proof unused_page_leaves_room(space, address)
    space.keep(address, proof_only(cells[address].record()))
    space.assign(u32(key), address)
  }

  space.blocks.rotate_free(seed)
  space
}

// Whether none of these pages is in the block.
pub spec fn avoids(geometry: Geometry, addresses: [Address?], block: Int) -> Bool {
  every found in addresses {
    if found is some(at) { block_at(geometry, at) != block }
  }
}

pub fn Space.address_of(self, key: u32) -> Address? {
  require key < @addresses.size

  @addresses[key]
}

// Reclaims blocks until this many pages can be appended without touching the spare.
pub fn Space.make_room(edit self, pages: Size) {
  proved require @is_ready() and pages <= pages_beside(@geometry, @pages)

  claim terminates
  claim if succeeds { @is_ready() and @room() >= pages }
  claim @has_kept(old self)

  proof spare_is_not_needed(self, @mirror.cells)
  while @pages_left + (@blocks.free_count - 1) * @geometry.pages_per_block < pages {
    // Each pass frees more pages than it copies, and gives the spare back.
    invariant @is_ready() and @has_kept(old self)
    decreases pages - @room()

    @evacuate(@victim())
  }
}

// Chooses a block that's worth reclaiming. Within capacity, there always is one.
fn Space.victim(self) -> Block {
  proved require @is_ready() and @room() < pages_beside(@geometry, @pages)

  claim never panics
  claim result < @geometry.block_count and @blocks.open != result
  claim 0 < @blocks.live[result] < @geometry.pages_per_block

  proof live_pages_are_counted(self)
  proof full_blocks_hold_their_pages(@blocks.live, @blocks.open, @geometry.pages_per_block)
  @blocks.emptiest() else panic("within capacity, some block has a stale page")
}

// Programs the next page. It's kept from then on, but only replaces its key's old page at `assign`.
pub fn Space.append(edit self, bytes: [u8], key_count: ProofOnly<Size>) -> Address {
  spec page = cell_of(bytes, key_count).record()

  require bytes.size == @geometry.page_size
  proved require @is_valid()
    and @is_mirrored()
    and @room() > 0
    and cell_of(bytes, key_count) is :whole(_)

  claim @geometry == old @geometry and @addresses == old @addresses and @pages == old @pages
  claim @is_valid() and @has_its_pages() and are_whole(old @pending, @mirror.cells)
  claim @room() >= (old self).room() - 1
  claim has_only_drafts(@mirror.cells, (old @mirror).cells, @pending)
  claim if succeeds {
    @is_mirrored() and @pending == old @pending + [Draft { address: result, page }]
  }

  claim @pending == old @pending
    or (@pending.last() is some(draft)
      and @pending == old @pending + [draft]
      and draft.page == page)

  address = @allocate(proof_only(page))
  @mirror.program(@geometry, address, bytes, key_count)
  address
}

// Sets the next erased page aside, for the caller to program.
fn Space.allocate(edit self, page: ProofOnly<Record>) -> Address {
  proved require @is_valid() and @is_mirrored() and @room() > -@geometry.pages_per_block

  claim @geometry == old @geometry and @addresses == old @addresses and @pages == old @pages
  claim @is_valid() and @has_its_pages() and are_whole(old @pending, @mirror.cells)
  claim has_only_copies(@mirror.cells, (old @mirror).cells, [])
    and (old self).is_undisturbed_in(@mirror.cells)
  claim @room() == (old self).room() - Int(succeeds)
  claim if succeeds {
    @pending == old @pending + [Draft { address: result, page }]
      and @mirror.cells.get(result) == Cell.erased
      and @is_erased_ahead()
      and @has_same_closed_blocks(old self, none)
  } else {
    @pending == old @pending
  }

  if @pages_left == 0 { @open_block() }

  address = @cursor
  @cursor += 1
  @pages_left -= 1
  @keep(address, page)
  if @pages_left == 0 { @blocks.close() }
  address
}

// Counts a page as live, so that its block isn't reused.
fn Space.keep(edit self, address: Address, page: ProofOnly<Record>) {
  proved require @blocks.live.get(block_at(@geometry, address)) is some(count)
    and count < @blocks.pages_per_block

  @blocks.add_page(@geometry.block_of(address))
  @pending = proof_only(@pending + [Draft { address, page }])
}

// Makes an appended page its key's live one, which lets the old one be erased.
pub fn Space.assign(edit self, key: u32, address: Address) {
  proved require @is_valid() and @is_mirrored() and key < @addresses.size
  proved require @pending.size > 0 and @pending[0].address == address

  claim never panics
  claim @is_valid() and @is_mirrored() and @room() >= (old self).room()
  claim @geometry == old @geometry
    and @pages_left == old @pages_left
    and @mirror.cells == (old @mirror).cells
  claim @pending == (old @pending)[1..]
  claim @addresses == (old @addresses).with_item_at(key, some(address))
  claim @pages == (old @pages).with_item_at(key, some((old @pending)[0].page))
  claim @blocks.open == old @blocks.open
  claim every block, count in old @blocks.live {
    @blocks.live[block]
      == count - Int((old @addresses)[key] is some(stale) and block_at(@geometry, stale) == block)
  }

  claim if (old @addresses)[key] is some(stale) {
    @room()
      == (old self).room()
        + if @blocks.is_free(block_at(@geometry, stale)) { @geometry.pages_per_block } else { 0 }
  }

  if @addresses[key] is some(stale) {
    @keys[stale] = none
    @blocks.remove_page(@geometry.block_of(stale))
  }

  @addresses[key] = address
  @keys[address] = key
  @pages = proof_only(@pages.with_item_at(key, some(@pending[0].page)))
  @pending = proof_only(@pending[1..])
}

// Erases these blocks now, after moving their live pages.
pub fn Space.purge(edit self, blocks: [Block]) {
  require @pages_left == 0
  proved require @is_ready() and blocks.all_distinct(block => block)
  proved require every block in blocks { block < @geometry.block_count }

  claim @has_kept(old self)
  claim if succeeds {
    @is_ready() and every block in blocks { @is_clean(block) }
  }

  // The free ones go first, or one could be opened for another's pages before its own turn came.
  ordered = blocks.sorted_by(block => @blocks.live[block])
  proof spare_is_not_needed(self, @mirror.cells)
  for done, block in ordered {
    invariant @is_ready() and @has_kept(old self)
    invariant every erased in ordered[..done] { @is_clean(erased) }
    invariant every later in ordered[done..] {
      later < @blocks.live.size
        and @blocks.open != later
        and @blocks.live[later] == (old @blocks.live)[later]
    }

    if @blocks.live[block] > 0 { @evacuate(block) }
    @erase(block)
  }
}

// Whether the only whole pages in this block are live ones, or copies of them.
pub spec fn Space.is_clean(self, block: Int) -> Bool {
  every at, cell in @mirror.cells {
    if block_at(@geometry, at) == block and cell.page() is some(page) { @pages.has(page) }
  }
}

// Frees a block by moving its live pages.
fn Space.evacuate(edit self, block: Block) {
  proved require @is_ready() and block < @geometry.block_count
  proved require @blocks.open != block and @blocks.live[block] > 0

  claim @has_kept(old self) by { spare_is_not_needed(old self, @mirror.cells) }
  claim if succeeds {
    @is_ready() and @blocks.is_free(block) and @has_same_closed_blocks(old self, block)
  }

  claim if succeeds {
    @room() == (old self).room() + @geometry.pages_per_block - (old @blocks.live)[block]
  }

  var bytes = List.filled(@geometry.page_size, u8(0))
  start = @geometry.start_of(block)
  for address in start..@geometry.start_of(block + 1) {
    invariant @is_valid() and @is_mirrored() and @pending.is_empty() and @blocks.open != block
    invariant has_only_copies(@mirror.cells, (old @mirror).cells, @pages)
    invariant (old self).is_undisturbed_in(@mirror.cells)
      and @has_same_closed_blocks(old self, block)
    invariant every moved in start..address { @keys[moved] is none }
    invariant @room()
      == (old self).room()
        - (old @blocks.live)[block]
        + if @blocks.live[block] == 0 { @geometry.pages_per_block } else { @blocks.live[block] }

    key = @keys[address] else continue
    prove block_at(@geometry, address) == block
    proof empty_block_is_avoided(self, block)
    prove @blocks.live[block] > 0
    @relocate(key, address, edit bytes)
  }

  prove avoids(@geometry, @addresses, block)
  proof empty_block_is_avoided(self, block)
}

// Copies a live page byte for byte, so that it keeps its version and its link.
fn Space.relocate(edit self, key: u32, from: Address, edit buffer: [u8]) {
  spec block = block_at(old @geometry, from)

  proved require @is_valid()
    and @is_mirrored()
    and @pending.is_empty()
    and @room() > -@geometry.pages_per_block
  proved require from < @keys.size and @keys[from] == key
  proved require block < @blocks.live.size and @blocks.open != block and @blocks.live[block] > 0

  claim @geometry == old @geometry
    and @addresses.size == old @addresses.size
    and @pages == old @pages
  claim has_only_copies(@mirror.cells, (old @mirror).cells, @pages)
    and (old self).is_undisturbed_in(@mirror.cells)
  claim if succeeds {
    @is_valid()
      and @is_mirrored()
      and @pending.is_empty()
      and @has_same_closed_blocks(old self, block)
  }

  claim if succeeds {
    @blocks.open != block
      and @blocks.live[block] == (old @blocks.live)[block] - 1
      and @room()
        == (old self).room()
          - 1
          + if @blocks.live[block] == 0 { @geometry.pages_per_block } else { 0 }
  }

  claim if succeeds {
    every at, owner in @keys {
      if block_at(@geometry, at) == block and (at == from or (old @keys)[at] is none) {
        owner is none
      }
    }
  }

  to = @allocate(proof_only(@mirror.cells[from].record()))
  @mirror.duplicate(@geometry, from, to, edit buffer)
  @assign(key, to)
}

// A block is erased even if it reads as blank, since its last erase may have been cut short.
fn Space.open_block(edit self) {
  proved require @is_valid() and @is_mirrored() and @pages_left == 0 and @blocks.free_count > 0

  claim @geometry == old @geometry and @addresses == old @addresses and @pages == old @pages
  claim @pending == old @pending
    and @blocks.live == old @blocks.live
    and @room() == (old self).room()
  claim @is_valid() and @has_its_pages() and are_whole(@pending, @mirror.cells)
  claim has_only_copies(@mirror.cells, (old @mirror).cells, [])
    and (old self).is_undisturbed_in(@mirror.cells)
  claim if succeeds {
    @is_erased_ahead() and @blocks.open is some(block) and @blocks.live[block] == 0
  }

  block = @blocks.open_free()
  proof empty_block_is_avoided(old self, block)
  @cursor = @geometry.start_of(block)
  @pages_left = @geometry.pages_per_block
  @erase(block)
}

// Erases a block that has no live or pending page.
fn Space.erase(edit self, block: Block) {
  proved require @is_valid() and @has_its_pages() and are_whole(@pending, @mirror.cells)
  proved require @blocks.live.get(block) == 0

  claim identical(self, Space { ..old self, mirror: @mirror })
  claim @has_its_pages() and are_whole(@pending, @mirror.cells)
  claim has_only_copies(@mirror.cells, (old @mirror).cells, [])
    and (old self).is_undisturbed_in(@mirror.cells)
  claim if @room() >= 0 { survive(@pages, @image()) } by {
    spare_is_not_needed(old self, @mirror.cells)
  }

  claim if succeeds {
    every at, cell in @mirror.cells {
      cell == if block_at(@geometry, at) == block { :erased } else { (old @mirror).cells[at] }
    }
  }

  @mirror.erase(@geometry, block)
}
