// Places pages on the flash, tracks which are live, and reclaims the rest.
//
// One block is always kept spare. Only `evacuate` may use it, and until that has freed another
// block, the spare holds nothing but copies. So wherever the power fails, recovery finds a block to
// work in.

import ../flash { Address, Block, Flash, Geometry }
import ./blocks { Blocks }

pub type Space {
  geometry: Geometry,
  blocks: Blocks,
  // Where each key's live page is, and which key's live page is at each address.
  addresses: List<Address?>,
  keys: List<u32?>,
  // The part of the open block that's still to be written.
  cursor: Address = 0,
  pages_left: Size = 0,
}

// The most pages that can be in use at once, counting a transaction's old and new versions. It
// leaves out the spare block, and the open one, whose stale pages can't be reclaimed until it's
// full.
pub fn capacity(geometry: Geometry) -> Size {
  max(geometry.block_count - 2, 0) * geometry.pages_per_block
}

// Takes the address of each key's live page. No block is open at first, since the blank pages of a
// partly written one may have been touched by a program that the power cut short.
pub fn Space.new(geometry: Geometry, addresses: [Address?]) -> Space {
  var space = Space {
    geometry,
    blocks: Blocks.new(geometry),
    addresses: List.filled(addresses.size, none),
    keys: List.filled(geometry.page_count(), none),
  }

  for key, found in addresses {
    address = found else continue
    space.blocks.add_page(geometry.block_of(address))
    space.assign(u32(key), address)
  }

  space
}

pub fn Space.address_of(self, key: u32) -> Address? { @addresses[key] }

// Reclaims blocks until this many pages can be appended without touching the spare. Together with
// the live pages, they have to fit in `capacity`.
pub fn Space.make_room(edit self, pages: Size) {
  while @pages_left + (@blocks.free_count - 1) * @geometry.pages_per_block < pages {
    victim = @blocks.emptiest() else panic("within capacity, some block has a stale page")
    @evacuate(victim)
  }
}

// Programs the next page. It's kept from then on, but only replaces its key's old page at `assign`.
pub fn Space.append(edit self, bytes: [u8]) -> Address {
  require bytes.size == @geometry.page_size

  if @pages_left == 0 { @open_block() }

  address = @cursor
  Flash.program(address, bytes)
  @blocks.add_page(@geometry.block_of(address))
  @cursor += 1
  @pages_left -= 1
  if @pages_left == 0 { @blocks.close() }
  address
}

// Makes an appended page its key's live one, which lets the old one be erased.
pub fn Space.assign(edit self, key: u32, address: Address) {
  if @addresses[key] is some(stale) {
    @keys[stale] = none
    @blocks.remove_page(@geometry.block_of(stale))
  }

  @addresses[key] = address
  @keys[address] = key
}

// Erases these blocks now, after moving their live pages.
pub fn Space.purge(edit self, blocks: [Block]) {
  require @pages_left == 0

  // The free ones go first, or one could be opened for another's pages before its own turn came.
  for block in blocks.sorted_by(block => @blocks.live[block]) {
    @evacuate(block)
    @erase(block)
  }
}

// Frees a block by copying its live pages byte for byte, so that they keep their versions and
// links.
fn Space.evacuate(edit self, block: Block) {
  var bytes = List.filled(@geometry.page_size, u8(0))
  for address in @geometry.start_of(block)..@geometry.start_of(block + 1) {
    key = @keys[address] else continue
    Flash.read(address, edit bytes)
    moved_to = @append(bytes)
    @assign(key, moved_to)
  }
}

// A block is erased even if it reads as blank, since its last erase may have been cut short.
fn Space.open_block(edit self) {
  block = @blocks.open_free()
  @erase(block)
  @cursor = @geometry.start_of(block)
  @pages_left = @geometry.pages_per_block
}

fn Space.erase(self, block: Block) {
  require @keys[@geometry.start_of(block)..@geometry.start_of(block + 1)].all(key => key is none)

  Flash.erase(block)
}
