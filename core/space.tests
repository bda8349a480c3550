import random
import ../chip { Chip }
import ../flash { Flash }
import ./mirror { device_address }

const one_byte_pages = Geometry { page_size: 1, pages_per_block: 4, block_count: 5 }

with Flash = Chip.new(Geometry { ..one_byte_pages, block_count: one_byte_pages.block_count + 1 })

fn empty_space(key_count: Size) -> Space {
  Space.new(one_byte_pages, List<Address?>.filled(key_count, none), Mirror.new(), seed: 0)
}

fn Space.put(edit self, key: u32, byte: u8) {
  @make_room(1)
  address = @append([byte], proof_only(@addresses.size))
  @assign(key, address)
}

fn byte_at(address: Address?) -> u8? {
  var bytes = [u8(0)]
  Flash.read(device_address(one_byte_pages, try address), edit bytes)
  bytes[0]
}

test "live pages survive reclamation at full capacity" (seed: Int) {
  key_count = capacity(one_byte_pages) - 1
  var space = empty_space(key_count), model = Map<u32, u8>(), rng = random.new(seed)
  for turn in 0..200 {
    key = u32(rng.below(key_count))
    space.put(key, u8(turn))
    model[key] = u8(turn)
    expect space.blocks.free_count >= 1
    for known, byte in model { expect byte_at(space.address_of(known)) == byte }
  }
}

test "a block that's wholly stale is reused without any copying" {
  var space = empty_space(2)
  for turn in 0..100 { space.put(u32(turn % 2), u8(turn)) }
  expect Flash.programs == 100 and Flash.erases == 25
}

test "purging a live block and the next free one keeps the live page" {
  Flash.program(device_address(one_byte_pages, 0), [7])
  var space = Space.new(one_byte_pages, [some(0)], Mirror.new(), seed: 0)
  space.purge([0, 1])
  expect byte_at(0) == 0xff
  expect byte_at(space.address_of(0)) == 7
  expect Flash.programs == 2  // It's moved once, into a block that has already had its turn.
}

test "a ring can have every page that's within capacity and isn't live" (seed: Int) {
  var space = empty_space(capacity(one_byte_pages) - 1), rng = random.new(seed)
  written = 1 + rng.below(capacity(one_byte_pages) - 1)
  for key in 0..written { space.put(u32(key), 0) }
  for _ in 0..rng.below(30) { space.put(u32(rng.below(written)), 1) }
  limit = space.ring_limit()
  expect limit == 12 - written

  space.make_room(limit)
  for _ in 0..limit { _ = space.append([2], proof_only(space.addresses.size)) }
  expect space.blocks.free_count >= 1
}
