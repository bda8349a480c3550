import ../chip { Chip }
import ./mirror { device_address }
import ./page { Page, Stamp }

const three_data_blocks = Geometry { page_size: 40, pages_per_block: 4, block_count: 3 }

with Flash =
  Chip.new(Geometry { ..three_data_blocks, block_count: three_data_blocks.block_count + 1 })

// Each stamp is a key and a version.
fn place(address: Address, own: (u32, u64), following: (u32, u64)) {
  var bytes = [u8(0); 40]
  stamp = Stamp { key: own.0, version: own.1 }
  next = Stamp { key: following.0, version: following.1 }
  page.encode(Page { stamp, next, value: [] }, edit bytes)
  Flash.program(device_address(three_data_blocks, address), bytes)
}

fn bytes_at(address: Address) -> [u8; 40] {
  var bytes = [u8(0); 40]
  Flash.read(device_address(three_data_blocks, address), edit bytes)
  bytes
}

test "a blank chip is an empty store, and isn't written to" {
  expect recover(three_data_blocks, 2).versions == [0, 0]
  expect Flash.programs == 0 and Flash.erases == 0
}

test "the newest version wins, wherever it lies" {
  place(0, (0, 2), (1, 1))
  place(1, (1, 1), (0, 2))
  place(4, (0, 1), (0, 1))
  recovered = recover(three_data_blocks, 2)
  expect recovered.versions == [2, 1]
  expect recovered.space.address_of(0) == 0
}

test "an unfinished page is erased, and the version before it is saved" {
  place(0, (0, 1), (0, 1))
  place(1, (0, 2), (1, 1))
  before = bytes_at(0)
  recovered = recover(three_data_blocks, 2)
  expect recovered.versions == [1, 0]
  expect recovered.space.address_of(0) == 8 and bytes_at(8) == before
  expect page.is_blank(bytes_at(1))
}

test "a torn page is erased" {
  Flash.program(device_address(three_data_blocks, 4), [0xfe; 40])
  expect recover(three_data_blocks, 1).versions == [0]
  expect page.is_blank(bytes_at(4))
}

test "a half-filled spare block is given up, whichever copy the scan meets first" {
  (victim, spare) = each((0, 4), (4, 0))
  place(victim, (0, 1), (0, 1))
  place(victim + 1, (1, 1), (1, 1))
  place(8, (2, 1), (2, 1))
  place(spare, (0, 1), (0, 1))
  expect recover(three_data_blocks, 3).space.address_of(0) == victim
}

test "a key or a link beyond the key count is refused" {
  (own, following) = each((u32(5), u32(0)), (0, 5))
  place(0, (own, 1), (following, 1))
  expect recover(three_data_blocks, 5) fails :unknown_key(5)
  expect Flash.erases == 0
}

test "a broken ring with nothing to go back to is refused" {
  place(0, (0, 7), (1, 3))
  expect recover(three_data_blocks, 2) fails :lost_page(0)
  expect Flash.erases == 0
}

test "a key goes back by one version, and never by more" {
  earlier = u64(each(1..=6))
  place(0, (0, earlier), (0, earlier))
  place(1, (0, 7), (1, 3))
  if earlier == 6 {
    expect recover(three_data_blocks, 2).versions == [6, 0]
  } else {
    expect recover(three_data_blocks, 2) fails :lost_page(0)
    expect Flash.programs == 2 and Flash.erases == 0
  }
}

test "a flash with no spare block is refused" {
  for block in 0..3 { place(block * 4, (u32(block), 1), (u32(block), 1)) }
  expect recover(three_data_blocks, 3) fails :no_spare_block
  expect Flash.erases == 0
}

test "a block isn't spare if it holds both copies of a page" {
  for block in 0..3 { place(block * 4, (u32(block), 1), (u32(block), 1)) }
  place(1, (0, 1), (0, 1))
  expect recover(three_data_blocks, 3) fails :no_spare_block
  expect Flash.erases == 0
}

test "a ring of a key and a slot is found, however many of each there are" {
  place(0, (1, 1), (0xffff_fffe, 4))
  place(1, (0xffff_fffe, 4), (1, 1))
  expect recover(three_data_blocks, 2, name_room: 2).versions == [0, 1, 0, 4]
  expect recover(three_data_blocks, 3, name_room: 3).versions == [0, 1, 0, 0, 4, 0]
  expect recover(three_data_blocks, 4, name_room: each(0, 1)) fails :unknown_key(0xffff_fffe)
  expect recover(three_data_blocks, 1, name_room: 3) fails :unknown_key(1)
}
