// Commits the largest transaction that a chip of a million pages allows, and then tears the last
// page of another as large.

import ../chip { Chip }
import ../flash { Flash, Geometry, PowerLost }
import ../ringstore { Store, Write }

const ring_blocks = 8192
const geometry = Geometry { page_size: 48, pages_per_block: 64, block_count: 2 * ring_blocks + 3 }
const key_count = ring_blocks * geometry.pages_per_block

fn write_every_key(value: [u8]) {
  var store = Store.open(key_count)
  if store.max_writes != key_count { panic("this isn't the largest transaction") }
  store.commit(List.filled_by(key_count, key => Write { key, value }))
}

fn check_every_key(value: [u8]) {
  store = Store.open(key_count)
  for key in 0..key_count {
    if store.get(key) != value { panic("a key has the wrong value") }
  }
}

fn main() {
  var chip = Chip.new(geometry)
  with Flash = edit chip { write_every_key("first") }

  // Each of the ring's blocks is erased before it's programmed.
  chip.cut_power_after(ring_blocks + key_count - 1, :all_but_one_bit)
  with Flash = edit chip {
    write_every_key("torn") catch PowerLost(_) {}
  }

  // One more page was programmed for the label.
  if chip.programs != 1 + 2 * key_count { panic("the cut missed the last page") }

  chip.restore_power()
  with Flash = edit chip {
    check_every_key("first")
    write_every_key("second")
    check_every_key("second")
  }
}
