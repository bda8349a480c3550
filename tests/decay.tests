// Damages pages that were written in full. No power failure does that, and their values may be
// lost, but the damage mustn't spread to what happens after the store is opened.

import ../chip { Chip }
import ../flash { Address, Flash, Geometry }
import ../ringstore { Store, Unrecoverable, Write }
import ./model { tiny }

const geometry = Geometry { ..tiny, block_count: 4 }

// Returns a chip with the same pages, except that one bit is flipped in each of these.
fn decayed(original: Chip, addresses: [Address]) -> Chip {
  var source = copy original, pages = List<List<u8>>()
  with Flash = edit source {
    for address in 0..geometry.page_count() {
      var bytes = List.filled(geometry.page_size, u8(0))
      Flash.read(address, edit bytes)
      if addresses.has(address) { bytes[0] ^= 1 }
      pages.push(bytes)
    }
  }

  var chip = Chip.new(geometry)
  with Flash = edit chip {
    for address, bytes in pages { Flash.program(address, bytes) }
  }

  chip
}

// Opens the store, and commits each list of keys in turn.
fn commit_each(edit chip: Chip, key_count: Size, transactions: [List<Int>]) {
  with Flash = edit chip {
    var store = Store.open(key_count)
    for keys in transactions { store.commit(keys.map(key => Write { key, value: "box" })) }
  }
}

fn expect_refusal(damaged: Chip, key_count: Size, key: u32) {
  var chip = copy damaged
  with Flash = edit chip {
    expect Store.open(key_count) fails Unrecoverable.lost_page(key)
  }

  expect chip.programs == damaged.programs and chip.erases == damaged.erases
}

test "a key doesn't go back to a page whose own ring is broken" {
  var chip = Chip.new(geometry)
  commit_each(edit chip, 3, [[1], [1], [0, 1], [0, 1]])
  commit_each(edit chip, 3, [[2]])  // This reuses the block that had key 0's first page.

  // Without key 0's second page, both of the pages that key 1 has left are in broken rings.
  expect_refusal(decayed(chip, [4]), 3, key: 1)
}

test "a page that reclamation has copied isn't taken for an unfinished one" {
  var chip = Chip.new(geometry)

  // The ring straddles the first two blocks, and the last commit reclaims the first of them.
  commit_each(edit chip, 4, [[2], [2], [0, 1], [3], [2], [2], [2], [2], [2]])
  expect_refusal(decayed(chip, [3]), 4, key: 0)
}
