// Opens flashes that hold something other than a store of the geometry that the driver reports.

import ../chip { Chip }
import ../flash { Flash, Geometry }
import ../ringstore { Store, Write }
import ./chips { byte_count, bytes_on, chip_of_sevens, chip_with, usual, usual_keys }
import ./model { values_in }

const wrong_geometries = [
  Geometry { page_size: 256, pages_per_block: 128, block_count: 16 },
  Geometry { page_size: 1024, pages_per_block: 32, block_count: 16 },
  Geometry { page_size: 512, pages_per_block: 32, block_count: 32 },
  Geometry { page_size: 512, pages_per_block: 64, block_count: 8 },
]

fn expect_refusal(geometry: Geometry, bytes: [u8], key_count: Size) {
  before = chip_with(geometry, bytes)
  var chip = copy before
  with Flash = edit chip { expect Store.open(key_count) fails _ }

  expect chip.programs == before.programs and chip.erases == before.erases
}

test "a well-used store is refused under another geometry" {
  var chip = chip_of_sevens()
  for geometry in wrong_geometries { expect_refusal(geometry, bytes_on(chip), usual_keys) }
  with Flash = edit chip {
    expect values_in(Store.open(usual_keys)).all(value => value == "7".bytes)
  }
}

test "a store with one commit is refused under another geometry" {
  var chip = Chip.new(usual)
  with Flash = edit chip {
    var store = Store.open(usual_keys)
    store.commit([Write { key: 1, value: "MSKU 907032" }])
  }

  for geometry in wrong_geometries { expect_refusal(geometry, bytes_on(chip), usual_keys) }
  with Flash = edit chip { expect Store.open(usual_keys).get(1) == "MSKU 907032".bytes }
}

test "a flash that's full of other data is refused" {
  expect_refusal(usual, List.filled(byte_count(usual), u8(0x5a)), usual_keys)
}
