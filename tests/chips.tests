// The geometries that tests share, and ways to move bytes on and off simulated chips, so that a
// test can damage them or divide them up anew.

import ../chip { Chip }
import ../flash { Flash, Geometry, erased_byte }
import ../ringstore { Store, Write }

pub const usual = Geometry { page_size: 512, pages_per_block: 64, block_count: 16 }
pub const usual_keys = 100

// These are ways that a driver could misreport the usual flash.
pub const wrong_geometries = [
  Geometry { page_size: 256, pages_per_block: 128, block_count: 16 },
  Geometry { page_size: 1024, pages_per_block: 32, block_count: 16 },
  Geometry { page_size: 512, pages_per_block: 32, block_count: 32 },
  Geometry { page_size: 512, pages_per_block: 64, block_count: 8 },
]

// This has few enough pages for a test to try a fault at each, and room for a container's name.
pub const eight_blocks = Geometry { page_size: 128, pages_per_block: 8, block_count: 8 }

// A few commits fill this one, so nearly every workload makes it reclaim.
pub const tiny = Geometry { page_size: 48, pages_per_block: 3, block_count: 7 }

pub fn byte_count(geometry: Geometry) -> Size { geometry.page_count() * geometry.page_size }

pub fn bytes_on(chip: Chip) -> List<u8> {
  var source = copy chip
  with Flash = edit source {
    geometry = Flash.geometry()
    size = geometry.page_size
    var bytes = List.filled(byte_count(geometry), u8(0))
    for address in 0..geometry.page_count() {
      Flash.read(address, edit bytes[address * size..(address + 1) * size])
    }

    bytes
  }
}

// Returns a chip that has as many of these bytes as fit, and is blank after them.
pub fn chip_with(geometry: Geometry, bytes: [u8]) -> Chip {
  var chip = Chip.new(geometry), cells = copy bytes.first_items(byte_count(geometry))
  cells.grow_to(byte_count(geometry), erased_byte)
  size = geometry.page_size
  with Flash = edit chip {
    for address in 0..geometry.page_count() {
      Flash.program(address, cells[address * size..(address + 1) * size])
    }
  }

  chip
}

// Returns a chip that's full of data, but holds no store.
pub fn chip_of_other_data(geometry: Geometry) -> Chip {
  chip_with(geometry, List.filled(byte_count(geometry), u8(0x5a)))
}

// The usual flash, after each key has been given "1" in turn, then "2", and so on to "7".
pub fn chip_of_sevens() -> Chip {
  var chip = Chip.new(usual)
  with Flash = edit chip {
    var store = Store.open(usual_keys)
    for round in 1..=7 {
      value = "{round}"
      for key in 0..usual_keys { store.commit([Write { key, value: value.bytes }]) }
    }
  }

  chip
}
