import codec

const forty_byte_pages = Geometry { page_size: 40, pages_per_block: 64, block_count: 16 }

// These bytes were worked out by a separate program.
test "a label has the documented layout" {
  checks = "da000000c45d0b5e"
  stamps = "72696e674000000000000000280000001000000000000000"
  expect codec.hex(first_page(forty_byte_pages)) == "{checks}{stamps}00000000ffffffff"
}

test "a page of data isn't a label, even at the smallest size" {
  var bytes = List.filled(label_size, u8(0))
  stamp = Stamp { key: 36, version: 1 }
  page.encode(Page { stamp, next: stamp, value: [] }, edit bytes)
  expect geometry_in(bytes) is none
}
