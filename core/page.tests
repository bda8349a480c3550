import codec

fn encoded(page: Page, size: Size) -> List<u8> {
  var bytes = List.filled(size, u8(0))
  encode(page, edit bytes)
  bytes
}

fn sample() -> List<u8> {
  stamp = Stamp { key: 7, version: 3 }
  next = Stamp { key: 9, version: 1 << 40 }
  encoded(Page { stamp, next, value: "bay 4" }, 44)
}

// These bytes were worked out by a separate program.
test "a page has the documented layout" {
  checks = "fc0000005df8f361"
  stamps = "070000000300000000000000090000000000000000010000"
  expect codec.hex(sample()) == "{checks}{stamps}050000006261792034ffffff"
}

test "a page reads back as it was written" (stamp: Stamp, next: Stamp, value: List<u8>, slack: u8) {
  page = Page { stamp, next, value }
  bytes = encoded(page, header_size + value.size + slack)
  expect decode(bytes) == page and page.header().value_in(bytes) == value[..]
  expect not is_blank(bytes)
}

test "a page of all ones or all zeros isn't data" {
  byte = each(erased_byte, 0)
  bytes = List.filled(each(1..80), byte)
  expect decode(bytes) is none
  expect is_blank(bytes) == (byte == erased_byte)
}

test "flipping any one or two bits is detected" {
  whole = sample()
  for first in 0..whole.size * 8 {
    for second in 0..=first {
      var bytes = copy whole
      bytes[first / 8] ^= u8(1) << (first % 8)
      if second != first { bytes[second / 8] ^= u8(1) << (second % 8) }
      expect decode(bytes) is none
    }
  }
}

test "a tear that fools the CRC is still detected" {
  stamp = Stamp { key: 0, version: 1 }
  var bytes = encoded(Page { stamp, next: stamp, value: [0; 8] }, 44)

  // Adding the CRC's own polynomial to a message leaves its CRC the same.
  bytes.store_le64(header_size, 0x1_05ec_76f1)
  expect crc.crc32c(0, bytes[stamp_at..]) == bytes.load_le32(crc_at)
  expect decode(bytes) is none
}

test "a removal isn't an empty value, even on the smallest page" (stamp: Stamp, next: Stamp) {
  size = header_size + each(0, 1, 476)
  expect decode(encoded(Page { stamp, next, value: none }, size)) is some(Page { value: none, .. })
  expect decode(encoded(Page { stamp, next, value: [] }, size))
    is some(Page { value: some([]), .. })
}
