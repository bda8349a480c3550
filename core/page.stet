// The format of a page. Numbers are little-endian.
//
//      0  u32  the number of zero bits from byte 4 on
//      4  u32  the CRC-32C from byte 8 on
//      8  u32  key        12  u64  version
//     20  u32  next key   24  u64  next version
//     32  u32  the value's size, or 0xffffffff if the key's value was removed
//     36       the value, and then 0xff to the end of the page
//
// A CRC alone would pass one torn page in 2^32. The count of zeros (a Berger code) passes none. An
// interrupted program or erase only leaves ones where the whole page has zeros, which can only
// lower the true count, and can only raise the stored one. The CRC is for damage of other kinds.

import crc
import ../flash { erased_byte }

const zero_count_at = 0
const crc_at = 4
const stamp_at = 8
const next_at = 20
const value_size_at = 32
pub const header_size = 36

const no_value: u32 = 0xffff_ffff

// Names one version of a key's page. A key's versions count up from 1.
pub data Stamp { key: u32, version: u64 }

// `next` is the following page of the same transaction, or the first if this is the last.
//
// A page with no value records a removal. It stays live like any other, since it hides its key's
// older pages, and other rings may need its version as evidence that they committed.
pub data Page { stamp: Stamp, next: Stamp, value: [u8]? }

// A page without its value. It borrows nothing, so a call that fills a buffer can return it.
pub data Header { stamp: Stamp, next: Stamp, value_size: Size? }

pub fn Page.header(self) -> Header {
  Header { stamp: @stamp, next: @next, value_size: @value?.size }
}

// Finds the value in the bytes that this header was decoded from, without checking them again.
pub fn Header.value_in(self, bytes: [u8]) -> [u8]? {
  claim if decode(bytes) is some(page) and page.header() == self { result == page.value }

  size = try @value_size
  bytes[header_size..header_size + size]
}

pub fn encode(page: Page, edit bytes: [u8]) {
  require header_size + (page.value?.size else 0) <= bytes.size <= no_value

  claim decode(bytes) == page

  value = page.value else []
  value_end = header_size + value.size
  store_stamp(edit bytes, stamp_at, page.stamp)
  store_stamp(edit bytes, next_at, page.next)
  bytes.store_le32(value_size_at, if page.value is none { no_value } else { u32(value.size) })
  bytes[header_size..value_end].copy_from(value)
  bytes[value_end..].fill(erased_byte)
  bytes.store_le32(crc_at, crc.crc32c(0, bytes[stamp_at..]))
  bytes.store_le32(zero_count_at, u32(count_zeros(bytes[crc_at..])))
}

// Returns none if the page is blank, torn or damaged.
pub fn decode(bytes: [u8]) -> Page? {
  if bytes.size < header_size { return none }
  if bytes.load_le32(zero_count_at) != count_zeros(bytes[crc_at..]) { return none }
  if bytes.load_le32(crc_at) != crc.crc32c(0, bytes[stamp_at..]) { return none }

  size = bytes.load_le32(value_size_at)
  value = if size == no_value {
    none
  } else {
    some(try bytes.slice(header_size, header_size + Int(size)))
  }

  Page { stamp: load_stamp(bytes, stamp_at), next: load_stamp(bytes, next_at), value }
}

pub fn is_blank(bytes: [u8]) -> Bool { bytes.all(byte => byte == erased_byte) }

// Whether an interrupted program or erase of `whole` could have left these bytes.
pub fn could_be_torn_from(bytes: [u8], whole: [u8]) -> Bool {
  require bytes.size == whole.size

  claim result == is_part_of(bytes, whole)

  every at in 0..whole.size { (bytes[at] & whole[at]) == whole[at] }
}

simd fn count_zeros(bytes: [u8]) -> Int {
  claim result == zero_bits(bytes)

  var zeros = 0
  for byte in bytes { zeros += (~byte).count_ones() }
  zeros
}

fn store_stamp(edit bytes: [u8], at: Size, stamp: Stamp) {
  bytes.store_le32(at, stamp.key)
  bytes.store_le64(at + 4, stamp.version)
}

fn load_stamp(bytes: [u8], at: Size) -> Stamp {
  require at + 12 <= bytes.size

  Stamp { key: bytes.load_le32(at), version: bytes.load_le64(at + 4) }
}

spec fn zero_bits(bytes: [u8]) -> Int { bytes.sum(byte => (~byte).count_ones()) }

// Whether `torn` is `whole` with some of its zeros left as ones, or turned back into them.
pub spec fn is_part_of(torn: [u8], whole: [u8]) -> Bool {
  torn.size == whole.size and every at in 0..whole.size { (torn[at] & whole[at]) == whole[at] }
}

// However a page's program or erase is interrupted, what's left is the whole page or is rejected.
pub proof fn torn_page_is_rejected(torn: [u8], whole: [u8]) {
  require is_part_of(torn, whole)

  claim if decode(whole) is not none and torn != whole { decode(torn) is none }

  if whole.size >= header_size {
    // The true count can only fall, and the stored one can only rise.
    tearing_loses_zeros(torn[crc_at..], whole[crc_at..])
    prove every at in 0..4 { torn[at] >= whole[at] }
  }
}

proof fn tearing_loses_zeros(torn: [u8], whole: [u8]) {
  require is_part_of(torn, whole)

  claim torn == whole or zero_bits(torn) < zero_bits(whole)

  if whole.size > 0 {
    last = whole.size - 1
    tearing_loses_zeros(torn[..last], whole[..last])
    byte_loses_zeros(torn[last], whole[last])
  }
}

proof fn byte_loses_zeros(torn: u8, whole: u8) {
  claim if (torn & whole) == whole and torn != whole {
    (~torn).count_ones() < (~whole).count_ones()
  } by bits
}
