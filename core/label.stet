// The label says that the flash holds a store, and which geometry that was made with. It's in the
// flash's first bytes, which are the same ones under every geometry, and has its block to itself.
//
// It's laid out as the smallest possible page, so a torn one is never taken for a whole one:
//
//     key       "ring"          version       pages per block
//     next key  the page size   next version  the block count

import ../flash { Address, Flash, Geometry, erased_byte }
import ./page { Page, Stamp }
import ./reads { read_until }

const label_size = page.header_size
const mark: u32 = 0x676e_6972

// No power failure causes these, except during a format. The flash may hold something of value, so
// it's left alone.
pub type Unrecognized = other_geometry(Geometry) | not_a_store

Unrecognized is Shown {
  fn text(self) -> Text {
    match self {
      :other_geometry(Geometry { page_size, pages_per_block, block_count }) => {
        "the store was made with {page_size}-byte pages, {pages_per_block} pages a block and "
          + "{block_count} blocks: set the driver to that geometry, and open it again"
      }
      :not_a_store => {
        "the flash holds data but no store: check that it's the right device, and format it if "
          + "nothing on it is needed"
      }
    }
  }
}

pub type Finding = store | nothing

// Finds out whether the flash holds a store of this geometry, or has never held anything.
pub fn inspect(geometry: Geometry) -> Finding {
  proved require can_be_labeled(geometry)

  claim never uses Flash except [Flash.read]

  // A store is only found under the geometry that its label gives.
  claim if succeeds and result == :store {
    any Flash.read(address, bytes) returned _ { address == 0 and geometry_in(bytes) == geometry }
  }

  // A chip is only taken for a new one once all of it has been read, and found unused.
  claim if succeeds and result == :nothing {
    every address in 0..geometry.pages_per_block * geometry.block_count {
      any Flash.read(at, bytes) returned _ { at == address and is_unused(geometry, at, bytes) }
    }
  }

  // Neither is ever refused.
  claim if every Flash.read(at, bytes) returned _ { at != 0 or geometry_in(bytes) == geometry } {
    never fails Unrecognized(_)
  }

  claim if every Flash.read(at, bytes) returned _ { is_unused(geometry, at, bytes) } {
    never fails Unrecognized(_)
  }

  // Nor does one bad read decide anything.
  claim never uses Flash except [read_label, reads_as_blank]
  claim if fails Unrecognized.not_a_store { read_label failed _ or reads_as_blank returned false }

  if read_label(geometry) is some(own) {
    if own != geometry { fail Unrecognized.other_geometry(own) }
    return :store
  }

  var bytes = List.filled(geometry.page_size, u8(0))
  for address in 1..geometry.page_count() {
    invariant every earlier in 0..address {
      any Flash.read(at, found) returned _ { at == earlier and is_unused(geometry, at, found) }
    }

    if not reads_as_blank(address, edit bytes) { fail Unrecognized.not_a_store }
  }

  :nothing
}

// Returns the geometry in the label, or none if the first page could be a new chip's.
fn read_label(geometry: Geometry) -> Geometry? {
  proved require can_be_labeled(geometry)

  // The first read that's whole or blank counts.
  claim Flash.read.calls.size <= 3
  claim before Flash.read(at, _) {
    at == 0
      and every Flash.read(_, earlier) returned _ {
        geometry_in(earlier) is none and not page.is_blank(earlier)
      }
  }

  claim every Flash.read(_, bytes) returned _ {
    if geometry_in(bytes) is some(own) { succeeds and result == own }
  }

  claim if succeeds and result is none {
    any Flash.read(at, bytes) returned _ { at == 0 and is_unused(geometry, at, bytes) }
  }

  // One or two garbled reads never make a label pass for a torn one, or either for other data.
  claim if succeeds and result is none {
    Flash.read.calls.size == 3 or any Flash.read(_, bytes) returned _ { page.is_blank(bytes) }
  }

  claim if fails Unrecognized(_) {
    Flash.read.calls.size == 3
      and every Flash.read(_, bytes) returned _ { not is_unused(geometry, 0, bytes) }
  }

  var bytes = List.filled(geometry.page_size, u8(0)), own: Geometry? = none, may_be_torn = false
  is_known = read_until(0, edit bytes, found => {
    proof torn_label_is_no_other(geometry, found)
    own = geometry_in(found)
    if own is not none or page.is_blank(found) { return true }

    // A garbled label can look torn, so this isn't a good read. But it may be the only true one.
    if page.could_be_torn_from(found, first_page(geometry)) { may_be_torn = true }
    false
  })

  // Nothing else is written until the label is whole, so a torn one is all that a power failure
  // can leave on a new chip.
  if not is_known and not may_be_torn { fail Unrecognized.not_a_store }
  own
}

fn reads_as_blank(address: Address, edit buffer: [u8]) -> Bool {
  claim before Flash.read(at, _) {
    at == address and every Flash.read(_, earlier) returned _ { not page.is_blank(earlier) }
  }

  claim if succeeds {
    last Flash.read(at, found) returned _
      and at == address
      and found == buffer
      and result == page.is_blank(buffer)
  }

  // One or two garbled reads never make a blank page pass for other data.
  claim if succeeds and not result { Flash.read.calls.size == 3 }

  read_until(address, edit buffer, page.is_blank)
}

// The block is erased even if it reads as blank, since an earlier try may have been cut short.
pub fn write(geometry: Geometry) {
  proved require can_be_labeled(geometry)

  claim before Flash.erase(block) { block == 0 }
  claim before Flash.program(at, bytes) {
    Flash.erase returned _ and at == 0 and bytes == first_page(geometry)
  }

  claim if succeeds { Flash.program returned _ }

  Flash.erase(0)
  Flash.program(0, first_page(geometry))
}

// The label, and then 0xff to the end of the page.
fn first_page(geometry: Geometry) -> List<u8> {
  require can_be_labeled(geometry)

  claim result.size == geometry.page_size and geometry_in(result) == geometry
  claim page.is_blank(result[label_size..])

  stamp = Stamp { key: mark, version: u64(geometry.pages_per_block) }
  next = Stamp { key: u32(geometry.page_size), version: u64(geometry.block_count) }
  var bytes = List.filled(geometry.page_size, erased_byte)
  page.encode(Page { stamp, next, value: [] }, edit bytes[..label_size])
  bytes
}

// Returns none unless these bytes start with a whole label.
fn geometry_in(bytes: [u8]) -> Geometry? {
  Page { stamp, next, .. } = try page.decode(bytes.first_items(label_size))
  pages_per_block = try Size.of(stamp.version)
  block_count = try Size.of(next.version)
  if stamp.key != mark or next.key == 0 or pages_per_block == 0 or block_count == 0 { return none }

  Geometry { page_size: next.key, pages_per_block, block_count }
}

fn can_be_labeled(geometry: Geometry) -> Bool { label_size <= geometry.page_size < 1 << 32 }

// Whether a new chip could have this page, after any number of interrupted tries at its label.
spec fn is_unused(geometry: Geometry, address: Address, bytes: [u8]) -> Bool {
  if address == 0 { page.is_part_of(bytes, first_page(geometry)) } else { page.is_blank(bytes) }
}

proof fn torn_label_is_no_other(geometry: Geometry, bytes: [u8]) {
  require can_be_labeled(geometry)

  claim if is_unused(geometry, 0, bytes) and geometry_in(bytes) is some(found) { found == geometry }

  if is_unused(geometry, 0, bytes) {
    page.torn_page_is_rejected(bytes[..label_size], first_page(geometry)[..label_size])
  }
}
