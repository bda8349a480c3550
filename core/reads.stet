// A read can be garbled though the flash is intact, so one bad read isn't believed.

import ../flash { Address, Flash }
import ./page { Stamp }

pub const max_reads = 3

// A `whole` page has its own stamp and the next page's. A `bad` one failed its checks in every
// read.
pub type Reading = whole(Stamp, Stamp) | blank | bad

// Leaves the page's first good read in `bytes`. If none is good, it leaves the last.
pub fn read_page(address: Address, edit bytes: [u8], may_be_blank: Bool = false) -> Reading {
  claim Flash.read.calls.size <= 3
  claim before Flash.read(at, _) {
    at == address and every Flash.read(_, earlier) returned _ { not is_good(earlier, may_be_blank) }
  }

  claim if succeeds {
    last Flash.read(_, found) returned _
      and found == bytes
      and result.describes(bytes)
      and (result is :bad) != is_good(bytes, may_be_blank)
  }

  claim if succeeds and result is :bad { Flash.read.calls.size == 3 }

  for _ in 0..max_reads {
    Flash.read(address, edit bytes)
    if page.decode(bytes) is some(found) { return :whole(found.stamp, found.next) }
    if may_be_blank and page.is_blank(bytes) { return :blank }
  }

  :bad
}

pub spec fn Reading.describes(self, bytes: [u8]) -> Bool {
  if page.decode(bytes) is some(found) {
    self == :whole(found.stamp, found.next)
  } else {
    self is not :whole(_, _)
  }
}

spec fn is_good(bytes: [u8], may_be_blank: Bool) -> Bool {
  page.decode(bytes) is not none or (may_be_blank and page.is_blank(bytes))
}
