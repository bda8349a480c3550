// A read can be garbled though the flash is intact, so one bad read isn't believed.

import ../flash { Address, Flash }

pub const max_reads = 3

// Leaves the page's first good read in `bytes`. If none is good, it leaves the last.
pub fn read_until(address: Address, edit bytes: [u8], is_good: pure fn([u8]) -> Bool) {
  claim Flash.read.calls.size <= 3
  claim if succeeds {
    last Flash.read(_, found) returned _
      and found == bytes
      and (is_good(bytes) or Flash.read.calls.size == 3)
  }

  claim before Flash.read(at, _) {
    at == address and every Flash.read(_, earlier) returned _ { not is_good(earlier) }
  }

  for _ in 0..max_reads {
    Flash.read(address, edit bytes)
    if is_good(bytes) { return }
  }
}
