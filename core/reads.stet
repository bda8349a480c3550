// A read can be garbled though the flash is intact, so one bad read isn't believed. Openings and
// reclamation make all of their reads through `read_until`.

import ../flash { Address, Flash }
import ./page { Header }

const max_reads = 3

// Reads a page until a read is good, and returns false if none was. The last is left in `bytes`.
pub fn read_until(address: Address, edit bytes: [u8], is_good: fn([u8]) -> Bool) -> Bool {
  for _ in 0..max_reads {
    Flash.read(address, edit bytes)
    if is_good(bytes) { return true }
  }

  false
}

// What one read of a page shows.
pub type Reading = whole(Header) | blank | bad

fn reading_of(bytes: [u8]) -> Reading {
  if page.decode(bytes) is some(found) { return :whole(found.header()) }
  if page.is_blank(bytes) { :blank } else { :bad }
}

// Reads a page that could hold anything.
pub fn read_whole_or_blank(address: Address, edit bytes: [u8]) -> Reading {
  claim Flash.read.calls.size <= 3
  claim before Flash.read(at, _) {
    at == address and every Flash.read(_, earlier) returned _ { is_bad(earlier) }
  }

  claim if succeeds {
    last Flash.read(_, found) returned _
      and found == bytes
      and result.describes(bytes)
      and (result is :bad) == is_bad(bytes)
  }

  // One or two garbled reads never make a page pass for a torn one.
  claim if succeeds and result is :bad {
    is_unreadable(address) and every Flash.read(_, found) returned _ { not page.is_blank(found) }
  }

  var reading = Reading.bad
  _ = read_until(address, edit bytes, found => {
    reading = reading_of(found)
    reading is not :bad
  })

  reading
}

// Reads a page that's known to have been written, so even a blank read is a bad one.
pub fn read_whole(address: Address, edit bytes: [u8]) -> Header? {
  claim Flash.read.calls.size <= 3
  claim before Flash.read(at, _) {
    at == address and every Flash.read(_, earlier) returned _ { page.decode(earlier) is none }
  }

  claim if succeeds {
    last Flash.read(_, found) returned _
      and found == bytes
      and result == page.decode(bytes)?.header()
  }

  // One or two garbled reads never make a live page pass for a lost one, or spoil its copy.
  claim if succeeds and result is none { is_unreadable(address) }

  var reading = Reading.bad
  _ = read_until(address, edit bytes, found => {
    reading = reading_of(found)
    reading is :whole(_)
  })

  if reading is :whole(header) { header } else { none }
}

pub spec fn Reading.describes(self, bytes: [u8]) -> Bool {
  if page.decode(bytes) is some(found) {
    self == :whole(found.header())
  } else {
    self is not :whole(_)
  }
}

spec fn is_bad(bytes: [u8]) -> Bool { page.decode(bytes) is none and not page.is_blank(bytes) }

// Whether this page has been read three times, and was never whole.
spec fn is_unreadable(address: Address) -> Bool {
  Flash.read.calls.size == 3
    and every Flash.read(at, bytes) returned _ { at == address and page.decode(bytes) is none }
}
