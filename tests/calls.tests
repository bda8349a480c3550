// Watches the calls that a test makes on the flash, whichever chip or driver answers them.

import ../chip { Chip }
import ../flash { Address, Flash }
import ./chips { tiny }

// Counts the calls that are made after it's created. A driver that wraps the chip uses one too,
// since its `read` may not edit a count of its own.
pub type CallCounter { earlier_reads: Size, earlier_programs: Size, earlier_erases: Size }

pub fn CallCounter.new() -> CallCounter {
  CallCounter {
    earlier_reads: Flash.read.calls.size,
    earlier_programs: Flash.program.calls.size,
    earlier_erases: Flash.erase.calls.size,
  }
}

pub fn CallCounter.reads(self) -> Int { Flash.read.calls.size - @earlier_reads }

pub fn CallCounter.reads_of(self, address: Address) -> Int {
  Flash.read.calls[@earlier_reads..].count(call => call.args.address == address)
}

pub fn CallCounter.programs(self) -> Int { Flash.program.calls.size - @earlier_programs }

pub fn CallCounter.has_written(self) -> Bool {
  @programs() > 0 or Flash.erase.calls.size > @earlier_erases
}

// Checks that `run` programs and erases nothing.
pub fn expect_no_writes<E>(run: fn() fails E) {
  calls = CallCounter.new()
  run()
  expect not calls.has_written()
}

test "a counter notices a program or an erase, even of a chip that's provided later" {
  calls = CallCounter.new()
  with Flash = Chip.new(tiny) {
    expect not calls.has_written()
    if each(false, true) { Flash.erase(0) } else { Flash.program(0, [0; 48]) }
  }

  expect calls.has_written()
}
