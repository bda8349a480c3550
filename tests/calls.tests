// Watches the calls that a test makes on the flash, whichever chip or driver answers them.

import ../flash { Flash }

fn operations() -> (Int, Int) { (Flash.program.calls.size, Flash.erase.calls.size) }

// Checks that `run` programs and erases nothing.
pub fn expect_no_writes<E>(run: fn() fails E) {
  before = operations()
  run()
  expect operations() == before
}
