// The refusals that tests in several files expect.

import ../chip { Chip }
import ../flash { Flash }
import ../ringstore { Problem, Store, Unrecognized, Unrecoverable, Write }
import ./calls { CallCounter, expect_no_writes }

// Why an opening won't take what a flash holds.
pub type Reason = unrecognized(Unrecognized) | unrecoverable(Unrecoverable)

// Checks that the chip is refused for this reason, and isn't written to.
pub fn expect_refusal(take chip: Chip, reason: Reason, key_count: Size, name_room: Size = 0) {
  with Flash = edit chip {
    expect_no_writes(() => match reason {
      :unrecognized(expected) => {
        expect Store.open(key_count, name_room) fails Unrecognized(found) and found == expected
      }
      :unrecoverable(expected) => {
        expect Store.open(key_count, name_room) fails Unrecoverable(found) and found == expected
      }
    })
  }
}

// Checks that every kind of call fails as retired, and that none reads or writes the flash.
pub fn expect_retired(edit store: Store, key: Int) {
  calls = CallCounter.new()
  expect store.commit([Write { key, value: "late" }]) fails Problem.retired
  expect store.commit([]) fails Problem.retired
  expect store.apply([:remove_key(key), :remove_prefix("")]) fails Problem.retired
  expect store.apply([:remove_name("MSKU 907032")]) fails Problem.retired
  expect store.apply([:remove_name("")]) fails Problem.retired
  expect store.get(key) fails Problem.retired
  expect store.get(1) fails Problem.retired
  expect store.get_named("MSKU 907032") fails Problem.retired
  expect store.names() fails Problem.retired
  expect calls.reads() == 0 and not calls.has_written()
}
