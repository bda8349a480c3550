// Keeps stores after their flash has been opened or formatted again, and goes on using them.

import ../chip { Chip }
import ../flash { Flash }
import ../ringstore { Problem, Store, Unrecoverable, Write }
import ./chips { usual, usual_keys }

with Flash = Chip.new(usual)

fn expect_retired(edit store: Store, key: Int) {
  before = (Flash.programs, Flash.erases)
  expect store.commit([Write { key, value: "late" }]) fails Problem(_)
  expect store.get(1) fails Problem(_)
  expect (Flash.programs, Flash.erases) == before
}

test "a second store retires the first, and keeps what it committed" {
  var first = Store.open(usual_keys)
  first.commit([Write { key: 1, value: "MSKU 907032" }])
  var second = Store.open(usual_keys)
  expect_retired(edit first, 3)
  second.commit([Write { key: 2, value: "TGHU 123456" }])

  store = Store.open(usual_keys)
  expect store.get(1) == "MSKU 907032".bytes and store.get(2) == "TGHU 123456".bytes
  expect store.get(3) is none
}

test "a refused opening retires a store, and so does a format" {
  var first = Store.open(usual_keys)
  first.commit([Write { key: 99, value: "MSKU 907032" }])
  expect Store.open(50) fails Unrecoverable.unknown_key(99)
  expect_retired(edit first, 3)

  var second = Store.open(usual_keys)
  Store.format()
  expect_retired(edit second, 3)
}
