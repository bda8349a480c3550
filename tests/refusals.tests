// Gives a call several faults at once, and checks which one it's told of.

import ../chip { Chip }
import ../flash { Flash, Geometry, PowerLost }
import ../ringstore { Change, Problem, Store, Unrecognized, Write }
import ./calls { expect_no_writes }
import ./chips { chip_of_other_data, usual, usual_keys }

with Flash = Chip.new(usual)

// A store that has no room for another name.
fn three_names() -> Store {
  var store = Store.open(usual_keys, name_room: 3)
  store.apply([:set_name("A", ""), :set_name("B", ""), :set_name("C", "")])
  store
}

// Returns what a call is told when it's refused, which has to write nothing.
fn refusal_of<E: Shown>(call: fn() fails E) -> Text {
  var message = "no refusal"
  expect_no_writes(() => {
    call() catch problem { message = "{problem}" }
  })

  message
}

fn Store.refusal_of(edit self, changes: [Change]) -> Text { refusal_of(() => @apply(changes)) }

test "a transaction with several faults is told of just the first" {
  var store = three_names()
  bytes = List.filled(477, u8('x'))
  expect store.refusal_of([:set_name("", "a"), :set_key(100, "a")]) == "the store has no key 100"
  expect store.refusal_of([:set_key(1, "a"), :set_key(1, bytes)])
    == "a value can have at most 476 bytes"
  expect store.refusal_of([:set_key(1, "a"), :remove_key(1), :set_key(100, "a")])
    == "key 1 is written twice in one transaction"
  expect store.refusal_of([:set_name("A", "a"), :set_name("A", bytes[..472])])
    == "a name and its value can have at most 472 bytes together"
  expect store.refusal_of([:remove_name("A"), :remove_name("A"), :remove_name("")])
    == "the name \"A\" appears twice in one transaction"
  expect store.refusal_of([:remove_name(""), :remove_name("A"), :remove_name("A")])
    == "a name needs 1 to 64 bytes, not 0"
  expect store.refusal_of([:remove_prefix("Z"), :set_name("D", "d")])
    == "the store is full: it was opened with room for 3 names"
  expect store.refusal_of(List.filled(730, Change.remove_key(100)))
    == "{Problem.too_many_writes(729)}"
}

// Each of these calls has a fault of its own too.
fn expect_bad_calls_to_be_told(edit store: Store, message: Str) {
  writes = List.filled(730, Write { key: 100, value: "a" })
  expect refusal_of(() => { _ = store.get(100) }) == message
  expect refusal_of(() => { _ = store.get_named("") }) == message
  expect refusal_of(() => store.commit(writes)) == message
  expect store.refusal_of(List.filled(730, Change.remove_key(100))) == message
}

test "being retired comes ahead of being interrupted, and that ahead of a call's own faults" {
  var store = three_names()
  Flash.cut_power_after(0)
  expect store.commit([Write { key: 1, value: "a" }]) fails PowerLost {}
  Flash.restore_power()
  expect_bad_calls_to_be_told(
    edit store,
    "a commit was interrupted, so the store has to be opened again",
  )

  _ = Store.open(usual_keys, name_room: 3)
  expect_bad_calls_to_be_told(edit store, "{Problem.retired}")
}

fn refusal_to_open(take chip: Chip, key_count: Size) -> Text {
  with Flash = edit chip {
    refusal_of(() => { _ = Store.open(key_count) })
  }
}

test "an opening with several faults is told of just the first" {
  one_block = Geometry { ..usual, block_count: 1 }
  expect refusal_to_open(chip_of_other_data(Geometry { ..usual, page_size: 35 }), 832)
    == "a page needs 36 to 536870912 bytes, not 35"
  expect refusal_to_open(chip_of_other_data(usual), 832) == "{Unrecognized.not_a_store}"
  expect refusal_to_open(chip_of_other_data(one_block), 0) == "{Unrecognized.not_a_store}"
  expect refusal_to_open(Chip.new(usual), 832)
    == "this flash has room for at most 831 keys, less any names"
  expect refusal_to_open(Chip.new(one_block), 0) == "even a store with no keys needs two blocks"
}

test "a flash of two blocks opens with no keys, and only takes an empty transaction"
    with Flash = Chip.new(Geometry { ..usual, block_count: 2 }) {
  var store = Store.open(0)
  expect store.max_writes == 0
  store.commit([])
  store.apply([])
  expect store.apply([:remove_prefix("")]) fails Problem.too_many_writes(0)
  expect Flash.programs == 1 and Flash.erases == 1
}
