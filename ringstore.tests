import ./chip { Chip }
import ./flash { Geometry }
import ./tests/calls { expect_no_writes }

// A value can have four bytes, and the keys and a transaction share eight pages.
const eight_usable_pages = Geometry { page_size: 40, pages_per_block: 4, block_count: 5 }
const label_programs = 1

with Flash = Chip.new(eight_usable_pages)

fn same_value(keys: [Int], value: [u8]) -> List<Write> { keys.map(key => Write { key, value }) }

fn last_programmed() -> Address {
  Flash.program.calls[Flash.program.calls.size - 1].args.address
}

test "committed values are read back, before and after reopening" {
  var store = Store.open(4)
  store.commit([Write { key: 0, value: "full" }, Write { key: 3, value: "" }])
  if each(false, true) { store = Store.open(each(4, 7)) }
  expect store.get(0) == "full".bytes and store.get(3) == "".bytes and store.get(1) is none
}

test "a commit programs one ring of pages, and nothing else" {
  var store = Store.open(4)
  store.commit([])
  store.commit(same_value([1], "a"))
  store.commit(same_value([3, 1, 2], "b"))
  links = Flash.program.calls[label_programs..].filter_map(call => {
    Page { stamp, next, .. } = try page.decode(call.args.bytes)
    some("{stamp.key}v{stamp.version}>{next.key}v{next.version}")
  })

  expect links.join(" ") == "1v1>1v1 3v1>1v2 1v2>2v1 2v1>3v1"
  expect Flash.programs == label_programs + 4
}

test "a page stays committed after the rest of its ring is erased" {
  var store = Store.open(2)
  for _ in 0..3 { store.commit(same_value([1], "pad")) }
  store.commit(same_value([0, 1], "cold"))  // This ring straddles two blocks.
  second_block = eight_usable_pages.block_of(last_programmed())
  for _ in 0..50 { store.commit(same_value([1], "hot")) }
  expect Flash.erase.calls.count(call => call.args.block == second_block) > 1
  expect Store.open(2).get(0) == "cold".bytes
}

test "an unfinished page doesn't come back when its missing page is written later" {
  var store = Store.open(2)
  store.commit(same_value([0, 1], "old"))
  Flash.cut_power_after(1, :nothing)
  expect store.commit(same_value([0, 1], "half")) fails PowerLost {}
  Flash.restore_power()
  expect store.commit(same_value([1], "new")) fails Problem.needs_recovery
  expect store.get(0) fails Problem.needs_recovery

  store = Store.open(2)
  for _ in 0..each(1, 2) { store.commit(same_value([1], "new")) }
  expect Store.open(2).get(0) == "old".bytes
}

test "a bad transaction is refused, and changes nothing" {
  var store = Store.open(5)
  expect_no_writes(() => {
    expect store.commit(same_value([0, 5], "")) fails Problem.no_such_key(5)
    expect store.commit(same_value([0, -1], "")) fails Problem.no_such_key(-1)
    expect store.commit(same_value([0, 1, 0], "")) fails Problem.repeated_key(0)
    expect store.commit(same_value([0], "large")) fails Problem.value_too_large(4)
    expect store.commit(same_value([0, 1, 2, 3], "")) fails Problem.too_many_writes(3)
    expect store.get(5) fails Problem.no_such_key(5)
    expect store.get(-1) fails Problem.no_such_key(-1)
  })

  expect store.get(0) is none
  expect store.commit(same_value([0, 1, 2], "fits")) succeeds
}

test "a flash that's too small is refused" {
  expect Store.open(8) fails Problem.too_many_keys(7)
  with Flash = Chip.new(Geometry { ..eight_usable_pages, block_count: each(1, 2, 3) }) {
    expect Store.open(1) fails Problem.too_many_keys(0)
  }

  with Flash = Chip.new(Geometry { ..eight_usable_pages, block_count: 1 }) {
    expect Store.open(0) fails Problem.too_few_blocks
  }

  with Flash = Chip.new(Geometry { ..eight_usable_pages, page_size: 35 }) {
    expect Store.open(1) fails Problem.bad_page_size(35)
  }
}

test "a page that's changed behind the store's back isn't returned" {
  var store = Store.open(2)
  store.commit(same_value([0], "mine"))
  address = last_programmed()
  Flash.erase(eight_usable_pages.block_of(address))
  expect store.get(0) fails Problem.damaged_page(0)

  stamp = Stamp { key: 1, version: 1 }
  var bytes = store.page_buffer()
  page.encode(Page { stamp, next: stamp, value: "not" }, edit bytes)
  Flash.program(address, bytes)
  expect store.get(0) fails Problem.damaged_page(0)
}

test "a page with the right key but another version isn't returned" {
  var store = Store.open(1)
  for value in ["v1", "v2"] { store.commit(same_value([0], value)) }

  // The store expects version 2 in the second page.
  stamp = Stamp { key: 0, version: each(1, 3) }
  var bytes = store.page_buffer()
  page.encode(Page { stamp, next: stamp, value: "not" }, edit bytes)
  second = last_programmed()
  Flash.erase(eight_usable_pages.block_of(second))
  for address in second - 1..=second { Flash.program(address, bytes) }
  expect store.get(0) fails Problem.damaged_page(0)
}

test "a removed key has no value until it's set again" {
  var store = Store.open(3)
  store.commit(same_value([0, 1], "here"))
  store.apply([:remove_key(0), :set_key(1, ""), :remove_key(2)])
  expect Flash.programs == label_programs + 5
  if each(false, true) { store = Store.open(3) }
  expect store.get(0) is none and store.get(1) == "".bytes and store.get(2) is none

  store.commit(same_value([0], "back"))
  expect Store.open(3).get(0) == "back".bytes
}

test "removing a key is refused for the same faults as setting one" {
  var store = Store.open(6)
  expect_no_writes(() => {
    expect store.apply([:remove_key(6)]) fails Problem.no_such_key(6)
    expect store.apply([:set_key(1, ""), :remove_key(1)]) fails Problem.repeated_key(1)
    expect store.apply([
      :remove_key(0),
      :remove_key(1),
      :remove_key(2),
    ]) fails Problem.too_many_writes(2)
  })
}

test "a removed key can't be left out, since another's ring may link to it" {
  var store = Store.open(2)
  store.apply([:set_key(0, "kept"), :remove_key(1)])
  expect Store.open(1) fails Unrecoverable.unknown_key(1)
  expect Store.open(2).get(0) == "kept".bytes
}

test "the keys, the room for names and one transaction share the pages" {
  expect Store.open(2, name_room: 3).max_writes == 3
  expect Store.open(0, name_room: 7).max_writes == 1
  expect Store.open(2, name_room: 6) fails Problem.too_many_keys(7)
}

test "a name's page isn't returned if it's damaged, or has another name" {
  with Flash = Chip.new(Geometry { ..eight_usable_pages, page_size: 48 }) {
    var store = Store.open(2, name_room: 1)
    store.apply([:set_name("A", "mine")])
    address = last_programmed()
    Flash.erase(eight_usable_pages.block_of(address))
    expect store.get_named("A") fails Problem(e) and "{e}" == "the name's page is damaged"

    stamp = store.stamp(2)
    other = entry.encode(entry.Entry { name: "B", value: "not" })
    var bytes = store.page_buffer()
    page.encode(Page { stamp, next: stamp, value: other[..] }, edit bytes)
    Flash.program(address, bytes)
    expect store.get_named("A") fails Problem.damaged_page(_)
  }
}
