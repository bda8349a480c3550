// Keeps stores after their flash has been opened or formatted again, and goes on using them.

import random
import ../chip { Chip }
import ../flash { Flash, PowerLost }
import ../ringstore { Problem, Store, Unrecoverable, Write }
import ./chips { tiny, usual, usual_keys }
import ./model { Model }
import ./expectations { expect_retired }

with Flash = Chip.new(usual)

test "a second store retires the first, and keeps what it committed" {
  var first = Store.open(usual_keys)
  first.commit([Write { key: 1, value: "MSKU 907032" }])
  var second = Store.open(usual_keys)
  expect_retired(edit first, 3)
  second.commit([Write { key: 2, value: "TGHU 123456" }])

  store = Store.open(usual_keys)
  expect store.get(1) == "MSKU 907032".bytes and store.get(2) == "TGHU 123456".bytes
  expect store.get(3) is none
}

test "a refused opening retires a store, and so does a format" {
  var first = Store.open(usual_keys)
  first.commit([Write { key: 99, value: "MSKU 907032" }])
  expect Store.open(50) fails Unrecoverable.unknown_key(99)
  expect_retired(edit first, 3)

  var second = Store.open(usual_keys)
  Store.format()
  expect_retired(edit second, 3)
}

test "a retired or interrupted store refuses the calls that take names" {
  var first = Store.open(usual_keys, name_room: 3)
  first.apply([:set_name("MSKU 907032", "A1")])
  var second = Store.open(usual_keys, name_room: 3)
  expect_retired(edit first, 3)
  expect second.get_named("MSKU 907032") == "A1".bytes

  Flash.cut_power_after(0)
  if each(false, true) {
    expect second.commit([Write { key: 1, value: "" }]) fails PowerLost {}
  } else {
    expect second.apply([:set_name("TGHU 123456", "")]) fails PowerLost {}
  }

  Flash.restore_power()
  expect second.get_named(each("MSKU 907032", "absent")) fails Problem.needs_recovery
  expect second.names() fails Problem.needs_recovery
  expect second.apply([]) fails Problem.needs_recovery
}

// These calls all fail, and leave the values alone.
type FailedCall = too_many_keys | open_without_power | format_without_power

test "however many stores are kept, only the newest works, and no move is lost" (seed: Int)
    with Flash = Chip.new(tiny) {
  var rng = random.new(seed), model = Model.new(2 + rng.below(8), seed), stores = List<Store>()
  for _ in 0..20 {
    Flash.cut_power_after(rng.below(30))
    {
      var newest = model.open()
      for edit store in stores { expect_retired(edit store, rng.below(store.key_count)) }
      model.commit_at_random(edit newest, rng.below(4)) catch PowerLost(_) {}
      stores.push(newest)
    } catch PowerLost(_) {}

    Flash.restore_power()
    if rng.chance(0.5) { continue }

    call = FailedCall.all[rng.below(FailedCall.all.size)]
    if call != :too_many_keys {
      Flash.cut_power_after(0, :nothing)
      expect Flash.erase(0) fails PowerLost {}
    }

    match call {
      :too_many_keys => expect Store.open(tiny.page_count()) fails Problem.too_many_keys(_)
      :open_without_power => expect Store.open(1) fails PowerLost {}
      :format_without_power => expect Store.format() fails PowerLost {}
    }

    Flash.restore_power()
    for edit store in stores { expect_retired(edit store, rng.below(store.key_count)) }
  }

  model.work(2)
}
