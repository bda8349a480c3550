// Sets, reads, lists and removes records by name.

import crc
import ../chip { Chip }
import ../flash { Flash, Geometry }
import ../ringstore { Change, NameProblem, Problem, Store, Unrecoverable, Write }
import ./calls { CallCounter, expect_no_writes }
import ./chips { bytes_on, usual, usual_keys }

with Flash = Chip.new(usual)

// A store that has no room for another name.
fn three_containers() -> Store {
  var store = Store.open(usual_keys, name_room: 3)
  before = Flash.programs
  store.apply([
    :set_name("TGHU 123456", "B2"),
    :set_name("MSKU 907032", "A1"),
    :set_name("MSKU 9", ""),
    :set_key(7, "crane"),
  ])

  expect Flash.programs == before + 4
  store
}

test "names and keys are read back, before and after reopening" {
  var store = three_containers()
  if each(false, true) { store = Store.open(usual_keys, name_room: 3) }
  expect store.get_named("MSKU 9") == "".bytes and store.get(7) == "crane".bytes

  calls = CallCounter.new()
  expect store.get_named("MSKU 907032") == "A1".bytes and store.get_named("7") is none
  expect calls.reads() == 1
}

fn listed(store: Store, prefix: Str = "") -> Text {
  store.names(prefix).map(name => name.utf8_lossy()).join(", ")
}

test "names are listed by prefix, in byte order" {
  var store = three_containers()
  if each(false, true) { store = Store.open(usual_keys, name_room: 3) }
  expect listed(store) == "MSKU 9, MSKU 907032, TGHU 123456"
  expect listed(store, "MSKU 9") == "MSKU 9, MSKU 907032"
  expect listed(store, "MSKU 90") == "MSKU 907032"
  expect store.names("msku").is_empty() and store.names("M".repeat(65)).is_empty()
}

test "a prefix may end in the highest byte" {
  var store = Store.open(usual_keys, name_room: 4)
  names: List<List<u8>> = [['z'], ['z', 0xff], [0xff, 0x00], [0xff, 0xff]]
  for name in reverse names { store.apply([:set_name(name, "")]) }
  expect store.names() == names
  expect store.names([0xff]) == names[2..] and store.names(['z', 0xff]) == names[1..2]
}

test "a transaction is only refused as full if it would leave too many names" {
  var store = three_containers()
  arrival = Change.set_name("CMAU 555001", "C3")
  expect_no_writes(() => {
    expect store.apply([arrival, :set_key(7, "late")]) fails NameProblem.full(3)
    expect store.apply([arrival, :remove_name("HLXU 000001")]) fails NameProblem.full(3)
  })

  expect store.get(7) == "crane".bytes

  departure = Change.remove_name("TGHU 123456")
  calls = CallCounter.new()
  store.apply(if each(false, true) { [arrival, departure] } else { [departure, arrival] })
  expect calls.programs() == 1
  expect store.get_named("CMAU 555001") == "C3".bytes and store.get_named("TGHU 123456") is none
  expect listed(store) == "CMAU 555001, MSKU 9, MSKU 907032"

  store.apply([:set_name("MSKU 9", "D4")])
  store.apply([:remove_name("HLXU 000001")])
  expect calls.programs() == 2 and store.get_named("MSKU 9") == "D4".bytes
  expect listed(store) == "CMAU 555001, MSKU 9, MSKU 907032"
}

test "a name and its value take a page less 40 bytes" {
  var store = three_containers()
  bytes = List.filled(476, u8('x'))
  store.apply([:set_name("MSKU 907032", bytes[..461]), :set_key(7, bytes)])
  expect store.apply([:set_name("MSKU 907032", bytes[..462])]) fails NameProblem.record_too_large(
    472
  )

  store = Store.open(usual_keys, name_room: 3)
  expect store.get_named("MSKU 907032") == bytes[..461] and store.get(7) == bytes
}

test "a name is any 1 to 64 bytes" {
  name = each(List.filled(64, u8('n')), [0xff, 0x00], [0x00])
  var store = Store.open(usual_keys, name_room: 3)
  store.apply([:set_name(name, "odd")])
  expect Store.open(usual_keys, name_room: 3).get_named(name) == "odd".bytes
}

test "a bad change is refused ahead of being full, and changes nothing" {
  var store = three_containers()
  arrival = Change.set_name("CMAU 555001", "C3")
  bytes = List.filled(472, u8('n'))
  size = each(0, 65)
  expect_no_writes(() => {
    expect store.apply([arrival, :set_name(bytes[..size], "")]) fails NameProblem.bad_name_size(n)
      and n == size
    expect store.apply([arrival, :remove_name(bytes[..size])]) fails NameProblem.bad_name_size(_)
    expect store.get_named(bytes[..size]) fails NameProblem.bad_name_size(_)
    expect store.apply([arrival, :set_name("A", bytes)]) fails NameProblem.record_too_large(472)
    expect store.apply([arrival, arrival]) fails NameProblem.repeated_name(_)
    expect store.apply([
      arrival,
      :set_name("A", ""),
      :remove_name("A"),
    ]) fails NameProblem.repeated_name(['A'])
    expect store.apply([arrival, :set_key(1, ""), :remove_key(1)]) fails Problem.repeated_key(1)
  })

  expect store.apply([arrival, :remove_name("MSKU 9")]) succeeds
}

test "a name's slot can't be reached by a key" {
  var store = three_containers()
  key = each(usual_keys, 0xffff_ffff)
  expect store.get(key) fails Problem.no_such_key(_)
  expect store.commit([Write { key, value: "" }]) fails Problem.no_such_key(_)
  expect store.apply([:remove_key(key)]) fails Problem.no_such_key(_)
}

test "each change counts toward the limit, even one that writes nothing" {
  var store = three_containers()
  absent = List.filled_by(730, n => "N{n}")
  changes = absent.map(name => Change.remove_name(name.bytes))
  expect store.apply(changes) fails Problem.too_many_writes(729)
  expect store.apply(changes[..729]) succeeds
}

test "the room for names leaves room for one change" {
  expect_no_writes(() => {
    expect Store.open(usual_keys, name_room: 732) fails Problem.too_many_keys(831)
  })

  expect Store.open(usual_keys, name_room: 731).max_writes == 1
}

test "a name that's too long for the page is absent, and can't be set" {
  with Flash = Chip.new(Geometry { ..usual, page_size: each(36..=41) }) {
    var store = Store.open(1, name_room: 1)
    expect store.apply([:set_name("AB", "")]) fails NameProblem.record_too_large(_)
    store.apply([:remove_name("AB"), :remove_key(0)])
    expect store.get_named("AB") is none and store.get(0) is none
  }
}

test "a removed value stays removed while its blocks are reused" {
  set_time_limit(120s)
  var store = Store.open(usual_keys, name_room: 3)
  store.apply([:set_name("A", "1"), :set_name("B", "2"), :set_key(7, "3")])
  store.apply([:remove_name("A"), :remove_key(7)])
  for _ in 0..50 {
    for _ in 0..100 { store.commit([Write { key: 0, value: "busy" }]) }
    store = Store.open(usual_keys, name_room: 3)
    expect store.get_named("B") == "2".bytes
      and store.get_named("A") is none
      and store.get(7) is none
  }

  store.apply([:set_name("A", "4"), :set_key(7, "5")])
  store = Store.open(usual_keys, name_room: 3)
  expect store.get_named("A") == "4".bytes and store.get(7) == "5".bytes
}

fn full_value(key: Int) -> List<u8> { List.filled(476, u8(key)) }

fn fill_keys(edit store: Store, first: Int) {
  for key in first..store.key_count {
    value = full_value(key)
    store.commit([Write { key, value }])
  }
}

test "a flash from before there were names can be given room, and then more keys" {
  var chip = Chip.new(usual)
  with Flash = edit chip {
    var store = Store.open(usual_keys)
    fill_keys(edit store, 0)
  }

  // This is what the last version without names left, after the same commits.
  expect crc.crc32(0, bytes_on(chip)) == 4_012_041_009

  with Flash = edit chip {
    var store = Store.open(usual_keys, name_room: 3)
    store.apply([:set_name("A", "A"), :set_name("B", "B"), :set_name("C", "C")])
    expect_no_writes(() => {
      expect Store.open(usual_keys, name_room: 2) fails Unrecoverable(e)
        and "{e}".contains("room for names")
      expect Store.open(each(usual_keys, 200)) fails Unrecoverable.unknown_key(_)
    })

    store = Store.open(200, name_room: 10)
    for key in 0..100 {
      expect store.get(key) == full_value(key) and store.get(100 + key) is none
    }

    fill_keys(edit store, 100)
    if each(false, true) { store = Store.open(200, name_room: 10) }
    for name in ["A", "B", "C"] { expect store.get_named(name) == name.bytes }
  }
}

test "a format discards names" {
  _ = three_containers()
  Store.format()
  store = Store.open(usual_keys, name_room: each(0, 3))
  expect store.get_named("MSKU 9") is none and store.names().is_empty()
}
