// Removes names by prefix.

import crc
import ../chip { Chip }
import ../flash { Flash, PowerLost }
import ../ringstore { Change, NameProblem, Problem, Store, Write }
import ./calls { expect_no_writes }
import ./chips { bytes_on, eight_blocks, usual, usual_keys }

with Flash = Chip.new(usual)

const first_voyage = "V1/=berth 3, V1/MSKU 907032=A1, V1/TGHU 123456=B2"
const other_voyages = "V10/CMAU 555001=C3, V2/HLXU 000001=D4"
const all_voyages = "{first_voyage}, {other_voyages}"

const first_names: List<Text> = ["V1/", "V1/MSKU 907032", "V1/TGHU 123456"]

// A store that has no room for another name.
fn three_voyages() -> Store {
  var store = Store.open(usual_keys, name_room: 5)
  store.apply([
    :set_key(7, "loading"),
    :set_name("V1/", "berth 3"),
    :set_name("V1/MSKU 907032", "A1"),
    :set_name("V1/TGHU 123456", "B2"),
    :set_name("V10/CMAU 555001", "C3"),
    :set_name("V2/HLXU 000001", "D4"),
  ])

  store
}

// Returns how many pages the transaction programmed.
fn pages_for(edit store: Store, changes: [Change]) -> Int {
  before = Flash.programs
  store.apply(changes)
  Flash.programs - before
}

// Checks the names with their values, and key 7, before and after reopening.
fn expect_records(take store: Store, named: Str, status: Str = "loading") {
  for _ in 0..2 {
    names = store.names()
    records = names.map(name => {
      value = store.get_named(name) else panic("a listed name has a value")
      "{name.utf8_lossy()}={value.utf8_lossy()}"
    })

    expect records.join(", ") == named and store.get(7) == status.bytes
    for name in first_names {
      expect (store.get_named(name) is not none) == names.has(name.bytes)
    }

    store = Store.open(store.key_count, store.name_room)
  }
}

test "a voyage's names go, in the same transaction as a key's change" {
  var store = three_voyages()
  expect pages_for(edit store, [:remove_prefix("V1/"), :set_key(7, "sailed")]) == 4
  expect_records(store, other_voyages, "sailed")
}

test "a shorter prefix covers more, and an empty one every name but no key" {
  var store = three_voyages()
  (prefix, left) = each(("V1", "V2/HLXU 000001=D4"), ("", ""))
  store.apply([:remove_prefix(prefix.bytes)])
  expect_records(store, left)
}

test "a prefix that covers no name writes nothing" {
  var store = three_voyages()
  prefix: Text = each("v1/", "7", "V".repeat(65), "V1/".repeat(1000))
  if each(false, true) { store = Store.open(usual_keys, name_room: 5) }
  expect_no_writes(() => store.apply([:remove_prefix(prefix.bytes)]))
  expect_records(store, all_voyages)
}

test "a name that the transaction sets outlives its prefix" {
  var store = three_voyages()
  changes: List<Change> = [:remove_prefix("V1/"), :set_name("V1/MSKU 907032", "held")]
  expect pages_for(edit store, if each(false, true) { changes } else { changes.reversed() }) == 3
  expect_records(store, "V1/MSKU 907032=held, {other_voyages}")
}

test "a prefix spares a name that's new in its transaction, or that a later one sets" {
  var store = three_voyages()
  store.apply([:set_name("V1/A", "new"), :remove_prefix("V1/")])
  store.apply([:set_name("V1/", "later")])
  expect_records(store, "V1/=later, V1/A=new, {other_voyages}")
}

test "prefixes may repeat, overlap, and cover a name that's removed by name" {
  var store = three_voyages()
  changes: List<Change> = [
    :remove_prefix("V1/"),
    :remove_prefix("V1/M"),
    :remove_prefix("V1/"),
    :remove_name("V1/TGHU 123456"),
  ]

  expect pages_for(edit store, changes) == 3
  expect_records(store, other_voyages)
}

test "a name can't appear twice in a transaction, even if a prefix covers it" {
  var store = three_voyages()
  expect_no_writes(() => {
    expect store.apply([
      :remove_prefix("V1/"),
      :set_name("V1/MSKU 907032", "held"),
      :remove_name("V1/MSKU 907032"),
    ]) fails NameProblem.repeated_name(name) and name == "V1/MSKU 907032".bytes
  })

  expect_records(store, all_voyages)
}

fn next_voyage() -> List<Change> {
  [:set_name("V3/A", "a"), :set_name("V3/B", "b"), :set_name("V3/C", "c"), :remove_prefix("V1/")]
}

test "new names can use the room that a prefix frees" {
  var store = three_voyages()
  expect pages_for(edit store, next_voyage()) == 3
  expect_records(store, "{other_voyages}, V3/A=a, V3/B=b, V3/C=c")
}

test "a transaction that needs more room than its prefix frees is refused as full" {
  var store = three_voyages()
  extra = each(Change.set_name("V3/D", "d"), Change.set_name("V1/MSKU 907032", "held"))
  expect_no_writes(() => {
    expect store.apply(next_voyage() + [extra]) fails NameProblem.full(5)
  })

  expect_records(store, all_voyages)
}

test "a retired store refuses a prefix, even one that covers nothing" {
  var earlier = three_voyages()
  newer = Store.open(usual_keys, name_room: 5)
  expect_no_writes(() => {
    expect earlier.apply([:remove_prefix(each("V1/", "V9/"))]) fails Problem.retired
  })

  expect_records(newer, all_voyages)
}

test "an interrupted store refuses a prefix, even one that covers nothing" {
  var store = three_voyages()
  Flash.cut_power_after(1)
  expect store.apply([:remove_prefix("V1/")]) fails PowerLost {}
  Flash.restore_power()
  expect_no_writes(() => {
    expect store.apply([:remove_prefix(each("V1/", "V9/"))]) fails Problem.needs_recovery
  })

  expect_records(Store.open(usual_keys, name_room: 5), all_voyages)
}

test "each prefix counts as one change" {
  var store = three_voyages()
  changes = List.filled(728, Change.remove_prefix("V1/"))
  expect store.apply(changes) fails Problem.too_many_writes(727)
  expect pages_for(edit store, changes[..727]) == 3
  expect_records(store, other_voyages)
}

// Sets the names "N000" onward, and key 7.
fn crowded(names: Size, name_room: Size) -> Store {
  var store = Store.open(usual_keys, name_room)
  store.commit([Write { key: 7, value: "loading" }])
  for n in 0..names {
    name = "N{n.zero_pad(3)}"
    store.apply([:set_name(name.bytes, "")])
  }

  store
}

test "a prefix can remove more names than a transaction can have changes" {
  var store = crowded(415, name_room: 731)
  expect store.max_writes == 1
  expect pages_for(edit store, [:remove_prefix("N")]) == 415
  expect_records(store, "")
}

test "a ring that doesn't fit beside the live pages is refused, and changes nothing" {
  // The flash has 832 pages to share, and 416 are live.
  var store = crowded(415, name_room: 500)
  if each(false, true) { store = Store.open(usual_keys, name_room: 500) }

  // The new name takes over a slot, so it costs no page.
  changes: List<Change> = [:remove_prefix("N"), :set_name("M", "new"), :set_key(7, "sailed")]
  expect_no_writes(() => {
    expect store.apply(changes + [Change.remove_key(8)]) fails Problem.too_many_writes(416)
  })

  expect store.names().size == 415 and store.get_named("M") is none
  expect store.get(7) == "loading".bytes

  store.apply(changes)
  expect_records(store, "M=new", "sailed")
}

test "a refused prefix is told that its names count, and longer ones then work" {
  var store = Store.open(usual_keys, name_room: 700)
  store.commit([Write { key: 7, value: "loading" }])
  names = List.filled_by(700, n => "V1/{1000 + n}")
  for name in names { store.apply([:set_name(name.bytes, "")]) }
  for name in names[132..] { store.apply([:remove_name(name.bytes)]) }

  expect_no_writes(() => {
    expect store.apply([:remove_prefix("V1/")]) fails Problem.too_many_writes(131)
  })

  expect "{Problem.too_many_writes(131)}"
    == "a transaction can have at most 131 writes, and names removed by a prefix count: "
      + "if it has one, use longer prefixes in several transactions"

  store.apply([:remove_prefix("V1/10")])
  store.apply([:remove_prefix("V1/11")])
  expect_records(store, "")
}

// Each voyage has four names, which go when the voyage after the next one starts.
fn sail_fifty_voyages() -> Store {
  var store = Store.open(10, name_room: 12)
  for n in 0..200 {
    voyage = n / 4
    (name, value, sailed) = ("V{voyage}/{n % 4}", "{n}", "V{voyage - 2}/")
    var changes: List<Change> = [
      :set_name(name.bytes, value.bytes),
      :set_key(n * n % 10, value.bytes),
    ]
    if n % 4 == 0 and n >= 8 { changes.push(:remove_prefix(sailed.bytes)) }
    store.apply(changes)
    if (n + 1) % 50 == 0 { store = Store.open(10, name_room: 12) }
  }

  store
}

test "a workload of keys, names and prefixes leaves just the bytes that earlier versions did" {
  var chip = Chip.new(eight_blocks)
  with Flash = edit chip {
    store = sail_fifty_voyages()
    expect store.names() == List.filled_by(8, n => "V{48 + n / 4}/{n % 4}".into_bytes())
    for n, name in store.names() { expect store.get_named(name) == "{192 + n}".into_bytes() }

    values = List.filled_by(10, key => store.get(key)?.utf8_lossy() else "none")
    expect values.join(" ") == "190 199 none none 198 195 196 none none 197"
  }

  expect chip.programs == 545 and chip.erases == 70
  expect crc.crc32(0, bytes_on(chip)) == 62_748_110
}
