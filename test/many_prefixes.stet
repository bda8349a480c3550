// Removes one voyage of ten and checks that it stays removed. Then removes a quarter of a million
// names in one transaction, by as many prefixes.

import ../chip { Chip }
import ../flash { Flash, Geometry }
import ../ringstore { Change, NameProblem, Store, Write }

fn names_of(voyage: Int, count: Size) -> List<List<u8>> {
  List.filled_by(count, n => "V{voyage}/{n.zero_pad(4)}".into_bytes())
}

fn set_each_to_itself(edit store: Store, names: [List<u8>]) {
  store.apply(names.map(name => Change.set_name(name, name)))
}

fn check_names(store: Store, names: [List<u8>]) {
  if store.names() != names { panic("the list is wrong") }
  for name in names {
    if store.get_named(name) != name { panic("a name has the wrong value") }
  }
}

fn sail_one_of_ten() {
  var store = Store.open(4001, name_room: 12_000), others = List<List<u8>>()
  for voyage in 0..10 {
    names = names_of(voyage, 1200)
    set_each_to_itself(edit store, names)
    if voyage != 3 { others.append(names) }
  }

  store.apply([:remove_prefix("V3/")])
  check_names(store, others)
  for _ in 0..5 {
    for _ in 0..10_000 { store.commit([Write { key: 0, value: "busy" }]) }
    store = Store.open(4001, name_room: 12_000)
    if not store.names("V3/").is_empty() { panic("a removed name has come back") }
    check_names(store, others)
  }

  set_each_to_itself(edit store, names_of(10, 1200))
  store.apply([:set_name("one more", "")]) catch NameProblem.full(_) { return }
  panic("the store isn't full")
}

// Half of the prefixes cover every name, so listing each of them would take hours.
fn remove_all(room: Size) {
  var store = Store.open(0, room)
  if store.max_writes != room { panic("this isn't the largest transaction") }

  names = names_of(1, room)
  set_each_to_itself(edit store, names)
  store.apply(List.filled_by(room, n => {
    Change.remove_prefix(names[n][..if n % 2 == 0 { names[n].size } else { n % 4 }])
  }))

  check_names(store, [])
  check_names(Store.open(0, room), [])
}

fn main() {
  with Flash = Chip.new(Geometry { page_size: 512, pages_per_block: 64, block_count: 512 }) {
    sail_one_of_ten()
  }

  blocks = 4096
  with Flash =
      Chip.new(Geometry { page_size: 64, pages_per_block: 64, block_count: 2 * blocks + 3 }) {
    remove_all(room: 64 * blocks)
  }
}
