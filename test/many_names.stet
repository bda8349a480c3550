// Passes 100,000 names through room for 200, and then replaces a quarter of a million in one
// transaction.

import ../chip { Chip }
import ../flash { Flash, Geometry }
import ../ringstore { Change, Store }

fn name_of(n: Int) -> List<u8> { "C{n.zero_pad(6)}".into_bytes() }

fn value_of(n: Int) -> List<u8> { "{n}".into_bytes() }

// Checks that the store has just the names from `first` up to `end`.
fn check_names(store: Store, first: Int, end: Int) {
  if store.names() != List.filled_by(end - first, n => name_of(first + n)) {
    panic("the list is wrong")
  }

  for n in 0..end {
    if store.get_named(name_of(n)) != if n < first { none } else { some(value_of(n)) } {
      panic("a name has the wrong value")
    }

    if store.names(name_of(n)).size != Int(n >= first) { panic("a prefix has the wrong list") }
  }
}

fn pass_through(total: Size, room: Size) {
  var store = Store.open(100, room)
  for n in 0..total {
    (name, value, leaver) = (name_of(n), value_of(n), name_of(n - room))
    var changes: List<Change> = [:set_name(name, value)]
    if n >= room { changes.push(:remove_name(leaver)) }
    store.apply(changes)
    if (n + 1) % 1000 == 0 { store = Store.open(100, room) }
  }

  check_names(store, total - room, total)
}

fn replace_all(room: Size) {
  var store = Store.open(0, room)
  if store.max_writes != 2 * room { panic("this isn't the largest transaction") }

  names = List.filled_by(2 * room, name_of)
  values = List.filled_by(2 * room, value_of)
  arrivals = List.filled_by(2 * room, n => Change.set_name(names[n], values[n]))
  store.apply(arrivals[..room])
  store.apply(arrivals[room..] + names[..room].map(name => Change.remove_name(name)))
  check_names(Store.open(0, room), room, 2 * room)
}

fn main() {
  with Flash = Chip.new(Geometry { page_size: 512, pages_per_block: 64, block_count: 16 }) {
    pass_through(100_000, room: 200)
  }

  blocks = 4096
  with Flash =
      Chip.new(Geometry { page_size: 56, pages_per_block: 64, block_count: 3 * blocks + 3 }) {
    replace_all(room: 64 * blocks)
  }
}
