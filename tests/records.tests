// Compares a store of keys and names with two plain maps, through power cuts and reopenings.

import random
import ../chip { Chip, Tear }
import ../flash { Flash, Geometry, PowerLost }
import ../ringstore { Change, NameProblem, Problem, Store, Unrecoverable }
import ./calls { CallCounter }
import ./chips { tiny, usual, usual_keys }
import ./cuts { cut_everywhere }

data Records { keyed: Map<Int, List<u8>> = Map(), named: Map<List<u8>, List<u8>> = Map() }

fn Records.apply(edit self, changes: [Change]) {
  // A prefix only removes what was there before the transaction.
  for change in changes {
    if change is :remove_prefix(prefix) { @named.retain((name, _) => not name.starts_with(prefix)) }
  }

  for change in changes {
    match change {
      :set_key(key, value) => @keyed[key] = value
      :remove_key(key) => _ = @keyed.swap_remove(key)
      :set_name(name, value) => @named[name] = value
      :remove_name(name) => _ = @named.swap_remove(name)
      :remove_prefix(_) => {}
    }
  }
}

// Some begin with others, and some are spelled like keys.
const name_pool: List<Text> = ["0", "1", "10", "A", "AA", "AB", "B", "BA", "a", "b", "é"]

const prefix_pool: List<Text> = ["", "", "1", "A", "A", "AB", "B", "C"]

// Reads every record, and checks that the lists agree with them.
fn records_in(store: Store) -> Records {
  var records = Records {}
  for key in 0..store.key_count {
    if store.get(key) is some(value) { records.keyed[key] = value }
  }

  for name in store.names() + name_pool.map(name => copy name.bytes) {
    if store.get_named(name) is some(value) { records.named[name] = value }
  }

  for prefix in ["", "1", "A", "AB"] {
    expect store.names(prefix)
      == records.named.keys().filter(name => name.starts_with(prefix)).sorted()
  }

  records
}

data Ledger {
  key_count: Size,
  name_room: Size,
  // What the store has acknowledged, and what it would hold if the one in flight went through.
  acknowledged: Records = Records {},
  attempted: Records = Records {},
  most_names: Size = 0,
  // A ledger that removes prefixes sets every key first, so that it knows how many pages are live.
  has_prefixes: Bool = false,
}

// Whichever way recovery settles an interrupted transaction, it has to stay that way.
fn Ledger.open(edit self) -> Store {
  store = Store.open(@key_count, @name_room)
  found = records_in(store)
  expect found == @acknowledged or found == @attempted
  expect found.named.size <= @name_room
  @acknowledged = found
  @attempted = found
  store
}

fn Ledger.apply(edit self, edit store: Store, changes: [Change]) {
  @most_names = max(@most_names, @acknowledged.named.size)
  @attempted.apply(changes)
  pages = changes.count(change => change is :set_key(_, _) | :remove_key(_) | :set_name(_, _))
    + max(@acknowledged.named.size - @attempted.named.size, 0)
  limit = store.max_writes + @name_room - @most_names
  if @attempted.named.size > @name_room {
    expect store.apply(changes) fails NameProblem.full(_)
    @attempted = @acknowledged
  } else if pages > limit {
    expect store.apply(changes) fails Problem.too_many_writes(most) and most == limit
    @attempted = @acknowledged
  } else {
    store.apply(changes)
    @acknowledged = @attempted
  }
}

// Opens the store and makes random transactions.
fn Ledger.work(edit self, transactions: Size, seed: Int) {
  var store = @open(), rng = random.new(seed)
  targets = List.filled_by(@key_count + name_pool.size, target => target)
  for _ in 0..transactions {
    chosen = rng.sample(targets, 1 + rng.below(min(targets.size, store.max_writes)))
    values = chosen.map(target => if rng.chance(0.1) { "" } else { "{target}:{rng.below(10_000)}" })
    var changes = List<Change>()
    for at, target in chosen {
      is_removal = rng.chance(0.4)
      if @has_prefixes and rng.chance(0.15) {
        changes.push(:remove_prefix(prefix_pool[rng.below(prefix_pool.size)].bytes))
      } else if target < @key_count {
        changes.push(
          if is_removal { :remove_key(target) } else { :set_key(target, values[at].bytes) }
        )
      } else {
        name = name_pool[target - @key_count].bytes
        changes.push(
          if is_removal { :remove_name(name) } else { :set_name(name, values[at].bytes) }
        )
      }
    }

    @apply(edit store, changes)
  }

  found = records_in(store)
  expect found == @acknowledged
}

// Works until the transactions are done or the power fails.
fn Ledger.run(edit self, edit chip: Chip, transactions: Size, seed: Int) {
  with Flash = edit chip {
    @work(transactions, seed) catch PowerLost(_) {}
  }
}

// Cuts the next opening at each operation in turn. A page that recovery had missed would come back
// once the later transactions superseded its link.
fn cut_every_recovery(crashed_chip: Chip, crashed_ledger: Ledger, tear: Tear) {
  var seed = 0
  _ = cut_everywhere(
    crashed_chip,
    crashed_ledger,
    (edit chip, edit ledger, operations) => {
      chip.cut_power_after(operations, tear)
      ledger.run(edit chip, 0, seed: 0)
    },
    (chip, ledger) => with Flash = copy chip {
      var later = copy ledger
      later.work(2, seed)
      later.work(0, seed: 0)
      seed += 1
    },
  )
}

// The tiny flash's pages are too small for the workload's longest name and value.
const tiny_for_names = Geometry { ..tiny, page_size: 52 }

test "an exchange of names is atomic through a cut at any operation, and at any of the recovery" {
  set_time_limit(120s)
  first_tear = each(Tear.all)
  second_tear = each(Tear.all)
  is_reopened = each(false, true)

  // It takes three pages, and after an opening it starts with an erase.
  for operations in 0..3 + Int(is_reopened) {
    var chip = Chip.new(usual), ledger = Ledger { key_count: usual_keys, name_room: 3 }
    with Flash = edit chip {
      var store = ledger.open()
      ledger.apply(edit store, [
        :set_name("TGHU 123456", "B2"),
        :set_name("MSKU 907032", "A1"),
        :set_name("MSKU 9", ""),
        :set_key(7, "crane"),
      ])

      if is_reopened { store = ledger.open() }
      Flash.cut_power_after(operations, first_tear)
      expect ledger.apply(edit store, [
        :remove_name("TGHU 123456"),
        :set_name("CMAU 555001", "C3"),
        :remove_key(7),
        :set_key(8, "done"),
      ]) fails PowerLost {}
    }

    chip.restore_power()
    cut_every_recovery(chip, ledger, second_tear)
  }
}

test "keys and names survive a cut at any operation of reclamation, and at any of the recovery" {
  set_time_limit(120s)
  tear = each(Tear.all)
  empty = Ledger { key_count: 3, name_room: 5 }
  cuts = cut_everywhere(
    Chip.new(tiny_for_names),
    empty,
    (edit chip, edit ledger, operations) => {
      chip.cut_power_after(operations, tear)
      ledger.run(edit chip, 100, seed: 1)
    },
    (chip, ledger) => cut_every_recovery(chip, ledger, tear),
  )

  expect cuts > 3 * tiny_for_names.page_count()
}

test "keys and names survive many cuts, with the keys and the room growing" (seed: Int) {
  var rng = random.new(seed)
  geometry = Geometry {
    ..tiny_for_names,
    pages_per_block: 1 + rng.below(5),
    block_count: 5 + rng.below(4),
  }

  limit = (geometry.block_count - 3) * geometry.pages_per_block - 1
  var chip = Chip.new(geometry, seed), ledger = Ledger { key_count: 0, name_room: 0 }
  for _ in 0..100 {
    if ledger.key_count + ledger.name_room < limit and rng.chance(0.15) {
      if rng.chance(0.5) { ledger.key_count += 1 } else { ledger.name_room += 1 }
    }

    chip.cut_power_after(rng.below(if rng.chance(0.7) { 6 } else { 60 }))
    ledger.run(edit chip, 15, rng.below(1 << 30))
    chip.restore_power()
  }

  cut_every_recovery(chip, ledger, :mixed)
}

test "an opening with fewer keys or less room keeps every record, or writes nothing" (seed: Int) {
  var rng = random.new(seed), chip = Chip.new(tiny_for_names, seed)
  var ledger = Ledger { key_count: 4, name_room: 4 }
  for _ in 0..20 {
    chip.cut_power_after(rng.below(8))
    ledger.run(edit chip, 2, rng.below(1 << 30))
    chip.restore_power()

    var other = Ledger { ..ledger, key_count: rng.below(6), name_room: rng.below(6) }
    calls = CallCounter.new()
    with Flash = edit chip {
      _ = other.open() catch Unrecoverable(problem) {
        expect problem is :unknown_key(_) and (other.key_count < 4 or other.name_room < 4)
        expect not calls.has_written()
      }
    }

    ledger = Ledger { ..other, key_count: 4, name_room: 4 }
  }
}

// Sets every key, and the first names of the pool.
fn ledger_with_prefixes(edit chip: Chip, key_count: Size, name_room: Size, names: Size) -> Ledger {
  var ledger = Ledger { key_count, name_room, has_prefixes: true }
  with Flash = edit chip {
    var store = ledger.open()
    for key in 0..key_count { ledger.apply(edit store, [:set_key(key, "old")]) }
    for name in name_pool[..names] { ledger.apply(edit store, [:set_name(name.bytes, "old")]) }
  }

  ledger
}

test "a prefix's longest ring is atomic through a cut at any operation, and at any of the recovery" {
  set_time_limit(120s)
  tear = each(Tear.all)

  // Six pages are live and the ring has the other six, though there can only be three changes.
  changes: List<Change> = [:set_name("10", "new"), :remove_prefix(""), :set_key(0, "sailed")]
  var start = Chip.new(tiny_for_names)
  filled = ledger_with_prefixes(edit start, 1, name_room: 8, names: 5)
  cuts = cut_everywhere(
    start,
    filled,
    (edit chip, edit ledger, operations) => {
      with Flash = edit chip {
        // These leave stale pages among the live ones, so the ring has to wait for reclamation.
        var store = ledger.open()
        for name in name_pool[..5] {
          for _ in 0..3 { ledger.apply(edit store, [:set_name(name.bytes, "moved")]) }
        }

        Flash.cut_power_after(operations, tear)
        ledger.apply(edit store, changes) catch PowerLost(_) {}
      }

      expect chip.has_power() == (ledger.acknowledged.named.size == 1)
    },
    (chip, ledger) => cut_every_recovery(chip, ledger, tear),
  )

  expect cuts > 10
}

test "keys and names survive many cuts, with prefixes among the changes" (seed: Int) {
  var rng = random.new(seed)
  geometry = Geometry {
    ..tiny_for_names,
    pages_per_block: 2 + rng.below(4),
    block_count: 6 + rng.below(3),
  }

  key_count = rng.below(3)
  name_room = (geometry.block_count - 3) * geometry.pages_per_block - key_count - 1 - rng.below(3)
  var chip = Chip.new(geometry, seed)
  var ledger =
    ledger_with_prefixes(edit chip, key_count, name_room, rng.below(min(name_room, 11) + 1))
  for _ in 0..60 {
    chip.cut_power_after(rng.below(if rng.chance(0.7) { 10 } else { 60 }))
    ledger.run(edit chip, 15, rng.below(1 << 30))
    chip.restore_power()
  }

  cut_every_recovery(chip, ledger, :mixed)
}
