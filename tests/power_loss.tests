// Cuts the power under the store, and compares what's left with a plain list of values. These tests
// use only what the package's users can.

import random
import ../chip { Chip, Tear }
import ../flash { Address, Block, Flash, Geometry, PowerLost }
import ../ringstore { Store, Unrecoverable, Write }
import ./calls { CallCounter }
import ./chips { tiny, usual, usual_keys }
import ./cuts { cut_everywhere }
import ./model { Model, Values, expect_to_carry_on }

// Cuts each program and erase of an opening and these commits, and returns how many there were.
fn cut_each_write<E>(
  start: Chip,
  expected: Model,
  commits: Size,
  tear: Tear,
  then: fn(Chip, Model) fails E,
) -> Int {
  cut_everywhere(start, expected, (edit chip, edit model, operations) => {
    chip.cut_power_after(operations, tear)
    model.run(edit chip, commits)
  }, then)
}

test "moves stay whole through a cut at any operation of a commit or a reclamation" {
  commits = 40
  model = Model.new(key_count: each(6, 9, 11), seed: 1)
  operations = cut_each_write(Chip.new(tiny), model, commits, each(Tear.all), expect_to_carry_on)
  expect operations > commits
}

test "moves stay whole through a cut at any operation, and another at any of the recovery" {
  set_time_limit(120s)
  first_tear = each(Tear.all)
  second_tear = each(Tear.all)
  var recovery_cuts = 0
  _ = cut_each_write(Chip.new(tiny), Model.new(8, 2), 20, first_tear, (chip, model) => {
    recovery_cuts += cut_each_write(chip, model, 0, second_tear, expect_to_carry_on)
  })

  expect recovery_cuts > 20
}

test "a new chip works after a cut in its first opening or commit, and another in the next opening" {
  first_tear = each(Tear.all)
  second_tear = each(Tear.all)
  var second_cuts = 0
  first_cuts = cut_each_write(Chip.new(tiny), Model.new(4, 2), 1, first_tear, (chip, model) => {
    expect_to_carry_on(chip, model)
    second_cuts += cut_each_write(chip, model, 0, second_tear, expect_to_carry_on)
  })

  // The label takes an erase and a program, and so does the commit's first page.
  expect first_cuts >= 4 and second_cuts >= 2
}

// Makes the next `open` ask for this many keys.
fn Model.resize(edit self, key_count: Size) {
  @acknowledged = List.filled_by(key_count, key => @acknowledged.get(key) else none)
  @attempted = List.filled_by(key_count, key => @attempted.get(key) else none)
}

// The fewest keys that leave out none of these values.
fn keys_needed(values: Values) -> Size {
  (values.find_last_where(value => value is not none) else -1) + 1
}

test "moves stay whole through a cut at any operation, and a recovery with more keys" {
  key_count = each(5, 7, 11)
  _ = cut_each_write(Chip.new(tiny), Model.new(4, 4), 20, each(Tear.all), (chip, model) => {
    var larger = copy model
    larger.resize(key_count)
    _ = cut_each_write(chip, larger, 2, :mixed, expect_to_carry_on)
  })
}

test "after any cut, a recovery with fewer keys keeps every move, or writes nothing" {
  key_count = each(0..8)
  _ = cut_each_write(Chip.new(tiny), Model.new(8, 2), 20, each(Tear.all), (chip, model) => {
    var probed = copy chip, smaller = copy model, is_refused = false
    smaller.resize(key_count)
    calls = CallCounter.new()
    with Flash = edit probed {
      _ = Store.open(key_count) catch Unrecoverable(problem) {
        expect problem is :unknown_key(key) and key >= key_count
        is_refused = true
      }
    }

    if is_refused {
      expect key_count < keys_needed(model.attempted)
      expect not calls.has_written()
    } else {
      expect key_count >= keys_needed(model.acknowledged)
      if key_count > 0 { expect_to_carry_on(probed, smaller) }
    }

    // Either way, all of the keys can be asked for again.
    expect_to_carry_on(probed, model)
  })
}

// Loses power during a read, after letting `good_reads` through.
type ReadCut { good_reads: Int, calls: CallCounter }

fn ReadCut.after(good_reads: Int) -> ReadCut { ReadCut { good_reads, calls: CallCounter.new() } }

// This is true once the read that fails has begun.
fn ReadCut.has_struck(self) -> Bool { @calls.reads() > @good_reads }

ReadCut is Flash {
  forward geometry, begin_session, session

  fn read(self, address: Address, edit bytes: [u8]) {
    Flash.read(address, edit bytes)
    if @has_struck() {
      bytes[bytes.size / 2..].fill(0)
      fail PowerLost {}
    }
  }

  fn program(self, address: Address, bytes: [u8]) {
    expect not @has_struck()
    Flash.program(address, bytes)
  }

  fn erase(self, block: Block) {
    expect not @has_struck()
    Flash.erase(block)
  }
}

// Like `cut_each_write`, for each read in turn. Returns the number of reads.
fn cut_at_every_read(chip: Chip, model: Model, commits: Size) -> Int {
  var reads = 0
  loop {
    var cut_chip = copy chip, cut_model = copy model, has_failed = false
    cut = ReadCut.after(reads)
    with Flash = edit cut_chip, Flash = cut {
      cut_model.work(commits) catch PowerLost(_) { has_failed = true }
    }

    // A read that failed is never taken for a torn page, or for a key with no value.
    expect has_failed == cut.has_struck()
    if not has_failed { return reads }

    expect_to_carry_on(cut_chip, cut_model)
    reads += 1
  }
}

const scan_reads = tiny.page_count() - tiny.pages_per_block

test "moves stay whole through a cut at any read of a scan, a get or a reclamation" {
  key_count = each(6, 9, 11)
  reads = cut_at_every_read(Chip.new(tiny), Model.new(key_count, seed: 1), 40)

  // Apart from the check that the chip is new, the scan and the gets at the end, each read is for a
  // copy.
  expect reads > tiny.page_count() + scan_reads + key_count
}

test "moves stay whole through a cut at any operation, and another at any read of the recovery" {
  var copies = 0
  _ = cut_each_write(Chip.new(tiny), Model.new(8, 2), 20, each(Tear.all), (chip, model) => {
    most_gets = 2 * model.attempted.count(value => value is not none)
    reads = cut_at_every_read(chip, model, 0)

    // Once a commit has been tried, the label is whole, and takes one read.
    if most_gets > 0 { copies += max(reads - 1 - scan_reads - most_gets, 0) }
  })

  expect copies > 0
}

test "moves stay whole through many cuts, on any geometry and at any fullness" (seed: Int) {
  var rng = random.new(seed)
  geometry = Geometry { ..tiny, pages_per_block: 1 + rng.below(8), block_count: 5 + rng.below(5) }
  most_keys = (geometry.block_count - 3) * geometry.pages_per_block - 1
  var chip = Chip.new(geometry, seed), model = Model.new(1 + rng.below(most_keys), seed)
  for _ in 0..300 {
    // Most cuts come so soon that they interrupt the recovery from the one before.
    chip.cut_power_after(rng.below(if rng.chance(0.7) { 6 } else { 80 }))
    model.run(edit chip, 20)
    chip.restore_power()
  }

  expect_to_carry_on(chip, model)
}

test "moves stay whole through many cuts, with a new key count at each recovery" (seed: Int) {
  var rng = random.new(seed), chip = Chip.new(tiny, seed), model = Model.new(1, seed)
  for turn in 0..200 {
    // The limit rises slowly, since a key that has been written can't be left out again.
    fewest = max(keys_needed(model.attempted), 1)
    most = 2 + turn / 20
    model.resize(fewest + rng.below(most - fewest + 1))
    chip.cut_power_after(rng.below(if rng.chance(0.7) { 6 } else { 40 }))
    model.run(edit chip, 20)
    chip.restore_power()
  }

  expect_to_carry_on(chip, model)
}

test "four blocks are enough, however often the power fails" {
  var chip = Chip.new(Geometry { ..tiny, pages_per_block: 6, block_count: 4 })
  var model = Model.new(each(1..=5), 3)
  for turn in 0..500 {
    chip.cut_power_after(turn % 23)
    model.run(edit chip, 20)
    chip.restore_power()
  }

  expect_to_carry_on(chip, model)
}

test "an opening that never has power for a block's worth of programs loses nothing"
    with Flash = Chip.new(usual) {
  set_time_limit(120s)
  var store = Store.open(usual_keys)
  for key in 0..63 { store.commit([Write { key, value: [u8(key)] }]) }
  Flash.cut_power_after(0, :random_bits)
  expect store.commit([Write { key: 63, value: "torn" }]) fails PowerLost {}
  Flash.restore_power()

  for _ in 0..1000 {
    Flash.cut_power_after(63, :random_bits)
    expect Store.open(usual_keys) fails PowerLost {}
    Flash.restore_power()
  }

  store = Store.open(usual_keys)
  for key in 0..63 { expect store.get(key) == [u8(key)] }
  expect store.get(63) is none
}
