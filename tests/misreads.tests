// Garbles what some reads return, and leaves the flash as it is.

import random
import ../chip { Chip }
import ../core/page
import ../flash { Address, Flash, PowerLost, erased_byte }
import ../ringstore { Problem, Store, Unrecognized, Write }
import ./calls { CallCounter }
import ./chips { bytes_on, chip_of_other_data, eight_blocks, tiny, usual, usual_keys }
import ./model { values_in }

const key_count = 32
const name_room = 3

fn flip(edit bytes: [u8], bit: Size) { bytes[bit / 8] ^= u8(1) << (bit % 8) }

type Garbling = flipped_bit(Size) | all_ones

// The label has a zero at one of the first two, and a one at the other. The last is past its end.
const flipped_bits: List<Garbling> = [:flipped_bit(64), :flipped_bit(65), :flipped_bit(1023)]

// Garbles `length` reads in a row, after letting `good_reads` through.
data Fault { good_reads: Int, length: Int, garbling: Garbling }

type Glitch { fault: Fault, calls: CallCounter }

fn Glitch.new(fault: Fault) -> Glitch { Glitch { fault, calls: CallCounter.new() } }

fn Glitch.has_struck(self) -> Bool { @calls.reads() > @fault.good_reads }

Glitch is Flash {
  forward geometry, begin_session, session, program, erase

  fn read(self, address: Address, edit bytes: [u8]) {
    Flash.read(address, edit bytes)
    if not @has_struck() or @calls.reads() > @fault.good_reads + @fault.length { return }

    match @fault.garbling {
      :flipped_bit(bit) => flip(edit bytes, bit)
      :all_ones => bytes.fill(erased_byte)
    }
  }
}

// Calls `run` with a fault at each of its reads in turn, and returns the number of reads. `run`
// returns whether its fault was reached.
fn glitch_everywhere<E>(garbling: Garbling, run: fn(Fault) -> Bool fails E) -> Int {
  length = each(1, 2)
  var reads = 0
  while run(Fault { good_reads: reads, length, garbling }) { reads += 1 }
  expect reads > 0
  reads
}

fn swapped_store() -> Store {
  var store = Store.open(key_count, name_room)
  store.apply([:set_key(1, "MSKU 907032"), :set_key(2, "empty"), :set_name("MSKU 907032", "A1")])
  store.apply([:set_key(1, "empty"), :set_key(2, "MSKU 907032"), :set_name("MSKU 907032", "B2")])
  store
}

// Opens a flash that has the swap, and checks it before and after reopening. Returns whether the
// fault was reached.
fn expect_swap_despite(fault: Fault) -> Bool {
  glitch = Glitch.new(fault)
  var store = with Flash = glitch { Store.open(key_count, name_room) }
  has_struck = glitch.has_struck()
  for _ in 0..2 {
    expect store.get(1) == "empty".bytes and store.get(2) == "MSKU 907032".bytes
    expect store.get_named("MSKU 907032") == "B2".bytes
    store = Store.open(key_count, name_room)
  }

  has_struck
}

test "a glitch in an opening undoes no move, and writes nothing" {
  var before = Chip.new(eight_blocks)
  with Flash = edit before { _ = swapped_store() }

  _ = glitch_everywhere(each(flipped_bits), fault => {
    calls = CallCounter.new()
    has_struck = with Flash = copy before { expect_swap_despite(fault) }
    expect not calls.has_written()
    has_struck
  })
}

test "a glitch undoes no move while recovery clears a torn transaction away" {
  var before = Chip.new(eight_blocks)
  with Flash = edit before {
    var store = swapped_store()
    Flash.cut_power_after(1, :random_bits)
    expect store.apply([:set_key(1, "late"), :set_key(2, "late")]) fails PowerLost {}
  }

  before.restore_power()
  _ = glitch_everywhere(each(flipped_bits), fault => with Flash = copy before {
    expect_swap_despite(fault)
  })
}

test "a glitch in a reclamation loses no record" {
  // A live page is never blank, so a read that looks blank is a bad one too.
  garbling = each(flipped_bits + [Garbling.all_ones])
  reads = glitch_everywhere(garbling, fault => with Flash = Chip.new(eight_blocks) {
    var store = Store.open(key_count, name_room)
    for key in 0..key_count { store.commit([Write { key, value: "old" }]) }

    glitch = Glitch.new(fault)
    with Flash = glitch {
      for _ in 0..3 {
        for key in 0..key_count by 2 { store.commit([Write { key, value: "new" }]) }
      }
    }

    has_struck = glitch.has_struck()
    for _ in 0..2 {
      for key, value in values_in(store) {
        expect value == if key % 2 == 0 { "new".bytes } else { "old".bytes }
      }

      store = Store.open(key_count, name_room)
    }

    has_struck
  })

  expect reads == 16
}

test "a blank chip opens as an empty store despite a glitch" {
  _ = glitch_everywhere(each(flipped_bits), fault => with Flash = Chip.new(eight_blocks) {
    glitch = Glitch.new(fault)
    store = with Flash = glitch { Store.open(key_count, name_room) }
    expect values_in(store).all(value => value is none) and store.names().is_empty()
    glitch.has_struck()
  })
}

test "other data is refused despite a glitch" {
  before = chip_of_other_data(eight_blocks)
  _ = glitch_everywhere(each(flipped_bits), fault => {
    glitch = Glitch.new(fault)
    with Flash = copy before, Flash = glitch {
      expect Store.open(key_count, name_room) fails Unrecognized.not_a_store
    }

    expect not glitch.calls.has_written()
    glitch.has_struck()
  })
}

// Flips a bit in every read of one page.
type StuckBit { address: Address, bit: Size }

StuckBit is Flash {
  forward geometry, begin_session, session, program, erase

  fn read(self, address: Address, edit bytes: [u8]) {
    Flash.read(address, edit bytes)
    if address == @address { flip(edit bytes, @bit) }
  }
}

test "a label that's always misread is refused after three reads" with Flash = Chip.new(usual) {
  var store = Store.open(usual_keys)
  store.commit([Write { key: 1, value: "MSKU 907032" }])
  calls = CallCounter.new()
  with Flash = StuckBit { address: 0, bit: each(0..8) } {
    expect Store.open(usual_keys) fails Unrecognized.not_a_store
  }

  expect calls.reads_of(0) == 3 and not calls.has_written()
  expect Store.open(usual_keys).get(1) == "MSKU 907032".bytes
}

test "an opening reads a torn page three times, and a whole or blank one once"
    with Flash = Chip.new(eight_blocks) {
  var store = Store.open(key_count)
  store.commit([Write { key: 1, value: "MSKU 907032" }])
  Flash.cut_power_after(0, :random_bits)
  expect store.commit([Write { key: 2, value: "late" }]) fails PowerLost {}
  Flash.restore_power()

  // Recovery reads the whole page again, to move it out of the torn one's block.
  programs = Flash.program.calls.map(call => call.args.address)
  (whole, torn) = (programs[1], programs[2])
  calls = CallCounter.new()
  _ = Store.open(key_count)
  expect calls.reads_of(0) == 1
  for address in eight_blocks.start_of(1)..eight_blocks.page_count() {
    expect calls.reads_of(address)
      == if address == torn { 3 } else if address == whole { 2 } else { 1 }
  }
}

test "a live page that's always misread is copied after three reads, and fails only its own key"
    with Flash = Chip.new(eight_blocks) {
  var store = Store.open(key_count)
  for key in 0..key_count { store.commit([Write { key, value: "old" }]) }

  // The label was the first page to be programmed, and key 1's the third.
  address = Flash.program.calls[2].args.address
  calls = CallCounter.new()
  with Flash = StuckBit { address, bit: 300 } {
    for turn in 0..1000 {
      store.commit([Write { key: 2 * turn % key_count, value: "new" }])
      if calls.reads_of(address) > 0 { break }
    }
  }

  expect calls.reads_of(address) == 3
  expect store.get(1) fails Problem.damaged_page(1)
  for key in 3..key_count by 2 { expect store.get(key) == "old".bytes }
}

test "reading a key or a name makes one read, even a bad one" with Flash = Chip.new(eight_blocks) {
  store = swapped_store()
  calls = CallCounter.new()
  with Flash = Glitch.new(Fault { good_reads: 0, length: 2, garbling: :flipped_bit(64) }) {
    expect store.get(1) fails Problem.damaged_page(1)
    expect store.get_named("MSKU 907032") fails Problem.damaged_page(_)
  }

  expect calls.reads() == 2
}

// Garbles most reads, but never three in a row, and never so that a page looks whole or blank.
type Noise { seed: Int, calls: CallCounter }

Noise is Flash {
  forward geometry, begin_session, session, program, erase

  fn read(self, address: Address, edit bytes: [u8]) {
    Flash.read(address, edit bytes)
    reads = @calls.reads()
    var rng = random.stream(@seed, reads), garbled = copy bytes
    if reads % 3 == 0 or rng.chance(0.2) { return }

    for _ in 0..rng.between(1, 4) { flip(edit garbled, rng.below(8 * bytes.size)) }
    if not looks_good(garbled) { bytes.copy_from(garbled) }
  }
}

// A label is a page of the smallest size.
fn looks_good(bytes: [u8]) -> Bool {
  page.is_blank(bytes)
    or page.decode(bytes) is not none
    or page.decode(bytes[..page.header_size]) is not none
}

// Opens a nearly full store, and changes keys and names at random until the power fails.
fn work(seed: Int) {
  var store = Store.open(6, name_room: 4), rng = random.new(seed)
  loop {
    name = [u8(rng.below(store.name_room))]
    value = [u8.wrap(rng.next())]
    store.apply([
      :set_key(rng.below(store.key_count), value),
      if rng.chance(0.3) { :remove_name(name) } else { :set_name(name, value) },
    ])
  }
}

test "garbled reads change nothing that's written, from a blank chip onward" (seed: Int) {
  var rng = random.new(seed), chip = Chip.new(tiny, seed)
  noise = Noise { seed, calls: CallCounter.new() }
  for _ in 0..25 {
    // Most cuts come so soon that they tear the label, or interrupt a recovery.
    chip.cut_power_after(rng.below(if rng.chance(0.7) { 4 } else { 60 }))
    workload = rng.below(1 << 30)
    var noisy = copy chip
    with Flash = edit chip { expect work(workload) fails PowerLost {} }
    with Flash = edit noisy, Flash = noise { expect work(workload) fails PowerLost {} }

    chip.restore_power()
    noisy.restore_power()
    (found, expected) = (bytes_on(noisy), bytes_on(chip))
    expect found == expected and noisy.programs == chip.programs and noisy.erases == chip.erases
  }
}
