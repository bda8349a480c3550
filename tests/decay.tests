// Damages pages that were written in full. No power failure does that, and their values may be
// lost, but the damage mustn't spread to what happens after the store is opened.

import random
import ../chip { Chip }
import ../core/page { Stamp }
import ../flash { Address, Flash, Geometry }
import ../ringstore { Store, Unrecognized, Unrecoverable, Write }
import ./calls { CallCounter }
import ./chips { bytes_on, chip_with, tiny }
import ./model { Model, expect_to_carry_on, values_in }
import ./expectations { expect_refusal }

const five_blocks = Geometry { ..tiny, block_count: 5 }

// Returns a chip with the same pages, except that one bit is flipped in each of these.
fn decayed(original: Chip, addresses: [Address]) -> Chip {
  var bytes = bytes_on(original)
  for address in Set.of(addresses) { bytes[address * five_blocks.page_size] ^= 1 }
  chip_with(five_blocks, bytes)
}

fn addresses_of(chip: Chip, key: u32, version: u64) -> List<Address> {
  bytes = bytes_on(chip)
  List.filled_by(five_blocks.page_count(), address => Address(address)).filter(address => {
    start = address * five_blocks.page_size
    page.decode(bytes[start..start + five_blocks.page_size])?.stamp == Stamp { key, version }
  })
}

// Opens the store, and commits each list of keys in turn.
fn commit_each(edit chip: Chip, key_count: Size, transactions: [List<Int>]) {
  with Flash = edit chip {
    var store = Store.open(key_count)
    for keys in transactions { store.commit(keys.map(key => Write { key, value: "box" })) }
  }
}

test "a key doesn't go back to a page whose own ring is broken" {
  var chip = Chip.new(five_blocks)
  commit_each(edit chip, 3, [[1], [1], [0, 1], [0, 1]])

  // This goes on until it has reused the block that had key 0's first page.
  while not addresses_of(chip, key: 0, version: 1).is_empty() { commit_each(edit chip, 3, [[2]]) }

  // Without key 0's second page, both of the pages that key 1 has left are in broken rings.
  damaged = decayed(chip, addresses_of(chip, key: 0, version: 2))
  expect_refusal(damaged, :unrecoverable(:lost_page(1)), key_count: 3)
}

test "a page that reclamation has copied isn't taken for an unfinished one" {
  var chip = Chip.new(five_blocks)

  // The ring straddles two blocks, and the last commit reclaims the first of them.
  commit_each(edit chip, 4, [[2], [2], [0, 1], [3], [2], [2], [2], [2], [2]])
  expect addresses_of(chip, key: 0, version: 1).size == 2
  damaged = decayed(chip, addresses_of(chip, key: 1, version: 1))
  expect_refusal(damaged, :unrecoverable(:lost_page(0)), key_count: 4)
}

test "a name that damage has left in two slots is refused, before anything is erased" {
  var chip = Chip.new(five_blocks)
  with Flash = edit chip {
    var store = Store.open(0, name_room: 2)
    store.apply([:set_name("A", "old"), :set_name("B", "")])
    store.apply([:remove_name("A"), :remove_name("B")])
    store.apply([:set_name("A", "new")])
  }

  // This is the page that removed "A" from its first slot.
  damaged = decayed(chip, addresses_of(chip, key: 0xffff_ffff, version: 2))
  expect_refusal(damaged, :unrecoverable(:lost_page(0xffff_fffe)), key_count: 0, name_room: 2)
}

fn has_whole_label(chip: Chip) -> Bool {
  var fresh = Chip.new(five_blocks)
  commit_each(edit fresh, 1, [])
  bytes_on(chip).starts_with(bytes_on(fresh)[..five_blocks.page_size])
}

// Whatever values are found, they and the moves that follow have to last.
fn expect_refusal_or_a_working_store(damaged: Chip, earlier: Model, commits: Size) {
  var chip = copy damaged, model = copy earlier, is_refused = false
  has_label = has_whole_label(damaged)
  calls = CallCounter.new()
  with Flash = edit chip {
    model.take_over(commits) catch refusal {
      expect refusal is Unrecoverable(_)
        or (refusal is Unrecognized(:not_a_store) and not has_label)
      is_refused = true
    }
  }

  if is_refused { expect not calls.has_written() } else { expect_to_carry_on(chip, model) }
}

fn Model.take_over(edit self, commits: Size) {
  var store = Store.open(@acknowledged.size)
  @acknowledged = values_in(store)
  @attempted = @acknowledged
  @commit_at_random(edit store, commits)
}

test "whichever pages decay, the flash is refused or keeps every later move" (seed: Int) {
  var rng = random.new(seed), chip = Chip.new(five_blocks, seed)
  var model = Model.new(2 + rng.below(3), seed)
  for _ in 0..50 {
    chip.cut_power_after(rng.below(40))
    model.run(edit chip, rng.below(8))
    chip.restore_power()

    addresses = List.filled_by(1 + rng.below(3), _ => Address(rng.below(five_blocks.page_count())))
    expect_refusal_or_a_working_store(decayed(chip, addresses), model, rng.below(3))
  }
}
