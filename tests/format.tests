// Formats flashes, with and without the power failing.

import random
import ../chip { Chip, Tear }
import ../flash { Flash, PowerLost }
import ../ringstore { Store, Unrecognized }
import ./calls { CallCounter }
import ./chips {
  byte_count, bytes_on, chip_of_other_data, chip_of_sevens, chip_with, tiny, usual, usual_keys,
  wrong_geometries,
}
import ./model { Model, Values, expect_to_carry_on, values_in }

// Returns false if the power failed.
fn format(edit chip: Chip) -> Bool {
  with Flash = edit chip {
    Store.format() catch PowerLost(_) {}
  }

  has_finished = chip.has_power()
  chip.restore_power()
  has_finished
}

// Returns what an opening would find, or none if it's refused, which has to change nothing.
fn values_on(chip: Chip, key_count: Size) -> Values? {
  calls = CallCounter.new()
  with Flash = copy chip {
    store = Store.open(key_count) catch Unrecognized(_) {
      expect not calls.has_written()
      return none
    }

    some(values_in(store))
  }
}

fn is_empty_store(chip: Chip, key_count: Size) -> Bool {
  values_on(chip, key_count) is some(values) and values.all(value => value is none)
}

fn expect_all_or_nothing(chip: Chip, old_values: Values) {
  found = values_on(chip, old_values.size) else return
  expect found == old_values or found.all(value => value is none)
}

test "a flash that was full of other data is an empty store once it's formatted" {
  var chip = chip_of_other_data(usual)
  expect values_on(chip, usual_keys) is none
  expect format(edit chip) and is_empty_store(chip, usual_keys)
}

test "a cut at any operation of a format leaves all of the store, none of it, or a refusal" {
  set_time_limit(120s)
  tear = each(Tear.all)
  original = chip_of_sevens()
  sevens: Values = List.filled(usual_keys, some(copy "7".bytes))
  for operations in 0..=usual.block_count {
    var chip = copy original
    chip.cut_power_after(operations, tear)
    expect format(edit chip) == (operations == usual.block_count)
    expect_all_or_nothing(chip, sevens)
    expect format(edit chip) and is_empty_store(chip, usual_keys)
  }
}

test "no old value comes back, however many formats are cut short" (seed: Int) {
  var rng = random.new(seed), chip = Chip.new(tiny, seed)
  key_count = 1 + rng.below(8)
  for round in 0..10 {
    // Its model starts with no values, and it may end with an unfinished commit.
    var model = Model.new(key_count, round)
    chip.cut_power_after(rng.below(80))
    model.run(edit chip, rng.below(20))
    chip.restore_power()

    old_values = values_on(chip, key_count) else panic("a power cut led to a refusal")
    loop {
      chip.cut_power_after(rng.below(2 * tiny.block_count))
      if format(edit chip) { break }
      expect_all_or_nothing(chip, old_values)
      if is_empty_store(chip, key_count) { expect_to_carry_on(chip, Model.new(key_count, 0)) }
    }
  }
}

test "a format under another geometry never leaves part of the store" {
  set_time_limit(120s)
  other = each(wrong_geometries)
  bytes = bytes_on(chip_of_sevens())
  sevens: Values = List.filled(usual_keys, some(copy "7".bytes))
  for operations in 0..=other.block_count {
    var chip = chip_with(other, bytes)
    chip.cut_power_after(operations)
    if format(edit chip) { expect is_empty_store(chip, usual_keys) }
    expect_all_or_nothing(chip_with(usual, bytes_on(chip) + bytes[byte_count(other)..]), sevens)
  }
}
