// Opens flashes that hold something other than a store of the geometry that the driver reports.

import random
import ../chip { Chip }
import ../flash { Flash, Geometry, erased_byte }
import ../ringstore { Store, Unrecognized, Write }
import ./chips {
  byte_count, bytes_on, chip_of_other_data, chip_of_sevens, chip_with, tiny, usual, usual_keys,
  wrong_geometries,
}
import ./model { Model, expect_to_carry_on, values_in }
import ./expectations { Reason, expect_refusal }

const made_as_usual = Reason.unrecognized(:other_geometry(usual))
const no_store = Reason.unrecognized(:not_a_store)

test "a well-used store is refused under another geometry" {
  var chip = chip_of_sevens()
  for geometry in wrong_geometries {
    expect_refusal(chip_with(geometry, bytes_on(chip)), made_as_usual, usual_keys)
  }

  with Flash = edit chip {
    expect values_in(Store.open(usual_keys)).all(value => value == "7".bytes)
  }
}

test "a store with one commit is refused under another geometry" {
  var chip = Chip.new(usual)
  with Flash = edit chip {
    var store = Store.open(usual_keys)
    store.commit([Write { key: 1, value: "MSKU 907032" }])
  }

  for geometry in wrong_geometries {
    expect_refusal(chip_with(geometry, bytes_on(chip)), made_as_usual, usual_keys)
  }

  with Flash = edit chip { expect Store.open(usual_keys).get(1) == "MSKU 907032".bytes }
}

test "a flash that's full of other data is refused" {
  expect_refusal(chip_of_other_data(usual), no_store, usual_keys)
}

test "a wrong geometry isn't blamed on the number of keys" {
  too_small = Geometry { ..usual, block_count: each(1, 4) }
  expect_refusal(chip_with(too_small, bytes_on(chip_of_sevens())), made_as_usual, usual_keys)
}

test "a flash from before there were labels is refused" {
  bytes = bytes_on(chip_of_sevens())
  block_size = usual.pages_per_block * usual.page_size
  expect_refusal(chip_with(usual, bytes[block_size..]), no_store, usual_keys)
}

test "a flash that isn't recognized is refused with advice on what to do" {
  expect "{Unrecognized.other_geometry(usual)}"
    == "the store was made with 512-byte pages, 64 pages a block and 16 blocks: "
      + "set the driver to that geometry, and open it again"
  expect "{Unrecognized.not_a_store}".contains("format it")
}

// Changes any of the three measures, or none.
fn resembling(geometry: Geometry, edit rng: random.Rng) -> Geometry {
  var other = geometry
  if rng.chance(0.5) { other.page_size = rng.between(44, 100) }
  if rng.chance(0.5) { other.pages_per_block = rng.between(2, 8) }
  if rng.chance(0.5) { other.block_count = rng.between(5, 12) }
  other
}

test "whatever a store has been through, it only opens under its own geometry" (seed: Int) {
  var rng = random.new(seed)
  own = resembling(tiny, edit rng)
  var chip = Chip.new(own, seed), model = Model.new(1 + rng.below(3), seed)
  model.run(edit chip, 0)
  for _ in 0..20 {
    reported = resembling(own, edit rng)
    seen = chip_with(reported, bytes_on(chip))
    if reported == own {
      expect_to_carry_on(seen, model)
    } else {
      expect_refusal(seen, :unrecognized(:other_geometry(own)), model.acknowledged.size)
    }

    chip.cut_power_after(rng.below(40))
    model.run(edit chip, rng.below(8))
    chip.restore_power()
  }
}

test "other data is refused, however little there is and wherever it lies" (seed: Int) {
  var rng = random.new(seed)
  geometry = resembling(tiny, edit rng)
  var bytes = List.filled(byte_count(geometry), erased_byte)

  // It may be one bit, but it doesn't all lie where a first opening could have left a torn label.
  last = rng.between(36, bytes.size - 1)
  bytes[last] ^= u8(1) << rng.below(8)
  if rng.chance(0.5) {
    for at in rng.below(last)..last { bytes[at] = u8.wrap(rng.next()) }
  }

  expect_refusal(chip_with(geometry, bytes), no_store, key_count: 1)
}
