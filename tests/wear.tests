import random
import ../chip { Chip }
import ../flash { Flash, Geometry, PowerLost }
import ../ringstore { Store, Write }
import ./chips { tiny }

// The number of writes between restarts may well share a factor with the number of free blocks.
test "however regular the restarts are, every free block takes a fair share of the erases" (
  seed: Int,
) {
  var rng = random.new(seed)
  geometry = Geometry { ..tiny, pages_per_block: 4, block_count: rng.between(7, 13) }
  writes = List.filled_by(rng.between(1, 4), key => Write { key, value: "box" })
  commits = rng.between(1, 6)
  ends_in_a_cut = rng.chance(0.5)

  var chip = Chip.new(geometry, seed)
  for _ in 0..600 {
    with Flash = edit chip {
      var store = Store.open(4)
      for _ in 0..commits { store.commit(writes) }
      if ends_in_a_cut {
        Flash.cut_power_after(writes.size - 1, :random_bits)
        expect store.commit(writes) fails PowerLost {}
        Flash.restore_power()
      }
    }
  }

  erased = Flash.erase.calls.map(call => call.args.block)
  fair_share = erased.size / (geometry.block_count - 1)
  for block in 1..geometry.block_count {
    expect fair_share / 3 <= erased.count(other => other == block) <= 2 * fair_share
  }
}
