// Restarts the store thousands of times, and checks that no block takes more than an eighth of the
// erases, and that spreading them costs no programs.

import ../chip { Chip }
import ../flash { Address, Block, Flash, Geometry, PowerLost }
import ../ringstore { Store, Write }

const geometry = Geometry { page_size: 512, pages_per_block: 64, block_count: 16 }
const key_count = 100

type Meter { erases: List<Int> = List.filled(geometry.block_count, 0), programs: Int = 0 }

Meter is Flash {
  forward geometry, begin_session, session, read

  fn program(edit self, address: Address, bytes: [u8]) fails PowerLost {
    @programs += 1
    Flash.program(address, bytes)
  }

  fn erase(edit self, block: Block) fails PowerLost {
    @erases[block] += 1
    Flash.erase(block)
  }
}

fn check_wear(rounds: Size, commits: Size, keys: Size) {
  var chip = Chip.new(geometry), meter = Meter {}
  with Flash = edit chip { _ = Store.open(key_count) }

  writes = List.filled_by(keys, key => Write { key, value: "MSKU 907032" })
  with Flash = edit chip, Flash = edit meter {
    for _ in 0..rounds {
      var store = Store.open(key_count)
      for _ in 0..commits { store.commit(writes) }
    }
  }

  Console.print("{meter.programs} programs, and these erases: {meter.erases}")
  if meter.programs != rounds * commits * keys { panic("more was programmed than was written") }
  if meter.erases.any(count => 8 * count > meter.erases.sum()) { panic("a block is worn too much") }
}

fn main() {
  check_wear(rounds: 10_000, commits: 1, keys: 1)
  check_wear(rounds: 10_000, commits: 1, keys: 4)
  check_wear(rounds: 2000, commits: 50, keys: 4)
}
