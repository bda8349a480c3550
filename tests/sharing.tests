// Several tasks or cores each open a store on one flash, and commit through it at the same time.

import cores
import tasks
import ../chip { Chip }
import ../flash { Address, Block, Flash, Geometry, PowerLost, Session }
import ../ringstore { Problem, Store, Write }
import ./chips { tiny }

const callers = [0, 1, 2]

// A Chip can only be provided with `edit`, so the calls that just read use a copy of it.
locked type SharedChip { chip: Chip }

SharedChip is Flash {
  fn geometry(self) -> Geometry { tiny }

  fn begin_session(edit self) -> Session {
    with Flash = edit @chip { Flash.begin_session() }
  }

  fn session(self) -> Session {
    with Flash = copy @chip { Flash.session() }
  }

  fn read(self, address: Address, edit bytes: [u8]) {
    with Flash = copy @chip { Flash.read(address, edit bytes) }
  }

  fn program(edit self, address: Address, bytes: [u8]) fails PowerLost {
    with Flash = edit @chip { Flash.program(address, bytes) }
  }

  fn erase(edit self, block: Block) fails PowerLost {
    with Flash = edit @chip { Flash.erase(block) }
  }
}

with Flash = SharedChip { chip: Chip.new(tiny) }

// Returns false if the store has been retired.
fn try_to_commit(edit store: Store, key: Int, turn: Int) -> Bool {
  store.commit([Write { key, value: [u8(turn)] }]) catch Problem(:retired) { return false }
  true
}

// Each caller has its own key, and reports the last turn that was acknowledged.
fn expect_values(last_turns: [Int?]) {
  expect last_turns.any(turn => turn == 3)
  store = Store.open(callers.size)
  for key, turn in last_turns { expect store.get(key).map(value => Int(value[0])) == turn }
}

test "tasks that each open a store lose no acknowledged move" {
  expect_values(simulate(only: [], () => tasks.map(callers, key => {
    _ = tasks.sleep(1ms)
    var store = Store.open(callers.size), last_turn: Int? = none
    for turn in 0..4 {
      if try_to_commit(edit store, key, turn) { last_turn = turn }
      _ = tasks.sleep(0ms)
    }

    last_turn
  })))
}

test "cores that each open a store lose no acknowledged move, if each call holds the flash" {
  expect_values(simulate(only: [], () => cores.map(callers, key => {
    var store = atomic Flash { Store.open(callers.size) }, last_turn: Int? = none
    for turn in 0..4 {
      if atomic Flash { try_to_commit(edit store, key, turn) } { last_turn = turn }
    }

    last_turn
  })))
}
