// A simulated NAND chip whose power can be cut in the middle of a program or an erase. It panics if
// its driver breaks one of the device's rules.

pub module

import clock
import random
import ./flash { Address, Block, Flash, Geometry, PowerLost, Session, erased_byte }

// How much of a page an interrupted operation changes. With `mixed`, each page gets one of the
// others at random, so an erase can leave whole, blank and torn pages side by side.
pub type Tear = nothing | first_bytes | random_bits | all_but_one_bit | everything | mixed

data Cut { operations_left: Size, tear: Tear }
type Power = on | failing(Cut) | off

pub type Chip {
  shape: Geometry,
  cells: List<u8>,
  // For each block, the one address that may be programmed next. A block has none after an
  // interrupted operation, even if it reads as blank, since its cells may be partly charged.
  writable: List<Address?>,
  power: Power = :on,
  // A power cut leaves this alone, as it does the program's stores.
  last_session: Session,
  rng: random.Rng,
  // These count interrupted operations too.
  pub readonly programs: Int = 0,
  pub readonly erases: Int = 0,
}

// Returns a blank chip. The seed decides which bits are torn.
//
// Its sessions count up from a number that's drawn afresh, and not from the seed, so it refuses
// other chips' stores. A copy of it counts on from the same number, and may accept this one's.
pub fn Chip.new(geometry: Geometry, seed: Int = 0) -> Chip uses Random {
  Chip {
    shape: geometry,
    cells: List.filled(geometry.page_count() * geometry.page_size, erased_byte),
    writable: List.filled_by(geometry.block_count, block => some(geometry.start_of(block))),
    last_session: clock.random_id(1 << 62),
    rng: random.new(seed),
  }
}

// Lets this many programs and erases finish, and cuts the power during the next one. Every call
// then fails until `restore_power`.
pub fn Chip.cut_power_after(edit self, operations: Size, tear: Tear = :mixed) {
  if @has_power() { @power = :failing(Cut { operations_left: operations, tear }) }
}

// Turns the power on, and cancels any cut that's still to come.
pub fn Chip.restore_power(edit self) { @power = :on }

pub fn Chip.has_power(self) -> Bool { @power is not :off }

pub Chip is Flash {
  fn geometry(self) -> Geometry { @shape }

  fn begin_session(edit self) -> Session {
    @last_session += 1
    @last_session
  }

  fn session(self) -> Session { @last_session }

  fn read(self, address: Address, edit bytes: [u8]) {
    if not @has_power() { fail PowerLost {} }
    start = address * @shape.page_size
    bytes.copy_from(@cells[start..start + @shape.page_size])
  }

  fn program(edit self, address: Address, bytes: [u8]) {
    interruption = @begin_operation()
    block = @shape.block_of(address)
    if bytes.size != @shape.page_size { panic("only a whole page can be programmed") }
    if @writable[block].take() != address { panic("this isn't the block's next erased page") }

    @programs += 1
    if interruption is some(tear) {
      @tear_page(address, bytes, tear)
      fail PowerLost {}
    }

    start = address * bytes.size
    @cells[start..start + bytes.size].copy_from(bytes)
    @writable[block] = address + 1
  }

  fn erase(edit self, block: Block) {
    interruption = @begin_operation()
    first = @shape.start_of(block)
    end = first + @shape.pages_per_block

    @erases += 1
    if interruption is some(tear) {
      blank = List.filled(@shape.page_size, erased_byte)
      for address in first..end { @tear_page(address, blank, tear) }
      @writable[block] = none
      fail PowerLost {}
    }

    @cells[first * @shape.page_size..end * @shape.page_size].fill(erased_byte)
    @writable[block] = first
  }
}

// Counts down to the cut, and returns its tear if it falls in this operation.
fn Chip.begin_operation(edit self) -> Tear? {
  match @power {
    :on => none
    :off => fail PowerLost {}
    :failing(cut) if cut.operations_left > 0 => {
      @power = :failing(Cut { ..cut, operations_left: cut.operations_left - 1 })
      none
    }
    :failing(cut) => {
      @power = :off
      cut.tear
    }
  }
}

fn Chip.tear_page(edit self, address: Address, target: [u8], tear: Tear) {
  start = address * target.size
  change_partly(edit @cells[start..start + target.size], target, tear, edit @rng)
}

// Gives some of a page's bits their values in `target`, and leaves the rest alone.
fn change_partly(edit page: [u8], target: [u8], tear: Tear, edit rng: random.Rng) {
  decreases Int(tear == :mixed)

  match tear {
    :nothing => {}
    :first_bytes => {
      size = rng.below(page.size)
      page[..size].copy_from(target[..size])
    }
    :random_bits => for at in 0..page.size {
      page[at] ^= (page[at] ^ target[at]) & u8.wrap(rng.next())
    }
    :all_but_one_bit => {
      changing = List.filled_by(page.size, i => i).filter(i => page[i] != target[i])
      at = rng.choice(changing) else return
      missed_bit = u8(1) << (page[at] ^ target[at]).trailing_zeros()
      page.copy_from(target)
      page[at] ^= missed_bit
    }
    :everything => page.copy_from(target)
    :mixed => {
      others = Tear.all.filter(other => other != :mixed)
      chosen = others[rng.below(others.size)]
      change_partly(edit page, target, chosen, edit rng)
    }
  }
}
