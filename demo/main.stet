// A crane unloads a ship and then shuffles the yard, while the power keeps failing. After each
// recovery, every record on the flash is compared with where the containers really are.

import cli
import random
import ../chip { Chip }
import ../flash { Flash, Geometry, PowerLost }
import ./yard { Container, Move, Stack, Yard, container_count, max_height, stack_count }

// This is 16 MiB, of which the yard's records fill half.
const geometry = Geometry { page_size: 512, pages_per_block: 64, block_count: 512 }

// The most programs and erases between cuts. A flicker is short enough to interrupt a recovery.
const steady_power = 200_000
const flicker = 20

// Moves containers on a simulated flash chip that keeps losing power.
data Options {
  moves: Size = 300_000,  // how many moves to make
  seed: Int = 1,          // chooses the moves and the power cuts
}

Options is cli.Cli

// The real yard, which a power cut doesn't affect.
type Crane {
  stacks: List<List<Container>>,
  places: List<Stack?>,
  moves_made: Size = 0,
  // The move that's being recorded, which the store hasn't acknowledged yet.
  pending: Move? = none,
  rng: random.Rng,
}

fn Crane.new(take rng: random.Rng) -> Crane {
  Crane { stacks: List.filled(stack_count, []), places: List.filled(container_count, none), rng }
}

fn Crane.choose_move(edit self) -> Move {
  loop {
    to = Stack(@rng.below(stack_count))
    if @stacks[to].size == max_height { continue }
    if @moves_made < container_count { return Move { container: @moves_made, to } }

    from = @rng.below(stack_count)
    if from != to and @stacks[from].last() is some(container) { return Move { container, to } }
  }
}

fn Crane.carry_out(edit self, move: Move) {
  if @places[move.container] is some(from) { _ = @stacks[from].pop() }
  @stacks[move.to].push(move.container)
  @places[move.container] = move.to
  @moves_made += 1
}

fn Crane.agrees_with(self, records: Yard) -> Bool {
  for stack, containers in @stacks {
    if records.containers_in(stack) != containers { return false }
  }

  for container, place in @places {
    if records.stack_of(container) != place { return false }
  }

  records.moves_made() == @moves_made
}

// Recovers, and then works until it has made this many moves in all or the power fails.
fn Crane.work(edit self, moves: Size) {
  var records = Yard.open()
  if @pending.take() is some(move) and records.moves_made() > @moves_made { @carry_out(move) }
  if not @agrees_with(records) { panic("the records don't match the yard after a recovery") }

  while @moves_made < moves {
    move = @choose_move()
    @pending = move
    records.make(move)
    @pending = none
    @carry_out(move)
  }
}

// Returns the number of power cuts.
fn work_through_cuts(edit crane: Crane, edit chip: Chip, options: Options) -> Int {
  var cuts = 0, rng = random.stream(options.seed, 1)
  loop {
    chip.cut_power_after(rng.below(if rng.chance(0.5) { steady_power } else { flicker }))
    with Flash = edit chip {
      crane.work(options.moves) catch PowerLost(_) {}
    }

    has_finished = chip.has_power()
    chip.restore_power()
    if has_finished { return cuts }
    cuts += 1
  }
}

fn main() -> u8 {
  options = cli.read<Options>("yard") catch e { return cli.report(e) }
  var chip = Chip.new(geometry, options.seed), crane = Crane.new(random.stream(options.seed, 2))

  start = Clock.monotonic()
  cuts = work_through_cuts(edit crane, edit chip, options)
  Console.print(
    "{crane.moves_made} moves and {cuts} power cuts in {(Clock.monotonic() - start).ms()} ms"
  )
  Console.print("{chip.programs} pages programmed, {chip.erases} blocks erased")

  with Flash = edit chip {
    scan_start = Clock.monotonic()
    records = Yard.open()
    Console.print("recovery scan in {(Clock.monotonic() - scan_start).ms()} ms")
    if not crane.agrees_with(records) { panic("the records don't match the yard at the end") }
  }

  Console.print("every record matches the yard")
  0
}
