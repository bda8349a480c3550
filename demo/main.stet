// A crane fills a yard, and then containers keep arriving, moving and leaving, while the power
// keeps failing. After each recovery, the list of containers and every record on the flash are
// compared with the real yard.

import cli
import random
import ../chip { Chip }
import ../flash { Flash, Geometry, PowerLost }
import ./yard { Container, Move, Stack, Yard, max_containers, max_height, stack_count }

// This is 16 MiB, of which the yard's records fill half.
const geometry = Geometry { page_size: 512, pages_per_block: 64, block_count: 512 }

// Once the yard has filled, it holds between this many containers and `max_containers`.
const min_containers = 11_900

const owners: List<Text> = ["MSKU", "TGHU", "CMAU", "HLXU"]

// The most programs and erases between cuts. A flicker is short enough to interrupt a recovery.
const steady_power = 200_000
const flicker = 20

// Moves containers on a simulated flash chip that keeps losing power.
data Options {
  moves: Size = 300_000,  // how many moves to make
  seed: Int = 1,          // chooses the moves and the power cuts
}

Options is cli.Cli

// The real yard, which a power cut doesn't affect.
type Crane {
  stacks: List<List<Container>>,
  places: Map<Container, Stack> = Map(),
  arrivals: Size = 0,
  moves_made: Size = 0,
  // The move that's being recorded, which the store hasn't acknowledged yet.
  pending: Move? = none,
  rng: random.Rng,
}

fn Crane.new(take rng: random.Rng) -> Crane { Crane { stacks: List.filled(stack_count, []), rng } }

// Once the yard has filled, a third of the moves are arrivals or departures.
fn Crane.choose_move(edit self) -> Move {
  if @places.size >= min_containers and @rng.below(3) > 0 {
    container = @choose_container()
    return Move { container, to: @choose_stack(@places[container]) }
  }

  if @places.size <= min_containers + @rng.below(max_containers - min_containers) {
    container = "{owners[@arrivals % owners.size]} {(@arrivals / owners.size).zero_pad(6)}"
    Move { container, to: @choose_stack(none) }
  } else {
    Move { container: @choose_container(), to: none }
  }
}

// Chooses one from the top of a stack.
fn Crane.choose_container(edit self) -> Container {
  loop {
    stack = @rng.below(stack_count)
    if @stacks[stack].last() is some(container) { return container }
  }
}

// Chooses another stack that has room.
fn Crane.choose_stack(edit self, from: Stack?) -> Stack {
  loop {
    stack = Stack(@rng.below(stack_count))
    if from != stack and @stacks[stack].size < max_height { return stack }
  }
}

fn Crane.carry_out(edit self, move: Move) {
  if @places.swap_remove(move.container) is some(from) {
    _ = @stacks[from].pop()
  } else {
    @arrivals += 1
  }

  if move.to is some(stack) {
    @stacks[stack].push(move.container)
    @places[move.container] = stack
  }

  @moves_made += 1
}

fn Crane.agrees_with(self, records: Yard) -> Bool {
  for stack, containers in @stacks {
    if records.containers_in(stack) != containers { return false }
  }

  if records.containers() != @places.keys().sorted() { return false }
  for container, place in @places {
    if records.stack_of(container) != place { return false }
  }

  records.moves_made() == @moves_made
}

// Recovers, and then works until it has made this many moves in all or the power fails.
fn Crane.work(edit self, moves: Size) {
  var records = Yard.open()
  if @pending.take() is some(move) and records.moves_made() > @moves_made { @carry_out(move) }
  if not @agrees_with(records) { panic("the records don't match the yard after a recovery") }

  while @moves_made < moves {
    move = @choose_move()
    @pending = move
    records.make(move)
    @pending = none
    @carry_out(move)
  }
}

// Returns the number of power cuts.
fn work_through_cuts(edit crane: Crane, edit chip: Chip, options: Options) -> Int {
  var cuts = 0, rng = random.stream(options.seed, 1)
  loop {
    chip.cut_power_after(rng.below(if rng.chance(0.5) { steady_power } else { flicker }))
    with Flash = edit chip {
      crane.work(options.moves) catch PowerLost(_) {}
    }

    has_finished = chip.has_power()
    chip.restore_power()
    if has_finished { return cuts }
    cuts += 1
  }
}

fn main() -> u8 {
  options = cli.read<Options>("yard") catch e { return cli.report(e) }
  var chip = Chip.new(geometry, options.seed), crane = Crane.new(random.stream(options.seed, 2))

  start = Clock.monotonic()
  cuts = work_through_cuts(edit crane, edit chip, options)
  Console.print(
    "{crane.moves_made} moves and {cuts} power cuts in {(Clock.monotonic() - start).ms()} ms"
  )
  departures = crane.arrivals - crane.places.size
  Console.print(
    "{departures} different containers passed through, and {crane.places.size} are still in the yard"
  )
  Console.print("{chip.programs} pages programmed, {chip.erases} blocks erased")

  with Flash = edit chip {
    scan_start = Clock.monotonic()
    records = Yard.open()
    Console.print("recovery scan in {(Clock.monotonic() - scan_start).ms()} ms")
    if not crane.agrees_with(records) { panic("the records don't match the yard at the end") }
  }

  Console.print("every record matches the yard")
  0
}
