// A container yard's records, kept in the store. The crane, each stack and each container have a
// page.

import ../ringstore { Store, Write }

pub const stack_count = 4000
pub const container_count = 12_000
pub const max_height = 5

pub type Stack = Int where 0 <= it < stack_count
pub type Container = Int where 0 <= it < container_count

// A container that isn't in the yard yet comes off the ship.
pub data Move { container: Container, to: Stack }

pub type Refusal = buried | stack_full | already_there

pub type Yard { store: Store }

const crane_key = 0

fn stack_key(stack: Stack) -> Int { 1 + stack }

fn container_key(container: Container) -> Int { 1 + stack_count + container }

pub fn Yard.open() -> Yard {
  Yard { store: Store.open(1 + stack_count + container_count) }
}

pub fn Yard.moves_made(self) -> Int {
  record = @store.get(crane_key) else return 0
  Int(record.load_le64(0))
}

// Lists a stack's containers from the ground up.
pub fn Yard.containers_in(self, stack: Stack) -> List<Container> {
  record = @store.get(stack_key(stack)) else return []
  record.load_le32s(number => Container(number))
}

pub fn Yard.stack_of(self, container: Container) -> Stack? {
  record = try @store.get(container_key(container))
  Stack(record.load_le32(0))
}

// Changes the crane's count, the container's place and both stacks in one transaction.
pub fn Yard.make(edit self, move: Move) {
  from = @stack_of(move.container)
  if from == move.to { fail Refusal.already_there }

  var target = @containers_in(move.to)
  if target.size == max_height { fail Refusal.stack_full }
  target.push(move.container)

  var records: List<(Int, List<u8>)> = [
    (crane_key, u64(@moves_made() + 1).le_bytes().list()),
    (container_key(move.container), u32(move.to).le_bytes().list()),
    (stack_key(move.to), stack_record(target)),
  ]

  if from is some(stack) {
    var source = @containers_in(stack)
    if source.pop() != move.container { fail Refusal.buried }
    records.push((stack_key(stack), stack_record(source)))
  }

  @store.commit(records.map(((key, value)) => Write { key, value }))
}

fn stack_record(containers: [Container]) -> List<u8> {
  var record = List<u8>()
  for container in containers { record.put_le32(u32(container)) }
  record
}
