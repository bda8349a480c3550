// A container yard's records, kept in the store. The crane and each stack have a key, and each
// container's place is kept under its id for as long as it's in the yard.

import ../ringstore { Change, Store }

pub const stack_count = 4000
pub const max_containers = 12_100
pub const max_height = 5

pub type Stack = Int where 0 <= it < stack_count

// An id, such as "MSKU 907032". A stack's record puts commas between them.
pub type Container = Text where not it.has(',')

// A container that isn't in the yard yet comes off the ship. One with no stack to go to leaves.
pub data Move { container: Container, to: Stack? }

pub type Refusal = buried | stack_full | already_there

pub type Yard { store: Store }

const crane_key = 0

fn stack_key(stack: Stack) -> Int { 1 + stack }

pub fn Yard.open() -> Yard {
  Yard { store: Store.open(1 + stack_count, name_room: max_containers) }
}

pub fn Yard.moves_made(self) -> Int {
  record = @store.get(crane_key) else return 0
  Int(record.load_le64(0))
}

// Lists every container in the yard, in order of id.
pub fn Yard.containers(self) -> List<Container> { @store.names().map(container_of) }

// Lists a stack's containers from the ground up.
pub fn Yard.containers_in(self, stack: Stack) -> List<Container> {
  record = @store.get(stack_key(stack)) else return []
  record.split(',').map(id => container_of(id))
}

pub fn Yard.stack_of(self, container: Container) -> Stack? {
  record = try @store.get_named(container)
  Stack(record.load_le32(0))
}

// Changes the crane's count, the container's place and both stacks in one transaction.
pub fn Yard.make(edit self, move: Move) {
  from = @stack_of(move.container)
  if from == move.to { fail Refusal.already_there }

  var stacks = List<(Stack, Text)>()
  if move.to is some(stack) {
    target = @containers_in(stack) + [move.container]
    if target.size > max_height { fail Refusal.stack_full }
    stacks.push((stack, target.join(",")))
  }

  if from is some(stack) {
    var source = @containers_in(stack)
    if source.pop() != move.container { fail Refusal.buried }
    stacks.push((stack, source.join(",")))
  }

  count = u64(@moves_made() + 1).le_bytes()
  place = move.to.map(stack => u32(stack).le_bytes().list())
  id = move.container.bytes
  var changes: List<Change> = [
    :set_key(crane_key, count),
    if place is some(record) { :set_name(id, record) } else { :remove_name(id) },
  ]

  for (stack, ids) in stacks {
    key = stack_key(stack)
    changes.push(if ids.is_empty() { :remove_key(key) } else { :set_key(key, ids.bytes) })
  }

  @store.apply(changes)
}

fn container_of(id: [u8]) -> Container { id.utf8() else panic("an id is text") }
