import ../chip { Chip, Tear }
import ../flash { Flash, Geometry, PowerLost }

with Flash = Chip.new(Geometry { page_size: 96, pages_per_block: 64, block_count: 256 })

test "a move changes both stacks, the container and the crane" {
  var yard = Yard.open()
  yard.make(Move { container: "MSKU 7", to: 0 })
  yard.make(Move { container: "MSKU 8", to: 0 })
  yard.make(Move { container: "MSKU 8", to: 1 })
  expect yard.containers_in(0) == ["MSKU 7"] and yard.containers_in(1) == ["MSKU 8"]
  expect yard.stack_of("MSKU 8") == 1 and yard.stack_of("MSKU 9") is none
  expect yard.moves_made() == 3
}

test "a container that leaves is no longer listed, and can come back" {
  var yard = Yard.open()
  yard.make(Move { container: "TGHU 123456", to: 0 })
  yard.make(Move { container: "MSKU 907032", to: 0 })
  expect yard.containers() == ["MSKU 907032", "TGHU 123456"]
  expect yard.make(Move { container: "TGHU 123456", to: none }) fails Refusal.buried
  for container in yard.containers() { yard.make(Move { container, to: none }) }

  yard = Yard.open()
  expect yard.containers().is_empty() and yard.containers_in(0).is_empty()
  yard.make(Move { container: "TGHU 123456", to: 1 })
  expect yard.stack_of("TGHU 123456") == 1 and yard.stack_of("MSKU 907032") is none
}

test "a move that the crane can't make is refused" {
  var yard = Yard.open()
  for n in 0..max_height { yard.make(Move { container: "MSKU {n}", to: 0 }) }
  expect yard.make(Move { container: "MSKU 9", to: 0 }) fails Refusal.stack_full
  expect yard.make(Move { container: "MSKU 0", to: 1 }) fails Refusal.buried
  expect yard.make(Move { container: "MSKU 4", to: 0 }) fails Refusal.already_there
  expect yard.moves_made() == max_height
}

test "an interrupted move counts only if its fourth page is whole" {
  pages = each(0..4)
  tear = each(Tear.all_but_one_bit, :everything)
  var yard = Yard.open()
  yard.make(Move { container: "MSKU 7", to: 0 })
  Flash.cut_power_after(pages, tear)
  expect yard.make(Move { container: "MSKU 7", to: 1 }) fails PowerLost {}
  Flash.restore_power()

  yard = Yard.open()
  stack = if pages == 3 and tear == :everything { 1 } else { 0 }
  expect yard.stack_of("MSKU 7") == stack and yard.moves_made() == 1 + stack
  expect yard.containers_in(stack) == ["MSKU 7"] and yard.containers_in(1 - stack).is_empty()
}
