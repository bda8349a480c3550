import ../chip { Chip, Tear }
import ../flash { Flash, Geometry, PowerLost }

with Flash = Chip.new(Geometry { page_size: 56, pages_per_block: 64, block_count: 256 })

test "a move changes both stacks, the container and the crane" {
  var yard = Yard.open()
  yard.make(Move { container: 7, to: 0 })
  yard.make(Move { container: 8, to: 0 })
  yard.make(Move { container: 8, to: 1 })
  expect yard.containers_in(0) == [7] and yard.containers_in(1) == [8]
  expect yard.stack_of(8) == 1 and yard.stack_of(9) is none
  expect yard.moves_made() == 3
}

test "a move that the crane can't make is refused" {
  var yard = Yard.open()
  for container in 0..max_height { yard.make(Move { container, to: 0 }) }
  expect yard.make(Move { container: 9, to: 0 }) fails Refusal.stack_full
  expect yard.make(Move { container: 0, to: 1 }) fails Refusal.buried
  expect yard.make(Move { container: 4, to: 0 }) fails Refusal.already_there
  expect yard.moves_made() == max_height
}

test "an interrupted move counts only if its fourth page is whole" {
  pages = each(0..4)
  tear = each(Tear.all_but_one_bit, :everything)
  var yard = Yard.open()
  yard.make(Move { container: 7, to: 0 })
  Flash.cut_power_after(pages, tear)
  expect yard.make(Move { container: 7, to: 1 }) fails PowerLost {}
  Flash.restore_power()

  yard = Yard.open()
  stack = if pages == 3 and tear == :everything { 1 } else { 0 }
  expect yard.stack_of(7) == stack and yard.moves_made() == 1 + stack
  expect yard.containers_in(stack) == [7] and yard.containers_in(1 - stack).is_empty()
}
