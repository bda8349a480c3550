// Tries a power cut at every point of some work.

import ../chip { Chip }

// Calls `run` with copies of the chip and of a model of it, and the number of operations to let
// through before it cuts the power: first none, then one, and so on until the work finishes.
// `then` gets what each run left, with the power back on. Returns the number of operations.
pub fn cut_everywhere<Expected: Copy, E>(
  start: Chip,
  model: Expected,
  run: fn(edit Chip, edit Expected, Size) fails E,
  then: fn(Chip, Expected) fails E,
) -> Int {
  var operations = 0
  loop {
    var cut_chip = copy start, cut_model = copy model
    run(edit cut_chip, edit cut_model, operations)
    has_finished = cut_chip.has_power()
    cut_chip.restore_power()
    then(cut_chip, cut_model)
    if has_finished { return operations }
    operations += 1
  }
}
