// Uses stores on chips other than their own.

import ../chip { Chip }
import ../flash { Flash }
import ../ringstore { Problem, Store, Write }
import ./chips { usual, usual_keys }
import ./model { Values, values_in }

test "a store is retired on another chip, and both still work on their own" {
  var a = Chip.new(usual, seed: 7), b = Chip.new(usual, seed: 7)
  var on_a = with Flash = edit a { Store.open(usual_keys) }
  var on_b = with Flash = edit b { Store.open(usual_keys) }

  with Flash = edit b {
    on_b.commit([Write { key: 1, value: "MSKU 907032" }])
    before = (Flash.programs, Flash.erases)
    expect on_a.commit([Write { key: 2, value: "TGHU 123456" }]) fails Problem.retired
    expect on_a.get(1) fails Problem.retired
    expect on_a.names() fails Problem.retired
    expect (Flash.programs, Flash.erases) == before
  }

  with Flash = edit a { on_a.commit([Write { key: 2, value: "TGHU 123456" }]) }
  with Flash = edit b { on_b.commit([Write { key: 3, value: "crane" }]) }
  with Flash = edit a { expect records() == "2=TGHU 123456" }
  with Flash = edit b { expect records() == "1=MSKU 907032, 3=crane" }
}

// Opens the flash, and lists the keys that have values.
fn records() -> Text {
  var found = List<Text>()
  for key, value in values_in(Store.open(usual_keys)) {
    if value is some(bytes) { found.push("{key}={bytes.utf8_lossy()}") }
  }

  found.join(", ")
}

expect "{Problem.retired}".contains("another flash")
