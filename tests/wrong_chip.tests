// Uses stores on chips other than their own.

import random
import ../chip { Chip }
import ../flash { Flash, Geometry, PowerLost, Session }
import ../ringstore { Problem, Store, Write }
import ./calls { expect_no_writes }
import ./chips { tiny, usual, usual_keys }
import ./model { Model, values_in }
import ./expectations { expect_retired }

test "a store is retired on another chip, and both still work on their own" {
  var a = Chip.new(usual, seed: 7), b = Chip.new(usual, seed: 7)
  var on_a = with Flash = edit a { Store.open(usual_keys) }
  var on_b = with Flash = edit b { Store.open(usual_keys) }

  with Flash = edit b {
    on_b.commit([Write { key: 1, value: "MSKU 907032" }])
    expect_no_writes(() => {
      expect on_a.commit([Write { key: 2, value: "TGHU 123456" }]) fails Problem.retired
      expect on_a.get(1) fails Problem.retired
      expect on_a.names() fails Problem.retired
    })
  }

  with Flash = edit a { on_a.commit([Write { key: 2, value: "TGHU 123456" }]) }
  with Flash = edit b { on_b.commit([Write { key: 3, value: "crane" }]) }
  with Flash = edit a { expect records() == "2=TGHU 123456" }
  with Flash = edit b { expect records() == "1=MSKU 907032, 3=crane" }
}

// Opens the flash, and lists the keys that have values.
fn records() -> Text {
  var found = List<Text>()
  for key, value in values_in(Store.open(usual_keys)) {
    if value is some(bytes) { found.push("{key}={bytes.utf8_lossy()}") }
  }

  found.join(", ")
}

test "a retired store's message says that it may be on another flash" {
  expect "{Problem.retired}".contains("another flash")
}

// A chip, what it should hold, and every store that has been opened on it.
type Device { chip: Chip, model: Model, stores: List<Store> = [] }

// Opens another store, and commits through it until that's done or the power fails.
fn Device.work(edit self, edit rng: random.Rng) {
  @chip.cut_power_after(rng.below(30))
  with Flash = edit @chip {
    {
      var store = @model.open()
      @model.commit_at_random(edit store, rng.below(4)) catch PowerLost(_) {}
      @stores.push(store)
    } catch PowerLost(_) {}
  }

  @chip.restore_power()
}

test "however often each chip is opened, no store reads or changes another" (seed: Int) {
  var rng = random.new(seed), devices = List<Device>()
  for _ in 0..3 {
    geometry = if rng.chance(0.7) { tiny } else { Geometry { ..tiny, block_count: 9 } }
    devices.push(Device { chip: Chip.new(geometry, seed), model: Model.new(4, seed) })
  }

  for _ in 0..12 {
    devices[rng.below(devices.size)].work(edit rng)
    for own in 0..devices.size {
      for other in 0..devices.size {
        if other == own { continue }
        devices.edit_two(own, other, (home, away) => with Flash = edit away.chip {
          for edit store in home.stores { expect_retired(edit store, 0) }
        })
      }
    }
  }

  for edit device in devices { device.model.run(edit device.chip, 2) }
}

// A driver with a plain counter, which tells no device from another.
type CountsFromZero { sessions: Session = 0 }

CountsFromZero is Flash {
  forward geometry, read, program, erase

  fn begin_session(edit self) -> Session {
    @sessions += 1
    @sessions
  }

  fn session(self) -> Session { @sessions }
}

test "a driver that counts from zero still works" with Flash = Chip.new(usual) {
  with Flash = CountsFromZero {} {
    var first = Store.open(usual_keys)
    first.commit([Write { key: 1, value: "MSKU 907032" }])
    expect records() == "1=MSKU 907032"
    expect first.get(1) fails Problem.retired
  }
}
