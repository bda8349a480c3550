# ringstore
A transactional store on simulated flash that needs no commit record. Each page names the next page
and version in its transaction, and the last names the first, so a closed ring is the commit. After a
power failure at any point, each transaction is wholly present or wholly absent.

## Using it
Add the package with `stet add PATH/TO/ringstore local/ringstore`.

```stet
import local/ringstore { Store, Write }
import local/ringstore/chip { Chip }
import local/ringstore/flash { Flash, Geometry, PowerLost }

fn main() {
  var chip = Chip.new(Geometry { page_size: 512, pages_per_block: 64, block_count: 16 })
  with Flash = edit chip {
    var store = Store.open(key_count: 100)
    store.commit([Write { key: 1, value: "MSKU 907032" }, Write { key: 2, value: "empty" }])
  }

  // Move the container, but lose power while the second page is being written.
  chip.cut_power_after(2, :random_bits)
  with Flash = edit chip {
    var store = Store.open(key_count: 100)
    move = [Write { key: 1, value: "empty" }, Write { key: 2, value: "MSKU 907032" }]
    store.commit(move) catch PowerLost(_) { Console.print("the power failed") }
  }

  chip.restore_power()
  with Flash = edit chip {
    store = Store.open(key_count: 100)
    for key in 1..=2 {
      if store.get(key) is some(value) { Console.print("{key}: {value.utf8_lossy()}") }
    }
  }
}
```
This prints `the power failed`, `1: MSKU 907032` and `2: empty`.

| Call | What it does |
|-|-|
| `Store.open(key_count)` | Scans the flash and clears away unfinished transactions. A blank flash is an empty store. |
| `store.commit(writes)` | Makes all of the writes or none. Once it returns, they survive any power failure. |
| `store.get(key)` | Reads a key's value, or returns none if it has never had one. |
| `chip.cut_power_after(n, tear)` | Lets n programs and erases finish, and tears the next. |

- A commit that fails with `PowerLost` may or may not have happened. Open the store again and read it.
- Use one `Store` at a time on a flash, and give it the whole device. It erases what it doesn't recognize.
- A value can have `page_size - 36` bytes (`store.max_value_size`).
- The keys and one transaction share all but two blocks (`store.max_writes`), so a store is never
  full. The fewer pages are left over, the more copying reclamation does.
- To use another device, provide the `Flash` port of flash.stet.

## The demo
demo/yard.stet keeps a yard of 12,000 containers, where a move between stacks changes four pages.
demo/main.stet works the yard while the power keeps failing, and checks every record after each recovery.

    $ stet build demo/main.stet -o tmp/yard && tmp/yard --moves 300000
    300000 moves and 25 power cuts in 495 ms
    1728937 pages programmed, 27045 blocks erased
    recovery scan in 2 ms
    every record matches the yard

The moves account for 1,188,000 of those pages, and nearly all the rest are reclamation's copies.

## How it works
- **Recovery** follows the link from each key's newest page. A closed ring, or a link to a superseded
  version, means committed. A link to a version that was never reached means unfinished
  (core/rings.stet). Unfinished pages are erased before any new write, which could otherwise supersede
  their links and make them look committed (core/recovery.stet).
- **Reclamation** copies the live pages out of the block that has fewest. One block is kept spare, so
  recovery has room to work (core/space.stet). Data isn't moved just to level the wear.
- **Torn pages** are caught by a count of the page's zero bits, and other damage by a CRC
  (core/page.stet).

The store assumes that a whole page stays as it was written. If one decays, `get` fails, but the next
recovery takes it for a torn page, and may undo all or part of its transaction.

## What's proved, and what's tested
Proved, for calls that don't panic:
- A page decodes to what was encoded. If any of its zero bits are left as ones, as by an interrupted
  program or erase, it's rejected.
- Given each key's newest page, the pages of a chain get one verdict. It's unfinished if the chain ends
  at a missing version, and committed if it closes or ends at a superseded one. Finding those pages and
  acting on the verdict are only tested.
- Apart from reclamation's copies, a commit that succeeds programs exactly one page for each write.
- A refused commit changes nothing. Once a commit has lost power, that `Store` refuses the next.

Checked on every erase: the block has no page that the store knows to be live.

Only tested: that transactions are atomic, that acknowledged ones are never lost, that unfinished ones
never come back, and that there's always room to recover. tests/power_loss.tests compares the store
with a plain list. It cuts the power at every operation of a small workload, with each kind of tear,
and again at every operation of the recovery. It also makes long runs of cuts on random geometries.
test/full_size.sh runs the demo for 500,000 moves.
