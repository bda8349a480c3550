# ringstore
A transactional store on simulated flash that needs no commit record. Each page names the next page
and version in its transaction, and the last names the first, so a closed ring is the commit. After a
power failure at any point, each transaction is wholly present or wholly absent.

## Using it
Add the package with `stet add PATH/TO/ringstore local/ringstore`.

```stet
import local/ringstore { Store, Write }
import local/ringstore/chip { Chip }
import local/ringstore/flash { Flash, Geometry, PowerLost }

fn main() {
  var chip = Chip.new(Geometry { page_size: 512, pages_per_block: 64, block_count: 16 })
  with Flash = edit chip {
    var store = Store.open(key_count: 100)
    store.commit([Write { key: 1, value: "MSKU 907032" }, Write { key: 2, value: "empty" }])
  }

  // Move the container, but lose power while the second page is being written.
  chip.cut_power_after(2, :random_bits)
  with Flash = edit chip {
    var store = Store.open(key_count: 100)
    move = [Write { key: 1, value: "empty" }, Write { key: 2, value: "MSKU 907032" }]
    store.commit(move) catch PowerLost(_) { Console.print("the power failed") }
  }

  chip.restore_power()
  with Flash = edit chip {
    store = Store.open(key_count: 100)
    for key in 1..=2 {
      if store.get(key) is some(value) { Console.print("{key}: {value.utf8_lossy()}") }
    }
  }
}
```
This prints `the power failed`, `1: MSKU 907032` and `2: empty`.

| Call | What it does |
|-|-|
| `Store.open(key_count)` | Scans the flash and clears away unfinished transactions. A blank flash is an empty store. |
| `Store.format()` | Erases the whole flash, whatever it holds. It then opens as an empty store. |
| `store.commit(writes)` | Makes all of the writes or none. Once it returns, they survive any power failure. |
| `store.get(key)` | Reads a key's value, or returns none if it has never had one. |
| `chip.cut_power_after(n, tear)` | Lets n programs and erases finish, and tears the next. |

- A commit that fails with `PowerLost` may or may not have happened. Open the store again and read it.
- The newest store wins. Each call that opens or formats a flash retires every earlier `Store` on it,
  even if the call fails. A retired store's `commit` and `get` fail with `retired`, and write nothing.
  Opening keeps all that it had committed.
- Give it the whole device. A store belongs to the geometry that it was made with. Under another,
  opening fails with `Unrecognized.other_geometry`, which names the right one. If the flash holds
  data but no store, it fails with `Unrecognized.not_a_store`, as it does for a store that was written
  before there were labels. Neither programs or erases anything.
- Calls on one flash mustn't overlap. Tasks on one core can't overlap them, but if several cores
  share a flash, put each call in `atomic Flash { … }`, as tests/sharing.tests does.
- A format is never refused. If the power fails during one, opening finds the whole old store or an
  empty one, or fails with `Unrecognized`. Format it again to finish. There's one exception: if the
  format's blocks are larger than the old store's, and its first erase is cut short, the old geometry
  may open part of the store.
- A value can have `page_size - 36` bytes (`store.max_value_size`).
- The keys and one transaction share all but three blocks (`store.max_writes`), so a store is never
  full. The fewer pages are left over, the more copying reclamation does.

### Writing a driver
To use another device, provide the `Flash` port of flash.stet. Its calls may block, but not wait as
`io.read` does, and can only fail with `PowerLost`.

Stores are retired by a counter that the driver keeps. `begin_session` adds one to it and returns it,
and `session` returns it. Both have to work while the device has no power. Keep one counter for each
device, and share it among all of that device's drivers. It needn't be saved, but it mustn't start
again while any `Store` on the device still exists.

### What can't be told from a new chip
A flash is taken for a new chip if every byte that the driver shows is 0xff, apart from any part of
the 36-byte label that this opening would write at the start. So opening doesn't notice foreign data
that's only some of those bits, or that lies beyond the last block that the driver reports. Nor does
it notice a store if the driver doesn't start at the device's first byte, and shows only blank blocks.

## The demo
demo/yard.stet keeps a yard of 12,000 containers, where a move between stacks changes four pages.
demo/main.stet works the yard while the power keeps failing, and checks every record after each recovery.

    $ stet build demo/main.stet -o tmp/yard && tmp/yard --moves 300000
    300000 moves and 25 power cuts in 495 ms
    1731058 pages programmed, 27081 blocks erased
    recovery scan in 2 ms
    every record matches the yard

The moves account for 1,188,000 of those pages, and nearly all the rest are reclamation's copies.

## How it works
- **The label** in the first block gives the store's geometry. The first opening writes it, after
  checking that the rest of the flash is blank (core/label.stet). Without it the store doesn't open,
  so a format erases it first.
- **Recovery** follows the link from each key's newest page. A closed ring, or a link to a superseded
  version, means committed. A link to a version that was never reached means unfinished
  (core/rings.stet). Unfinished pages are erased before any new write, which could otherwise supersede
  their links and make them look committed (core/recovery.stet).
- **Reclamation** copies the live pages out of the block that has fewest. One block is kept spare, so
  recovery has room to work (core/space.stet). Free blocks take turns, and each opening starts from one
  that's picked by a hash of the number of writes so far, so restarts spread the wear too. Data isn't
  moved just to level it.
- **Torn pages** are caught by a count of the page's zero bits, and other damage by a CRC
  (core/page.stet).

The store assumes that a whole page stays as it was written. If one decays, `get` fails, but the next
recovery takes it for a torn page, **usually without warning**. Its key goes back to whichever older
value is still on the flash, or to none. That can undo all or part of its transaction, and of earlier
ones that wrote the key. Where the links still show the damage, opening fails with `lost_page`.

## What's proved, and what's tested
The proofs are about the real `open`, `format`, `commit` and `get`, for every geometry and transaction.
core/protocol.stet says which committed values a flash *stands for*. A blank one stands for none.

Proved of a flash that stands for some values:
- **Opening** finds just those values, and leaves no page of an unfinished transaction. It never
  calls such a flash damaged or short of room. If the power fails meanwhile, the flash still stands
  for the same values. It can be opened with more keys, or with fewer if no page names the rest.
- **A commit that returns** leaves the flash standing for the new values, with every other key as it
  was. Its pages form one ring, each at its key's next version.
- **A commit that loses power** leaves the flash standing for all of the transaction or none of it.
  That holds at any read, program or erase, however that's torn, and during reclamation too.
- **`get`** returns the committed value, unless the power fails, a commit has been interrupted or the
  store is retired.

Proved whatever the flash held when it was opened:
- Opening, committing and formatting come to an end.
- If opening succeeds, the flash stands for the values that it found, so all of the above holds from
  then on. This leaves out a flash with pages that one `Store` never writes: two different ones with
  the same key and version, or one at version 0.
- Reclamation leaves a block spare. It writes only copies of live pages. No block is erased while it
  has a live page, or one of the ring that's being written.
- A commit is refused only for a bad or repeated key, a value or a transaction that's over its limit,
  an earlier commit that lost power, or a retired store. It then changes nothing. None is refused for
  lack of room.
- Every opening and format begins a session before it touches the flash, even if it then fails.
  `commit` and `get` fail with `retired` just when the driver's session isn't the store's own.
- Apart from reclamation's copies, a commit that succeeds programs exactly one page for each write.
- `get` only returns a value from a page that passes its checks, and has the right key and version.
- Recovery takes no key back more than one version from its newest page that's still readable. If it
  refuses a flash, it has written nothing.
- A page decodes to what was encoded. If any of its zero bits are left as ones, as by an interrupted
  program or erase, it's rejected.
- Opening only succeeds, programs or erases if it has read a whole label of the reported geometry, or
  has read every page and found a new chip, which may have a torn label. Neither of those is refused
  as `Unrecognized`.
- A label decodes to the geometry that it was made for. Recovery and commits never program or erase it.
- A format erases the label's block before any other, programs nothing, and only succeeds once it has
  erased every block.

Where the proofs stop:
- **They assume that the device behaves** as core/mirror.stet says. A whole page stays as it was until
  its block is erased. An interrupted program or erase leaves each page that it touches whole or
  unreadable, makes no torn page whole, and touches no other. Its geometry is fixed while a store is
  open, its calls return, it never repeats a session number, and the stores' calls on it don't overlap.
- **Each is about one call.** What one call leaves is what the next one needs, so rules 1 to 3 and 6
  of NOTES.md follow for any series of calls. The prover doesn't check that last step.
- **They say nothing of a call that panics.** Placing and reclaiming pages are proved not to panic for
  lack of room. Other indexes and sums may be checked at run time, such as that a version fits in 64
  bits.

Only tested: whole series of calls, that an interrupted first opening leaves nothing but a torn or
whole label, what opening finds after a format, that recovery erases torn pages, that each read is of
a whole page, that a block's pages are programmed in order, which block is reclaimed or reused next,
how wear is spread, the simulated chip and the demo.

tests/power_loss.tests compares the store with a plain list. It cuts the power at every read, program
and erase of a small workload, with each kind of tear. After a torn one it cuts again at every
operation of the recovery, and reopens with more keys and with fewer. It also makes long runs of cuts
on random geometries. tests/decay.tests damages random pages, and goes on using any flash that opens.
tests/geometry.tests opens stores under other geometries, and flashes that hold other data.
tests/format.tests cuts the power at every operation of a format.
tests/retirement.tests keeps every store that it opens, and goes on using them, and
tests/sharing.tests opens them from several tasks and cores.
tests/wear.tests and test/wear.stet count each block's erases over many restarts.
test/full_size.sh runs the demo for 500,000 moves.
