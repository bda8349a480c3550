# ringstore
A transactional store on simulated flash that needs no commit record. Each page names the next page
and version in its transaction, and the last names the first, so a closed ring is the commit. After a
power failure at any point, each transaction is wholly present or wholly absent.

## Using it
Add the package with `stet add PATH/TO/ringstore local/ringstore`. If you use the simulated chip,
put `may use Random` below the package's entry in your package.stet, as that's how chips are told apart.

```stet
import local/ringstore { Store, Write }
import local/ringstore/chip { Chip }
import local/ringstore/flash { Flash, Geometry, PowerLost }

fn main() {
  var chip = Chip.new(Geometry { page_size: 512, pages_per_block: 64, block_count: 16 })
  with Flash = edit chip {
    var store = Store.open(key_count: 100)
    store.commit([Write { key: 1, value: "MSKU 907032" }, Write { key: 2, value: "empty" }])
  }

  // Move the container, but lose power while the second page is being written.
  chip.cut_power_after(2, :random_bits)
  with Flash = edit chip {
    var store = Store.open(key_count: 100)
    move = [Write { key: 1, value: "empty" }, Write { key: 2, value: "MSKU 907032" }]
    store.commit(move) catch PowerLost(_) { Console.print("the power failed") }
  }

  chip.restore_power()
  with Flash = edit chip {
    store = Store.open(key_count: 100)
    for key in 1..=2 {
      if store.get(key) is some(value) { Console.print("{key}: {value.utf8_lossy()}") }
    }
  }
}
```
This prints `the power failed`, `1: MSKU 907032` and `2: empty`.

Records can also be kept by name, and removed:
```stet
var store = Store.open(key_count: 100, name_room: 3)
store.apply([:set_name("MSKU 907032", "A1"), :set_name("TGHU 123456", "B2"), :set_key(7, "crane")])
store.apply([:remove_name("TGHU 123456"), :remove_key(7)])
place = store.get_named("MSKU 907032")  // "A1"
ids = store.names("MSKU")               // ["MSKU 907032"]

// When a ship sails, one change removes all of its voyage's names.
store.apply([:set_name("V1/CMAU 555001", "C3"), :set_name("V1/HLXU 000001", "D4")])
store.apply([:remove_prefix("V1/"), :set_key(7, "sailed")])
left = store.names()                    // ["MSKU 907032"]
```

| Call | What it does |
|-|-|
| `Store.open(key_count, name_room = 0)` | Scans the flash and clears away unfinished transactions. A blank flash is an empty store. `name_room` is the most names held at once. |
| `Store.format()` | Erases the whole flash, whatever it holds. It then opens as an empty store. |
| `store.commit(writes)` | Makes all of the writes or none. Once it returns, they survive any power failure. |
| `store.apply(changes)` | The same, for any mix of `set_key`, `remove_key`, `set_name`, `remove_name` and `remove_prefix`. |
| `store.get(key)` | Reads a key's value, or returns none if it was never set or has been removed. An empty value isn't none. |
| `store.get_named(name)` | The same for a name. It reads one page at most. |
| `store.names(prefix = "")` | Lists the names that begin with the prefix, in byte order. It reads no page. |
| `chip.cut_power_after(n, tear)` | Lets n programs and erases finish, and tears the next. |

- A commit that fails with `PowerLost` may or may not have happened. Open the store again and read it.
  Until then, transactions, reads and lists fail with `needs_recovery`.
- The newest store wins. Each call that opens or formats a flash retires every earlier `Store` on it,
  even if the call fails. A retired store's transactions, reads and lists fail with `retired`.
  Opening keeps all that it had committed.
- A store belongs to its own chip. On any other, those calls fail with `retired` too, and read, program
  and erase nothing. It still works on its own. That takes the driver's help, as described below.
- Give it the whole device. A store belongs to the geometry that it was made with. Under another,
  opening fails with `Unrecognized.other_geometry`, which names the right one. If the flash holds
  data but no store, it fails with `Unrecognized.not_a_store`, as it does for a store that was written
  before there were labels. Neither programs or erases anything.
- Calls on one flash mustn't overlap. Tasks on one core can't overlap them, but if several cores
  share a flash, put each call in `atomic Flash { … }`, as tests/sharing.tests does.
- A format is never refused. If the power fails during one, opening finds the whole old store or an
  empty one, or fails with `Unrecognized`. Format it again to finish. There's one exception: if the
  format's blocks are larger than the old store's, and its first erase is cut short, the old geometry
  may open part of the store.
- A value can have `page_size - 36` bytes (`store.max_value_size`).
- A name is any 1 to 64 bytes, compared exactly. With its value, it can have `page_size - 40`
  (`store.max_record_size()`). The names are kept in memory too.
- The keys, the room for names and one transaction share all but three blocks (`store.max_writes`).
  Each change counts as one, even a prefix. The fewer pages are left over, the more copying reclamation does.
- A transaction fails with `NameProblem.full` just when it would leave more names than there's room
  for, whatever the order of its changes. Any other problem is reported first. A refusal changes nothing.
- Removing a name frees its room at once. Removing what's absent is allowed.
- `remove_prefix` removes the names that `names(prefix)` would list just before the transaction, so an
  empty prefix removes them all. A name that the transaction sets keeps its new value, whatever the order.
- **A prefix can be too large for a crowded flash.** Each name that it removes takes a page, unless a
  new name takes its place. If those and the transaction's other pages don't fit beside the live ones,
  it fails with `too_many_writes`, and changes nothing. Use longer prefixes in several transactions, or
  leave `max_writes` at least `name_room` plus the keys that the transaction changes.
- A store can be reopened with more keys, more room or both. Leaving out a key that it has used, even a
  removed one, or room that it has used, fails with `Unrecoverable.unknown_key` and writes nothing.
- A flash from before there were names opens as it is. Don't go back to that version after removing
  anything, since it takes a removal for a torn page.

### Writing a driver
To use another device, provide the `Flash` port of flash.stet. Its calls may block, but not wait as
`io.read` does, and can only fail with `PowerLost`.

**Only one program may use a device at a time.** A driver must lock out other programs while any of
its stores exists, as with an exclusive lock on the device's file, taken before it opens or formats
anything. The store can't detect a second program, even if their calls never overlap. Both have their
commits acknowledged, but erase each other's pages, so values are lost or wrong, and the flash may no
longer open.

**A driver must hide bad blocks,** including those that fail later, behind a geometry that never
changes, as by mapping each to a spare block of its own. The store doesn't work around one. It takes the
failure for a power cut, and comes back to that block after each opening. So in the end every write
fails, however little is stored.

Within a program, stores are retired by a counter that the driver keeps. `begin_session` adds one to it
and returns it, and `session` returns it. Both have to work while the device has no power. Keep one
counter for each device, and share it among all of that device's drivers. It needn't be saved, but it
mustn't start again while any `Store` on the device still exists.

**Start each device's counter at a random number,** as `Chip.new` does with `clock.random_id(1 << 62)`,
whatever its seed. A store is accepted wherever `session` returns its number, so that's what keeps it
off other devices. The chance that a call on the wrong one gets through is then 1 in 2^62. Any other way
of giving devices different numbers will do. There are two limits:
- **A driver whose counters all start alike,** say at 0, works as before, but has no such protection.
  While one device's latest number is that of another's store, that store's transactions succeed on it,
  and can erase its committed values.
- **A copy of a `Chip` has the same counter,** so the original and the copy can accept each other's
  stores, with the same harm. Open a new store on a copy, and use it only there.

### Bad reads
If an opening, or the copying of a live page, gets a read that fails its checks, it reads that page
again, up to three reads in all. The first good read counts. That covers the label and a new chip too.
A page that may rightly be blank, and reads as blank, isn't read again. There are two limits:
- **A page that's misread three times running is treated as if it had decayed** (see below). An opening
  takes it for a torn page, which can undo a move for good, or refuses the flash. Reclamation copies
  the bad read, and so loses the record.
- **A misread that looks whole or blank may go unnoticed,** and can do the same harm.

`get` and `get_named` read once. After a bad read they fail with `damaged_page`, and can be called again.

### What can't be told from a new chip
A flash is taken for a new chip if every byte that the driver shows is 0xff, apart from any part of
the 36-byte label that this opening would write at the start. So opening doesn't notice foreign data
that's only some of those bits, or that lies beyond the last block that the driver reports. Nor does
it notice a store if the driver doesn't start at the device's first byte, and shows only blank blocks.

## The demo
demo/yard.stet keeps a yard of about 12,000 containers by their ids. A move between stacks changes four
pages, and an arrival or a departure three. demo/main.stet works the yard while the power keeps failing,
and checks every record and the list of containers after each recovery. Its flash has 32,768 pages.

    $ stet build demo/main.stet -o tmp/yard && tmp/yard --moves 300000
    300000 moves and 22 power cuts in 2458 ms
    47891 different containers passed through, and 11991 are still in the yard
    1612492 pages programmed, 25224 blocks erased
    recovery scan in 14 ms
    every record matches the yard

The moves account for about 1,092,000 of those pages, and nearly all the rest are reclamation's copies.

## How it works
- **The label** in the first block gives the store's geometry. The first opening writes it, after
  checking that the rest of the flash is blank (core/label.stet). Without it the store doesn't open,
  so a format erases it first.
- **Recovery** follows the link from each key's newest page. A closed ring, or a link to a superseded
  version, means committed. A link to a version that was never reached means unfinished
  (core/rings.stet). Unfinished pages are erased before any new write, which could otherwise supersede
  their links and make them look committed (core/recovery.stet).
- **Reclamation** copies the live pages out of the block that has fewest. One block is kept spare, so
  recovery has room to work (core/space.stet). Free blocks take turns, and each opening starts from one
  that's picked by a hash of the number of writes so far, so restarts spread the wear too. Data isn't
  moved just to level it.
- **A removal** is a page with no value. It stays live until its key is written again, so that older
  pages stay hidden and versions never start again.
- **A name** is kept with its value in a *slot*, which recovery and reclamation treat as one more key
  (core/slots.stet). A new name takes over the slot of one that has left, so names never hold more
  pages than their room. Opening reads each used slot once more, to build the index (core/names.stet).
- **A prefix** is never written to the flash. It becomes a removal for each name that it covers, in the
  transaction's one ring.
- **Torn pages** are caught by a count of the page's zero bits, and other damage by a CRC
  (core/page.stet). A page that fails them is read again before that's believed (core/reads.stet).

The store assumes that a whole page stays as it was written. If one decays, `get` fails, but the next
recovery takes it for a torn page, **usually without warning**. Its key goes back to whichever older
value is still on the flash, or to none. That can undo all or part of its transaction, and of earlier
ones that wrote the key, and can bring back a removed record. Where the links still show the damage,
or a name is left with two values, opening fails with `lost_page`.

## What's proved, and what's tested
The proofs are about the store's real calls, for every geometry and transaction. A flash is *sound* if
it has each record's committed page, a block to spare and no name twice, and its other readable pages
are older versions or part of one unfinished transaction (core/protocol.stet). A blank flash is sound,
and has no values.

Proved of a sound flash, which each of these calls leaves sound:
- **Opening** finds just the committed values, and leaves no page of an unfinished transaction. It never
  reports damage, or lacks a block to recover in. If the power fails meanwhile, no value changes. Nor
  does opening with more keys or room, if they fit, or leaving out some that no page mentions.
- **A transaction that returns** is on the flash. What it sets has its new value, and what it removes
  has none, including every name that begins with one of its prefixes and that it doesn't set. Every
  other key and name is as it was. Its pages form one ring, each at its key's next version.
- **A transaction that loses power** leaves all of its changes or none. That holds at any read, program
  or erase, however that's torn, and during reclamation too.
- **`get` and `get_named`** return the committed value of any valid key or name, unless they fail with
  `PowerLost`, a transaction has been interrupted or the store is retired.
- **`names`** lists just the names that have a value and begin with the prefix, once each and in order.

Proved whatever the flash held when it was opened:
- Opening, transactions and formatting come to an end.
- A flash that opens is sound, so all of the above holds from then on. But if it was damaged, **the
  values that opening found may be old or missing**. This leaves out a flash with pages that a `Store`
  never writes: two different ones with the same key and version, or one at version 0.
- Recovery takes no key back more than one version from its newest page that's still readable. If it
  refuses a flash, it has written nothing.
- Reclamation leaves a block spare. It writes only copies of live pages. No block is erased while it
  has a live page, or one of the ring that's being written.
- A transaction that's refused changes nothing. It's refused for just these reasons:
  - The store is retired, or an earlier transaction lost power.
  - A key or a name is bad or repeated, a value is too large, or there are more than `max_writes` changes.
  - None of those applies, but it would leave more names than there's room for (`full`).
  - It has a prefix, and its ring and the live pages don't fit in all but three blocks. The ring has a
    page for each key changed, each name set, and each name that leaves with no new one to take its place.
    A removed key or name still has a live page, until it's reused.
- Apart from reclamation's copies, a `commit` that succeeds programs exactly one page for each write,
  and `apply` at most one for each name that a prefix removes, and one for each change that isn't a prefix.
- Every opening and format takes a new session number from the driver before it touches the flash, even
  if it then fails. Transactions, reads and lists fail with `retired` just when the driver's latest
  number isn't the store's own.
- `get` only returns a value from a page that passes its checks, and has the right key and version.
  `get_named` reads one page at most, and only returns a value from one that passes and has that name.
- A page decodes to what was encoded. If any of its zero bits are left as ones, as by an interrupted
  program or erase, it's rejected. That the CRC catches other damage is only tested.
- Opening only succeeds, programs or erases if it has read a whole label of the reported geometry, or
  has read every page and found it blank, apart from a torn label. Neither of those is refused as
  `Unrecognized`. Telling a blank page from one that holds other data is only tested.
- An opening or a reclamation only goes by a read that fails its checks once it has had three such reads
  of that page in a row. That every value then comes through one or two garbled reads, over a whole
  opening or transaction, is only tested.
- A label decodes to the geometry that it was made for. Recovery and transactions never program or erase it.
- A format erases the label's block before any other, programs nothing, and only succeeds once it has
  erased every block that the driver reports.

Where the proofs stop:
- **They assume that the device behaves** as core/mirror.stet says. A whole page stays as it was until
  its block is erased. An interrupted program or erase leaves each page that it touches whole or
  unreadable, makes no torn page whole, and touches no other. Its geometry is fixed while a store is
  open, its calls return, it never repeats a session number, and the stores' calls on it don't overlap.
  No other program uses it while a store exists. Of a page's reads, the one that counts is true.
- **They assume that no other device gives a store's session number.** The store is then proved to fail
  as retired there. That simulated chips give different numbers is only tested.
- **Each is about one call.** What one call leaves is what the next one needs. So over any series of
  openings, transactions and power failures, it follows that nothing acknowledged is lost, and nothing
  removed or unfinished comes back (rules 1 to 3, 6 and 11 to 13 of NOTES.md). The prover doesn't check
  that last step.
- **They say nothing of a call that panics.** Placing and reclaiming pages are proved not to panic for
  lack of room. Other indexes and sums may be checked at run time, such as that a version fits in 64
  bits.

These are only tested too:
- Whole series of calls, and that a call only fails with `PowerLost` if the driver did.
- That an interrupted first opening leaves nothing but a torn or whole label, and what opening finds
  after a format.
- That an older flash still opens, and that an opening with too few keys or too little room is refused.
- That recovery erases torn pages, that each read is of a whole page, and that a block's pages are
  programmed in order.
- Which block is reclaimed or reused next, how wear is spread, and which slot a new name gets.
- The limit that `too_many_writes` gives, the simulated chip and the demo.

tests/power_loss.tests compares the store with a plain list. It cuts the power at every read, program
and erase of a small workload, with each kind of tear. After a torn one it cuts again at every
operation of the recovery, and reopens with more keys and with fewer. It also makes long runs of cuts
on random geometries. tests/decay.tests damages random pages, and goes on using any flash that opens.
tests/records.tests compares keys, names, removals and prefixes with two plain maps, through cuts at every
program and erase, and reopenings with other numbers of keys and names. test/many_names.stet passes
100,000 names through room for 200.
tests/prefixes.tests tries prefixes on each side of their limits, and test/many_prefixes.stet removes
a quarter of a million names in one transaction.
tests/geometry.tests opens stores under other geometries, and flashes that hold other data.
tests/misreads.tests garbles each read of an opening and of a reclamation in turn, and most reads of
random workloads through power cuts.
tests/format.tests cuts the power at every operation of a format.
tests/retirement.tests keeps every store that it opens, and goes on using them, and
tests/sharing.tests opens them from several tasks and cores. tests/wrong_chip.tests uses them on each
other's chips.
tests/wear.tests and test/wear.stet count each block's erases over many restarts.
test/full_size.sh runs the demo for 500,000 moves, and counts the default run's programs and erases.
