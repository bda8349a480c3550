# ringstore
When a crane moves a container, several of the yard's records have to change together: the stack that
it left, the stack that it joined, and the container's own. ringstore is a Stet package that keeps such
records on NAND flash. If the power fails at any point, each move is afterward wholly there or wholly
absent, and no move that the store has acknowledged is lost.

A move is a transaction, and it can set or remove any mix of records. Each record takes one page, and
is found by a numbered key or by a name. The package comes with a simulated chip whose power you can
cut. For a real device, you [write a driver](#writing-a-driver).

**What's proved, in short.** For every geometry and transaction, the compiler proves these things of
each call:
- A transaction that returns is on the flash, and one that loses power leaves all of its changes or none.
- An opening finds just the committed values, and changes none of them if it loses power too.
- Reading and listing give the committed values and names.
- A transaction that's refused changes nothing.

The proofs assume that the device keeps each whole page as it was written, and that only one program
uses it. They say nothing of a call that panics.

**What's only tested.** Whole series of calls and power cuts are only tested. So are what an interrupted
format or first opening leaves, that values come through garbled reads, how wear is spread, the
simulated chip and the demo. The details are in [What's proved](#whats-proved), and the
[limits](#limits) are worth reading before you rely on it.

## Getting started
### Run the demo
The demo works a yard of about 12,000 containers while the power keeps failing. After each recovery, it
checks every record and the list of containers. Run it from this folder. Your times will differ.

    $ stet build demo/main.stet -o tmp/yard
    $ tmp/yard --moves 300000
    300000 moves and 22 power cuts in 2458 ms
    47891 different containers passed through, and 11991 are still in the yard
    1612492 pages programmed, 25224 blocks erased
    recovery scan in 14 ms
    every record matches the yard

Its flash has 32,768 pages. A move between stacks changes four of them, and an arrival or a departure
changes three. That accounts for about 1,092,000 of the programs. Nearly all the rest are copies that
the store makes as it reclaims blocks. demo/yard.stet shows how the yard's records are laid out.

### Add the package to a program
Make a project, and add this folder to it:

    $ stet new yard tool empty
    $ cd yard
    $ stet add PATH/TO/ringstore local/ringstore

The simulated chip draws a random number to tell itself from other chips, so you have to allow that.
`stet add` puts the first of these lines at the end of package.stet, with its hash in full. Add the
second below it. A program that only uses a driver of its own needn't grant the package anything.

```
package local/ringstore sha384:…
  may use Random
```

Put either of the examples below in src/main.stet, and run it with `stet run src/main.stet`.

### Move a container
Here keys 1 and 2 are two places in the yard. The power fails halfway through a move, so the next
opening finds the container where it was. The second try succeeds.

```stet
import local/ringstore { Store, Write }
import local/ringstore/chip { Chip }
import local/ringstore/flash { Flash, Geometry, PowerLost }

fn show(store: Store) {
  for key in 1..=2 {
    if store.get(key) is some(value) { Console.print("{key}: {value.utf8_lossy()}") }
  }
}

fn main() {
  var chip = Chip.new(Geometry { page_size: 512, pages_per_block: 64, block_count: 16 })
  with Flash = edit chip {
    var store = Store.open(key_count: 100)
    store.commit([Write { key: 1, value: "MSKU 907032" }, Write { key: 2, value: "empty" }])
  }

  // Let an erase and the move's first page through, and lose power during its second page.
  move = [Write { key: 1, value: "empty" }, Write { key: 2, value: "MSKU 907032" }]
  chip.cut_power_after(2, :random_bits)
  with Flash = edit chip {
    var store = Store.open(key_count: 100)
    store.commit(move) catch PowerLost(_) { Console.print("the power failed") }
  }

  chip.restore_power()
  with Flash = edit chip {
    var store = Store.open(key_count: 100)
    show(store)
    store.commit(move)
    show(store)
  }
}
```
It prints:
```
the power failed
1: MSKU 907032
2: empty
1: empty
2: MSKU 907032
```

### Keep records by name
Here each container is kept under its voyage and its id, so one change removes a whole voyage.

```stet
import local/ringstore { Store }
import local/ringstore/chip { Chip }
import local/ringstore/flash { Flash, Geometry }

fn show(store: Store, prefix: Str) {
  for name in store.names(prefix) {
    if store.get_named(name) is some(place) {
      Console.print("{name.utf8_lossy()} is at {place.utf8_lossy()}")
    }
  }
}

fn main() {
  with Flash = Chip.new(Geometry { page_size: 512, pages_per_block: 64, block_count: 16 }) {
    var store = Store.open(key_count: 100, name_room: 3)
    store.apply([
      :set_name("V1/MSKU 907032", "A1"),
      :set_name("V1/TGHU 123456", "B2"),
      :set_name("V2/CMAU 555001", "C3"),
      :set_key(7, "loading"),
    ])

    show(store, "V1/")

    store.apply([:remove_prefix("V1/"), :remove_key(7)])
    Console.print("V1 has sailed")
    show(store, "")
  }
}
```
It prints:
```
V1/MSKU 907032 is at A1
V1/TGHU 123456 is at B2
V1 has sailed
V2/CMAU 555001 is at C3
```

## The calls
| Call | What it does |
|-|-|
| `Store.open(key_count, name_room = 0)` | Scans the flash and clears away unfinished transactions. A blank flash is an empty store. Keys run from 0 to `key_count - 1`, and `name_room` is the most names held at once. |
| `Store.format()` | Erases the whole flash, whatever it holds, and is never refused. The flash then opens as an empty store. |
| `store.commit(writes)` | Makes all of the writes or none. Once it returns, they survive any power failure. |
| `store.apply(changes)` | Does the same for any mix of `set_key`, `remove_key`, `set_name`, `remove_name` and `remove_prefix`. |
| `store.get(key)` | Reads a key's value, or returns none if it was never set or has been removed. An empty value isn't none. |
| `store.get_named(name)` | Does the same for a name. It reads one page at most. |
| `store.names(prefix = "")` | Lists the names that begin with the prefix, in byte order. It reads no page. |
| `chip.cut_power_after(n, tear)` | Lets n programs and erases finish, and tears the next, which leaves it partly done. |

**After a power failure,** a transaction that failed with `PowerLost` may or may not have happened. Open
the store again and read it. Until then, transactions, reads and lists fail with `needs_recovery`.

**The newest store wins.** Each call that opens or formats a flash retires every earlier `Store` on it,
even if the call fails. A retired store's transactions, reads and lists fail with `retired`. Opening
keeps all that it had committed. A store fails in the same way on any chip but its own, and reads,
programs and erases nothing there. It still works on its own chip.

**Removing a name** frees its room at once, and removing what's absent is allowed. `remove_prefix`
removes the names that `names(prefix)` would list just before the transaction, so an empty prefix
removes them all. A name that the transaction sets keeps its new value, whatever the order.

**A transaction that's refused** changes nothing. It fails with `NameProblem.full` just when it would
leave more names than there's room for, whatever the order of its changes. A bad change, or too many
changes, is reported ahead of that. NOTES.md has the full order.

**A store can be reopened** with more keys, more room or both. If you leave out room that it has used, or
a key that it has used, even a removed one, opening fails with `Unrecoverable.unknown_key` and writes
nothing.

## Limits
### Sizes
- A value can have `page_size - 36` bytes (`store.max_value_size`).
- A name is any 1 to 64 bytes, compared exactly. With its value, it can have `page_size - 40` bytes
  (`store.max_record_size()`). The names are kept in memory too.
- The keys, the room for names and one transaction share the *usable pages*, which are those of all but
  three blocks. What's left for a transaction is `store.max_writes`. Each change counts as one, even a
  prefix.
- **A prefix can be too large for a crowded flash.** Each name that it removes takes a page, unless a
  new name takes its place. If those and the transaction's other pages don't fit beside the live ones,
  it fails with `too_many_writes`, and changes nothing. Use longer prefixes in several transactions, or
  leave `max_writes` at least `name_room` plus the keys that the transaction changes.

### Cost and wear
These figures were measured on 512-byte pages, 64 pages a block and 16 blocks, which gives 832 usable
pages.

**A crowded flash is costly.** The fewer pages are left over, the more the store has to copy to free a
block.

| Keys | Share of the usable pages | Programs for a random move of four keys |
|-|-|-|
| 416 | 50% | about 4 |
| 624 | 75% | about 7 |
| 750 | 90% | about 13 |
| 828 | over 99% | about 27 |

So size a flash for the keys and the room for names to take no more than half of its usable pages. That
needs `2 * (key_count + name_room) / pages_per_block` blocks, rounded up, and three more. Opening
accepts a far more crowded flash without warning.

**Records that never change pin their blocks,** since the store doesn't move data just to level the
wear. With 96 such keys scattered over the flash and four busy ones, three to five of the 15 data blocks
took nearly all the erases, with or without restarts.

### Power
- **After a cut, an opening may need power for about a block's worth of programs.** With less each time,
  it never finishes, even to read, but it loses nothing.
- If the power fails during a format, opening finds the whole old store or an empty one, or fails with
  `Unrecognized`. Format it again to finish. There's one exception. If the format's blocks are larger
  than the old store's, and its first erase is cut short, the old geometry may open part of the store.

### Sharing a flash
- Only one program may use a device at a time, and its driver has to see to that.
- Calls on one flash mustn't overlap. Tasks on one core can't overlap them, but if several cores
  share a flash, put each call in `atomic Flash { … }`, as tests/sharing.tests does.
- **Keeping a store off other chips takes the driver's help.** A driver whose session counters all start
  alike, say at 0, works, but has no such protection. While one device's latest number is that of
  another's store, that store's transactions succeed on it, and can erase its committed values.
- **A copy of a `Chip` has the same counter,** so the original and the copy can accept each other's
  stores, with the same harm. Open a new store on a copy, and use it only there.

### Damage and bad reads
**The store assumes that a whole page stays as it was written.** If one decays, `get` fails, but the next
recovery takes it for a torn page, **usually without warning**. Its key goes back to whichever older
value is still on the flash, or to none. That can undo all or part of its transaction, and of earlier
ones that wrote the key, and can bring back a removed record. Where the links still show the damage,
or a name is left with two values, opening fails with `lost_page`.

A read can also be garbled though the page is intact. So if an opening, or the copying of a live page,
gets a read that fails its checks, it reads that page again, up to three reads in all. The first good
read counts. That covers the label and a new chip too. A page that may rightly be blank, and reads as
blank, isn't read again. This has three limits:
- **A page that's misread three times running is treated as if it had decayed.** An opening takes it
  for a torn page, which can undo a move for good, or refuses the flash. Reclamation copies the bad
  read, and so loses the record.
- **A misread that looks whole or blank may go unnoticed,** and can do the same harm.
- `get` and `get_named` read once. After a bad read they fail with `damaged_page`, and can be called again.

### Other geometries, other data and older versions
- Give the store the whole device. It belongs to the geometry that it was made with. Under another,
  opening fails with `Unrecognized.other_geometry`, which names the right one. If the flash holds
  data but no store, it fails with `Unrecognized.not_a_store`, as it does for a store that was written
  before there were labels. Neither failure programs or erases anything.
- **Some flashes can't be told from a new chip.** A flash is taken for a new one if every byte that the
  driver shows is 0xff, apart from any part of the 36-byte label that this opening would write at the
  start. So opening doesn't notice foreign data that's only some of those bits, or that lies beyond the
  last block that the driver reports. Nor does it notice a store if the driver doesn't start at the
  device's first byte, and shows only blank blocks.
- A flash from before there were names opens as it is. Don't go back to that version after removing
  anything, since it takes a removal for a torn page.

## Writing a driver
To use another device, provide the `Flash` port of flash.stet. Its calls may block, but not wait as
`io.read` does, and can only fail with `PowerLost`. A driver has four more duties.

**Lock out other programs** while any of the device's stores exists, as with an exclusive lock on its
file, taken before you open or format anything. The store can't detect a second program, even if their
calls never overlap. Both have their commits acknowledged, but erase each other's pages, so values are
lost or wrong, and the flash may no longer open.

**Hide bad blocks,** including those that fail later, behind a geometry that never changes, as by
mapping each to a spare block of your own. The store doesn't work around one. It takes the failure for a
power cut, and comes back to that block after each opening. So in the end every write fails, however
little is stored.

**Keep a session counter,** which is what retires stores within a program. `begin_session` adds one to it
and returns it, and `session` returns it. Both have to work while the device has no power. Keep one
counter for each device, and share it among all of that device's drivers. It needn't be saved, but it
mustn't start again while any `Store` on the device still exists.

**Start each device's counter at a random number,** as `Chip.new` does with `clock.random_id(1 << 62)`,
whatever its seed. A store is accepted wherever `session` returns its number, so that's what keeps it
off other devices. The chance that a call on the wrong one gets through is then 1 in 2^62. Any other way
of giving devices different numbers will do.

## How it works
Flash can't be changed in place, so each change writes a new version of its record to a fresh page. Each
page names the next page and version in its transaction, and the last names the first. A closed *ring*
is therefore the commit, and no commit record is needed. A record's newest committed page is *live*.

- **The label** in the first block gives the store's geometry. The first opening writes it, after
  checking that the rest of the flash is blank (core/label.stet). Without it the store doesn't open,
  so a format erases it first.
- **Recovery** follows the link from each key's newest page. A closed ring, or a link to a superseded
  version, means committed. A link to a version that was never reached means unfinished
  (core/rings.stet). Unfinished pages are erased before any new write, which could otherwise supersede
  their links and make them look committed (core/recovery.stet).
- **Reclamation** copies the live pages out of the block that has fewest. One block is kept spare, so
  recovery has room to work (core/space.stet). Free blocks take turns, and each opening starts from one
  that's picked by a hash of the number of writes so far, so restarts spread the wear among them too.
- **A removal** is a page with no value. It stays live until its key is written again, so that older
  pages stay hidden and versions never start again.
- **A name** is kept with its value in a *slot*, which recovery and reclamation treat as one more key
  (core/slots.stet). A new name takes over the slot of one that has left, so names never hold more
  pages than their room. Opening reads each used slot once more, to build the index (core/names.stet).
- **A prefix** is never written to the flash. It becomes a removal for each name that it covers, in the
  transaction's one ring (core/prefixes.stet).
- **Torn pages** are caught by a count of the page's zero bits, and other damage by a CRC
  (core/page.stet). A page that fails them is read again before that's believed (core/reads.stet).

To read the code, start with ringstore.stet, which has the calls and their claims. Their steps and the
errors are in store/, and the lemmas are in proofs/ and core/proofs/. NOTES.md lists the rules that must
always hold. To check a change, run `stet prove --thorough`, and then `stet test --thorough --scripts`.

## What's proved
The proofs are about the store's real calls, for every geometry and transaction.

### What the proofs assume
- **The device behaves** as core/mirror.stet says. A whole page stays as it was until its block is
  erased. An interrupted program or erase leaves each page that it touches whole or unreadable, makes no
  torn page whole, and touches no other. Of a page's reads, the one that counts is true.
- **The driver does its part.** Its geometry is fixed while a store is open, its calls return, and it
  never repeats a session number. No other device gives a store's session number.
- **The flash has one user at a time.** The stores' calls on it don't overlap, and no other program uses
  it while a store exists.

They also stop short in two ways:
- **Each is about one call.** What one call leaves is what the next one needs. So over any series of
  openings, transactions and power failures, it follows that nothing acknowledged is lost, and nothing
  removed or unfinished comes back (rules 1 to 3, 6 and 11 to 13 of NOTES.md). The prover doesn't check
  that last step.
- **They say nothing of a call that panics.** Placing and reclaiming pages are proved not to panic for
  lack of room. Other indexes and sums may be checked at run time, such as that a version fits in 64
  bits.

### On a flash that hasn't been damaged
The proofs call such a flash *sound*. It has each record's committed page, a block to spare and no name
twice. Its other readable pages are older versions, or part of one unfinished transaction
(core/protocol.stet). A blank flash is sound and has no values, and each of these calls leaves a sound
flash sound.
- **Opening** finds just the committed values, and leaves no page of an unfinished transaction. It never
  reports damage, or lacks a block to recover in. If the power fails meanwhile, no value changes. Nor
  does opening with more keys or room change one, if they fit, or leaving out some that no page mentions.
- **A transaction that returns** is on the flash. What it sets has its new value, and what it removes
  has none, including every name that begins with one of its prefixes and that it doesn't set. Every
  other key and name is as it was. Its pages form one ring, each at its key's next version.
- **A transaction that loses power** leaves all of its changes or none. That holds at any read, program
  or erase, however that's torn, and during reclamation too.
- **`get` and `get_named`** return the committed value of any valid key or name, unless they fail with
  `PowerLost`, a transaction has been interrupted or the store is retired.
- **`names`** lists just the names that have a value and begin with the prefix, once each and in order.

### Whatever the flash held when it was opened
**Opening and formatting**
- Opening, formatting and transactions all come to an end.
- A flash that opens is sound, so all of the above holds from then on. But if it was damaged, **the
  values that opening found may be old or missing**. This leaves out a flash with pages that a `Store`
  never writes: two different ones with the same key and version, or one at version 0.
- Recovery takes no key back more than one version from its newest page that's still readable. If it
  refuses a flash, it has written nothing.
- Opening only succeeds, programs or erases if it has read a whole label of the reported geometry, or
  has read every page and found it blank, apart from a torn label. Neither of those is refused as
  `Unrecognized`.
- A label decodes to the geometry that it was made for. Recovery and transactions never program or erase it.
- A format erases the label's block before any other, programs nothing, and only succeeds once it has
  erased every block that the driver reports.

**Refusals**
- Every opening and format takes a new session number from the driver before it touches the flash, even
  if it then fails. Transactions, reads and lists fail with `retired` just when the driver's latest
  number isn't the store's own.
- A transaction that's refused changes nothing. It's refused for just these reasons:
  - The store is retired, or an earlier transaction lost power.
  - A key or a name is bad or repeated, a value is too large, or there are more than `max_writes` changes.
  - None of those applies, but it would leave more names than there's room for (`full`).
  - It has a prefix, and its ring and the live pages don't fit in the usable pages. The ring has a
    page for each key changed, each name set, and each name that leaves with no new one to take its place.
    A removed key or name still has a live page, until it's reused.

**Writing**
- Apart from reclamation's copies, a `commit` that succeeds programs exactly one page for each write,
  and `apply` at most one for each name that a prefix removes, and one for each change that isn't a prefix.
- Reclamation leaves a block spare, and writes only copies of live pages. No block is erased while it
  has a live page, or one of the ring that's being written.

**Reading**
- A page decodes to what was encoded. If any of its zero bits are left as ones, as by an interrupted
  program or erase, it's rejected.
- `get` only returns a value from a page that passes its checks, and has the right key and version.
  `get_named` reads one page at most, and only returns a value from one that passes and has that name.
- An opening or a reclamation only goes by a read that fails its checks once it has had three such reads
  of that page in a row.

## What's only tested
- Whole series of calls keep every move, and a call only fails with `PowerLost` if the driver did.
- Every value comes through one or two garbled reads, over a whole opening or transaction.
- The CRC catches damage other than tearing, and a blank page is told from one that holds other data.
- An interrupted first opening leaves nothing but a torn or whole label, and an opening after a format
  finds what the limits above say.
- An older flash still opens, and an opening with too few keys or too little room is refused.
- Recovery erases torn pages, each read is of a whole page, and a block's pages are programmed in order.
- Simulated chips give different session numbers.
- An opening that keeps running out of power gets through once the power is steady.

Nor is anything proved about which block is reclaimed or reused next, how wear is spread, which slot a
new name gets, the limit that `too_many_writes` gives, the simulated chip or the demo. Those are only
tested, as is most of the order of the refusals. The figures under Cost and wear are measurements that no
test repeats.

| Tests | What they do |
|-|-|
| tests/power_loss.tests | They compare the store with a plain list, and cut the power at every read, program and erase of a small workload, with each kind of tear. They cut it again at every operation of the recovery, reopen with more keys and with fewer, and make long runs of cuts on random geometries. |
| tests/records.tests | They compare keys, names, removals and prefixes with two plain maps, through cuts at every program and erase, and reopenings with other numbers of keys and names. |
| tests/names.tests, tests/prefixes.tests | They try names and prefixes on each side of their limits. |
| tests/refusals.tests | They give a call several faults at once, and check which one is reported. |
| tests/decay.tests | They damage random pages, and go on using any flash that opens. |
| tests/misreads.tests | They garble each read of an opening and of a reclamation in turn, and most reads of random workloads through power cuts. |
| tests/geometry.tests | They open stores under other geometries, and flashes that hold other data. |
| tests/format.tests | They cut the power at every operation of a format. |
| tests/retirement.tests, tests/sharing.tests, tests/wrong_chip.tests | They go on using old stores, open stores from several tasks and cores, and use them on each other's chips. |
| tests/wear.tests, test/wear.stet | They count each block's erases over many restarts. |
| test/longest_ring.stet, test/many_names.stet, test/many_prefixes.stet | They commit half a million pages at once, pass 100,000 names through room for 200, and remove a quarter of a million names in one transaction. |
| test/full_size.sh | It runs the demo for 500,000 moves, and counts the default run's programs and erases. |
