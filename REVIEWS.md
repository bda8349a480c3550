# Reviews
## 2027-01-06, at b503b24
**No bug found.**

### What I tried
- 12 million random transactions of keys, names and prefixes against a model of my own, on 30,000 small
  flashes from empty to full, with 740,000 power cuts. Names had bytes such as 0x00 and 0xff, and up to
  64 of them. Every value, list and refusal was as README.md and NOTES.md say.
- A million 64-byte names, in rising, falling and random order, and on blocks of 1 to 65,536 pages. A
  removal of all of them that was cut short left every one, and recovery took under 5 s. Removing them
  by 65 nested prefixes took 10 to 16 s.
- Pages of 35 to 41 bytes and of 1 MiB, keys at the ends of Int, one store's flash as a value in
  another, both of README.md's examples from an importing project, and 40 seeds of the demo.

### For the owner to decide
The project names each of these limits, but each could hurt a user. Unless it says otherwise, the flash
has 512-byte pages, 64 pages a block and 16 blocks, and is opened with 100 keys.

1. **A store that's used on the wrong chip loses acknowledged moves, with no error.** Open a store on
   each of two new chips, A and B. Commit key 1 through B's store. Then, still inside
   `with Flash = edit b`, commit key 2 through A's store. Both succeed. After reopening, B has lost key 1
   and holds key 2, and A holds nothing. Only a comment on `Store` warned of this. Should it be refused,
   as a retired store is?
2. **A prefix can be refused where the ticket allows it** (the open question in NOTES.md). With room for
   700 names, set key 7 and 700 names that begin with "V1/", and remove all but 132 by name. Removing the
   prefix "V1/" then fails, though the store is four fifths empty, since the limit follows the most names
   ever held. Nothing changes, but this transaction of one change is told "a transaction can have at
   most 131 writes", while `max_writes` is 32.
3. **Restarts can still wear out a few blocks of a nearly empty flash.** Commit keys 1 to 99, reopening
   before each. Then open and commit key 0, 10,000 times. Three blocks take about 3,340 erases each, and
   no other more than 7, with a tenth of the pages live. And on a new store, 1,000 openings whose first
   commit always loses power put all of their 1,500 erases on one block.
4. **Opening accepts so many keys that each move costs hundreds of programs.** On 512 blocks, with keys
   that leave `max_writes` at 4, 300,000 random moves of four keys programmed 67 million pages.

### Already accepted by the owner
These behave as README.md says.
- One flipped bit in a page of an acknowledged removal by prefix brought the names back at the next
  opening, with no error, and that opening erased the damaged page. A flash whose later blocks had been
  blanked opened as an empty store, also with no error.
- A format under 128-page blocks, cut short in its first erase, left a store that opened under its own
  geometry with older values.
- The version from before names undid a whole transaction that had removed a key, with no error.
- Cores that opened one new chip at once, without `atomic Flash`, got `not_a_store`.

## 2027-01-06, at 582b2f2
**No bug found.** This review looked where the one above didn't.

### What I tried
- A driver of my own on a real file, in an importing project, which also passes `stet prove deps` and
  `stet release`. I killed it and its builds on the versions before names and before prefixes 7,470 times
  in 660,000 transactions, and each flash went from older builds to the newest. Every opening matched a
  model in Python, and left no torn page. A file that was cut short wasn't opened or changed.
- 400,000 small flashes of keys and names, with blocks shuffled, or pages flipped, zeroed, blanked or
  copied over others, and then cuts during recovery. Shuffling changed no value. Once a flash had opened,
  its damage never changed a value again, and no record showed another's.
- Speed. Transactions with no prefix take as many programs, and about as long, as before the ticket.
  20,000 voyages of ten names came and went by prefix in 0.3 s, beside a million other names. The worst
  that I found was 8 s, on a million blocks with `max_writes` at 8.
- Pages of 2^29 bytes and of one more, a chip replaced by an earlier copy under an open store, and the
  demo with 0, 1 and 5 million moves, bad options and seeds at the ends of Int.

### For the owner to decide
Each of these is outside what README.md assumes of a device, or breaks no rule, but could hurt a user.
In 2 to 4, the flash has 512-byte pages, 64 pages a block and 16 blocks, and is opened with 100 keys.

1. **Two programs on one device can ruin the store, even if their calls never overlap.** README.md says
   to share one counter, but flash.stet says "a counter in memory will do", which gives each process its
   own. On a file of 15 blocks of eight 128-byte pages, with 40 keys and room for 40 names, process A made
   1,041 transactions and paused. B opened it, made 10 to 105, and exited. A made four more. All were
   acknowledged, but in 19 runs of 20 the next opening refused the flash as damaged. Should the
   instructions for a driver say to lock the device?
2. **One block that can't be erased ends up stopping every write.** Have the driver fail each erase of
   block 4 with `PowerLost`, the only failure that it has. Commit keys 1 and 2 together, and reopen after
   each failure. 192 commits succeeded, and then none in 1,000 openings, with two pages live. Reading
   still worked. Each of the 15 data blocks led to the same end. NOTES.md says that openings retry the
   same blocks, but nothing says that a driver has to hide bad ones.
3. **One bad read of a good page loses an acknowledged move for good.** Commit keys 1 and 2 = "MSKU" and
   "empty", and then swap them. During one opening, have the driver flip a bit in what it returns for key
   1's newest page. That opening undid the swap with no error, and it stayed undone once reads were right
   again. The owner has accepted this for decay, but here the flash was intact.
4. **Flickering power can keep the store from opening, even to read.** On a new store, commit keys 0 to
   63 one at a time, and tear the last. Then open after each `cut_power_after(63, :random_bits)`. All 1,000
   tries failed, and cost 2,000 erases. With steady power it opened, and had all 63 values.

### Already accepted by the owner
- One flipped bit in the label makes the whole store `not_a_store`, as NOTES.md says. Its records are
  intact, but no call can read them, and the message speaks of formatting.
