# Reviews
## 2027-01-06, at b503b24
**No bug found.**

### What I tried
- 12 million random transactions of keys, names and prefixes against a model of my own, on 30,000 small
  flashes from empty to full, with 740,000 power cuts. Names had bytes such as 0x00 and 0xff, and up to
  64 of them. Every value, list and refusal was as README.md and NOTES.md say.
- A million 64-byte names, in rising, falling and random order, and on blocks of 1 to 65,536 pages. A
  removal of all of them that was cut short left every one, and recovery took under 5 s. Removing them
  by 65 nested prefixes took 10 to 16 s.
- Pages of 35 to 41 bytes and of 1 MiB, keys at the ends of Int, one store's flash as a value in
  another, both of README.md's examples from an importing project, and 40 seeds of the demo.

### For the owner to decide
The project names each of these limits, but each could hurt a user. Unless it says otherwise, the flash
has 512-byte pages, 64 pages a block and 16 blocks, and is opened with 100 keys.

1. **A store that's used on the wrong chip loses acknowledged moves, with no error.** Open a store on
   each of two new chips, A and B. Commit key 1 through B's store. Then, still inside
   `with Flash = edit b`, commit key 2 through A's store. Both succeed. After reopening, B has lost key 1
   and holds key 2, and A holds nothing. Only a comment on `Store` warned of this. Should it be refused,
   as a retired store is?
2. **A prefix can be refused where the ticket allows it** (the open question in NOTES.md). With room for
   700 names, set key 7 and 700 names that begin with "V1/", and remove all but 132 by name. Removing the
   prefix "V1/" then fails, though the store is four fifths empty, since the limit follows the most names
   ever held. Nothing changes, but this transaction of one change is told "a transaction can have at
   most 131 writes", while `max_writes` is 32.
3. **Restarts can still wear out a few blocks of a nearly empty flash.** Commit keys 1 to 99, reopening
   before each. Then open and commit key 0, 10,000 times. Three blocks take about 3,340 erases each, and
   no other more than 7, with a tenth of the pages live. And on a new store, 1,000 openings whose first
   commit always loses power put all of their 1,500 erases on one block.
4. **Opening accepts so many keys that each move costs hundreds of programs.** On 512 blocks, with keys
   that leave `max_writes` at 4, 300,000 random moves of four keys programmed 67 million pages.

### Already accepted by the owner
These behave as README.md says.
- One flipped bit in a page of an acknowledged removal by prefix brought the names back at the next
  opening, with no error, and that opening erased the damaged page. A flash whose later blocks had been
  blanked opened as an empty store, also with no error.
- A format under 128-page blocks, cut short in its first erase, left a store that opened under its own
  geometry with older values.
- The version from before names undid a whole transaction that had removed a key, with no error.
- Cores that opened one new chip at once, without `atomic Flash`, got `not_a_store`.
