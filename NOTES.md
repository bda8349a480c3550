# Notes
## Rules that must always hold
1. A move is wholly present or wholly absent, wherever the power fails, even during recovery or
   reclamation. Every transaction is a move, whatever keys, names and prefixes it sets or removes.
2. An acknowledged move is never lost, however many blocks are erased later, and however many stores
   a program has opened on the flash. Only a format discards it.
3. A move that recovery found unfinished never comes back.
4. A torn page is never returned as data.
5. A commit writes the move's own pages, and no commit record.
6. No run of power failures leaves the store without room to recover and carry on.
7. Once a damaged flash has opened, that damage never changes a value again, or loses a later move.
8. Opening never destroys a store, or gives values from it, under a geometry other than its own,
   within the limit that README.md gives.
9. No run of power failures, from a blank chip onward, leaves a flash that has to be formatted, unless it
   interrupted a format.
10. No value from before a format comes back after it, and an interrupted one never leaves part of the
    store, within the limit that README.md gives.
11. A removed value never comes back, and no name or key ever shows another's value, whatever power
    failures, reclamation and reopenings follow.
12. A name is listed, once, just when it has a value.
13. Removing a prefix removes every name that begins with it, unless the same transaction sets that
    name, and changes no other name and no key. If its ring doesn't fit beside the live pages, it's
    refused with `too_many_writes`, and changes nothing.
14. One or two garbled reads of an intact page never lose or change an acknowledged move, within the
    limit that README.md gives.
15. A store never reads or changes another chip, within the limit that README.md gives.

## Other rules
### Transactions
- A transaction with several faults is told the first of these: a retired store, an interrupted one,
  more than `max_writes` changes, a bad change to a key, a bad change to a name, too many names, and a
  ring that doesn't fit. Among keys, or among names, the earliest bad change counts, and a bad key,
  name or size comes ahead of its being a repeat.
- A transaction with no changes does nothing, but a retired or interrupted store refuses even that.
- A transaction that has a key or a name twice is refused, even if it only removes it. A prefix isn't a
  name, so it may repeat, overlap another, or cover a name that the transaction sets or removes.
- Reading or removing a name of no bytes, or of more than 64, is refused. A name that's only too long
  for this flash's pages can't be set, but is otherwise just absent. Any prefix can be listed or
  removed.
- Removing an absent name, or a prefix that covers none, programs nothing. Removing a key always
  programs a page.
- A ring can have all but three blocks, less a page for each key that has ever been set or removed,
  and one for each of the most names held at once. That's never less than `max_writes`, so only a
  prefix can exceed it. `too_many_writes` then gives this number, and not `max_writes`.

### Opening
- An opening with several faults is told the first of these: a page size that no store can have,
  another geometry or other data, too many keys, a flash of one block, and what recovery finds.
- A flash of one block can't be opened, even with no keys.
- Too much room for names is reported as `too_many_keys`, with the limit for keys and names together.
  Too little is `unknown_key`, with a key near 2^32.
- The room that a store has used is the most names that it has held at once. The keys and the room of
  an interrupted transaction may count as used too, until an opening has cleared it away.
- Keys and names share the page format's 2^32 numbers, and names never get one that a key could need.
  So on a flash of more than 2^31 pages, the room is at most 2^32 less the most keys that it could have.
- A format leaves the flash blank, so the next opening decides the new store's geometry.

### Damage and bad reads
- Opening fails, and changes nothing, on these signs of damage: a broken ring has no earlier version
  to go back to, or only one whose own ring is broken; a page of a broken ring has a copy; no block is
  spare; or a name has two values.
- A store whose label is damaged is refused as `not_a_store`.
- A label that looks torn is read three times too. If none of those reads is whole or blank, the chip
  can still be a new one, so long as any of them could be of a torn label.
- The three reads are counted afresh each time that a page is needed, as when an opening scans it and
  then reads its name or copies it.

### Wear
- The first write after opening starts a freshly erased block. The rest of a partly written block is
  unused until it's reclaimed.
- Which free block an opening starts from depends only on what the flash holds. So while the power
  fails before any commit can finish, the same few blocks are erased each time.
