# Notes
## Rules that must always hold
1. A move is wholly present or wholly absent, wherever the power fails, even during recovery or
   reclamation.
2. An acknowledged move is never lost, however many blocks are erased later, and however many stores
   a program has opened on the flash. Only a format discards it.
3. A move that recovery found unfinished never comes back.
4. A torn page is never returned as data.
5. A commit writes the move's own pages, and no commit record.
6. No run of power failures leaves the store without room to recover and carry on.
7. Once a damaged flash has opened, that damage never changes a value again, or loses a later move.
8. Opening never destroys a store, or gives values from it, under a geometry other than its own,
   within the limit that README.md gives.
9. No run of power failures, from a blank chip onward, leaves a flash that has to be formatted, unless it
   interrupted a format.
10. No value from before a format comes back after it, and an interrupted one never leaves part of the
    store, within the limit that README.md gives.
11. A removed value never comes back, and no name or key ever shows another's value, whatever power
    failures, reclamation and reopenings follow.
12. A transaction of names, keys and removals, by prefix too, is a move, so rules 1 to 3 and 5 cover it.
13. A name is listed, once, just when it has a value.
14. Once a transaction that removes a prefix is acknowledged, no name with that prefix has a value,
    unless that transaction or a later one set it.
15. Removing by prefix changes no key, and no name that doesn't begin with the prefix.
16. One or two garbled reads of an intact page never lose or change an acknowledged move, within the
    limit that README.md gives.
17. A store never reads or changes another chip, within the limit that README.md gives.
18. A prefix whose ring doesn't fit beside the live pages is refused, with `too_many_writes`, and
    changes nothing.

## Other rules
- A transaction that has a key or a name twice is refused, even if it only removes it. One with no
  changes does nothing. A prefix isn't a name, so it may repeat, overlap another, or cover a name
  that the transaction sets or removes.
- Reading or removing a name of no bytes, or of more than 64, is refused. A name that's only too long
  for this flash's pages can't be set, but is otherwise just absent. Any prefix can be listed or
  removed.
- Removing an absent name, or a prefix that covers none, programs nothing. Removing a key always
  programs a page.
- A ring can have all but three blocks, less a page for each key that has ever been set or removed,
  and one for each of the most names held at once. That's never less than `max_writes`, so only a
  prefix can exceed it. `too_many_writes` then gives this number, and not `max_writes`.
- A store can't be reopened without a key that has ever been set or removed, or with less room than
  the most names that it has held at once. An interrupted transaction may count too, until an opening
  has cleared it away.
- Too much room for names is reported as `too_many_keys`, with the limit for keys and names together.
  Too little is `unknown_key`, with a key near 2^32. The old error types have no new cases, so a program
  that matches on all of them still compiles.
- Keys and names share the page format's 2^32 numbers, and names never get one that a key could need.
  So on a flash of more than 2^31 pages, the room is at most 2^32 less the most keys that it could have.
- A wrong geometry is reported ahead of too many keys, which it may be the cause of. A page size that
  no store can have is still `bad_page_size`.
- A format leaves the flash blank, so the next opening decides the new store's geometry.
- A flash of one block can't be opened, even with no keys.
- After a transaction loses power, reading and listing are refused too, until the store is opened again.
- A retired store fails with `retired` ahead of any other problem, even for a transaction with no writes.
- Opening fails, and changes nothing, on these signs of damage: a broken ring has no earlier version
  to go back to, or only one whose own ring is broken; a page of a broken ring has a copy; no block is
  spare; or a name has two values.
- A store whose label is damaged is refused as `not_a_store`.
- A label that looks torn is read three times too. If none of those reads is whole or blank, the chip
  can still be a new one, so long as any of them could be of a torn label.
- The three reads are counted afresh each time that a page is needed, as when an opening scans it and
  then reads its name or copies it.
- The first write after opening starts a freshly erased block. The rest of a partly written block is
  unused until it's reclaimed.
- Which free block an opening starts from depends only on what the flash holds. So while the power
  fails before any commit can finish, the same few blocks are erased each time.
