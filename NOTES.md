# Notes
## Open questions
- Should a format be refused if the driver's blocks are larger than the old store's? Its first erase
  then covers data as well as the label, so a power failure during it can leave part of the store for
  the old geometry to open. It isn't refused, since a format has to work whatever the flash holds, and
  a store that was made with a wrong geometry couldn't otherwise be replaced.
- Should several cores be able to use one flash without holding it? A store checks its session once,
  at the start of a call, so an opening on another core doesn't stop a commit that's under way. Callers
  prevent that with `atomic Flash`. The alternative is for every driver to take a session with each
  read, program and erase, and refuse an old one.

## Rules that must always hold
1. A move is wholly present or wholly absent, wherever the power fails, even during recovery or
   reclamation.
2. An acknowledged move is never lost, however many blocks are erased later, and however many stores
   a program has opened on the flash. Only a format discards it.
3. A move that recovery found unfinished never comes back.
4. A torn page is never returned as data.
5. A commit writes the move's own pages, and no commit record.
6. No run of power failures leaves the store without room to recover and carry on.
7. Once a damaged flash has opened, that damage never changes a value again, or loses a later move.
8. Opening never destroys a store, or gives values from it, under a geometry other than its own,
   within the limit that README.md gives.
9. No run of power failures, from a blank chip onward, leaves a flash that has to be formatted, unless it
   interrupted a format.
10. No value from before a format comes back after it, and an interrupted one never leaves part of the
    store, within the limit that README.md gives.

## Other rules
- A transaction that names a key twice is refused. One with no writes does nothing.
- A key can't be deleted, though its value can be empty.
- A store can be reopened with more keys, but not with too few for the pages on the flash.
- A wrong geometry is reported ahead of too many keys, which it may be the cause of. A page size that
  no store can have is still `bad_page_size`.
- A format leaves the flash blank, so the next opening decides the new store's geometry.
- A flash of one block can't be opened, even with no keys.
- After a commit loses power, `get` is refused as well as `commit`, until the store is opened again.
- A retired store fails with `retired` ahead of any other problem, even for a transaction with no writes.
- Opening fails, and changes nothing, on these signs of damage: a broken ring has no earlier version
  to go back to, or only one whose own ring is broken; a page of a broken ring has a copy; or no block
  is spare.
- A store whose label is damaged is refused as `not_a_store`.
- The first write after opening starts a freshly erased block. The rest of a partly written block is
  unused until it's reclaimed.
- Which free block an opening starts from depends only on what the flash holds. So while the power
  fails before any commit can finish, the same few blocks are erased each time.
