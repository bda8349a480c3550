# Notes
## Open questions
- Can a page go bad after it was written in full? SPEC.md speaks only of power loss, so the store
  assumes not, and recovery usually drops such a page without warning, as if it were torn. Refusing
  every unreadable page would refuse ordinary power failures too, so surviving decay would take error
  correction or second copies.
- Should opening erase a flash that it can't read? It does, so that a used chip needs no formatting,
  but a driver that reports the wrong page size wipes the store. The alternative is a separate call to
  format, and a mark on the flash that opening checks.
- Should a second `Store` on one flash be refused? It isn't, and the two erase each other's commits.
  Preventing it would take a lock in the `Flash` port.
- Does wear matter? The simulated chip never wears out. A store that's reopened for every commit puts
  all of its erases on the lowest free blocks. The alternative is to start from a different one each time.

## Rules that must always hold
1. A move is wholly present or wholly absent, wherever the power fails, even during recovery or
   reclamation.
2. An acknowledged move is never lost, however many blocks are erased later.
3. A move that recovery found unfinished never comes back.
4. A torn page is never returned as data.
5. A commit writes the move's own pages, and no commit record.
6. No run of power failures leaves the store without room to recover and carry on.
7. Once a damaged flash has opened, that damage never changes a value again, or loses a later move.

## Other rules
- A transaction that names a key twice is refused. One with no writes does nothing.
- A key can't be deleted, though its value can be empty.
- A store can be reopened with more keys, but not with too few for the pages on the flash.
- After a commit loses power, `get` is refused as well as `commit`, until the store is opened again.
- Opening fails, and changes nothing, on these signs of damage: a broken ring has no earlier version
  to go back to, or only one whose own ring is broken; a page of a broken ring has a copy; or no block
  is spare.
- The first write after opening starts a freshly erased block. The rest of a partly written block is
  unused until it's reclaimed.
