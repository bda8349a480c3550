# Notes
## Open questions
- Can a page go bad after it was written in full? SPEC.md speaks only of power loss, so the store
  assumes not. With no commit record, recovery can't always tell such a page from a torn one.

## Rules that must always hold
1. A move is wholly present or wholly absent, wherever the power fails, even during recovery or
   reclamation.
2. An acknowledged move is never lost, however many blocks are erased later.
3. A move that recovery found unfinished never comes back.
4. A torn page is never returned as data.
5. A commit writes the move's own pages, and no commit record.
6. No run of power failures leaves the store without room to recover and carry on.
