# Notes

## Open questions
- **Should a node that stays away be evicted?** The spec says that the nodes prune together, and
  nothing of membership. So the members are fixed, and while one is down or cut off, the others go
  on committing but keep the history that it may still need.
- **Do reads conflict?** The spec submits "touched rows and unique values", and broadcasts "changed
  rows". So touched is taken to mean written, or named as a parent. There is no statement that only
  reads.
- **Does deleting a parent delete its children?** It's taken not to. The delete is refused unless
  the same transaction deletes or moves them.

## Rules that must always hold
1. Every node sees the transactions in the same order, and gives each one the same verdict.
2. When two concurrent transactions conflict, the earlier one in that order wins. Nobody's committed
   write is overwritten by a transaction that didn't see it.
3. No committed state has the same unique value in two rows.
4. No committed state has a child row whose parent is missing.
5. A transaction is only aborted for a real conflict with one that committed after it began, and the
   verdict names that transaction and the row.
6. Pruning the conflict history never changes a verdict.
7. Every submitted transaction gets exactly one verdict, and none without a majority.
