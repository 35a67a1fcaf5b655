# Notes

## Open questions
- **Should a node that stays away be evicted?** The spec says that the nodes prune together, and
  nothing of membership. So the members are fixed, and while one is down or cut off, the others go
  on committing but keep the history that it may still need.
- **Do reads conflict?** The spec submits "touched rows and unique values", and broadcasts "changed
  rows". So touched is taken to mean written, or named as a parent. There is no statement that only
  reads.
- **Does deleting a parent delete its children?** It's taken not to. The delete is refused unless
  the same transaction deletes or moves them.
- **Which winner should an abort name, when there are several?** It names the latest commit to touch
  that row or value, since that's all that the history keeps. So "written first by b" means that b
  came before the loser, though a may have come before b.
- **Should there be a limit on nodes?** The spec gives none, so any number is accepted. One
  transaction on 400 nodes takes about 10 seconds, and a huge number runs out of memory, and exits
  with 102.

## Rules that must always hold
1. Every node sees the transactions in the same order, and gives each one the same verdict.
2. When two concurrent transactions conflict, the earlier one in that order wins. Nobody's committed
   write is overwritten by a transaction that didn't see it.
3. No committed state has the same unique value in two rows.
4. No committed state has a child row whose parent is missing.
5. A transaction is only aborted for a real conflict with one that committed after it began, and the
   verdict names that transaction and the row.
6. Pruning the conflict history never changes a verdict.
7. Every submitted transaction gets exactly one verdict, and none without a majority.

## Other rules
- A transaction runs all its statements at the moment that it begins. Constraints are checked after
  the last one.
- A row counts as written even if the transaction leaves it as it was.
- Referring to a parent conflicts only with deleting it, and not with updating it or with another
  child. Deleting a row and inserting it again in one transaction counts as an update.
- An aborted transaction isn't retried, and can't make another one abort.
- A node that's cut off from the majority still accepts writes. They wait for their verdicts.
- A crash or a partition stops the messages that are due while it lasts, whenever they were sent.
- A crash keeps a node's votes, log, rows, history and submitted transactions.
- Every crash and partition ends, and a run goes on until every node has every verdict. So `--loss`
  stops at 99.
- Nodes stop sending while there's nothing to do. Those that a fault leaves stuck keep trying for
  1,000 times `--delay`, and then wait for something to change. The count of messages has just those
  that were sent.
- A line without `for` lasts 0 ms. Lines with the same time happen in the order that they're written.
  Times and delays go up to 4,294,967,295 ms.
- A verdict is printed at the time that the first node reaches it, unless `--each-node` is given.
- A prune line counts history entries: one for each row written, row deleted, unique value stored and
  parent referred to.
- A column that an insert leaves out is `null`, or 0 if it's a number. Nulls are never duplicates and
  need no parent. A number can't be null, and `null` can't be a key.
- Keys and values have no spaces or semicolons, and are compared exactly, so `Ann` isn't `ann`.
- A table can refer to itself, or to one that's declared above it. A `#` only starts a comment at the
  start of a line.
