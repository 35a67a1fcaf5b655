# Notes

## Open questions
None.

## Rules that must always hold
Each try counts as a transaction in 1 to 7.

1. Every node sees the transactions in the same order, and gives each one the same verdict.
2. When two concurrent transactions conflict, the earlier one in that order wins. Nobody's committed
   write is overwritten by a transaction that didn't see it. A check conflicts one way: it loses to
   an earlier write of its row, and aborts nobody.
3. No committed state has the same unique value in two rows.
4. No committed state has a child row whose parent is missing.
5. A transaction is only aborted for a real conflict with one that committed after it began, and the
   verdict names that transaction and the row.
6. Pruning the conflict history never changes a verdict.
7. Every submitted transaction gets exactly one verdict, and none without a majority.
8. Running the committed transactions one at a time, in the agreed order, passes every check and
   gives the same rows.
9. However many of its tries are lost or time out, a transaction takes effect at most once, and a
   node that has its changes gives no other reason for refusing it.
10. With `--timeout`, a transaction that has tries left, and hasn't been refused, never ends as lost
    or waits on one node for longer than the timeout.

## Other rules
These are the rules that neither SPEC.md nor README.md gives.

### Scenarios
- A line without `for` lasts 0 ms. Lines with the same time happen in the order that they're
  written. Times and delays go up to 4,294,967,295 ms.
- A table can refer to itself, or to one that's declared above it.
- A column that an insert leaves out is `null`, or 0 if it's a number. Nulls are never duplicates
  and need no parent. A number can't be null or be compared with it, and `null` can't be a key.
- Keys and values have no spaces or semicolons, and are compared exactly, so `Ann` isn't `ann`. A
  key may begin with `=`, but then no row can refer to it.
- A `#` only starts a comment at the start of a line. CRs at the very end of a line or of the file
  are ignored, but one that only spaces follow is bad input.

### Transactions and conflicts
- A try runs all its statements at the moment that it begins. Constraints are checked after the last
  one, so deleting a parent is refused unless the same transaction deletes or moves its children.
- A row counts as written even if the transaction leaves it as it was, and deleting it and inserting
  it again counts as an update.
- Referring to a parent conflicts only with deleting it, and not with updating it or with another
  child.
- Reads conflict only through `check` and `absent`, and then even if the check would still pass. A
  transaction that only checks is ordered and counted as any other.

### Retries, timeouts and losses
- A retry after an abort sees all the verdicts that its node reached together with that abort. Any
  retry is submitted after the lines that are due in the same millisecond, so a crash then loses it.
- A try times out even if its node is down, it has no tries left, or another node's verdict is
  already printed. Timeouts come last in their millisecond, in the order that the tries were
  submitted. So a verdict then is in time, and the next try meets that millisecond's commits,
  crashes and restarts.
- A loss prints no timeout line. A `crash` line first takes down all its nodes and prints its
  losses. Tries that move on do so in that order, and each goes past any nodes that are down before
  the next one moves. If every node is down, all of a transaction's tries are lost in that
  millisecond.
- A node that hasn't reached an earlier try's commit can't know of it. There a retry may be refused
  for its statements, or run and be aborted for writing the same rows.

### Faults
- A crash keeps a node's votes, log, rows, history and submitted transactions, and its record of
  which transactions have taken effect. That record is never pruned.
- A node that's cut off from the majority still accepts writes, which wait for their verdicts. One
  that stays away is never evicted. The others go on committing, but keep the history that it may
  still need.
- A partition drops the messages that are due across it while it lasts, whenever they were sent.
  Messages sent before their node crashed still arrive. Those due at a crashed node don't, but the
  crash doesn't add them to the count of dropped messages.
- Every crash and partition ends, and a run goes on until every node has every verdict. So `--loss`
  stops at 99.
- Nodes stop sending while there's nothing to do. Those that a fault leaves stuck keep trying for
  1,000 times `--delay`, and then wait for something to change. The count of messages has just those
  that were sent.

### Output
- A verdict is printed at the time that the first node reaches it, unless `--each-node` is given. So
  a retry may begin later than its abort's line.
- "Written first by b" means that b came before the loser, though another commit may have come
  before b.
- A failed condition is printed with its number in plain form, so `n>=+01` reads `n>=1`.
- A prune line counts history entries: one for each row written, row deleted, unique value stored
  and parent referred to, and nothing else.
