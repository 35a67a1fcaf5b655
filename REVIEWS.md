# Reviews

## 2027-01-06, at 7b771f5

**No bug found.**

### What was tried
- 10,000 random scenarios against a model written for this review, which read only the input and the
  printed output. They had 1 to 7 nodes, crashes, partitions, bad networks, many ties and 235,000
  timeouts. Each try's node, ending and timeout matched, as did the final rows and the counts of
  transactions and retries. The model didn't check the reasons given for aborts and refusals.
- Those of the runs that had no `--timeout` print the same as the build before it, at 092b1e1. Both
  builds take 1.8 s for 100,000 transactions. The 16 given cases pass.
- Odd text (CRLF, a byte order mark, emoji, bad UTF-8, empty values, separators in keys), malformed
  lines, overflow, and the largest times, delays and timeouts.
- Large runs: 200,000 rows in one transaction, 200,000 transactions in one millisecond, a million
  retries, 100,000 faults, 1,500 columns, and 100 nodes at 99% loss. The slowest took 19 s.
- 300 shops with one node silent for six seconds, with `--timeout 200 --retries 3`. No commit came
  more than 333 ms after its order began.

### For the owner to decide
Each of these follows the tickets or NOTES.md, but could hurt a user. The first three are run with
`--timeout 200 --retries 3`, and begin with:

    table items stock:number
    at 0 run setup on n1: insert items/pen stock=1

1. **Should a try that meets a crashed node move on to the next?** A lost try is the last, even with
   tries left, so an order can still wait out a whole fault. With `nodes 5` at the top:

       at 500 isolate n3 for 6000
       at 500 crash n4 for 6000
       at 600 run buy on n3: update items/pen stock+=-1

   `buy#2` is lost on n4 at 800 ms, and `buy` commits at 6513 ms, though two tries were unused and
   three nodes were fine. The ticket's fifth case asks for this, but its rule that a transaction with
   tries left never waits longer than the timeout suggests otherwise. With these two faults, 256 of
   2,000 orders took over a second. Another 300 began on n4, and were lost with no retry.

2. **Should "has already committed" come before other reasons for a refusal?** An order that bought
   the last item is told that it's sold out:

       at 600 run buy on n3: check items/pen stock>=1; update items/pen stock+=-1
       at 601 crash n3 for 1000

   `buy` commits at 604 ms, but its last line is `refuse  buy#2 on n1: items/pen has stock=0, which
   fails stock>=1`, just as if a rival had won. The rows and the summary are right.

3. **May a transaction that only checks commit more than once?** NOTES.md asks this too.

       at 600 run look on n3: check items/pen stock>=1
       at 601 crash n3 for 1000

   Both `look` and `look#2` commit. No row changes, but there are more commit lines than committed
   transactions, and `Retries: 1 made, 1 committed.` counts a retry that rescued nothing.

4. **Should `==` and `!==` in a check be bad input?** In a text column, the extra `=` is read as part
   of the value, with no warning. So `check t/1 state!==paid` passes on a row with `state=paid`.
