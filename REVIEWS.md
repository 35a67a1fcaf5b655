# Reviews

The owner has since settled questions 1 to 9 below. README.md and NOTES.md say what holds today.

## 2027-01-06, at 7b771f5

**No bug found.**

### What was tried
- 10,000 random scenarios against a model written for this review, which read only the input and the
  printed output. They had 1 to 7 nodes, crashes, partitions, bad networks, many ties and 235,000
  timeouts. Each try's node, ending and timeout matched, as did the final rows and the counts of
  transactions and retries. The model didn't check the reasons given for aborts and refusals.
- Those of the runs that had no `--timeout` print the same as the build before it, at 092b1e1. Both
  builds take 1.8 s for 100,000 transactions. The 16 given cases pass.
- Odd text (CRLF, a byte order mark, emoji, bad UTF-8, empty values, separators in keys), malformed
  lines, overflow, and the largest times, delays and timeouts.
- Large runs: 200,000 rows in one transaction, 200,000 transactions in one millisecond, a million
  retries, 100,000 faults, 1,500 columns, and 100 nodes at 99% loss. The slowest took 19 s.
- 300 shops with one node silent for six seconds, with `--timeout 200 --retries 3`. No commit came
  more than 333 ms after its order began.

### For the owner to decide
Each of these follows the tickets or NOTES.md, but could hurt a user. The first three are run with
`--timeout 200 --retries 3`, and begin with:

    table items stock:number
    at 0 run setup on n1: insert items/pen stock=1

1. **Should a try that meets a crashed node move on to the next?** A lost try is the last, even with
   tries left, so an order can still wait out a whole fault. With `nodes 5` at the top:

       at 500 isolate n3 for 6000
       at 500 crash n4 for 6000
       at 600 run buy on n3: update items/pen stock+=-1

   `buy#2` is lost on n4 at 800 ms, and `buy` commits at 6513 ms, though two tries were unused and
   three nodes were fine. The ticket's fifth case asks for this, but its rule that a transaction with
   tries left never waits longer than the timeout suggests otherwise. With these two faults, 256 of
   2,000 orders took over a second. Another 300 began on n4, and were lost with no retry.

2. **Should "has already committed" come before other reasons for a refusal?** An order that bought
   the last item is told that it's sold out:

       at 600 run buy on n3: check items/pen stock>=1; update items/pen stock+=-1
       at 601 crash n3 for 1000

   `buy` commits at 604 ms, but its last line is `refuse  buy#2 on n1: items/pen has stock=0, which
   fails stock>=1`, just as if a rival had won. The rows and the summary are right.

3. **May a transaction that only checks commit more than once?** NOTES.md asks this too.

       at 600 run look on n3: check items/pen stock>=1
       at 601 crash n3 for 1000

   Both `look` and `look#2` commit. No row changes, but there are more commit lines than committed
   transactions, and `Retries: 1 made, 1 committed.` counts a retry that rescued nothing.

4. **Should `==` and `!==` in a check be bad input?** In a text column, the extra `=` is read as part
   of the value, with no warning. So `check t/1 state!==paid` passes on a row with `state=paid`.

## 2027-01-07, at f80af1f

**No bug found.** This review looked where the one above didn't. Its four questions are still open.

### What was tried
- 8,000 random scenarios against a new model, which checked the reason given for each abort and
  refusal, the counts in each prune line, and the final rows. They had 1 to 6 nodes, unique columns,
  rows that refer to their own table, checks, retries, timeouts, faults and bad networks. That made
  23,000 aborts, of which 640 were over a unique value or a parent, 354,000 refusals and 35,000
  prunings. Each run also agreed with its `--each-node` form. The one mismatch was the model's fault:
  it ignored the order of two lines in one millisecond.
- 2,400 scenarios with overlapping faults of up to 83 minutes, measuring how long a node that could
  reach a majority waited for its verdict. The longest wait was 1.8 s, which led to 5 below.
- 1,000 shapes of `generate`, piped into `run`. Each ran, counted every transaction, and printed the
  same twice.
- Files and options: a link, a loop of links, a folder, a pipe that pauses for 40 s, a file cut short
  or given twice, UTF-16, the program's own output, a full disk, and malformed or repeated options.
- Large runs of other shapes: 100,000 children of one parent, rows in a ring, rotated unique values
  or tables; 20,000 overlapping partitions; weeks with no majority; and 5,000 writers of one row with
  100 retries. Each took under 8 s. The one slow shape is 7 below.

### For the owner to decide
5. **Should a node's wait for a dead leader have a ceiling?** The longer it was cut off while the
   others were busy, the longer it can wait after it's back. Here n4 and n5 are cut off for an hour,
   and n5 crashes as they return:

       nodes 5
       table t
       at 0 isolate n4 n5 for 3600000
       at 10 run a on n4: insert t/a
       at 10 run b on n5: insert t/b
       at 3600000 crash n5 for 600000

   Add `at T run xT on n1: insert t/T` for each T of 100, 200 and so on up to 3,599,000. From
   3,600,000 ms, four nodes are up and connected on a network that loses nothing, but `a` commits only
   at 3,621,654 ms, 21.7 s later. After ten minutes cut off, it's 7.2 s. No rule limits this wait.

6. **Should a refusal by a node that's cut off end the retries?** This is like 1 above, but the order
   is told that it's sold out while there's stock. With `--timeout 200 --retries 3`:

       nodes 5
       table items stock:number
       at 0 run setup on n1: insert items/pen stock=0
       at 200 isolate n4 for 6000
       at 300 run restock on n1: update items/pen stock+=5
       at 500 isolate n3 for 6000
       at 600 run buy on n3: check items/pen stock>=1; update items/pen stock+=-1

   At 800 ms it prints `refuse  buy#2 on n4: items/pen has stock=0, which fails stock>=1`, since n4
   missed the restock. Two tries go unused, and `buy` commits after all at 6512 ms. README.md allows
   both the stale refusal and the wait.

7. **Should each long fault cost 1,000 rounds of messages?** NOTES.md says that it does, and it adds
   up. Take 15 nodes, and for each of 1,000 hours, isolate one for a minute and run one insert on it.
   That 2,002-line scenario takes 86 s and 214 million messages, or 2 s without the `isolate` lines.

8. **Should a crash stop the messages that its node has already sent?** It doesn't, which is how real
   networks behave, but NOTES.md says that a crash "stops the messages that are due while it lasts,
   whenever they were sent". After `at 600 run a on n3: insert t/1` and `at 600 crash n3 for 1000`,
   `a` commits at 610 ms. Messages to a crashed node are stopped, but aren't counted as dropped.

9. **Should these two be bad input?** Both exit with 0 and give no warning.
   - A file whose lines end in a lone CR, and which starts with a comment as examples/shop.txt does,
     is read as one comment. It prints `0 committed, 0 aborted, 0 refused, 0 lost.`
   - A no-break space is part of a value. With one in `insert t/1 name=Ann email=a`, the email stays
     null, so another row can take `a`, and `--rows` prints `t/1 name=Ann email=a email=null`.
