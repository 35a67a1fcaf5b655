# Write Anywhere, Certify Everywhere

`certify` simulates database nodes that all accept writes. A node runs a transaction against its own
copy, and submits the changed rows to a stream that a majority orders, by Multi-Paxos. Every node
then certifies it against what has committed since it began. The command prints each verdict, with
the conflicting row.

## Running it

Build it with `stet release -o out/certify`. Then:

    out/certify run examples/shop.txt --rows
    out/certify generate --nodes 5 --faults 3 | out/certify run --loss 20 --each-node

The first prints [examples/shop.out](examples/shop.out), which has lines like these:

     201 ms  commit  spend_70 on n1
     211 ms  abort   spend_60 on n2: users/1 was written first by spend_70
     297 ms  prune   history through commit 2: 2 dropped, 0 kept
     438 ms  abort   join_b on n3: users/5 needs users.email=dee, which join_a stored in users/4
     644 ms  abort   buy_pen on n2: orders/1 refers to users/2, which close_2 deleted

`run` takes `--delay`, `--loss`, `--repeats` and `--seed` for the network, and the same input and
options always give the same run. Each command has a `--help`. The exit code is 2 for bad input, and
1 if the nodes fail the audit that ends each run.

Each try at a transaction ends in one of four ways:

| Word | Meaning |
|-|-|
| commit | It passed certification, and every node applies it. |
| abort | One that committed after it began wrote the same row, stored the same unique value, deleted a parent that it refers to, referred to a row that it deletes, or wrote a row that it checked. |
| refuse | It failed against its own node's copy, and was never submitted. |
| lose | Its node was down when it began, or crashed before it was submitted. |

With `--retries N`, from 0 to 100, an aborted transaction gets up to N more tries, named `buy#2`,
`buy#3` and so on. Each begins when its node reaches the abort, runs all the statements afresh, and
stays open as long as the first.

With `--timeout MS`, from 1 to 4,294,967,295, a try times out if its own node has no verdict that long
after it was submitted. If `--retries` leaves it another, that begins at once on the next node. The
one that timed out still gets its verdict, and may commit. A node that has its changes refuses any
further try, and gives that reason before any other. So nothing is sold twice:

      52 ms  commit  buy on n3
     150 ms  timeout buy on n3: no verdict after 100 ms
     150 ms  refuse  buy#2 on n1: buy has already committed

A transaction that only checks has no changes, so more than one of its tries may commit.

With `--timeout`, a try that's lost also moves on at once to the next node, if `--retries` leaves it
another. Without `--timeout`, a lost try is the last.

     807 ms  timeout buy on n3: no verdict after 204 ms
     807 ms  lose    buy#2 on n4: the node is down
     819 ms  commit  buy#3 on n5

A try that's refused is the last, even if `--retries` allows more, and even if its node is behind the
others. An earlier try that timed out may still commit after that refusal.

The summary counts a transaction once: as committed if a try did, and otherwise by its
highest-numbered try. It then says how many retries were made and how many of them committed.

## Writing a scenario

    # There are three nodes unless you say otherwise. They're named n1, n2 and so on.
    nodes 5

    # A column holds text, a number, a unique value, or the key of a parent row.
    table users name credit:number email:unique
    table orders user->users

    # Times are in milliseconds. With `for`, a transaction stays open before it's submitted.
    at 0 run join on n1: insert users/1 name=Ann email=ann@example.com
    at 200 run buy on n2 for 30: insert orders/1 user=1; update users/1 credit+=-5
    at 200 run leave on n3: delete users/1

    # `check` needs a row to exist and meet every condition, and `absent` needs it not to exist.
    at 300 run pay on n1: check users/1 credit>=5 email!=null; absent orders/2; insert orders/2

    # Isolated nodes can only reach each other.
    at 100 isolate n4 n5 for 500
    at 700 crash n1 for 100

A condition is `COLUMN=VALUE` or `COLUMN!=VALUE`, and a number column also takes `<`, `<=`, `>` and
`>=`. A check sees the statements before it, and one that fails refuses the transaction.

These are bad input, and the message names the line:

- A value that begins with `=`, in a check, an insert or an update, as in `state==paid` or
  `state!==paid`. Later in a value it's fine, as in `token=YQ==`.
- Outside a comment, any Unicode white space other than a space or a tab, such as a no-break space.
- A carriage return (CR) with more text after it on its line, even in a comment. Lines end in LF or
  CRLF.

## What's proved

These are proved of the real node code, for any number of nodes, however messages are lost, repeated
or reordered, and whoever crashes or tries to lead (`cluster_after`, in src/proofs/cluster.stet). Each
try counts as a transaction of its own, except where tries are named.

- **The same verdicts.** All nodes read the same entries in the same order, and make the same
  verdicts and prunings, though some may be behind. Two that have read as far have the same rows and
  history.
- **Once, and in order.** Each entry in that order was really submitted, is there once, and comes after
  all that its node submitted before it. Each transaction in it gets one verdict.
- **No verdict without a majority.** Nothing enters that order unless more than half of the nodes
  voted for it, in the same round and for the same place.
- **The earlier one wins.** A transaction commits exactly when nothing that committed after it began
  conflicts with its changes, or wrote a row that it checked.
- **An abort gives a true reason.** The rows that it names do conflict, in the way that it says. The
  winner that it names is the latest commit to conflict in that way over that row or value. It blames
  a check only if nothing else conflicts, and then the first check whose row was written.
- **Pruning never turns a commit into an abort, or an abort into a commit.** The two rules above are
  measured against every commit ever made, and no history is pruned while a transaction needs it.
- **At most once.** At most one of a transaction's tries changes any rows, wherever and whenever they
  begin. This relies on the simulator to tell the nodes which transaction each try belongs to, and to
  give its tries the same statements. That part is only tested.

These are proved of each node by itself.

- **A transaction does what it says.** Its changes are just what its statements make of its node's
  rows, each seeing the ones before it, and all its checks passed. Those changes, the rows that it
  checked and the number of commits that it saw are what its node submits.
- **A refusal is deserved.** Its reason is true of this node's copy, which may be behind the others.
  If one of the transaction's tries has changed this node's rows, it's always refused as already
  committed. Otherwise the reason is one of these:
  - The first statement that can't be done, and in a check the first condition that fails.
  - Rows that would break a constraint. It blames the one whose change breaks it.
- **All or nothing.** A commit makes exactly the submitted changes, an abort changes nothing, and
  nothing else changes a row.
- **A submitted transaction isn't dropped.** Its node keeps it, through any crash, until it has read
  it back from the stream.
- **Pruned history is gone.** A node keeps no entry from a commit that it has pruned.
- **Checks leave no history.** Every entry is for a change that a commit made.
- **Certification keeps the constraints.** If a transaction succeeded against a copy, and that same
  copy later certifies it, it leaves no duplicate unique value and no child without a parent,
  whatever was certified or pruned in between.
- **Commits could have run one at a time.** If a transaction began on a copy, and commits once that
  copy has had any number of further commits, then running it at that point would have passed every
  check and made the same changes.

### Where the proofs stop

- They take it that no message is corrupted or forged, and that a crash comes between two of a
  node's steps, and keeps its votes, log, rows, history, submitted transactions and its record of
  which transactions have taken effect.
- They say that nothing wrong happens, and not that anything happens. A cluster that never decided
  anything would meet all of the first list.
- They cover the steps that return, and don't rule out a panic. To compare two nodes, the proof
  repeats a step that has returned, and assumes that it returns again. `stet prove` lists that, and
  the other calls that a claim takes to return.
- They're about nodes, and not about the simulator that drives them or the text that goes in and
  out. It's the simulator that times out and retries, so nothing about when it does is proved.

## What's checked as it runs

- Each node checks both constraints again before every commit, and would stop the program before it
  broke one. That check is proved to be exact, so no committed state breaks either. That it never
  has to stop the program is only tested.
- The audit checks that all nodes reached the same verdicts, pruned at the same points and have the
  same rows, that each try ended exactly once, and that none needed pruned history.
- It also checks that an abort, a timeout or, with `--timeout`, a loss was followed by another try if
  one was left, that no try came after a transaction's last, and that no transaction which writes
  committed twice.

## What's only tested

- **Progress:** that a leader is replaced, that every submitted transaction gets its verdict in the
  end, and that history is pruned in the end. Some tests change the leader in the middle of a vote,
  at each millisecond of it, and others keep changing it at random. With faults that last for days,
  a test checks that nodes which can reach a majority don't wait for the fault to end.
- **Speed:** that a run takes about as long however long its faults last, and however many
  transactions are open or waiting.
- **The simulator.** Whole runs, with crashes, partitions and bad networks, are compared with a
  plain model that keeps every state and never prunes. It takes the agreed order and the verdicts'
  times from the run. It works out each first try's snapshot, each verdict, and which tries are
  refused or lost, and checks that no verdict comes while a majority is out of reach. It also runs
  the commits again, one at a time.
- **Retries:** the same model works out where and when each begins, and checks that it saw every
  commit before its abort, and that no transaction takes effect twice. One test crashes the node at
  each millisecond of a retry.
- **Timeouts:** the model checks that just the tries with late verdicts time out, each at its exact
  millisecond and in order, and that the next, if one is left, begins then on the next node. One test
  silences a node at each millisecond of a try. The model checks the same of the try after a loss, and
  one test draws overlapping crashes of several nodes.
- **Text:** reading scenarios, making workloads, and the wording and counts in the output. That
  includes which columns are unique or refer to a parent, which the proofs take as given.

## The code

| In src/ | Job |
|-|-|
| node | All the rules that one node follows. Start here. |
| transaction, database, store, rows | Running a transaction against a copy, and the constraints |
| replica, certifier, conflicts | Certifying, applying and pruning |
| stream, paxos | The majority-ordered stream |
| simulation, tries, network, audit | The simulated cluster, timeouts and retries |
| main, scenario, schema, workload, report | The command |
| proofs/cluster | The claims about all the nodes together. Start here for the proofs. |
| proofs/agreement, order, delivery | Why Paxos gives one log, and the log one order |
| proofs/rulings, horizons, verdicts | Why one order gives the same, right verdicts |
| proofs/once | Why a transaction takes effect at most once |
| proofs/statements, serial | What statements mean, and why commits could have run one at a time |

A run is held in memory, and the log is never compacted. A million transactions on five nodes take
about a minute and 4 GB. Each retry adds to that, and a short timeout can make many. Every node talks
to every other, so messages grow with the square of the cluster's size, and time with nearly its
cube. There's no limit on nodes, and too large a cluster runs out of memory, which exits with 102.

There's no ceiling on how long a node takes to serve again after a long absence. After an hour cut off
from a busy cluster, one took over 20 s of simulated time. Each long fault can also cost 1,000 rounds
of messages, so 1,000 one-minute partitions of 15 nodes take over a minute to run.
