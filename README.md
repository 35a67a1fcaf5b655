# Write Anywhere, Certify Everywhere

`certify` is for a team that wants every node of its database to accept writes, and needs to see
what happens when those writes collide. You describe some transactions, crashes and network faults
in a short text file, called a scenario. The program simulates them, and prints which transactions
commit, which don't, and the row that's to blame. It's a simulator, so it needs no real database or
network.

Each node runs a transaction against its own copy of the data, and then submits the changed rows. A
majority of the nodes agree on one order for all that's submitted, by the Multi-Paxos protocol.
Every node then *certifies* each transaction in that order, which means that it looks for a conflict
with anything that has committed since the transaction began. So they all reach the same verdict.

## A first run

Build the program with `stet release -o out/certify`. This scenario is in examples/last_pen.txt:

    # Two buyers, on different nodes, want the last pen.
    table items stock:number
    at 0 run setup on n1: insert items/pen stock=1
    at 200 run ann on n2: check items/pen stock>=1; update items/pen stock+=-1
    at 200 run bob on n3: check items/pen stock>=1; update items/pen stock+=-1

Play it with this command, in which `--rows` asks for the final rows:

    out/certify run examples/last_pen.txt --rows

It prints:

         4 ms  commit  setup on n1
       119 ms  prune   history through commit 1: 1 dropped, 0 kept
       210 ms  commit  ann on n2
       219 ms  abort   bob on n3: items/pen was written first by ann
       297 ms  prune   history through commit 2: 1 dropped, 0 kept

    items/pen stock=0

    2 committed, 1 aborted, 0 refused, 0 lost.
    The network dropped 0 of 188 messages.
    Every node reached the same verdicts, and has the same rows.

Both buyers saw a pen on their own node. Ann's order came first in the agreed order, so Bob's was
aborted. A `prune` line says that the nodes have dropped conflict history that nothing needs any
more.

[examples/shop.txt](examples/shop.txt) is longer, and has races over unique values and parent rows
too. With `--rows` it prints [examples/shop.out](examples/shop.out). The program can also make up a
scenario, and `run` reads standard input if it's given no file:

    out/certify generate --nodes 5 --faults 3 | out/certify run --loss 20 --each-node

`run` takes `--delay`, `--loss`, `--repeats` and `--seed` for the network, and the same input and
options always give the same run. Each command has a `--help`. The exit code is 2 for bad input, and
1 if the nodes fail the audit that ends each run.

## Writing a scenario

A scenario gives the number of nodes, declares its tables, and says what happens when. This one has
every kind of line:

    # There are three nodes unless you say otherwise. They're named n1, n2 and so on.
    nodes 5

    # A column holds text, a number, a unique value, or the key of a parent row.
    table users name credit:number email:unique
    table orders user->users

    # Times are in milliseconds. With `for`, a transaction stays open before it's submitted.
    at 0 run join on n1: insert users/1 name=Ann email=ann@example.com
    at 200 run buy on n2 for 30: insert orders/1 user=1; update users/1 credit+=-5
    at 200 run leave on n3: delete users/1

    # `check` needs a row to exist and meet every condition, and `absent` needs it not to exist.
    at 300 run pay on n1: check users/1 credit>=5 email!=null; absent orders/2; insert orders/2

    # Isolated nodes can only reach each other.
    at 100 isolate n4 n5 for 500
    at 700 crash n1 for 100

A condition is `COLUMN=VALUE` or `COLUMN!=VALUE`, and a number column also takes `<`, `<=`, `>` and
`>=`. A check sees the statements before it, and one that fails refuses the transaction.

These are bad input, and the message names the line:

- A value that begins with `=`, in a check, an insert or an update, as in `state==paid` or
  `state!==paid`. Later in a value it's fine, as in `token=YQ==`.
- Outside a comment, any Unicode white space other than a space or a tab, such as a no-break space.
- A carriage return (CR) with more text after it on its line, even in a comment. Lines end in LF or
  CRLF.

## Tries, retries and timeouts

A *try* is one run of a transaction's statements, on one node. Each try ends in one of four ways:

| Word | Meaning |
|-|-|
| commit | It passed certification, and every node applies it. |
| abort | One that committed after it began wrote the same row, stored the same unique value, deleted a parent that it refers to, referred to a row that it deletes, or wrote a row that it checked. |
| refuse | It failed against its own node's copy, and was never submitted. |
| lose | Its node was down when it began, or crashed before it was submitted. |

A transaction has one try unless you pass `--retries N`, which allows it up to N more, from 0 to
100. They're named `buy#2`, `buy#3` and so on. Each runs all the statements afresh, and stays open
as long as the first.

With `--timeout MS`, from 1 to 4,294,967,295, a try times out if its own node has no verdict that
long after it was submitted. It stays submitted, so it still gets its verdict later, and may commit.

While a transaction has tries left, the first of these to happen to a try decides what comes next:

| The try | The next try |
|-|-|
| Its own node reaches its commit. | There is none. |
| Its own node reaches its abort. | It begins at once on the same node. |
| It's refused. | There is none, even if the node that refused is behind the others. |
| It times out. | It begins at once on the next node. After the last node comes n1. |
| It's lost, in a run with `--timeout`. | It begins at once on the next node. |
| It's lost, in a run without `--timeout`. | There is none. |

So a try that timed out may commit after a later one has begun, or even after that one was refused.
Nothing is sold twice, though. A node that has the transaction's changes refuses any further try,
and gives that reason before any other, and of two tries that overlap, only one can commit. A
transaction that only checks has no changes, so more than one of its tries may commit.

In examples/silent_node.txt, an order commits, but its node never says so in time:

    # n3 crashes just after it submits an order, and n4 is down already.
    nodes 5
    table items stock:number
    at 0 run setup on n1: insert items/pen stock=5
    at 500 crash n4 for 1000
    at 600 run buy on n3: update items/pen stock+=-1
    at 601 crash n3 for 1000

The command is:

    out/certify run examples/silent_node.txt --timeout 200 --retries 3 --rows

It prints:

         4 ms  commit  setup on n1
       120 ms  prune   history through commit 1: 1 dropped, 0 kept
       500 ms  crash   n4
       601 ms  crash   n3
       613 ms  commit  buy on n3
       800 ms  timeout buy on n3: no verdict after 200 ms
       800 ms  lose    buy#2 on n4: the node is down
       800 ms  refuse  buy#3 on n5: buy has already committed
      1500 ms  restart n4
      1601 ms  restart n3
      1688 ms  prune   history through commit 2: 1 dropped, 0 kept

    items/pen stock=4

    2 committed, 0 aborted, 0 refused, 0 lost.
    Retries: 2 made, 0 committed.
    The network dropped 0 of 984 messages.
    Every node reached the same verdicts, and has the same rows.

The summary counts a transaction once: as committed if a try did, and otherwise by its
highest-numbered try. It then says how many retries were made and how many of them committed.

## Limits

A run is held in memory, and the log is never compacted. A million transactions on five nodes take
about a minute and 4 GB. Each retry adds to that, and a short timeout can make many. Every node
talks to every other, so messages grow with the square of the cluster's size, and time with nearly
its cube. There's no limit on nodes, and too large a cluster runs out of memory, which exits with
102.

There's no ceiling on how long a node takes to serve again after a long absence. After an hour cut
off from a busy cluster, one took over 20 s of simulated time. Each long fault can also cost 1,000
rounds of messages, so 1,000 one-minute partitions of 15 nodes take over a minute to run.

## What's proved

`stet prove` proves the rules in this section. The names in parentheses say where each is claimed.
Each try counts as a transaction of its own, except where tries are named.

### Of all the nodes together

These are proved of the real node code, for any number of nodes, however messages are lost, repeated
or reordered, and whoever crashes or tries to lead. They're claimed of `cluster_after`, in
src/proofs/cluster.stet, whose comments use the same titles.

- **The same verdicts.** All nodes read the same entries in the same order, and make the same
  verdicts and prunings, though some may be behind. Two that have read as far have the same rows and
  history.
- **Once, and in order.** Each entry in that order was really submitted, is there once, and comes
  after all that its node submitted before it. Each transaction in it gets one verdict.
- **No verdict without a majority.** Nothing enters that order unless more than half of the nodes
  voted for it, in the same round and for the same place. Paxos by itself is also proved to decide
  nothing while half of the nodes or more take no part (`members_after`).
- **The earlier one wins.** A transaction commits exactly when nothing that committed after it began
  conflicts with its changes, or wrote a row that it checked.
- **An abort gives a true reason.** The rows that it names do conflict, in the way that it says. The
  winner that it names is the latest commit to conflict in that way over that row or value. It
  blames a check only if nothing else conflicts, and then the first check whose row was written.
- **Pruning is safe.** It never turns a commit into an abort, or an abort into a commit. The two
  rules above are measured against every commit ever made, and no history is pruned while a
  transaction needs it.
- **At most once.** At most one of a transaction's tries changes any rows, wherever and whenever
  they begin. `cluster_after` gives half of that, which is that no row is written by two of them.
  The other half is that they all write the same rows (`tries_write_the_same_rows`), and
  `takes_effect_at_most_once` joins the two. This relies on the simulator to tell the nodes which
  transaction each try belongs to, and to give its tries the same statements. That part is only
  tested.

### Of each node by itself

- **A transaction does what it says** (`Node.begin`, `Node.submit`). Its changes are just what its
  statements make of its node's rows, each seeing the ones before it, and all its checks passed.
  Those changes, the rows that it checked and the number of commits that it saw are what its node
  submits.
- **A refusal is deserved** (`Node.begin`). Its reason is true of this node's copy, which may be
  behind the others. If one of the transaction's tries has changed this node's rows, it's always
  refused as already committed. Otherwise the reason is one of these:
  - The first statement that can't be done, and in a check the first condition that fails.
  - Rows that would break a constraint. It blames the one whose change breaks it.
- **All or nothing** (`Replica.certify`, `Replica`). A commit makes exactly the submitted changes,
  an abort changes nothing, and nothing else changes a row.
- **A submitted transaction isn't dropped** (`Stream`). Its node keeps it, through any crash, until
  it has read it back from the stream.
- **Pruned history is gone** (`Certifier`). A node keeps no entry from a commit that it has pruned.
- **Checks leave no history** (`Certifier`). Every entry is for a change that a commit made.
- **Certification keeps the constraints** (`Replica.begin`, `Replica.certify`,
  `Replica.note_horizon`). If a transaction succeeded against a copy, and that same copy later
  certifies it, it leaves no duplicate unique value and no child without a parent, whatever was
  certified or pruned in between.
- **Commits could have run one at a time** (`commits_are_serial`). If a transaction began on a copy,
  and commits once that copy has had any number of further commits, then running it at that point
  would have passed every check and made the same changes.

### Where the proofs stop

- They take it that no message is corrupted or forged, and that a crash comes between two of a
  node's steps, and keeps its votes, log, rows, history, submitted transactions and its record of
  which transactions have taken effect.
- They say that nothing wrong happens, and not that anything happens. A cluster that never decided
  anything would meet all of the first list.
- They cover the steps that return, and don't rule out a panic. To compare two nodes, the proof
  repeats a step that has returned, and assumes that it returns again. `stet prove` lists that, and
  the other calls that a claim takes to return.
- They're about nodes, and not about the simulator that drives them or the text that goes in and
  out. It's the simulator that times out and retries, so nothing about when it does is proved.

## What's checked as it runs

- Each node checks both constraints again before every commit, and would stop the program before it
  broke one. That check is proved to be exact (`Database.violation`), so no committed state breaks
  either. That it never has to stop the program is only tested.
- The audit checks that all nodes reached the same verdicts, pruned at the same points and have the
  same rows, that each try ended exactly once, and that none needed pruned history.
- It also checks that an abort, a timeout or, with `--timeout`, a loss was followed by another try
  if one was left, that no try came after a transaction's last, and that no transaction which writes
  committed twice.

## What's only tested

The rest is tested but not proved. `stet test --scripts` runs all the tests.

- **Progress.** Tests check that a leader is replaced, that every submitted transaction gets its
  verdict in the end, and that history is pruned in the end. Some tests change the leader in the
  middle of a vote, at each millisecond of it, and others keep changing it at random. With faults
  that last for days, a test checks that nodes which can reach a majority don't wait for the fault
  to end.
- **Speed.** Tests check that a run takes about as long however long its faults last, and however
  many transactions are open or waiting.
- **The simulator.** Whole runs, with crashes, partitions and bad networks, are compared with a
  plain model that keeps every state and never prunes. It takes the agreed order and the verdicts'
  times from the run. It works out each first try's snapshot, each verdict, and which tries are
  refused or lost, and checks that no verdict comes while a majority is out of reach. It also runs
  the commits again, one at a time.
- **Retries.** The same model works out where and when each begins, and checks that it saw every
  commit before its abort, and that no transaction takes effect twice. One test crashes the node at
  each millisecond of a retry.
- **Timeouts.** The model checks that just the tries with late verdicts time out, each at its exact
  millisecond and in order, and that the next, if one is left, begins then on the next node. One
  test silences a node at each millisecond of a try. The model checks the same of the try after a
  loss, and one test draws overlapping crashes of several nodes.
- **Text.** Tests cover reading scenarios, making workloads, and the wording and counts in the
  output. That includes which columns are unique or refer to a parent, which the proofs take as
  given.

## The code

| In src/ | Job |
|-|-|
| node | All the rules that one node follows. Start here. |
| transaction, database, store, rows | Running a transaction against a copy, and the constraints |
| replica, certifier, conflicts | Certifying, applying and pruning |
| stream, paxos | The majority-ordered stream |
| tries | What a try is, and when and where the next begins |
| simulation, network, millis, audit | The simulated cluster, and the audit of its run |
| scenario, schema, statement_parser, syntax | Reading a scenario |
| main, workload, report | The command, and what it prints |
| proofs/cluster | The claims about all the nodes together. Start here for the proofs. |
| proofs/agreement, order, delivery | Why Paxos gives one log, and the log one order |
| proofs/members | What Paxos guarantees by itself, which the cluster's claims don't cover |
| proofs/rulings, horizons, verdicts | Why one order gives the same, right verdicts |
| proofs/once | Why a transaction takes effect at most once |
| proofs/statements, serial | What statements mean, and why commits could have run one at a time |

Each module's tests are beside it. Those in src/command/ run the whole command, a subject to a file.
src/model.tests compares whole runs with the model in src/model/, and the scripts in test/ run the
built program on large inputs. The spec functions, the model and the audit repeat the code's rules
on purpose, so keep each apart from the code that it checks.
