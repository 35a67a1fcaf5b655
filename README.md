# Write Anywhere, Certify Everywhere

`certify` simulates database nodes that all accept writes. A node runs a transaction against its own
copy, and submits the changed rows to a stream that a majority orders, by Multi-Paxos. Every node
then certifies it against what has committed since it began. The command prints each verdict, with
the conflicting row.

## Running it

Build it with `stet release -o out/certify`. Then:

    out/certify run examples/shop.txt --rows
    out/certify generate --nodes 5 --faults 3 | out/certify run --loss 20 --each-node

The first prints [examples/shop.out](examples/shop.out), which has lines like these:

     201 ms  commit  spend_70 on n1
     211 ms  abort   spend_60 on n2: users/1 was written first by spend_70
     297 ms  prune   history through commit 2: 2 dropped, 0 kept
     438 ms  abort   join_b on n3: users/5 needs users.email=dee, which join_a stored in users/4
     644 ms  abort   buy_pen on n2: orders/1 refers to users/2, which close_2 deleted

`run` takes `--delay`, `--loss`, `--repeats` and `--seed` for the network, and the same input and
options always give the same run. Each command has a `--help`. The exit code is 2 for bad input, and
1 if the nodes fail the audit that ends each run.

A transaction ends in one of four ways:

| Word | Meaning |
|-|-|
| commit | It passed certification, and every node applies it. |
| abort | One that committed after it began wrote the same row, stored the same unique value, deleted a parent that it refers to, or referred to a row that it deletes. |
| refuse | It failed against its own node's copy, and was never submitted. |
| lose | Its node was down when it began, or crashed before it was submitted. |

## Writing a scenario

    # There are three nodes unless you say otherwise. They're named n1, n2 and so on.
    nodes 5

    # A column holds text, a number, a unique value, or the key of a parent row.
    table users name credit:number email:unique
    table orders user->users

    # Times are in milliseconds. With `for`, a transaction stays open before it's submitted.
    at 0 run join on n1: insert users/1 name=Ann email=ann@example.com
    at 200 run buy on n2 for 30: insert orders/1 user=1; update users/1 credit+=-5
    at 200 run leave on n3: delete users/1

    # Isolated nodes can only reach each other.
    at 100 isolate n4 n5 for 500
    at 700 crash n1 for 100

## What's proved

These are proved of the real node code, for any number of nodes, however messages are lost, repeated
or reordered, and whoever crashes or tries to lead (`cluster_after`, in src/proofs/cluster.stet).

- **The same verdicts.** All nodes read the same entries in the same order, and make the same
  verdicts and prunings, though some may be behind. Two that have read as far have the same rows and
  history.
- **Once, and in order.** Each entry in that order was really submitted. None is there twice, or
  without all those that its node submitted before it. Each transaction in it gets one verdict.
- **No verdict without a majority.** Each entry is in a batch that was proposed, and that more than
  half of the nodes voted for, in one ballot and for one place in the log.
- **The earlier one wins.** A transaction commits exactly when nothing that committed after it began
  conflicts with it. The winner that an abort names is such a commit, and the two rows that it names
  do conflict, for the reason that it gives.
- **Pruning never turns a commit into an abort, or an abort into a commit.** The rule above is
  measured against every commit ever made, and no history is pruned while a transaction needs it.

These are proved of each node by itself.

- **A transaction does what it says.** Its changes are just what its statements make of its node's
  rows, each seeing the ones before it. Those changes, and the number of commits that it saw, are
  what its node submits.
- **A refusal is deserved.** It's for the first statement that can't be done, or else it names rows
  that would really break a constraint, and blames the one whose change breaks it.
- **All or nothing.** A commit makes exactly the submitted changes, an abort changes nothing, and
  nothing else changes a row.
- **A submitted transaction isn't dropped.** Its node keeps it, through any crash, until it has read
  it back from the stream.
- **Pruned history is gone.** A node keeps no entry from a commit that it has pruned.
- **Certification keeps the constraints.** If a transaction succeeded against a copy, and that same
  copy later certifies it, it leaves no duplicate unique value and no child without a parent,
  whatever was certified or pruned in between.

### Where the proofs stop

- They take it that no message is corrupted or forged, and that a crash comes between two of a
  node's steps, and keeps its votes, log, rows, history and submitted transactions.
- They say that nothing wrong happens, and not that anything happens. A cluster that never decided
  anything would meet the first five.
- They cover the steps that return, and don't rule out a panic. To compare two nodes, the proof
  repeats a step that has returned, and assumes that it returns again. `stet prove` lists that.
- They're about nodes, and not about the simulator that drives them or the text that goes in and
  out.

## What's checked as it runs

- Each node checks both constraints again before every commit, and would stop the program before it
  broke one. That check is proved to be exact, so no committed state breaks either. That it never
  has to stop the program is only tested.
- The audit checks that all nodes reached the same verdicts, pruned at the same points and have the
  same rows, that each transaction ended exactly once, and that none needed pruned history.

## What's only tested

- **Progress:** that a leader is replaced, that every submitted transaction gets its verdict in the
  end, and that history is pruned in the end. Some tests change the leader in the middle of a vote,
  at each millisecond of it, and others keep changing it at random. With faults that last for days,
  a test checks that nodes which can reach a majority don't wait for the fault to end.
- **Speed:** that a run takes about as long however long its faults last, and however many
  transactions are open or waiting.
- **The simulator.** Whole runs, with crashes, partitions and bad networks, are compared with a
  plain model that keeps every state and never prunes. It takes the agreed order and the verdicts'
  times from the run. It works out each snapshot, each verdict, and which transactions are refused
  or lost, and checks that no verdict comes while a majority is out of reach.
- **Text:** reading scenarios, making workloads, and the wording and counts in the output. That
  includes which columns are unique or refer to a parent, which the proofs take as given.

## The code

| In src/ | Job |
|-|-|
| node | All the rules that one node follows. Start here. |
| transaction, database, store, rows | Running a transaction against a copy, and the constraints |
| replica, certifier, conflicts | Certifying, applying and pruning |
| stream, paxos | The majority-ordered stream |
| simulation, network, audit | The simulated cluster |
| main, scenario, schema, workload, report | The command |
| proofs/cluster | The claims about all the nodes together. Start here for the proofs. |
| proofs/agreement, order, delivery | Why Paxos gives one log, and the log one order |
| proofs/rulings, horizons, verdicts | Why one order gives the same, right verdicts |
| proofs/statements | What statements mean |

A run is held in memory, and the log is never compacted. A million transactions on five nodes take
about a minute and 4 GB. Every node talks to every other, so messages grow with the square of the
cluster's size, and time with nearly its cube.
