# Write Anywhere, Certify Everywhere

`certify` simulates database nodes that all accept writes. A node runs a transaction against its own
copy, and submits the changed rows to a stream that a majority orders, by Multi-Paxos. Every node
then certifies it against what has committed since it began. The command prints each verdict, with
the conflicting row.

## Running it

Build it with `stet release -o out/certify`. Then:

    out/certify run examples/shop.txt --rows
    out/certify generate --nodes 5 --faults 3 | out/certify run --loss 20 --each-node

The first prints [examples/shop.out](examples/shop.out), which has lines like these:

     201 ms  commit  spend_70 on n1
     211 ms  abort   spend_60 on n2: users/1 was written first by spend_70
     297 ms  prune   history through commit 2: 2 dropped, 0 kept
     438 ms  abort   join_b on n3: users/5 needs users.email=dee, which join_a stored in users/4
     644 ms  abort   buy_pen on n2: orders/1 refers to users/2, which close_2 deleted

`run` takes `--delay`, `--loss`, `--repeats` and `--seed` for the network, and the same input and
options always give the same run. Each command has a `--help`. The exit code is 2 for bad input, and
1 if the nodes fail the audit that ends each run.

A transaction ends in one of four ways:

| Word | Meaning |
|-|-|
| commit | It passed certification, and every node applies it. |
| abort | One that committed after it began wrote the same row, stored the same unique value, deleted a parent that it refers to, or referred to a row that it deletes. |
| refuse | It failed against its own node's copy, and was never submitted. |
| lose | Its node was down when it began, or crashed before it was submitted. |

## Writing a scenario

    # There are three nodes unless you say otherwise. They're named n1, n2 and so on.
    nodes 5

    # A column holds text, a number, a unique value, or the key of a parent row.
    table users name credit:number email:unique
    table orders user->users

    # Times are in milliseconds. With `for`, a transaction stays open before it's submitted.
    at 0 run join on n1: insert users/1 name=Ann email=ann@example.com
    at 200 run buy on n2 for 30: insert orders/1 user=1; update users/1 credit+=-5
    at 200 run leave on n3: delete users/1

    # Isolated nodes can only reach each other.
    at 100 isolate n4 n5 for 500
    at 700 crash n1 for 100

## What's proved

- **One order.** No two nodes decide different batches for the same place in the log, for any number
  of nodes, however messages are lost, repeated or reordered, and whoever restarts or tries to lead.
  This takes it that a crash keeps a node's promise, vote and log, and that no message is corrupted.
- **The earlier one wins.** As long as the history since a transaction began hasn't been pruned, it
  commits exactly when nothing that committed since then conflicts with it. So pruning older history
  changes no verdict. If that history has been pruned, it never commits.
- **An abort is explained truly.** The winner that a conflict names did commit after the loser began,
  and the two rows that it names do conflict.
- **All or nothing.** A commit makes exactly the submitted changes, and an abort changes nothing.
- **Certification keeps the constraints.** If a transaction succeeded against a copy, and that copy
  later certifies it, it leaves no duplicate unique value and no child without a parent, whatever
  was certified or pruned in between.

## What's checked as it runs

- Each node checks both constraints again before every commit, and would stop the program before it
  broke one. That check is proved to be exact, so no committed state breaks either.
- The audit checks that all nodes reached the same verdicts, pruned at the same points and have the
  same rows, that each transaction ended exactly once, and that none needed pruned history.

## What's only tested

That the stream makes progress, and turns the agreed log into one delivery of each entry, and so that
all nodes reach the same verdicts, is tested and audited but not proved. Nor is it proved that nodes
wait long enough to prune. Reading scenarios, carrying out statements, the simulator and the wording
of the output are only tested. Whole runs, with crashes, partitions and bad networks, are compared
with a plain model that keeps every state and never prunes.

## The code

| In src/ | Job |
|-|-|
| node | All the rules that one node follows. Start here. |
| transaction, database, store, rows | Running a transaction against a copy, and the constraints |
| replica, certifier, conflicts | Certifying, applying and pruning |
| stream, paxos, proofs/agreement | The majority-ordered stream |
| simulation, network, audit | The simulated cluster |
| main, scenario, schema, workload, report | The command |

A run is held in memory, and the log is never compacted. A million transactions on five nodes take
about 30 seconds and 4 GB. Every node talks to every other, so messages grow with the square of the
cluster's size.
