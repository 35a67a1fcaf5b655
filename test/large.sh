#!/bin/sh
# Runs the built program, $PROGRAM, on workloads that are long, wide or badly connected. It only
# exits with 0 if the run passes its audit.
set -eu

play() {
  "$PROGRAM" run scenario "$@" > out
  grep -q ' commit  t' out
  grep -q ' abort   t' out
  grep ' prune ' out | tail -n 1 | grep -q ', 0 kept$'
}

"$PROGRAM" generate --transactions 100000 --nodes 5 --faults 100 > scenario
play --loss 10 --repeats 10

"$PROGRAM" generate --transactions 200 --nodes 51 --faults 3 > scenario
play --loss 10

"$PROGRAM" generate --transactions 1000 --nodes 7 --faults 30 > scenario
play --loss 99

# The first leader is cut off for the whole workload, and comes back with a backlog.
"$PROGRAM" generate --transactions 20000 > scenario
echo 'at 200 isolate n1 for 100000' >> scenario
play

# With no outage, the history stays small however long the run is.
"$PROGRAM" generate --transactions 20000 > scenario
play
awk '$3 == "prune" && $(NF - 3) + $(NF - 1) > 200 { print; exit 1 }' out
