#!/bin/sh
# Checks that the built program, $PROGRAM, takes about as long for each transaction however much
# has piled up. It compares processor times, so that a slow or busy machine doesn't matter.
set -eu

# Prints how many milliseconds of processor time it takes to play a scenario.
cost() {
  ("$PROGRAM" run "$@" > out; times > used)
  awk -F '[ms ]' 'NR == 2 { printf "%d", 60000 * ($1 + $4) + 1000 * ($2 + $5) }' used
}

failures=0
expect_like() {
  usual=$1
  shift
  taken=$(cost "$@")
  grep -q '^Every node reached' out
  if [ "$taken" -gt $((3 * usual + 500)) ]; then
    echo "$1 took $taken ms, and not about $usual"
    failures=$((failures + 1))
  fi
}

# One transaction in twenty stays open for five minutes.
"$PROGRAM" generate --transactions 200000 > shop
awk 'NR % 20 == 0 { sub(/for [0-9]+:/, "for 300000:") } 1' shop > slow_shop
expect_like "$(cost shop)" slow_shop

# Prints a scenario with an insert each millisecond. Those on n1 stay open for $1 ms, and those on
# n2 for $2.
inserts() {
  echo 'table t'
  awk -v first="$1" -v second="$2" 'BEGIN {
    for (i = 0; i < 100000; i++) {
      printf "at %d run t%d on n%d for %d: insert t/%d\n", i, i, i % 2 + 1, i % 2 ? second : first, i
    }
  }'
}

# These pile up each thing that a node keeps, in turn.
inserts 0 0 > prompt
inserts 50000 50000 > long_history
inserts 100000 0 > many_open
{ cat prompt; echo 'at 0 isolate n2 for 100000'; } > full_outbox
{ cat prompt; echo 'at 0 crash n3 for 100000'; } > unread_log
prompt_cost=$(cost prompt --delay 1)
for pile in long_history many_open full_outbox unread_log; do
  expect_like "$prompt_cost" $pile --delay 1
done

[ "$failures" = 0 ]
