#!/bin/sh
# Checks that the built program, $PROGRAM, takes about as long for each transaction however much
# has piled up. It compares processor times, so that a slow or busy machine doesn't matter.
set -eu

# Prints how many milliseconds of processor time it takes to play a scenario.
cost() {
  ("$PROGRAM" run "$@" > out; times > used)
  awk -F '[ms ]' 'NR == 2 { printf "%d", 60000 * ($1 + $4) + 1000 * ($2 + $5) }' used
}

expect_like() {
  usual=$1
  shift
  taken=$(cost "$@")
  grep -q '^Every node reached' out
  [ "$taken" -le $((3 * usual + 500)) ] || { echo "$1 took $taken ms, and not about $usual"; exit 1; }
}

# One transaction in twenty stays open for five minutes.
"$PROGRAM" generate --transactions 200000 > shop
awk 'NR % 20 == 0 { sub(/for [0-9]+:/, "for 300000:") } 1' shop > slow_shop
expect_like "$(cost shop)" slow_shop
