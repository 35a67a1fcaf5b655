#!/bin/sh
# Runs the built program, $PROGRAM, on shops whose nodes go silent. Nothing in an order's statements
# stops it from being sold twice.
set -eu

# Each order's own row counts its sales. n3 is cut off for six seconds.
awk 'BEGIN {
  print "table items sold:number"
  for (i = 0; i < 2000; i++) {
    printf "at 0 run setup%d on n1: insert items/%d\n", i, i
    printf "at %d run buy%d on n%d: update items/%d sold+=1\n", 1000 + 4 * i, i, i % 3 + 1, i
  }
  print "at 2000 isolate n3 for 6000"
}' > shop

sell() {
  "$PROGRAM" run shop --rows "$@" > out
  [ "$(grep -c '^items/.* sold=1$' out)" = 2000 ]
  grep -q '^4000 committed, 0 aborted, 0 refused, 0 lost.$' out
}

# Prints how many orders took over a second to commit.
slow_orders() {
  awk '$3 == "commit" && sub(/^buy/, "", $4) && $1 - (1000 + 4 * $4) > 1000 { slow++ }
    END { print slow + 0 }' out
}

sell --retries 3
[ "$(slow_orders)" -gt 400 ]
sell --retries 3 --timeout 200
[ "$(slow_orders)" = 0 ]

# With the shortest timeout and the most tries, each order has many tries waiting at once.
sell --retries 100 --timeout 1 --loss 10 --repeats 10
grep -q ' has already committed$' out

# Of five nodes, n3 is cut off and n4 is down. No order is lost, or waits for either to come back.
{ echo 'nodes 5'; awk '$4 ~ /^buy/ { $6 = "n" (substr($4, 4) % 5 + 1) ":" } 1' shop; } > five
echo 'at 2000 crash n4 for 6000' >> five
mv five shop
sell --retries 3 --timeout 200
[ "$(slow_orders)" = 0 ]

# With no majority, the longest timeout passes once before the longest fault ends.
cat > stuck <<'END'
nodes 2
table t
at 0 run a on n2: insert t/1
at 1 isolate n1 for 4294967295
END
"$PROGRAM" run stuck --retries 100 --timeout 4294967295 > out
[ "$(grep ' timeout ' out)" = '4294967295 ms  timeout a on n2: no verdict after 4294967295 ms' ]
grep -q '^1 committed, 0 aborted, 0 refused, 0 lost.$' out

# The shortest passes for all 101 tries, and just one of them commits.
"$PROGRAM" run stuck --retries 100 --timeout 1 > out
[ "$(grep -c ' timeout ' out)" = 101 ]
[ "$(grep -c ' commit  ' out)" = 1 ]
