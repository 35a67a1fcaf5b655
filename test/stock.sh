#!/bin/sh
# Runs the built program, $PROGRAM, on a shop with more orders than stock. However the tries go, it
# has to sell each of the 1,000 items once, and no more.
set -eu

awk 'BEGIN {
  print "nodes 5\ntable items stock:number\ntable orders item->items"
  for (i = 0; i < 10; i++) printf "at 0 run setup%d on n1: insert items/%d stock=100\n", i, i
  for (i = 0; i < 2000; i++) {
    item = i % 10
    printf "at %d run buy%d on n%d for %d: ", 1000 + 2 * i, i, i % 7 % 5 + 1, i % 23
    printf "check items/%d stock>=1; update items/%d stock+=-1; ", item, item
    printf "insert orders/%d item=%d\n", i, item
  }
  print "at 1500 crash n1 for 300\nat 2000 isolate n2 n3 for 700\nat 3000 crash n3 n4 n5 for 200"
}' > shop

"$PROGRAM" run shop --retries 100 --loss 10 --repeats 10 --rows > out
[ "$(grep -c '^items/. stock=0$' out)" = 10 ]
[ "$(grep -c '^orders/' out)" = 1000 ]
grep -q '^1010 committed, 0 aborted, ' out

# With no retries, many orders abort for good, but stock and sales still add up.
"$PROGRAM" run shop --rows > out
awk -F = '/^items\// { if ($2 < 0) exit 1; total += $2 } /^orders\// { total++ }
  END { if (total != 1000) exit 1 }' out

# The most tries: in each round, one of those that are left commits and all the others abort.
awk 'BEGIN {
  print "nodes 1\ntable items sold:number\nat 0 run setup on n1: insert items/pen"
  for (i = 0; i < 2000; i++) printf "at 1 run buy%d on n1 for 5: update items/pen sold+=1\n", i
}' > crowd
"$PROGRAM" run crowd --retries 100 --rows > out
grep -q '^items/pen sold=101$' out
grep -q '^102 committed, 1899 aborted, 0 refused, 0 lost.$' out
grep -q '^Retries: 194950 made, 100 committed.$' out

# One transaction checks 200,000 rows, and loses over the last.
awk 'BEGIN {
  printf "table t\nat 0 run wide on n2 for 100: absent t/0"
  for (i = 1; i < 200000; i++) printf "; absent t/%d", i
  print "\nat 0 run late on n1: insert t/199999"
}' > wide
"$PROGRAM" run wide --retries 1 > out
grep -q 'abort   wide on n2: t/199999 was checked, but late wrote it$' out
grep -q 'refuse  wide#2 on n2: t/199999 already exists$' out
