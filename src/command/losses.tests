// What becomes of a try whose node is down.
import server/scenarios
import ./harness { buy_pen, expect_excerpt, expect_output, expect_sale, pen_shop }

test "a node is down until its last crash ends, and without a timeout a loss is final"
    with scenarios {
  script = """
    nodes 1
    table items
    at 10 crash n1 for 20
    at 20 crash n1 for 30
    at 40 run add on n1: insert items/pen
    """
  output = """
        10 ms  crash   n1
        40 ms  lose    add on n1: the node is down
        50 ms  restart n1

    There are no rows.

    0 committed, 0 aborted, 0 refused, 1 lost.
    Retries: 0 made, 0 committed.
    The network dropped 0 of 0 messages.
    Every node reached the same verdicts, and has the same rows.
    """
  expect_output("run --retries 2 --rows", script, output)
}

test "with a timeout, a first try on a node that's down moves on" with scenarios {
  script = """
    {pen_shop(5)}
    at 500 crash n3 for 1000
    at 600 run buy on n3 for 14: {buy_pen}
    """
  output = """
         4 ms  commit  setup on n1
       119 ms  prune   history through commit 1: 1 dropped, 0 kept
       500 ms  crash   n3
       600 ms  lose    buy on n3: the node is down
       615 ms  commit  buy#2 on n1
      1500 ms  restart n3
      1591 ms  prune   history through commit 2: 1 dropped, 0 kept

    items/pen stock=4

    2 committed, 0 aborted, 0 refused, 0 lost.
    Retries: 1 made, 1 committed.
    The network dropped 0 of 216 messages.
    Every node reached the same verdicts, and has the same rows.
    """
  expect_output("run --timeout 200 --retries 3 --rows", script, output)
}

test "a retry that's lost on the next node moves on to the one after" with scenarios {
  script = """
    nodes 5
    {pen_shop(5)}
    at 500 isolate n3 for 1000
    at 603 run buy on n3: {buy_pen}
    at 700 crash n4 for 300
    """
  output = """
         4 ms  commit  setup on n1
       120 ms  prune   history through commit 1: 1 dropped, 0 kept
       500 ms  isolate n3
       700 ms  crash   n4
       807 ms  timeout buy on n3: no verdict after 204 ms
       807 ms  lose    buy#2 on n4: the node is down
       819 ms  commit  buy#3 on n5
      1000 ms  restart n4
      1500 ms  rejoin  n3
      1516 ms  abort   buy on n3: items/pen was written first by buy#3
      1587 ms  prune   history through commit 2: 1 dropped, 0 kept

    items/pen stock=4

    2 committed, 0 aborted, 0 refused, 0 lost.
    Retries: 2 made, 1 committed.
    The network dropped 710 of 2432 messages.
    Every node reached the same verdicts, and has the same rows.
    """
  expect_output("run --timeout 204 --retries 2 --rows", script, output)
}

test "a transaction ends as lost once it has no tries left" with scenarios {
  script = """
    nodes 1
    {pen_shop(5)}
    at 600 run buy on n1 for 30: {buy_pen}
    at 610 crash n1 for 5
    """
  output = """
         0 ms  commit  setup on n1
       100 ms  prune   history through commit 1: 1 dropped, 0 kept
       610 ms  crash   n1
       610 ms  lose    buy on n1: the node is down
       610 ms  lose    buy#2 on n1: the node is down
       610 ms  lose    buy#3 on n1: the node is down
       615 ms  restart n1

    items/pen stock=5

    1 committed, 0 aborted, 0 refused, 1 lost.
    Retries: 2 made, 0 committed.
    The network dropped 0 of 0 messages.
    Every node reached the same verdicts, and has the same rows.
    """
  expect_output("run --timeout 200 --retries 2 --rows", script, output)
}

test "a try that a crash loses moves on once all of that crash's nodes are down" with scenarios {
  script = """
    nodes 5
    {pen_shop(5)}
    at 600 run buy on n4 for 30: {buy_pen}
    at 610 crash n4 n5 for 500
    """
  output = """
         4 ms  commit  setup on n1
       120 ms  prune   history through commit 1: 1 dropped, 0 kept
       610 ms  crash   n4
       610 ms  lose    buy on n4: the node is down
       610 ms  crash   n5
       610 ms  lose    buy#2 on n5: the node is down
       648 ms  commit  buy#3 on n1
      1110 ms  restart n4
      1110 ms  restart n5
      1206 ms  prune   history through commit 2: 1 dropped, 0 kept

    items/pen stock=4

    2 committed, 0 aborted, 0 refused, 0 lost.
    Retries: 2 made, 1 committed.
    The network dropped 0 of 828 messages.
    Every node reached the same verdicts, and has the same rows.
    """
  expect_output("run --timeout 200 --retries 2 --rows", script, output)
}

test "a crash prints its losses, and then each moves on as far as it has to" with scenarios {
  lines = """
    at 50 run buy_a on n2 for 30: update items/pen stock+=-1
    at 55 run buy_b on n3 for 60: update items/pen stock+=-1
    at 56 run buy_c on n2 for 90: update items/pen stock+=-1
    at 60 crash n3 n2 for 5
    """
  expect_sale("--delay 1 --timeout 100 --retries 2", lines, """
    60 ms  lose    buy_b on n3: the node is down
    60 ms  lose    buy_a on n2: the node is down
    60 ms  lose    buy_c on n2: the node is down
    60 ms  lose    buy_a#2 on n3: the node is down
    60 ms  lose    buy_c#2 on n3: the node is down
    91 ms  commit  buy_a#3 on n1
    121 ms  abort   buy_b#2 on n1: items/pen was written first by buy_a#3
    151 ms  abort   buy_c#3 on n1: items/pen was written first by buy_a#3
    183 ms  commit  buy_b#3 on n1
    items/pen stock=3
    3 committed, 1 aborted, 0 refused, 0 lost.
    Retries: 6 made, 2 committed.
    """)
}

test "each lost try has moved on to a running node before the next one moves" with scenarios {
  script = """
    nodes 4
    table t
    at 0 run a on n1 for 30: insert t/1
    at 0 run b on n1 for 30: insert t/2
    at 10 crash n1 n2 n3 for 5
    """
  expect_excerpt("run --timeout 100 --retries 3", script, ["lose"], """
    10 ms  lose    a on n1: the node is down
    10 ms  lose    b on n1: the node is down
    10 ms  lose    a#2 on n2: the node is down
    10 ms  lose    a#3 on n3: the node is down
    10 ms  lose    b#2 on n2: the node is down
    10 ms  lose    b#3 on n3: the node is down
    """)
}

test "lost tries move on in the order that they were lost, from one node after another"
    with scenarios {
  script = """
    nodes 5
    table items
    at 10 run a on n2 for 30: insert items/a
    at 11 run b on n1 for 40: insert items/b
    at 12 run c on n2 for 50: insert items/c
    at 20 crash n2 n1 n3 for 5
    """
  output = """
        20 ms  crash   n2
        20 ms  lose    a on n2: the node is down
        20 ms  lose    c on n2: the node is down
        20 ms  crash   n1
        20 ms  lose    b on n1: the node is down
        20 ms  crash   n3
        20 ms  lose    a#2 on n3: the node is down
        20 ms  lose    c#2 on n3: the node is down
        20 ms  lose    b#2 on n2: the node is down
        20 ms  lose    b#3 on n3: the node is down
        25 ms  restart n2
        25 ms  restart n1
        25 ms  restart n3
        53 ms  commit  a#3 on n4
        64 ms  commit  b#4 on n4
        74 ms  commit  c#3 on n4
        74 ms  prune   history through commit 1: 1 dropped, 2 kept
        74 ms  prune   history through commit 2: 1 dropped, 1 kept
        84 ms  prune   history through commit 3: 1 dropped, 0 kept

    items/a
    items/b
    items/c

    3 committed, 0 aborted, 0 refused, 0 lost.
    Retries: 7 made, 3 committed.
    The network dropped 0 of 928 messages.
    Every node reached the same verdicts, and has the same rows.
    """
  expect_output("run --delay 1 --timeout 100 --retries 3 --rows", script, output)
}
