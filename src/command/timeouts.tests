// When a try times out, where the next begins, and why nothing is sold twice.
import server/scenarios
import ./harness { buy_pen, expect_excerpt, expect_output, expect_sale, pen_shop }

test "the timeout counts from when a try is submitted" with scenarios {
  script = """
    {pen_shop(5)}
    at 603 run buy on n3 for 14: {buy_pen}
    """
  output = """
         4 ms  commit  setup on n1
       119 ms  prune   history through commit 1: 1 dropped, 0 kept
       621 ms  commit  buy on n3
       707 ms  prune   history through commit 2: 1 dropped, 0 kept

    items/pen stock=4

    2 committed, 0 aborted, 0 refused, 0 lost.
    Retries: 0 made, 0 committed.
    The network dropped 0 of 174 messages.
    Every node reached the same verdicts, and has the same rows.
    """
  expect_output("run --timeout 7 --retries 1 --rows", script, output)
}

test "a verdict in the last millisecond is in time, and one in the next isn't" with scenarios {
  (timeout, late) = each((2, ""), (1, "51 ms  timeout buy on n1: no verdict after 1 ms\n"))
  expect_sale(
    "--delay 1 --timeout {timeout}",
    "at 50 run buy on n1: update items/pen stock+=-1",
    """
      51 ms  commit  buy on n1
      {late}items/pen stock=4
      2 committed, 0 aborted, 0 refused, 0 lost.
      """,
  )
}

test "with no tries left, a try times out and may still commit" with scenarios {
  script = """
    {pen_shop(5)}
    at 500 isolate n3 for 1000
    at 603 run buy on n3 for 14: {buy_pen}
    """
  output = """
         4 ms  commit  setup on n1
       119 ms  prune   history through commit 1: 1 dropped, 0 kept
       500 ms  isolate n3
       817 ms  timeout buy on n3: no verdict after 200 ms
      1500 ms  rejoin  n3
      1504 ms  commit  buy on n3
      1608 ms  prune   history through commit 2: 1 dropped, 0 kept

    items/pen stock=4

    2 committed, 0 aborted, 0 refused, 0 lost.
    The network dropped 352 of 724 messages.
    Every node reached the same verdicts, and has the same rows.
    """
  expect_output("run --timeout 200 --rows", script, output)
}

test "--each-node prints a timeout once, as it is" with scenarios {
  script = "table t\nat 0 isolate n3 for 500\nat 10 run a on n3: insert t/1"
  expect_excerpt("run --timeout 200 --each-node", script, ["timeout"], """
    210 ms  timeout a on n3: no verdict after 200 ms
    """)
}

test "a try that times out is followed on the next node, and n1 follows the last" with scenarios {
  script = """
    {pen_shop(5)}
    at 500 isolate n3 for 1000
    at 603 run buy on n3 for 14: {buy_pen}
    """
  output = """
         4 ms  commit  setup on n1
       119 ms  prune   history through commit 1: 1 dropped, 0 kept
       500 ms  isolate n3
       817 ms  timeout buy on n3: no verdict after 200 ms
       839 ms  commit  buy#2 on n1
      1500 ms  rejoin  n3
      1516 ms  abort   buy on n3: items/pen was written first by buy#2
      1602 ms  prune   history through commit 2: 1 dropped, 0 kept

    items/pen stock=4

    2 committed, 0 aborted, 0 refused, 0 lost.
    Retries: 1 made, 1 committed.
    The network dropped 357 of 728 messages.
    Every node reached the same verdicts, and has the same rows.
    """
  expect_output("run --timeout 200 --retries 3 --rows", script, output)
}

test "a transaction moves on past each silent node in turn" with scenarios {
  script = """
    nodes 5
    {pen_shop(5)}
    at 500 isolate n4 n5 for 1000
    at 603 run buy on n4: {buy_pen}
    """
  output = """
         4 ms  commit  setup on n1
       120 ms  prune   history through commit 1: 1 dropped, 0 kept
       500 ms  isolate n4 n5
       756 ms  timeout buy on n4: no verdict after 153 ms
       909 ms  timeout buy#2 on n5: no verdict after 153 ms
       920 ms  commit  buy#3 on n1
      1500 ms  rejoin  n4 n5
      1508 ms  abort   buy#2 on n5: items/pen was written first by buy#3
      1508 ms  abort   buy on n4: items/pen was written first by buy#3
      1598 ms  prune   history through commit 2: 1 dropped, 0 kept

    items/pen stock=4

    2 committed, 0 aborted, 0 refused, 0 lost.
    Retries: 2 made, 1 committed.
    The network dropped 1115 of 2580 messages.
    Every node reached the same verdicts, and has the same rows.
    """
  expect_output("run --timeout 153 --retries 2 --rows", script, output)
}

test "after a timeout and then an abort, the next try stays on the aborted try's node"
    with scenarios {
  script = """
    {pen_shop(5)}
    at 500 isolate n3 for 1000
    at 603 run buy on n3 for 34: {buy_pen}
    at 842 run rival on n2: {buy_pen}
    """
  output = """
         4 ms  commit  setup on n1
       119 ms  prune   history through commit 1: 1 dropped, 0 kept
       500 ms  isolate n3
       840 ms  timeout buy on n3: no verdict after 203 ms
       856 ms  commit  rival on n2
       875 ms  abort   buy#2 on n1: items/pen was written first by rival
       920 ms  commit  buy#3 on n1
      1500 ms  rejoin  n3
      1514 ms  abort   buy on n3: items/pen was written first by buy#3
      1524 ms  prune   history through commit 3: 1 dropped, 0 kept

    items/pen stock=3

    3 committed, 0 aborted, 0 refused, 0 lost.
    Retries: 2 made, 1 committed.
    The network dropped 359 of 684 messages.
    Every node reached the same verdicts, and has the same rows.
    """
  expect_output("run --timeout 203 --retries 2 --rows", script, output)
}

test "a try times out while its node is down, and its late abort starts nothing" with scenarios {
  script = """
    {pen_shop(1)}
    at 500 isolate n3 for 1000
    at 603 run buy on n3: {buy_pen}
    at 650 crash n3 for 400
    at 700 run rival on n2: {buy_pen}
    """
  output = """
         4 ms  commit  setup on n1
       119 ms  prune   history through commit 1: 1 dropped, 0 kept
       500 ms  isolate n3
       650 ms  crash   n3
       711 ms  commit  rival on n2
       807 ms  timeout buy on n3: no verdict after 204 ms
       807 ms  refuse  buy#2 on n1: items/pen has stock=0, which fails stock>=1
      1050 ms  restart n3
      1500 ms  rejoin  n3
      1508 ms  abort   buy on n3: items/pen was written first by rival
      1596 ms  prune   history through commit 2: 1 dropped, 0 kept

    items/pen stock=0

    2 committed, 0 aborted, 1 refused, 0 lost.
    Retries: 1 made, 0 committed.
    The network dropped 214 of 514 messages.
    Every node reached the same verdicts, and has the same rows.
    """
  expect_output("run --timeout 204 --retries 2 --rows", script, output)
}

test "a refusal by a node that's behind is final, but an earlier try may still commit"
    with scenarios {
  script = """
    nodes 5
    {pen_shop(0)}
    at 200 isolate n4 for 1000
    at 300 run restock on n1: update items/pen stock+=5
    at 500 isolate n3 for 1000
    at 600 run buy on n3: {buy_pen}
    """
  output = """
         4 ms  commit  setup on n1
       120 ms  prune   history through commit 1: 1 dropped, 0 kept
       200 ms  isolate n4
       308 ms  commit  restock on n1
       500 ms  isolate n3
       800 ms  timeout buy on n3: no verdict after 200 ms
       800 ms  refuse  buy#2 on n4: items/pen has stock=0, which fails stock>=1
      1200 ms  rejoin  n4
      1291 ms  prune   history through commit 2: 1 dropped, 0 kept
      1500 ms  rejoin  n3
      1513 ms  commit  buy on n3
      1595 ms  prune   history through commit 3: 1 dropped, 0 kept

    items/pen stock=4

    3 committed, 0 aborted, 0 refused, 0 lost.
    Retries: 1 made, 0 committed.
    The network dropped 1413 of 3256 messages.
    Every node reached the same verdicts, and has the same rows.
    """
  expect_output("run --timeout 200 --retries 3 --rows", script, output)
}

test "an order that committed before its node went silent isn't sold again" with scenarios {
  lines = """
    at 50 run buy on n3: update items/pen stock+=-1
    at 52 {each("isolate", "crash")} n3 for 500
    """
  expect_sale("--delay 1 --timeout 100 --retries 5", lines, """
    52 ms  commit  buy on n3
    150 ms  timeout buy on n3: no verdict after 100 ms
    150 ms  refuse  buy#2 on n1: buy has already committed
    items/pen stock=4
    2 committed, 0 aborted, 0 refused, 0 lost.
    Retries: 1 made, 0 committed.
    """)
}

test "an order whose retry loses to its own first try isn't sold again" with scenarios {
  lines = """
    at 40 isolate n3 for 150
    at 50 run buy on n3 for 30: update items/pen stock+=-1
    """
  expect_sale("--delay 1 --timeout 100 --retries 5", lines, """
    180 ms  timeout buy on n3: no verdict after 100 ms
    192 ms  commit  buy on n3
    212 ms  abort   buy#2 on n1: items/pen was written first by buy
    212 ms  refuse  buy#3 on n1: buy has already committed
    items/pen stock=4
    2 committed, 0 aborted, 0 refused, 0 lost.
    Retries: 2 made, 0 committed.
    """)
}

test "the buyer of the last pen is told that the order has committed" with scenarios {
  script = """
    table items stock:number
    table users
    at 0 run setup on n1: insert items/pen stock=1
    at 600 run buy on n3: {buy_pen}
    at 601 crash n3 for 1000
    at 2000 run join on n3: insert users/1
    at 2001 crash n3 for 1000
    """
  output = """
         4 ms  commit  setup on n1
       119 ms  prune   history through commit 1: 1 dropped, 0 kept
       601 ms  crash   n3
       604 ms  commit  buy on n3
       800 ms  timeout buy on n3: no verdict after 200 ms
       800 ms  refuse  buy#2 on n1: buy has already committed
      1601 ms  restart n3
      1694 ms  prune   history through commit 2: 1 dropped, 0 kept
      2001 ms  crash   n3
      2008 ms  commit  join on n3
      2200 ms  timeout join on n3: no verdict after 200 ms
      2200 ms  refuse  join#2 on n1: join has already committed
      3001 ms  restart n3
      3098 ms  prune   history through commit 3: 1 dropped, 0 kept

    items/pen stock=0
    users/1

    3 committed, 0 aborted, 0 refused, 0 lost.
    Retries: 2 made, 0 committed.
    The network dropped 0 of 348 messages.
    Every node reached the same verdicts, and has the same rows.
    """
  expect_output("run --timeout 200 --retries 3 --rows", script, output)
}

test "a transaction that only checks may commit twice, and counts once" with scenarios {
  script = """
    {pen_shop(1)}
    at 50 run look on n3: check items/pen stock>=1
    at 52 isolate n3 for 500
    """
  output = """
         1 ms  commit  setup on n1
        13 ms  prune   history through commit 1: 1 dropped, 0 kept
        52 ms  isolate n3
        52 ms  commit  look on n3
       150 ms  timeout look on n3: no verdict after 100 ms
       151 ms  commit  look#2 on n1
       552 ms  rejoin  n3
       558 ms  prune   history through commit 3: 0 dropped, 0 kept

    items/pen stock=1

    2 committed, 0 aborted, 0 refused, 0 lost.
    Retries: 1 made, 1 committed.
    The network dropped 2014 of 3194 messages.
    Every node reached the same verdicts, and has the same rows.
    """
  expect_output("run --delay 1 --timeout 100 --retries 3 --rows", script, output)
}
