// What --retries does after an abort.
import server/scenarios
import ./harness { buy_pen, expect_output, pen_shop }

test "with checks and retries, a shop sells just what's in stock" with scenarios {
  script = """
    nodes 1
    table items stock:number
    table orders item->items
    at 0 run setup on n1: insert items/pen stock=2
    at 1003 run a on n1 for 11: {buy_pen}; insert orders/a item=pen
    at 1004 run b on n1 for 13: {buy_pen}; insert orders/b item=pen
    at 1005 run c on n1 for 17: {buy_pen}; insert orders/c item=pen
    """
  output = """
         0 ms  commit  setup on n1
       100 ms  prune   history through commit 1: 1 dropped, 0 kept
      1014 ms  commit  a on n1
      1017 ms  abort   b on n1: items/pen was written first by a
      1022 ms  abort   c on n1: items/pen was written first by a
      1030 ms  commit  b#2 on n1
      1039 ms  abort   c#2 on n1: items/pen was written first by b#2
      1039 ms  refuse  c#3 on n1: items/pen has stock=0, which fails stock>=1
      1114 ms  prune   history through commit 3: 4 dropped, 0 kept

    items/pen stock=0
    orders/a item=pen
    orders/b item=pen

    3 committed, 0 aborted, 1 refused, 0 lost.
    Retries: 3 made, 1 committed.
    The network dropped 0 of 0 messages.
    Every node reached the same verdicts, and has the same rows.
    """
  expect_output("run --retries 3 --rows", script, output)
}

test "a retry runs afresh, so it can be refused" with scenarios {
  script = """
    nodes 1
    table users email:unique
    table orders user->users
    at 0 run setup on n1: insert users/1
    at 1001 run join_b on n1 for 26: insert users/3 email=dee
    at 1002 run buy on n1 for 33: insert orders/1 user=1
    at 1013 run join_a on n1: insert users/2 email=dee; delete users/1
    """
  output = """
         0 ms  commit  setup on n1
       100 ms  prune   history through commit 1: 1 dropped, 0 kept
      1013 ms  commit  join_a on n1
      1027 ms  abort   join_b on n1: users/3 needs users.email=dee, which join_a stored in users/2
      1027 ms  refuse  join_b#2 on n1: users/3 needs users.email=dee, which is in users/2
      1035 ms  abort   buy on n1: orders/1 refers to users/1, which join_a deleted
      1035 ms  refuse  buy#2 on n1: orders/1 refers to users/1, which doesn't exist
      1127 ms  prune   history through commit 2: 4 dropped, 0 kept

    users/2 email=dee

    2 committed, 0 aborted, 2 refused, 0 lost.
    Retries: 2 made, 0 committed.
    The network dropped 0 of 0 messages.
    Every node reached the same verdicts, and has the same rows.
    """
  expect_output("run --retries 100 --rows", script, output)
}

test "a retry begins on its own node, and every node rules on it, on a bad network too"
    with scenarios {
  script = """
    {pen_shop(5)}
    at 500 run a on n2: update items/pen stock+=-1
    at 500 run b on n3 for 60: update items/pen stock+=-1
    """
  output = """
         3 ms  [n2] commit  setup on n1
         4 ms  [n1] commit  setup on n1
         5 ms  [n3] commit  setup on n1
       115 ms  [n2] prune   history through commit 1: 1 dropped, 0 kept
       116 ms  [n3] prune   history through commit 1: 1 dropped, 0 kept
       118 ms  [n1] prune   history through commit 1: 1 dropped, 0 kept
       502 ms  [n3] commit  a on n2
       505 ms  [n2] commit  a on n2
       506 ms  [n1] commit  a on n2
       571 ms  [n2] abort   b on n3: items/pen was written first by a
       573 ms  [n3] abort   b on n3: items/pen was written first by a
       576 ms  [n1] abort   b on n3: items/pen was written first by a
       611 ms  [n2] prune   history through commit 2: 1 dropped, 0 kept
       614 ms  [n3] prune   history through commit 2: 1 dropped, 0 kept
       621 ms  [n1] prune   history through commit 2: 1 dropped, 0 kept
       644 ms  [n2] commit  b#2 on n3
       647 ms  [n3] commit  b#2 on n3
       652 ms  [n1] commit  b#2 on n3
       721 ms  [n2] prune   history through commit 3: 1 dropped, 0 kept
       722 ms  [n3] prune   history through commit 3: 1 dropped, 0 kept
       724 ms  [n1] prune   history through commit 3: 1 dropped, 0 kept

    items/pen stock=3

    3 committed, 0 aborted, 0 refused, 0 lost.
    Retries: 1 made, 1 committed.
    The network dropped 68 of 324 messages.
    Every node reached the same verdicts, and has the same rows.
    """
  expect_output(
    "run --each-node --seed 7 --loss 20 --repeats 20 --retries 1 --rows",
    script,
    output,
  )
}

test "a transaction counts once, by a try that committed or else by its highest-numbered one"
    with scenarios {
  script = """
    nodes 1
    table items sold:number
    at 0 run setup on n1: insert items/pen
    at 1003 run a on n1 for 11: update items/pen sold+=1
    at 1004 run b on n1 for 13: update items/pen sold+=1
    at 1005 run c on n1 for 17: update items/pen sold+=1
    at 1006 run d on n1 for 305: update items/pen sold+=1
    at 1503 crash n1 for 50
    """
  output = """
         0 ms  commit  setup on n1
       100 ms  prune   history through commit 1: 1 dropped, 0 kept
      1014 ms  commit  a on n1
      1017 ms  abort   b on n1: items/pen was written first by a
      1022 ms  abort   c on n1: items/pen was written first by a
      1030 ms  commit  b#2 on n1
      1039 ms  abort   c#2 on n1: items/pen was written first by b#2
      1311 ms  abort   d on n1: items/pen was written first by b#2
      1411 ms  prune   history through commit 3: 1 dropped, 0 kept
      1503 ms  crash   n1
      1503 ms  lose    d#2 on n1: the node is down
      1553 ms  restart n1

    items/pen sold=2

    3 committed, 1 aborted, 0 refused, 1 lost.
    Retries: 3 made, 1 committed.
    The network dropped 0 of 0 messages.
    Every node reached the same verdicts, and has the same rows.
    """
  expect_output("run --retries 1 --rows", script, output)
}
