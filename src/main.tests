// These tests run the real main on a simulated machine.
import server/scenarios
import ./command/harness {
  buy_pen, certify, expect_bad_option, expect_excerpt, expect_output, expect_sale, output_of,
  pen_shop, rejected, shop, shop_output,
}

test "the example shows each kind of conflict" with scenarios {
  expect output_of("run shop.txt --rows") == shop_output
}

test "an empty scenario runs, and --rows says that there are none" with scenarios {
  expect output_of("run --rows").starts_with("\nThere are no rows.\n\n0 committed")
}

test "--each-node prints a verdict for every node" with scenarios {
  expect_excerpt("run --each-node", shop, ["spend_60"], """
    211 ms  [n2] abort   spend_60 on n2: users/1 was written first by spend_70
    211 ms  [n3] abort   spend_60 on n2: users/1 was written first by spend_70
    215 ms  [n1] abort   spend_60 on n2: users/1 was written first by spend_70
    """)
}

test "a transaction that never reaches the stream says why" with scenarios {
  script = """
    nodes 1
    table t code:unique boss->t n:number
    at 0 run a on n1: insert t/1 code=x n=1; insert t/2 boss=1
    at 1 run b on n1: insert t/1
    at 2 run c on n1: delete t/3
    at 3 run d on n1: update t/1 n+=9223372036854775807
    at 4 run e on n1: update t/2 code=x
    at 5 run f on n1: update t/2 boss=3
    at 6 run g on n1: delete t/1
    at 7 crash n1 for 2
    at 8 run h on n1: delete t/2
    """
  output = """
         0 ms  commit  a on n1
         1 ms  refuse  b on n1: t/1 already exists
         2 ms  refuse  c on n1: t/3 doesn't exist
         3 ms  refuse  d on n1: a number in t/1 would overflow
         4 ms  refuse  e on n1: t/2 needs t.code=x, which is in t/1
         5 ms  refuse  f on n1: t/2 refers to t/3, which doesn't exist
         6 ms  refuse  g on n1: t/1 is the parent of t/2
         7 ms  crash   n1
         8 ms  lose    h on n1: the node is down
         9 ms  restart n1
       100 ms  prune   history through commit 1: 4 dropped, 0 kept

    1 committed, 0 aborted, 6 refused, 1 lost.
    The network dropped 0 of 0 messages.
    Every node reached the same verdicts, and has the same rows.
    """
  expect_output("run", script, output)
}

test "bad input exits with 2, and simulates nothing" with scenarios {
  expect certify("run shop.txt", shop_file: [u8('\n'), 255])
    == rejected("line 2: the line isn't UTF-8")
  expect certify("run x") == rejected("\"x\": no such file or folder")
  expect certify("run", "nodes two") == rejected("line 1: 'two' isn't a number of nodes")
  expect_bad_option("loss", "100")
  expect_bad_option("delay", "0")
}

test "a damaged scenario is refused, or else passes its audit" (position: u16, byte: u8?) {
  var bytes = copy shop.bytes
  at = Int(position) % bytes.size
  if byte is some(new) { bytes[at] = new } else { bytes.truncate(at) }
  plan = scenario.parse(bytes.utf8_lossy()) catch _ { return }
  expect audit.find_breach(plan, simulation.run(plan, Settings {})) is none
}

test "a generated workload runs, and its seeds decide everything" with scenarios {
  script = output_of("generate --nodes 5 --transactions 400 --faults 3")
  expect output_of("generate --nodes 5 --transactions 400 --faults 3") == script
  expect output_of("generate --seed 2") != output_of("generate")

  output = output_of("run --loss 10", script)
  for reason in ["was written first", " stored in ", " deleted\n", " wrote\n"] {
    expect output.contains(reason)
  }

  expect output_of("run --loss 10", script) == output
  expect output_of("run --loss 10 --seed 2", script) != output
}

test "a check that fails refuses its transaction for good, and says why" with scenarios {
  script = """
    nodes 1
    table users name credit:number boss->users
    at 0 run setup on n1: insert users/1 name=Ann credit=5
    at 500 run r1 on n1: check users/1 credit>4 credit<5
    at 510 run r2 on n1: update users/1 credit+=-6; check users/1 credit>=0
    at 520 run r3 on n1: check users/1 name!=Bob boss!=null name=Bob
    at 530 run r4 on n1: check users/1 name=ann
    at 540 run r5 on n1: delete users/1; check users/1
    at 550 run r6 on n1: absent users/1
    at 700 run ok on n1: absent users/2; insert users/2 boss=1; check users/2 name=null credit<=0 credit>=0 boss=1
    """
  output = """
         0 ms  commit  setup on n1
       100 ms  prune   history through commit 1: 1 dropped, 0 kept
       500 ms  refuse  r1 on n1: users/1 has credit=5, which fails credit<5
       510 ms  refuse  r2 on n1: users/1 has credit=-1, which fails credit>=0
       520 ms  refuse  r3 on n1: users/1 has boss=null, which fails boss!=null
       530 ms  refuse  r4 on n1: users/1 has name=Ann, which fails name=ann
       540 ms  refuse  r5 on n1: users/1 doesn't exist
       550 ms  refuse  r6 on n1: users/1 already exists
       700 ms  commit  ok on n1
       800 ms  prune   history through commit 2: 2 dropped, 0 kept

    users/1 name=Ann credit=5 boss=null
    users/2 name=null credit=0 boss=1

    2 committed, 0 aborted, 6 refused, 0 lost.
    Retries: 0 made, 0 committed.
    The network dropped 0 of 0 messages.
    Every node reached the same verdicts, and has the same rows.
    """
  expect_output("run --retries 2 --rows", script, output)
}

test "a malformed check is bad input" with scenarios {
  script = """
    table users name credit:number
    at 0 run a on n1: check users/1 credit>=1
    at 5 run b on n1: check users/1 name>=Ann
    """
  expect certify("run", script) == rejected("line 3: >= needs a number column")
}

test "two doctors can't both go off call, each trusting the other to stay" with scenarios {
  script = """
    table doctors on_call
    at 0 run setup on n1: insert doctors/ann on_call=yes; insert doctors/bob on_call=yes
    at 500 run ann_off on n2: check doctors/bob on_call=yes; update doctors/ann on_call=no
    at 500 run bob_off on n3 for 40: check doctors/ann on_call=yes; update doctors/bob on_call=no
    """
  output = """
         4 ms  commit  setup on n1
       119 ms  prune   history through commit 1: 2 dropped, 0 kept
       504 ms  commit  ann_off on n2
       547 ms  abort   bob_off on n3: doctors/ann was checked, but ann_off wrote it
       592 ms  prune   history through commit 2: 1 dropped, 0 kept

    doctors/ann on_call=no
    doctors/bob on_call=yes

    2 committed, 1 aborted, 0 refused, 0 lost.
    The network dropped 0 of 190 messages.
    Every node reached the same verdicts, and has the same rows.
    """
  expect_output("run --rows", script, output)
}

test "a check loses to any write since it began, and other conflicts come first" with scenarios {
  script = """
    nodes 1
    table users credit:number
    table bans
    at 0 run setup on n1: insert users/1 credit=5; insert users/2
    at 1001 run writer on n1 for 16: update users/1 credit+=1
    at 1002 run early on n1 for 11: check users/1 credit=5; absent bans/1
    at 1003 run late on n1 for 44: check users/2 credit>=0; check users/1 credit>=0
    at 1004 run clean on n1 for 47: absent bans/1; insert users/3
    at 1005 run both on n1 for 53: check users/2; update users/1 credit=0
    at 1025 run ban on n1: insert bans/1
    at 1036 run unban on n1: delete bans/1; update users/2 credit=7
    """
  output = """
         0 ms  commit  setup on n1
       100 ms  prune   history through commit 1: 2 dropped, 0 kept
      1013 ms  commit  early on n1
      1017 ms  commit  writer on n1
      1025 ms  commit  ban on n1
      1036 ms  commit  unban on n1
      1047 ms  abort   late on n1: users/2 was checked, but unban wrote it
      1051 ms  abort   clean on n1: bans/1 was checked, but unban wrote it
      1058 ms  abort   both on n1: users/1 was written first by writer
      1158 ms  prune   history through commit 5: 4 dropped, 0 kept

    users/1 credit=6
    users/2 credit=7

    5 committed, 3 aborted, 0 refused, 0 lost.
    The network dropped 0 of 0 messages.
    Every node reached the same verdicts, and has the same rows.
    """
  expect_output("run --rows", script, output)
}

test "with checks and retries, a shop sells just what's in stock" with scenarios {
  script = """
    nodes 1
    table items stock:number
    table orders item->items
    at 0 run setup on n1: insert items/pen stock=2
    at 1003 run a on n1 for 11: {buy_pen}; insert orders/a item=pen
    at 1004 run b on n1 for 13: {buy_pen}; insert orders/b item=pen
    at 1005 run c on n1 for 17: {buy_pen}; insert orders/c item=pen
    """
  output = """
         0 ms  commit  setup on n1
       100 ms  prune   history through commit 1: 1 dropped, 0 kept
      1014 ms  commit  a on n1
      1017 ms  abort   b on n1: items/pen was written first by a
      1022 ms  abort   c on n1: items/pen was written first by a
      1030 ms  commit  b#2 on n1
      1039 ms  abort   c#2 on n1: items/pen was written first by b#2
      1039 ms  refuse  c#3 on n1: items/pen has stock=0, which fails stock>=1
      1114 ms  prune   history through commit 3: 4 dropped, 0 kept

    items/pen stock=0
    orders/a item=pen
    orders/b item=pen

    3 committed, 0 aborted, 1 refused, 0 lost.
    Retries: 3 made, 1 committed.
    The network dropped 0 of 0 messages.
    Every node reached the same verdicts, and has the same rows.
    """
  expect_output("run --retries 3 --rows", script, output)
}

test "a transaction counts once, by its last try" with scenarios {
  script = """
    nodes 1
    table items sold:number
    at 0 run setup on n1: insert items/pen
    at 1003 run a on n1 for 11: update items/pen sold+=1
    at 1004 run b on n1 for 13: update items/pen sold+=1
    at 1005 run c on n1 for 17: update items/pen sold+=1
    at 1006 run d on n1 for 305: update items/pen sold+=1
    at 1503 crash n1 for 50
    """
  output = """
         0 ms  commit  setup on n1
       100 ms  prune   history through commit 1: 1 dropped, 0 kept
      1014 ms  commit  a on n1
      1017 ms  abort   b on n1: items/pen was written first by a
      1022 ms  abort   c on n1: items/pen was written first by a
      1030 ms  commit  b#2 on n1
      1039 ms  abort   c#2 on n1: items/pen was written first by b#2
      1311 ms  abort   d on n1: items/pen was written first by b#2
      1411 ms  prune   history through commit 3: 1 dropped, 0 kept
      1503 ms  crash   n1
      1503 ms  lose    d#2 on n1: the node is down
      1553 ms  restart n1

    items/pen sold=2

    3 committed, 1 aborted, 0 refused, 1 lost.
    Retries: 3 made, 1 committed.
    The network dropped 0 of 0 messages.
    Every node reached the same verdicts, and has the same rows.
    """
  expect_output("run --retries 1 --rows", script, output)
}

test "a retry runs afresh, so it can be refused" with scenarios {
  script = """
    nodes 1
    table users email:unique
    table orders user->users
    at 0 run setup on n1: insert users/1
    at 1001 run join_b on n1 for 26: insert users/3 email=dee
    at 1002 run buy on n1 for 33: insert orders/1 user=1
    at 1013 run join_a on n1: insert users/2 email=dee; delete users/1
    """
  output = """
         0 ms  commit  setup on n1
       100 ms  prune   history through commit 1: 1 dropped, 0 kept
      1013 ms  commit  join_a on n1
      1027 ms  abort   join_b on n1: users/3 needs users.email=dee, which join_a stored in users/2
      1027 ms  refuse  join_b#2 on n1: users/3 needs users.email=dee, which is in users/2
      1035 ms  abort   buy on n1: orders/1 refers to users/1, which join_a deleted
      1035 ms  refuse  buy#2 on n1: orders/1 refers to users/1, which doesn't exist
      1127 ms  prune   history through commit 2: 4 dropped, 0 kept

    users/2 email=dee

    2 committed, 0 aborted, 2 refused, 0 lost.
    Retries: 2 made, 0 committed.
    The network dropped 0 of 0 messages.
    Every node reached the same verdicts, and has the same rows.
    """
  expect_output("run --retries 100 --rows", script, output)
}

test "--retries is from 0 to 100" with scenarios {
  expect output_of("run shop.txt --rows --retries 0") == shop_output
  expect_bad_option("retries", each("101", "-1", "1.5", "many"))
}

test "a try that times out is followed on the next node, and n1 follows the last" with scenarios {
  script = """
    {pen_shop(5)}
    at 500 isolate n3 for 1000
    at 603 run buy on n3 for 14: {buy_pen}
    """
  output = """
         4 ms  commit  setup on n1
       119 ms  prune   history through commit 1: 1 dropped, 0 kept
       500 ms  isolate n3
       817 ms  timeout buy on n3: no verdict after 200 ms
       839 ms  commit  buy#2 on n1
      1500 ms  rejoin  n3
      1516 ms  abort   buy on n3: items/pen was written first by buy#2
      1602 ms  prune   history through commit 2: 1 dropped, 0 kept

    items/pen stock=4

    2 committed, 0 aborted, 0 refused, 0 lost.
    Retries: 1 made, 1 committed.
    The network dropped 357 of 728 messages.
    Every node reached the same verdicts, and has the same rows.
    """
  expect_output("run --timeout 200 --retries 3 --rows", script, output)
}

test "with no tries left, a try times out and may still commit" with scenarios {
  script = """
    {pen_shop(5)}
    at 500 isolate n3 for 1000
    at 603 run buy on n3 for 14: {buy_pen}
    """
  output = """
         4 ms  commit  setup on n1
       119 ms  prune   history through commit 1: 1 dropped, 0 kept
       500 ms  isolate n3
       817 ms  timeout buy on n3: no verdict after 200 ms
      1500 ms  rejoin  n3
      1504 ms  commit  buy on n3
      1608 ms  prune   history through commit 2: 1 dropped, 0 kept

    items/pen stock=4

    2 committed, 0 aborted, 0 refused, 0 lost.
    The network dropped 352 of 724 messages.
    Every node reached the same verdicts, and has the same rows.
    """
  expect_output("run --timeout 200 --rows", script, output)
}

test "a transaction moves on past each silent node in turn" with scenarios {
  script = """
    nodes 5
    {pen_shop(5)}
    at 500 isolate n4 n5 for 1000
    at 603 run buy on n4: {buy_pen}
    """
  output = """
         4 ms  commit  setup on n1
       120 ms  prune   history through commit 1: 1 dropped, 0 kept
       500 ms  isolate n4 n5
       756 ms  timeout buy on n4: no verdict after 153 ms
       909 ms  timeout buy#2 on n5: no verdict after 153 ms
       920 ms  commit  buy#3 on n1
      1500 ms  rejoin  n4 n5
      1508 ms  abort   buy#2 on n5: items/pen was written first by buy#3
      1508 ms  abort   buy on n4: items/pen was written first by buy#3
      1598 ms  prune   history through commit 2: 1 dropped, 0 kept

    items/pen stock=4

    2 committed, 0 aborted, 0 refused, 0 lost.
    Retries: 2 made, 1 committed.
    The network dropped 1115 of 2580 messages.
    Every node reached the same verdicts, and has the same rows.
    """
  expect_output("run --timeout 153 --retries 2 --rows", script, output)
}

test "a try times out while its node is down, and its late abort starts nothing" with scenarios {
  script = """
    {pen_shop(1)}
    at 500 isolate n3 for 1000
    at 603 run buy on n3: {buy_pen}
    at 650 crash n3 for 400
    at 700 run rival on n2: {buy_pen}
    """
  output = """
         4 ms  commit  setup on n1
       119 ms  prune   history through commit 1: 1 dropped, 0 kept
       500 ms  isolate n3
       650 ms  crash   n3
       711 ms  commit  rival on n2
       807 ms  timeout buy on n3: no verdict after 204 ms
       807 ms  refuse  buy#2 on n1: items/pen has stock=0, which fails stock>=1
      1050 ms  restart n3
      1500 ms  rejoin  n3
      1508 ms  abort   buy on n3: items/pen was written first by rival
      1596 ms  prune   history through commit 2: 1 dropped, 0 kept

    items/pen stock=0

    2 committed, 0 aborted, 1 refused, 0 lost.
    Retries: 1 made, 0 committed.
    The network dropped 214 of 514 messages.
    Every node reached the same verdicts, and has the same rows.
    """
  expect_output("run --timeout 204 --retries 2 --rows", script, output)
}

test "a retry that's lost on the next node moves on to the one after" with scenarios {
  script = """
    nodes 5
    {pen_shop(5)}
    at 500 isolate n3 for 1000
    at 603 run buy on n3: {buy_pen}
    at 700 crash n4 for 300
    """
  output = """
         4 ms  commit  setup on n1
       120 ms  prune   history through commit 1: 1 dropped, 0 kept
       500 ms  isolate n3
       700 ms  crash   n4
       807 ms  timeout buy on n3: no verdict after 204 ms
       807 ms  lose    buy#2 on n4: the node is down
       819 ms  commit  buy#3 on n5
      1000 ms  restart n4
      1500 ms  rejoin  n3
      1516 ms  abort   buy on n3: items/pen was written first by buy#3
      1587 ms  prune   history through commit 2: 1 dropped, 0 kept

    items/pen stock=4

    2 committed, 0 aborted, 0 refused, 0 lost.
    Retries: 2 made, 1 committed.
    The network dropped 710 of 2432 messages.
    Every node reached the same verdicts, and has the same rows.
    """
  expect_output("run --timeout 204 --retries 2 --rows", script, output)
}

test "the timeout counts from when a try is submitted" with scenarios {
  script = """
    {pen_shop(5)}
    at 603 run buy on n3 for 14: {buy_pen}
    """
  output = """
         4 ms  commit  setup on n1
       119 ms  prune   history through commit 1: 1 dropped, 0 kept
       621 ms  commit  buy on n3
       707 ms  prune   history through commit 2: 1 dropped, 0 kept

    items/pen stock=4

    2 committed, 0 aborted, 0 refused, 0 lost.
    Retries: 0 made, 0 committed.
    The network dropped 0 of 174 messages.
    Every node reached the same verdicts, and has the same rows.
    """
  expect_output("run --timeout 7 --retries 1 --rows", script, output)
}

test "after a timeout and then an abort, the next try stays on the aborted try's node"
    with scenarios {
  script = """
    {pen_shop(5)}
    at 500 isolate n3 for 1000
    at 603 run buy on n3 for 34: {buy_pen}
    at 842 run rival on n2: {buy_pen}
    """
  output = """
         4 ms  commit  setup on n1
       119 ms  prune   history through commit 1: 1 dropped, 0 kept
       500 ms  isolate n3
       840 ms  timeout buy on n3: no verdict after 203 ms
       856 ms  commit  rival on n2
       875 ms  abort   buy#2 on n1: items/pen was written first by rival
       920 ms  commit  buy#3 on n1
      1500 ms  rejoin  n3
      1514 ms  abort   buy on n3: items/pen was written first by buy#3
      1524 ms  prune   history through commit 3: 1 dropped, 0 kept

    items/pen stock=3

    3 committed, 0 aborted, 0 refused, 0 lost.
    Retries: 2 made, 1 committed.
    The network dropped 359 of 684 messages.
    Every node reached the same verdicts, and has the same rows.
    """
  expect_output("run --timeout 203 --retries 2 --rows", script, output)
}

test "--timeout is from 1 to 4,294,967,295" with scenarios {
  expect certify("run shop.txt --timeout 1").exit_code == 0
  expect output_of("run shop.txt --rows --timeout 4294967295") == shop_output
  expect_bad_option("timeout", each("0", "4294967296", "-1", "1.5", "200ms"))
}

test "--each-node prints a timeout once, as it is" with scenarios {
  script = "table t\nat 0 isolate n3 for 500\nat 10 run a on n3: insert t/1"
  expect_excerpt("run --timeout 200 --each-node", script, ["timeout"], """
    210 ms  timeout a on n3: no verdict after 200 ms
    """)
}

test "an order that committed before its node went silent isn't sold again" with scenarios {
  lines = """
    at 50 run buy on n3: update items/pen stock+=-1
    at 52 {each("isolate", "crash")} n3 for 500
    """
  expect_sale("--delay 1 --timeout 100 --retries 5", lines, """
    52 ms  commit  buy on n3
    150 ms  timeout buy on n3: no verdict after 100 ms
    150 ms  refuse  buy#2 on n1: buy has already committed
    items/pen stock=4
    2 committed, 0 aborted, 0 refused, 0 lost.
    Retries: 1 made, 0 committed.
    """)
}

test "an order whose retry loses to its own first try isn't sold again" with scenarios {
  lines = """
    at 40 isolate n3 for 150
    at 50 run buy on n3 for 30: update items/pen stock+=-1
    """
  expect_sale("--delay 1 --timeout 100 --retries 5", lines, """
    180 ms  timeout buy on n3: no verdict after 100 ms
    192 ms  commit  buy on n3
    212 ms  abort   buy#2 on n1: items/pen was written first by buy
    212 ms  refuse  buy#3 on n1: buy has already committed
    items/pen stock=4
    2 committed, 0 aborted, 0 refused, 0 lost.
    Retries: 2 made, 0 committed.
    """)
}

test "a transaction that only checks may commit twice, and counts once" with scenarios {
  lines = """
    at 50 run buy on n3: check items/pen stock>=1
    at 52 isolate n3 for 500
    """
  expect_sale("--delay 1 --timeout 100 --retries 5", lines, """
    52 ms  commit  buy on n3
    150 ms  timeout buy on n3: no verdict after 100 ms
    151 ms  commit  buy#2 on n1
    items/pen stock=5
    2 committed, 0 aborted, 0 refused, 0 lost.
    Retries: 1 made, 1 committed.
    """)
}

test "a verdict in the last millisecond is in time, and one in the next isn't" with scenarios {
  (timeout, late) = each((2, ""), (1, "51 ms  timeout buy on n1: no verdict after 1 ms\n"))
  expect_sale(
    "--delay 1 --timeout {timeout}",
    "at 50 run buy on n1: update items/pen stock+=-1",
    """
      51 ms  commit  buy on n1
      {late}items/pen stock=4
      2 committed, 0 aborted, 0 refused, 0 lost.
      """,
  )
}

test "the buyer of the last pen is told that the order has committed" with scenarios {
  script = """
    table items stock:number
    table users
    at 0 run setup on n1: insert items/pen stock=1
    at 600 run buy on n3: {buy_pen}
    at 601 crash n3 for 1000
    at 2000 run join on n3: insert users/1
    at 2001 crash n3 for 1000
    """
  output = """
         4 ms  commit  setup on n1
       119 ms  prune   history through commit 1: 1 dropped, 0 kept
       601 ms  crash   n3
       604 ms  commit  buy on n3
       800 ms  timeout buy on n3: no verdict after 200 ms
       800 ms  refuse  buy#2 on n1: buy has already committed
      1601 ms  restart n3
      1694 ms  prune   history through commit 2: 1 dropped, 0 kept
      2001 ms  crash   n3
      2008 ms  commit  join on n3
      2200 ms  timeout join on n3: no verdict after 200 ms
      2200 ms  refuse  join#2 on n1: join has already committed
      3001 ms  restart n3
      3098 ms  prune   history through commit 3: 1 dropped, 0 kept

    items/pen stock=0
    users/1

    3 committed, 0 aborted, 0 refused, 0 lost.
    Retries: 2 made, 0 committed.
    The network dropped 0 of 348 messages.
    Every node reached the same verdicts, and has the same rows.
    """
  expect_output("run --timeout 200 --retries 3 --rows", script, output)
}

test "with a timeout, a first try on a node that's down moves on" with scenarios {
  script = """
    {pen_shop(5)}
    at 500 crash n3 for 1000
    at 600 run buy on n3 for 14: {buy_pen}
    """
  output = """
         4 ms  commit  setup on n1
       119 ms  prune   history through commit 1: 1 dropped, 0 kept
       500 ms  crash   n3
       600 ms  lose    buy on n3: the node is down
       615 ms  commit  buy#2 on n1
      1500 ms  restart n3
      1591 ms  prune   history through commit 2: 1 dropped, 0 kept

    items/pen stock=4

    2 committed, 0 aborted, 0 refused, 0 lost.
    Retries: 1 made, 1 committed.
    The network dropped 0 of 216 messages.
    Every node reached the same verdicts, and has the same rows.
    """
  expect_output("run --timeout 200 --retries 3 --rows", script, output)
}

test "a try that a crash loses moves on once all of that crash's nodes are down" with scenarios {
  script = """
    nodes 5
    {pen_shop(5)}
    at 600 run buy on n4 for 30: {buy_pen}
    at 610 crash n4 n5 for 500
    """
  output = """
         4 ms  commit  setup on n1
       120 ms  prune   history through commit 1: 1 dropped, 0 kept
       610 ms  crash   n4
       610 ms  lose    buy on n4: the node is down
       610 ms  crash   n5
       610 ms  lose    buy#2 on n5: the node is down
       648 ms  commit  buy#3 on n1
      1110 ms  restart n4
      1110 ms  restart n5
      1206 ms  prune   history through commit 2: 1 dropped, 0 kept

    items/pen stock=4

    2 committed, 0 aborted, 0 refused, 0 lost.
    Retries: 2 made, 1 committed.
    The network dropped 0 of 828 messages.
    Every node reached the same verdicts, and has the same rows.
    """
  expect_output("run --timeout 200 --retries 2 --rows", script, output)
}

test "a transaction ends as lost once it has no tries left" with scenarios {
  script = """
    nodes 1
    {pen_shop(5)}
    at 600 run buy on n1 for 30: {buy_pen}
    at 610 crash n1 for 5
    """
  output = """
         0 ms  commit  setup on n1
       100 ms  prune   history through commit 1: 1 dropped, 0 kept
       610 ms  crash   n1
       610 ms  lose    buy on n1: the node is down
       610 ms  lose    buy#2 on n1: the node is down
       610 ms  lose    buy#3 on n1: the node is down
       615 ms  restart n1

    items/pen stock=5

    1 committed, 0 aborted, 0 refused, 1 lost.
    Retries: 2 made, 0 committed.
    The network dropped 0 of 0 messages.
    Every node reached the same verdicts, and has the same rows.
    """
  expect_output("run --timeout 200 --retries 2 --rows", script, output)
}

test "a crash prints its losses, and then each moves on as far as it has to" with scenarios {
  lines = """
    at 50 run buy_a on n2 for 30: update items/pen stock+=-1
    at 55 run buy_b on n3 for 60: update items/pen stock+=-1
    at 56 run buy_c on n2 for 90: update items/pen stock+=-1
    at 60 crash n3 n2 for 5
    """
  expect_sale("--delay 1 --timeout 100 --retries 2", lines, """
    60 ms  lose    buy_b on n3: the node is down
    60 ms  lose    buy_a on n2: the node is down
    60 ms  lose    buy_c on n2: the node is down
    60 ms  lose    buy_a#2 on n3: the node is down
    60 ms  lose    buy_c#2 on n3: the node is down
    91 ms  commit  buy_a#3 on n1
    121 ms  abort   buy_b#2 on n1: items/pen was written first by buy_a#3
    151 ms  abort   buy_c#3 on n1: items/pen was written first by buy_a#3
    183 ms  commit  buy_b#3 on n1
    items/pen stock=3
    3 committed, 1 aborted, 0 refused, 0 lost.
    Retries: 6 made, 2 committed.
    """)
}

test "each lost try has moved on to a running node before the next one moves" with scenarios {
  script = """
    nodes 4
    table t
    at 0 run a on n1 for 30: insert t/1
    at 0 run b on n1 for 30: insert t/2
    at 10 crash n1 n2 n3 for 5
    """
  expect_excerpt("run --timeout 100 --retries 3", script, ["lose"], """
    10 ms  lose    a on n1: the node is down
    10 ms  lose    b on n1: the node is down
    10 ms  lose    a#2 on n2: the node is down
    10 ms  lose    a#3 on n3: the node is down
    10 ms  lose    b#2 on n2: the node is down
    10 ms  lose    b#3 on n3: the node is down
    """)
}

test "a doubled = in a check is bad input, and charges nobody twice" with scenarios {
  script = """
    table orders state charges:number
    at 0 run setup on n1: insert orders/1 state=paid charges=1
    at 500 run pay on n1: check orders/1 state{each("!==", "==")}paid; update orders/1 state=paid charges+=1
    """
  expect certify("run", script) == rejected("line 3: the value '=paid' can't begin with =")
}

test "a no-break space between two values is bad input" with scenarios {
  script = """
    table users name email:unique
    at 0 run a on n1: insert users/1 name=Ann\u{a0}email=a
    at 500 run b on n1: insert users/2 email=a
    """
  expect certify("run", script)
    == rejected("line 2: the line has a no-break space (U+00A0), which isn't a space or a tab")
}

test "a file whose lines end in a lone CR is bad input, though it starts with a comment"
    with scenarios {
  expect certify("run", "# A shop\rtable items\rat 0 run a on n1: insert items/pen\r")
    == rejected("line 1: a carriage return (CR) has text after it; end lines with LF or CRLF")
}

test "CRLF, tabs, a no-break space in a comment and a later = in a value are fine" with scenarios {
  script = """
    # Zoë\u{a0}signs up\r
    nodes 1\r
    table users name token:unique\r
    at 0 run a on n1: insert users/1\tname=Zoë token=YQ==\r
    at 10 run b on n1: check users/1 token=YQ== name!=a=b\r

    """
  output = """
         0 ms  commit  a on n1
        10 ms  commit  b on n1
       100 ms  prune   history through commit 2: 2 dropped, 0 kept

    users/1 name=Zoë token=YQ==

    2 committed, 0 aborted, 0 refused, 0 lost.
    The network dropped 0 of 0 messages.
    Every node reached the same verdicts, and has the same rows.
    """
  expect_output("run --rows", script, output)
}
