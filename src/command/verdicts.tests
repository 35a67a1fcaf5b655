// Why a try commits, is aborted or is refused.
import server/scenarios
import ./harness { expect_output }

test "a transaction that never reaches the stream says why" with scenarios {
  script = """
    nodes 1
    table t code:unique boss->t n:number
    at 0 run a on n1: insert t/1 code=x n=1; insert t/2 boss=1
    at 1 run b on n1: insert t/1
    at 2 run c on n1: delete t/3
    at 3 run d on n1: update t/1 n+=9223372036854775807
    at 4 run e on n1: update t/2 code=x
    at 5 run f on n1: update t/2 boss=3
    at 6 run g on n1: delete t/1
    at 7 crash n1 for 2
    at 8 run h on n1: delete t/2
    """
  output = """
         0 ms  commit  a on n1
         1 ms  refuse  b on n1: t/1 already exists
         2 ms  refuse  c on n1: t/3 doesn't exist
         3 ms  refuse  d on n1: a number in t/1 would overflow
         4 ms  refuse  e on n1: t/2 needs t.code=x, which is in t/1
         5 ms  refuse  f on n1: t/2 refers to t/3, which doesn't exist
         6 ms  refuse  g on n1: t/1 is the parent of t/2
         7 ms  crash   n1
         8 ms  lose    h on n1: the node is down
         9 ms  restart n1
       100 ms  prune   history through commit 1: 4 dropped, 0 kept

    1 committed, 0 aborted, 6 refused, 1 lost.
    The network dropped 0 of 0 messages.
    Every node reached the same verdicts, and has the same rows.
    """
  expect_output("run", script, output)
}

test "a parent with a child stays, unique values can swap, and shorter keys print first"
    with scenarios {
  script = """
    nodes 1
    table users email:unique credit:number
    table orders user->users
    at 0 run setup on n1: insert users/10 email=a credit=1; insert users/9 email=b; insert users/ann
    at 10 run close on n1 for 20: delete users/ann
    at 20 run buy on n1: insert orders/1 user=ann
    at 40 run close_again on n1: delete users/ann
    at 50 run swap on n1: update users/10 email=b; update users/9 email=a
    at 60 run top_up on n1: update users/10 credit+=9223372036854775807
    """
  output = """
         0 ms  commit  setup on n1
        20 ms  commit  buy on n1
        30 ms  abort   close on n1: users/ann is the parent of orders/1, which buy wrote
        40 ms  refuse  close_again on n1: users/ann is the parent of orders/1
        50 ms  commit  swap on n1
        60 ms  refuse  top_up on n1: a number in users/10 would overflow
       100 ms  prune   history through commit 3: 7 dropped, 0 kept

    orders/1 user=ann
    users/9 email=a credit=0
    users/10 email=b credit=1
    users/ann email=null credit=0

    3 committed, 1 aborted, 2 refused, 0 lost.
    The network dropped 0 of 0 messages.
    Every node reached the same verdicts, and has the same rows.
    """
  expect_output("run --rows", script, output)
}

test "a check that fails refuses its transaction for good, and says why" with scenarios {
  script = """
    nodes 1
    table users name credit:number boss->users
    at 0 run setup on n1: insert users/1 name=Ann credit=5
    at 500 run r1 on n1: check users/1 credit>4 credit<5
    at 510 run r2 on n1: update users/1 credit+=-6; check users/1 credit>=0
    at 520 run r3 on n1: check users/1 name!=Bob boss!=null name=Bob
    at 530 run r4 on n1: check users/1 name=ann
    at 540 run r5 on n1: delete users/1; check users/1
    at 550 run r6 on n1: absent users/1
    at 700 run ok on n1: absent users/2; insert users/2 boss=1; check users/2 name=null credit<=0 credit>=0 boss=1
    """
  output = """
         0 ms  commit  setup on n1
       100 ms  prune   history through commit 1: 1 dropped, 0 kept
       500 ms  refuse  r1 on n1: users/1 has credit=5, which fails credit<5
       510 ms  refuse  r2 on n1: users/1 has credit=-1, which fails credit>=0
       520 ms  refuse  r3 on n1: users/1 has boss=null, which fails boss!=null
       530 ms  refuse  r4 on n1: users/1 has name=Ann, which fails name=ann
       540 ms  refuse  r5 on n1: users/1 doesn't exist
       550 ms  refuse  r6 on n1: users/1 already exists
       700 ms  commit  ok on n1
       800 ms  prune   history through commit 2: 2 dropped, 0 kept

    users/1 name=Ann credit=5 boss=null
    users/2 name=null credit=0 boss=1

    2 committed, 0 aborted, 6 refused, 0 lost.
    Retries: 0 made, 0 committed.
    The network dropped 0 of 0 messages.
    Every node reached the same verdicts, and has the same rows.
    """
  expect_output("run --retries 2 --rows", script, output)
}

test "two doctors can't both go off call, each trusting the other to stay" with scenarios {
  script = """
    table doctors on_call
    at 0 run setup on n1: insert doctors/ann on_call=yes; insert doctors/bob on_call=yes
    at 500 run ann_off on n2: check doctors/bob on_call=yes; update doctors/ann on_call=no
    at 500 run bob_off on n3 for 40: check doctors/ann on_call=yes; update doctors/bob on_call=no
    """
  output = """
         4 ms  commit  setup on n1
       119 ms  prune   history through commit 1: 2 dropped, 0 kept
       504 ms  commit  ann_off on n2
       547 ms  abort   bob_off on n3: doctors/ann was checked, but ann_off wrote it
       592 ms  prune   history through commit 2: 1 dropped, 0 kept

    doctors/ann on_call=no
    doctors/bob on_call=yes

    2 committed, 1 aborted, 0 refused, 0 lost.
    The network dropped 0 of 190 messages.
    Every node reached the same verdicts, and has the same rows.
    """
  expect_output("run --rows", script, output)
}

test "a check loses to any write since it began, and other conflicts come first" with scenarios {
  script = """
    nodes 1
    table users credit:number
    table bans
    at 0 run setup on n1: insert users/1 credit=5; insert users/2
    at 1001 run writer on n1 for 16: update users/1 credit+=1
    at 1002 run early on n1 for 11: check users/1 credit=5; absent bans/1
    at 1003 run late on n1 for 44: check users/2 credit>=0; check users/1 credit>=0
    at 1004 run clean on n1 for 47: absent bans/1; insert users/3
    at 1005 run both on n1 for 53: check users/2; update users/1 credit=0
    at 1025 run ban on n1: insert bans/1
    at 1036 run unban on n1: delete bans/1; update users/2 credit=7
    """
  output = """
         0 ms  commit  setup on n1
       100 ms  prune   history through commit 1: 2 dropped, 0 kept
      1013 ms  commit  early on n1
      1017 ms  commit  writer on n1
      1025 ms  commit  ban on n1
      1036 ms  commit  unban on n1
      1047 ms  abort   late on n1: users/2 was checked, but unban wrote it
      1051 ms  abort   clean on n1: bans/1 was checked, but unban wrote it
      1058 ms  abort   both on n1: users/1 was written first by writer
      1158 ms  prune   history through commit 5: 4 dropped, 0 kept

    users/1 credit=6
    users/2 credit=7

    5 committed, 3 aborted, 0 refused, 0 lost.
    The network dropped 0 of 0 messages.
    Every node reached the same verdicts, and has the same rows.
    """
  expect_output("run --rows", script, output)
}
