     4 ms  commit  setup on n1
   119 ms  prune   history through commit 1: 4 dropped, 0 kept
   201 ms  commit  spend_70 on n1
   211 ms  abort   spend_60 on n2: users/1 was written first by spend_70
   297 ms  prune   history through commit 2: 2 dropped, 0 kept
   403 ms  commit  join_a on n2
   438 ms  abort   join_b on n3: users/5 needs users.email=dee, which join_a stored in users/4
   494 ms  prune   history through commit 3: 2 dropped, 0 kept
   607 ms  commit  close_2 on n1
   644 ms  abort   buy_pen on n2: orders/1 refers to users/2, which close_2 deleted
   702 ms  prune   history through commit 4: 2 dropped, 0 kept
   812 ms  commit  buy_ink on n2
   835 ms  abort   close_3 on n3: users/3 is the parent of orders/2, which buy_ink wrote
   892 ms  prune   history through commit 5: 2 dropped, 0 kept
  1008 ms  commit  top_up on n1
  1020 ms  commit  buy_cup on n2
  1020 ms  commit  buy_jar on n3
  1093 ms  prune   history through commit 8: 5 dropped, 0 kept
  1200 ms  isolate n1
  1303 ms  commit  connected on n3
  1700 ms  rejoin  n1
  1709 ms  abort   cut_off on n1: orders/2 was written first by connected
  1803 ms  prune   history through commit 9: 2 dropped, 0 kept

orders/2 user=3 item=toner
orders/3 user=1 item=cup
orders/4 user=1 item=jar
users/1 email=ann credit=35
users/3 email=null credit=0
users/4 email=dee credit=0

9 committed, 5 aborted, 0 refused, 0 lost.
The network dropped 203 of 938 messages.
Every node reached the same verdicts, and has the same rows.
