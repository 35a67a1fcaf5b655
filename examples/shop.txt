# Races between three nodes that all take writes.
nodes 3
table users email:unique credit:number
table orders user->users item

at 0 run setup on n1: insert users/1 email=ann credit=100; insert users/2; insert users/3

# Two nodes spend the same credit.
at 200 run spend_70 on n1: update users/1 credit+=-70
at 200 run spend_60 on n2: update users/1 credit+=-60

# Two different rows take the same email.
at 400 run join_a on n2: insert users/4 email=dee
at 400 run join_b on n3 for 30: insert users/5 email=dee

# A new order races the delete of its user, once each way round.
at 600 run close_2 on n1: delete users/2
at 600 run buy_pen on n2 for 30: insert orders/1 user=2 item=pen
at 800 run buy_ink on n2: insert orders/2 user=3 item=ink
at 800 run close_3 on n3 for 30: delete users/3

# These share a parent, but don't conflict.
at 1000 run top_up on n1: update users/1 credit+=5
at 1000 run buy_cup on n2: insert orders/3 user=1 item=cup
at 1000 run buy_jar on n3: insert orders/4 user=1 item=jar

# A node that's cut off starts first, but the majority orders the other write first.
at 1200 isolate n1 for 500
at 1210 run cut_off on n1: update orders/2 item=quill
at 1220 run connected on n3: update orders/2 item=toner
