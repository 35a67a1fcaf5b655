# n3 crashes just after it submits an order, and n4 is down already.
nodes 5
table items stock:number
at 0 run setup on n1: insert items/pen stock=5
at 500 crash n4 for 1000
at 600 run buy on n3: update items/pen stock+=-1
at 601 crash n3 for 1000
