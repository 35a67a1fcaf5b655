# Two buyers, on different nodes, want the last pen.
table items stock:number
at 0 run setup on n1: insert items/pen stock=1
at 200 run ann on n2: check items/pen stock>=1; update items/pen stock+=-1
at 200 run bob on n3: check items/pen stock>=1; update items/pen stock+=-1
