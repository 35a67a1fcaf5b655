fn mistake_in(text: Str) -> Text {
  _ = parse(text) catch e { return "{e.number}: {e.message}" }
  "none"
}

test "each kind of line is read" {
  scenario = parse("""
    # A comment.
    nodes 5
    table notes text

    at 7 run first on n5 for 20: insert notes/1 text=12:30; delete notes/2
    at 3 crash n2 for 100
    at 0 isolate n1 n3 n1
    """)
  expect scenario.nodes == 5
  expect scenario.steps[0] is Step { start: 7, duration: 20, activity: :run(4, request) }
    and request.name == "first"
    and request.statements.map(statement => statement.action)
      == [:insert([:text("12:30")]), :delete]
  expect scenario.steps[1] == Step { start: 3, duration: 100, activity: :crash([1]) }
  expect scenario.steps[2] == Step { start: 0, duration: 0, activity: :isolate([0, 2]) }
}

test "a mistake is reported with its line" {
  expect mistake_in("\nnodes 0") == "2: '0' isn't a number of nodes"
  expect mistake_in("at 0 crash n3\nnodes 2") == "2: 'nodes' can only come once, before every 'at'"
  expect mistake_in("at 0 crash n4") == "1: 'n4' isn't a node from n1 to n3"
  expect mistake_in("at -1 crash n1")
    == "1: '-1' isn't a number of milliseconds from 0 to 4294967295"
  expect mistake_in("at 0 crash n1 for 4294967296").contains("isn't a number of milliseconds")
  expect mistake_in(each("at", "at for 5", "at 0 run a on n1", "at 0 crash for 5"))
    .contains("expected 'run")
  expect mistake_in("hello").contains("expected 'nodes COUNT'")
  expect mistake_in("table a\u{1b}") == "1: the line has a control character"
  expect mistake_in("table t\nat 0 run a on n1: insert t/1\nat 0 run a on n2: insert t/2")
    == "3: there's already a transaction a"
}
