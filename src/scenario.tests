fn mistake_in(text: Str) -> Text {
  _ = parse(text) catch e { return "{e.number}: {e.message}" }
  "none"
}

test "each kind of line is read" {
  scenario = parse("""
    # A comment.
    nodes 5
    table notes text

    at 7 run first on n5 for 20: insert notes/1 text=12:30; delete notes/2
    at 3 crash n2 for 100
    at 0 isolate n1 n3 n1
    """)
  expect scenario.nodes == 5
  expect scenario.steps[0] == Step { start: 7, duration: 20, activity: :run(4, 0) }
  expect scenario.transactions is [request]
    and request.name == "first"
    and request.statements.map(statement => statement.action)
      == [:insert([:text("12:30")]), :delete]
  expect scenario.steps[1] == Step { start: 3, duration: 100, activity: :crash([1]) }
  expect scenario.steps[2] == Step { start: 0, duration: 0, activity: :isolate([0, 2]) }
}

test "a mistake is reported with its line" {
  expect mistake_in("\nnodes 0") == "2: '0' isn't a number of nodes"
  expect mistake_in("at 0 crash n3\nnodes 2") == "2: 'nodes' can only come once, before every 'at'"
  expect mistake_in("at 0 crash n4") == "1: 'n4' isn't a node from n1 to n3"
  expect mistake_in("at -1 crash n1")
    == "1: '-1' isn't a number of milliseconds from 0 to 4294967295"
  expect mistake_in("at 0 crash n1 for 4294967296").contains("isn't a number of milliseconds")
  expect mistake_in(each("at", "at for 5", "at 0 run a on n1", "at 0 crash for 5"))
    .contains("expected 'run")
  expect mistake_in("hello").contains("expected 'nodes COUNT'")
  expect mistake_in("table a\u{1b}") == "1: the line has a control character"
  expect mistake_in("table t\nat 0 run a on n1: insert t/1\nat 0 run a on n2: insert t/2")
    == "3: there's already a transaction a"
}

// Each kind of line. The comments are the third and the last.
const sample: List<Text> = [
  "nodes 2",
  "table users name email:unique",
  " # Ann signs up.",
  "at 0 run a on n1 for 5: insert users/1 name=Ann email=a; check users/1 name!=Bob",
  "",
  "at 3 crash n2",
  "# The end.",
]

// Unicode's White_Space, without the space, the tab, LF and CR.
const odd_spaces: Str = "\u{b}\u{c}\u{85}\u{a0}\u{1680}\u{2000}\u{2001}\u{2002}\u{2003}\u{2004}"
  + "\u{2005}\u{2006}\u{2007}\u{2008}\u{2009}\u{200a}\u{2028}\u{2029}\u{202f}\u{205f}\u{3000}"

test "wherever odd white space is put, it's in a comment or it's named as a mistake" {
  space = each(odd_spaces.char_list())
  for index, line in sample {
    for at in 0..=line.size {
      var lines = copy sample
      lines[index].insert(at, "{space}")
      if line[..at].has('#') {
        expect parse(lines.join("\n")) == parse(sample.join("\n"))
      } else {
        mistake = mistake_in(lines.join("\n"))
        expect mistake.starts_with("{index + 1}: ") and mistake.is_ascii()
        expect mistake.contains("U+{Int(space).hex(4).upper_ascii()}")
      }
    }
  }
}

test "spaces and tabs are alike, and may pad a line" {
  gap = each("\t", " \t ")
  padded = sample.map(line => "{gap}{line.replace(" ", gap)}{gap}")
  expect parse(padded.join("\n")) == parse(sample.join("\n"))
}

test "however its lines end, a scenario is read whole, or the CR that hides text is named" {
  text = sample.map(line => line + each("\n", "\r\n", "\r")).join("")
  lines = text.split('\n').list()
  if lines.find_where(line => line.cut('\r').1 is some(rest) and not rest.is_blank()) is some(at) {
    expect mistake_in(text).starts_with("{at + 1}: a carriage return")
  } else {
    expect parse(text) == parse(sample.join("\n"))
  }
}

test "CRs at the very end of a line are ignored" {
  expect parse("# A comment.\r\r\nnodes 2 \r\r\n\r\r\ntable t\r") == parse("nodes 2\ntable t")
  expect mistake_in("nodes 2\r \n").starts_with("1: a carriage return")
}

test "a CR before text is a mistake wherever it is in a line" {
  index = each(0..sample.size)
  for at in 0..sample[index].size {
    var lines = copy sample
    lines[index].insert(at, "\r")
    expect mistake_in(lines.join("\n")).starts_with("{index + 1}: a carriage return")
  }
}
