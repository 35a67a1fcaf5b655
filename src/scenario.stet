// A workload: the cluster, its tables, and what happens when. README.md describes the text form.
import ./millis { Millis, max_millis }
import ./schema { Schema }
import ./statement_parser { parse_statement }
import ./syntax { Mistake, parse_name }
import ./transaction { Transaction }

const default_nodes = 3
const padding = ascii_set(" \t")

pub data Scenario {
  nodes: Size,
  schema: Schema,
  transactions: List<Transaction>,
  steps: List<Step>,
}

pub data Step { start: Millis, duration: Millis, activity: Activity }

pub type Activity =
  // The first try at the transaction with this place. It runs at the start, and is submitted at the
  // end.
  | run(node: Size, transaction: Size)
  | crash(nodes: List<Size>)
  | isolate(nodes: List<Size>)

pub data InvalidLine { number: Int, message: Text }

pub fn node_name(id: Size) -> Text { "n{id + 1}" }

pub fn parse(text: Str) -> Scenario {
  var parser = Parser {}
  for index, line in text.lines() {
    parser.read_line(line.trim_end_chars("\r").trim_chars(padding)) catch e {
      fail InvalidLine { number: index + 1, message: e.message }
    }
  }

  Scenario {
    nodes: parser.node_count(),
    schema: take parser.schema,
    transactions: take parser.transactions,
    steps: take parser.steps,
  }
}

type Parser {
  nodes: Size? = none,
  schema: Schema = Schema.new(),
  transactions: List<Transaction> = [],
  steps: List<Step> = [],
  names: Set<Text> = Set(),
}

fn Parser.node_count(self) -> Size { @nodes else default_nodes }

fn Parser.read_line(edit self, line: Str) {
  // An editor may show what follows as a new line, so not even a comment may hide it.
  if line.has('\r') {
    fail Mistake { message: "a carriage return (CR) has text after it; end lines with LF or CRLF" }
  }

  if line.is_empty() or line.starts_with("#") { return }

  for c in line.chars { check_character(c) }

  words = line.words().list()
  match words {
    ["nodes", count] => @read_nodes(count)
    ["table", name, ..] => @schema.declare(name, words[2..])
    ["at", ..] => @read_step(line)
    else => fail Mistake { message: "expected 'nodes COUNT', 'table NAME ...' or 'at MS ...'" }
  }
}

fn check_character(c: Char) {
  if c is ' ' | '\t' { return }

  // It would look like a gap between two words, but join them.
  if c.is_space() {
    name = if c == '\u{a0}' { "a no-break space" } else { "white space" }
    code = Int(c).hex(4).upper_ascii()
    fail Mistake { message: "the line has {name} (U+{code}), which isn't a space or a tab" }
  }

  // Keys and values are printed as they are, so they mustn't be able to drive a terminal.
  if c.is_unsafe_to_print() { fail Mistake { message: "the line has a control character" } }
}

fn Parser.read_nodes(edit self, word: Str) {
  if @nodes is not none or not @steps.is_empty() {
    fail Mistake { message: "'nodes' can only come once, before every 'at'" }
  }

  if word.to_int() is some(count) and count >= 1 { @nodes = Size.of(count) }
  if @nodes is none { fail Mistake { message: "'{word}' isn't a number of nodes" } }
}

fn Parser.read_step(edit self, line: Str) {
  (head, body) = line.cut(':')
  var words = head.words().list(), duration: Millis = 0
  if words.last_items(2) is ["for", length] {
    duration = parse_millis(length)
    words.truncate(words.size - 2)
  }

  activity: Activity = match words {
    [_, _, "run", name, "on", node] if body is some(statements) =>
      :run(@parse_node(node), @read_transaction(name, statements))
    [_, _, "crash", _, ..] if body is none => :crash(@parse_nodes(words[3..]))
    [_, _, "isolate", _, ..] if body is none => :isolate(@parse_nodes(words[3..]))
    else => fail Mistake {
      message: "expected 'run NAME on NODE: STATEMENTS', 'crash NODES' or 'isolate NODES'",
    }
  }

  @steps.push(Step { start: parse_millis(words[1]), duration, activity })
}

// Returns its place among the transactions.
fn Parser.read_transaction(edit self, word: Str, body: Str) -> Size {
  name = parse_name(word)
  if not @names.add(name) {
    fail Mistake { message: "there's already a transaction {name}" }
  }

  statements = body.split(';').map(text => parse_statement(@schema, text))
  @transactions.push(Transaction { name, statements })
  @transactions.size - 1
}

fn Parser.parse_nodes(self, words: [Str]) -> List<Size> {
  Set.of(words.map(word => @parse_node(word))).keys()
}

fn Parser.parse_node(self, word: Str) -> Size {
  if word.strip_prefix("n")?.to_int() is some(number) and 1 <= number <= @node_count() {
    return number - 1
  }

  fail Mistake { message: "'{word}' isn't a node from n1 to n{@node_count()}" }
}

fn parse_millis(word: Str) -> Millis {
  if word.to_int() is some(number) and Millis.of(number) is some(time) { return time }
  fail Mistake { message: "'{word}' isn't a number of milliseconds from 0 to {max_millis}" }
}
