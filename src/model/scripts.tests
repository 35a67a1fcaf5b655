// Makes up scenarios and networks for model.tests.
import random
import ../network { Settings }
import ../workload { Shape }

const counters = 5

// Long faults start and end on a few of the times that a scenario can name, which are days apart.
pub const eras = 6
pub const era = 700_000_000
pub const long_faults = 3

pub type Nodes = u32 where 1 <= it <= 5

// The kinds of transaction. Their statements are at the end of this file.
pub type Kind = crowded | checking | repeatable

pub table Weather | loss: network.Loss | repeats: network.Percent | max_delay: network.Delay {
  calm            | 0                  | 0                        | 2
  rough           | 15                 | 15                       | 10
  stormy          | 60                 | 50                       | 20
}

pub fn Weather.settings(self, seed: Int) -> Settings {
  Settings { seed, loss: @loss, repeats: @repeats, max_delay: @max_delay }
}

// What `generate` prints.
pub fn generated_script(seed: Int, nodes: Nodes) -> Text {
  var script = ""
  shape = Shape { seed, nodes, transactions: 60, faults: 2 }
  workload.generate(shape, line => script.add("{line}\n"))
  script
}

// A hundred transactions, each of one of these kinds, with two crashes and two partitions.
pub fn busy_script(edit rng: random.Rng, nodes: Nodes, weather: Weather, kinds: [Kind]) -> Text {
  var script = opening(nodes, kinds)
  span = 100 * weather.max_delay
  for number in 0..100 {
    statements = kinds[rng.below(kinds.size)].statements(edit rng)
    script.add("at {rng.below(span)} run t{number} on {any_node(edit rng, nodes)}")
    script.add(" for {rng.below(span / 5)}: {statements}\n")
  }

  for fault in ["crash", "crash", "isolate", "isolate"] {
    script.add(
      "at {rng.below(span)} {fault} {any_node(edit rng, nodes)} for {rng.below(span / 3)}\n"
    )
  }

  script
}

// Crashes of several nodes overlap each other and the tries, and many lines share a millisecond.
pub fn crashing_script(edit rng: random.Rng, nodes: Nodes) -> Text {
  var script = opening(nodes, [:repeatable])
  for number in 0..40 {
    (start, length) = (20 + 2 * rng.below(30), 2 * rng.below(6))
    victims = List.filled_by(rng.between(1, 3), _ => any_node(edit rng, nodes))
    script.add(match rng.below(10) {
      0 => "at {start} isolate {victims.join(" ")} for {length}\n"
      1..=2 => "at {start} crash {victims.join(" ")} for {length}\n"
      else =>
        "at {start} run t{number} on {victims[0]} for {length}: {repeatable_statements(edit rng)}\n"
    })
  }

  script
}

// A few inserts, among faults that last for whole eras.
pub fn long_fault_script(edit rng: random.Rng, nodes: Nodes) -> Text {
  var script = opening(nodes, [])
  for number in 0..12 {
    start = rng.below(eras) * era + rng.below(5)
    script.add("at {start} run t{number} on {any_node(edit rng, nodes)}: insert t/{number}\n")
  }

  for _ in 0..long_faults {
    (start, fault) = (rng.below(eras), if rng.chance(0.5) { "crash" } else { "isolate" })
    victims = "{any_node(edit rng, nodes)} {any_node(edit rng, nodes)}"
    length = rng.between(1, eras - start) * era
    script.add("at {start * era + rng.below(5)} {fault} {victims} for {length}\n")
  }

  script
}

// The nodes, every table, and the rows that transactions of these kinds need from the start.
fn opening(nodes: Nodes, kinds: [Kind]) -> Text {
  var script = """
    nodes {nodes}
    table t code:unique boss->t n:number
    table items stock:number code:unique
    table orders
    table counters n:number

    """
  if kinds.has(Kind.repeatable) {
    for key in 0..counters {
      script.add("at 0 run setup{key} on n1: insert counters/{key}\n")
    }
  }

  script
}

fn any_node(edit rng: random.Rng, nodes: Nodes) -> Text { "n{rng.between(1, nodes)}" }

fn Kind.statements(self, edit rng: random.Rng) -> Text {
  match self {
    :crowded => List.filled_by(rng.between(1, 2), _ => crowded_statement(edit rng)).join(";")
    :checking => checking_statements(edit rng)
    :repeatable => repeatable_statements(edit rng)
  }
}

// With four rows that refer to each other, rows come back after a delete, unique values change
// hands and references form cycles.
fn crowded_statement(edit rng: random.Rng) -> Text {
  row = "t/{rng.below(4)}"
  match rng.below(7) {
    0 => "insert {row} code={rng.below(3)}"
    1 => "insert {row} boss={rng.below(4)}"
    2 => "update {row} code={rng.below(3)}"
    3 => "update {row} boss={rng.below(4)}"
    4 => "update {row} boss=null code=null n+=1"
    else => "delete {row}"
  }
}

// A few items are sold, restocked, withdrawn and brought back. Most transactions check one item,
// and many write another.
fn checking_statements(edit rng: random.Rng) -> Text {
  (item, other) = ("items/{rng.below(3)}", "items/{rng.below(3)}")
  condition = "stock{["=", "!=", "<", "<=", ">", ">="][rng.below(6)]}{rng.below(4)}"
  match rng.below(10) {
    0..=1 => "absent {item}; insert {item} stock=2"
    2..=3 => "check {item} stock>=1; update {item} stock+=-1"
    4 => "update {item} stock+=1; check {other} {condition}"
    5 => "check {item} {condition}; check {other} code!=null"
    6 => "check {item} code=null; update {other} code={rng.below(2)}"
    7 => "absent {item}; check {other}; insert orders/{rng.below(3)}"
    8 => "check {item}; delete {other}"
    else => "check {other}; absent orders/{rng.below(3)}"
  }
}

// Nothing in these statements would stop one from taking effect twice.
fn repeatable_statements(edit rng: random.Rng) -> Text {
  counter = "counters/{rng.below(counters)}"
  match rng.below(6) {
    0 => "check {counter}"
    1 => "insert orders/9; delete orders/9"
    else => "update {counter} n+=1"
  }
}
