// Makes up scenarios and networks for model.tests.
import random
import ../network { Settings }

pub type Nodes = u32 where 1 <= it <= 5

pub table Weather | loss: network.Loss | repeats: network.Percent | max_delay: network.Delay {
  calm            | 0                  | 0                        | 2
  rough           | 15                 | 15                       | 10
  stormy          | 60                 | 50                       | 20
}

pub fn Weather.settings(self, seed: Int) -> Settings {
  Settings { seed, loss: @loss, repeats: @repeats, max_delay: @max_delay }
}

// A hundred transactions, two crashes and two partitions.
pub fn random_lines(
  edit rng: random.Rng,
  nodes: Nodes,
  weather: Weather,
  body_of: fn(edit random.Rng) -> Text,
) -> Text {
  var script = ""
  span = 100 * weather.max_delay
  for number in 0..100 {
    body = body_of(edit rng)
    script.add("at {rng.below(span)} run t{number} on n{rng.between(1, nodes)}")
    script.add(" for {rng.below(span / 5)}: {body}\n")
  }

  for kind in ["crash", "crash", "isolate", "isolate"] {
    script.add("at {rng.below(span)} {kind} n{rng.between(1, nodes)} for {rng.below(span / 3)}\n")
  }

  script
}

// With four rows that refer to each other, rows come back after a delete, unique values change
// hands and references form cycles.
fn crowded_statement(edit rng: random.Rng) -> Text {
  row = "t/{rng.below(4)}"
  match rng.below(7) {
    0 => "insert {row} code={rng.below(3)}"
    1 => "insert {row} boss={rng.below(4)}"
    2 => "update {row} code={rng.below(3)}"
    3 => "update {row} boss={rng.below(4)}"
    4 => "update {row} boss=null code=null n+=1"
    else => "delete {row}"
  }
}

pub fn crowded_statements(edit rng: random.Rng) -> Text {
  List.filled_by(rng.between(1, 2), _ => crowded_statement(edit rng)).join(";")
}

// A few items are sold, restocked, withdrawn and brought back. Most transactions check one item,
// and many write another.
pub fn checking_statements(edit rng: random.Rng) -> Text {
  (item, other) = ("items/{rng.below(3)}", "items/{rng.below(3)}")
  condition = "stock{["=", "!=", "<", "<=", ">", ">="][rng.below(6)]}{rng.below(4)}"
  match rng.below(10) {
    0..=1 => "absent {item}; insert {item} stock=2"
    2..=3 => "check {item} stock>=1; update {item} stock+=-1"
    4 => "update {item} stock+=1; check {other} {condition}"
    5 => "check {item} {condition}; check {other} code!=null"
    6 => "check {item} code=null; update {other} code={rng.below(2)}"
    7 => "absent {item}; check {other}; insert orders/{rng.below(3)}"
    8 => "check {item}; delete {other}"
    else => "check {other}; absent orders/{rng.below(3)}"
  }
}

// Nothing in these statements would stop one from taking effect twice.
pub fn repeatable_statements(edit rng: random.Rng) -> Text {
  counter = "counters/{rng.below(5)}"
  match rng.below(6) {
    0 => "check {counter}"
    1 => "insert orders/9; delete orders/9"
    else => "update {counter} n+=1"
  }
}

pub fn mixed_statements(edit rng: random.Rng) -> Text {
  if rng.chance(0.5) { checking_statements(edit rng) } else { crowded_statements(edit rng) }
}

pub fn repeatable_or_checking_statements(edit rng: random.Rng) -> Text {
  if rng.chance(0.5) { repeatable_statements(edit rng) } else { checking_statements(edit rng) }
}
