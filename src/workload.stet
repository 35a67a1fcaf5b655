// Makes up a scenario for a web shop.
//
// It can't know which transactions will commit, so it's arranged for most to name rows that exist.
// The regular users and their standing orders are never deleted. Each round adds one guest, whom
// the next round may give an order, or delete, or both at once.
import cli
import random
import ./scenario { node_name }

pub type Count = u32 where it >= 1
pub type Length = Int where 0 <= it <= 800_000_000  // More would run past the last millisecond.

pub data Shape {
  seed: Int = 1,              // the seed for the workload's choices
  nodes: Count = 3,           // how many nodes there are
  transactions: Length = 40,  // how many transactions follow the setup
  users: Count = 4,           // how many regular users they compete for
  faults: u32 = 0,            // how many crashes and partitions there are
}

pub Shape is cli.Cli

const round_size = 6

// These are in milliseconds.
const setup_time = 100
const spacing = 5
const longest_transaction = 15
const longest_fault = 300

type Shop { shape: Shape, rng: random.Rng }

// Passes each line of the scenario to `emit`.
pub fn generate(shape: Shape, emit: fn(Str)) {
  var shop = Shop { shape, rng: random.new(shape.seed) }
  emit("nodes {shape.nodes}")
  emit("table users email:unique credit:number")
  emit("table orders user->users")
  emit("at 0 run setup on n1: {setup(shape.users)}")
  for _ in 0..shape.faults { emit(shop.fault()) }
  for number in 1..=shape.transactions { emit(shop.transaction(number)) }
}

fn setup(users: Int) -> Text {
  var text = "insert users/guest0"
  for user in 1..=users {
    text.add("; insert users/{user}; insert orders/standing{user}")
  }

  text
}

fn Shop.fault(edit self) -> Text {
  start = setup_time + @rng.between(0, @shape.transactions * spacing)
  kind = if @rng.chance(0.5) { "crash" } else { "isolate" }
  count = @rng.between(1, Int(@shape.nodes).ceil_div(2))
  victims = Set.of(List.filled_by(count, _ => @node())).keys()
  "at {start} {kind} {victims.join(" ")} for {@rng.between(1, longest_fault)}"
}

fn Shop.transaction(edit self, number: Int) -> Text {
  start = setup_time + number * spacing
  duration = @rng.between(0, longest_transaction)
  "at {start} run t{number} on {@node()} for {duration}: {@statements(number)}"
}

fn Shop.statements(edit self, number: Int) -> Text {
  round = (number - 1) / round_size
  if number % round_size == 1 { return "insert users/guest{round + 1}" }

  user = @rng.between(1, @shape.users)
  match @rng.below(10) {
    0..=1 => "update users/{user} credit+=25"
    2..=3 => "insert orders/{number} user={user}; update users/{user} credit+=-10"
    4..=5 => "insert users/new{number} email=mail{round}"
    6 => "update users/{user} email=mail{round}"
    7 => "insert orders/{number} user=guest{round}"
    8 => "update orders/standing{user} user=guest{round}"
    else => "delete users/guest{round}"
  }
}

fn Shop.node(edit self) -> Text { node_name(@rng.below(@shape.nodes)) }
