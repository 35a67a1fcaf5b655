// Replays whole runs on a plain model of the spec. The model keeps every committed state, has no
// index, never prunes, and calls none of the nodes' code. From a run it takes only the agreed
// order, and how many commits each transaction saw.
import random
import ./audit
import ./network { Settings }
import ./rows { Cell, Row, RowId }
import ./scenario { Scenario }
import ./simulation { Outcome }
import ./transaction { Statement }
import ./workload { Shape }

type State = Map<RowId, Row>

// The rows that a transaction wrote, and its own view of the database afterward.
data Effect { name: Text, written: List<RowId>, view: State }

fn is_consistent(state: State) -> Bool {
  state.all((_, row) => row.all(cell => match cell {
    :unique(_) => state.count((_, other) => other.has(cell)) == 1
    :reference(parent) => state.has(parent)
    else => true
  }))
}

fn effect_of(name: Str, statements: [Statement], take view: State) -> Effect? {
  for statement in statements {
    id = statement.row
    if view.has(id) == (statement.action is :insert(_)) { return none }
    match statement.action {
      :insert(row) => view[id] = row
      :delete => _ = view.swap_remove(id)
      :update(assignments) => for assignment in assignments {
        match assignment {
          :set(at, cell) => view[id][at] = cell
          :add(at, amount) => if view[id][at] is :number(n) { view[id][at] = :number(n + amount) }
        }
      }
    }
  }

  if not is_consistent(view) { return none }
  Effect { name, written: statements.map(statement => statement.row), view }
}

fn rows_conflict(a: Effect, a_id: RowId, b: Effect, b_id: RowId) -> Bool {
  if not (a.written.has(a_id) and b.written.has(b_id)) { return false }
  a_id == b_id or match (a.view.get(a_id), b.view.get(b_id)) {
    (some(a_row), some(b_row)) => a_row.any(cell => cell is :unique(_) and b_row.has(cell))
    (some(child), none) => child.has(Cell.reference(b_id))
    (none, some(child)) => child.has(Cell.reference(a_id))
    (none, none) => false
  }
}

fn in_conflict(a: Effect, b: Effect) -> Bool {
  a.written.any(a_id => b.written.any(b_id => rows_conflict(a, a_id, b, b_id)))
}

fn after(take state: State, effect: Effect) -> State {
  for id in effect.written {
    if effect.view.get(id) is some(row) { state[id] = row } else { _ = state.swap_remove(id) }
  }

  state
}

fn expect_model_agrees(plan: Scenario, outcome: Outcome) {
  var requests = Map<Text, List<Statement>>()
  var states: List<State> = [Map()]
  var commits = List<Effect>()
  for step in plan.steps {
    if step.activity is :run(_, request) { requests[request.name] = request.statements }
  }

  for record in outcome.records {
    :ruled(0, :certified(name, _, snapshot, verdict)) = record.event else continue
    effect =
      effect_of(name, requests[name], states[snapshot]) else panic("it should've been refused")
    concurrent = commits[snapshot..]
    expect (verdict is :commit) == not concurrent.any(other => in_conflict(effect, other))
    if verdict is :conflict(conflict) {
      expect concurrent.any(other => {
        other.name == conflict.winner.name
          and rows_conflict(effect, conflict.row, other, conflict.winner.row)
      })
    } else {
      expect verdict is :commit
      states.push(after(states[commits.size], effect))
      commits.push(effect)
      expect is_consistent(states[commits.size])
    }
  }

  for record in outcome.records {
    :refused(_, name, snapshot, _) = record.event else continue
    expect effect_of(name, requests[name], states[snapshot]) is none
  }

  for node in outcome.nodes {
    expect node.replica.database.store.rows == states[commits.size]
    expect node.replica.certifier.history.is_empty()
  }
}

fn expect_correct_run(script: Str, settings: Settings) {
  plan = scenario.parse(script)
  outcome = simulation.run(plan, settings)
  expect audit.find_breach(plan, outcome) is none
  expect_model_agrees(plan, outcome)
}

type Nodes = u32 where 1 <= it <= 5

table Weather | loss: network.Loss | repeats: network.Percent | max_delay: network.Delay {
  calm        | 0                  | 0                        | 2
  rough       | 15                 | 15                       | 10
  stormy      | 60                 | 50                       | 20
}

fn Weather.settings(self, seed: Int) -> Settings {
  Settings { seed, loss: @loss, repeats: @repeats, max_delay: @max_delay }
}

test "generated workloads match the model" (seed: Int, nodes: Nodes, weather: Weather) {
  var script = ""
  workload.generate(
    Shape { seed, nodes, transactions: 60, faults: 2 },
    line => script.add("{line}\n"),
  )
  expect_correct_run(script, weather.settings(seed))
}

// With four rows that refer to each other, rows come back after a delete, unique values change
// hands and references form cycles.
fn crowded_statement(edit rng: random.Rng) -> Text {
  row = "t/{rng.below(4)}"
  match rng.below(7) {
    0 => "insert {row} code={rng.below(3)}"
    1 => "insert {row} boss={rng.below(4)}"
    2 => "update {row} code={rng.below(3)}"
    3 => "update {row} boss={rng.below(4)}"
    4 => "update {row} boss=null code=null n+=1"
    else => "delete {row}"
  }
}

test "a crowded table matches the model" (seed: Int, nodes: Nodes, weather: Weather) {
  var rng = random.new(seed), script = "nodes {nodes}\ntable t code:unique boss->t n:number\n"
  span = 100 * weather.max_delay
  for number in 0..100 {
    body = List.filled_by(rng.between(1, 2), _ => crowded_statement(edit rng)).join(";")
    script.add("at {rng.below(span)} run t{number} on n{rng.between(1, nodes)}")
    script.add(" for {rng.below(span / 5)}: {body}\n")
  }

  for kind in ["crash", "crash", "isolate", "isolate"] {
    script.add("at {rng.below(span)} {kind} n{rng.between(1, nodes)} for {rng.below(span / 3)}\n")
  }

  expect_correct_run(script, weather.settings(seed))
}
