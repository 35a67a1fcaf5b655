// Replays whole runs on a plain model of the spec. The model keeps every committed state, has no
// index, never prunes, and calls none of the nodes' code. From a run it takes only the agreed
// order, when each node reached each verdict, how many of those that came with an abort a retry
// saw, and the order of one crash's losses. It works out the rest from the scenario.
import random
import ./audit
import ./network { Settings }
import ./node { Ruling }
import ./rows { Cell, Row, RowId }
import ./scenario { Scenario }
import ./simulation { Outcome, Record }
import ./transaction { Condition, Statement }
import ./tries { Retries, RetryPolicy, Timeout, one_try, without_timeout }
import ./workload { Shape }

type State = Map<RowId, Row>

// The rows that a transaction wrote and checked, and its own view of the database afterward.
data Effect { name: Text, written: List<RowId>, checked: List<RowId>, view: State }

fn is_consistent(state: State) -> Bool {
  state.all((_, row) => row.all(cell => match cell {
    :unique(_) => state.count((_, other) => other.has(cell)) == 1
    :reference(parent) => state.has(parent)
    else => true
  }))
}

fn meets(row: [Cell], condition: Condition) -> Bool {
  symbol = condition.comparison.symbol
  if row[condition.column] == condition.cell { return ["=", "<=", ">="].has(symbol) }
  symbol == "!="
    or (row[condition.column] is :number(found)
      and condition.cell is :number(given)
      and symbol.starts_with(if found < given { "<" } else { ">" }))
}

fn effect_of(name: Str, statements: [Statement], take view: State) -> Effect? {
  var written = List<RowId>(), checked = List<RowId>()
  for statement in statements {
    id = statement.row
    if statement.action is :check(_) | :absent { checked.push(id) } else { written.push(id) }
    if view.has(id) == (statement.action is :insert(_) | :absent) { return none }
    match statement.action {
      :insert(row) => view[id] = row
      :delete => _ = view.swap_remove(id)
      :check(conditions) => if not conditions.all(condition => meets(view[id], condition)) {
        return none
      }
      :absent => {}
      :update(assignments) => for assignment in assignments {
        match assignment {
          :set(at, cell) => view[id][at] = cell
          :add(at, amount) => if view[id][at] is :number(n) { view[id][at] = :number(n + amount) }
        }
      }
    }
  }

  if not is_consistent(view) { return none }
  Effect { name, written, checked, view }
}

fn rows_conflict(a: Effect, a_id: RowId, b: Effect, b_id: RowId) -> Bool {
  if not (a.written.has(a_id) and b.written.has(b_id)) { return false }
  a_id == b_id or match (a.view.get(a_id), b.view.get(b_id)) {
    (some(a_row), some(b_row)) => a_row.any(cell => cell is :unique(_) and b_row.has(cell))
    (some(child), none) => child.has(Cell.reference(b_id))
    (none, some(child)) => child.has(Cell.reference(a_id))
    (none, none) => false
  }
}

fn in_conflict(a: Effect, b: Effect) -> Bool {
  a.written.any(a_id => b.written.any(b_id => rows_conflict(a, a_id, b, b_id)))
}

// The first row that it checked and one of the others wrote, with the last of them to write it.
fn overwritten_check(effect: Effect, others: [Effect]) -> (RowId, Text)? {
  for id in effect.checked {
    if others.last_where(other => other.written.has(id)) is some(other) { return (id, other.name) }
  }

  none
}

// Whether one of these commits wrote rows for the same transaction as this try.
fn has_taken_effect(name: Str, commits: [Effect]) -> Bool {
  commits.any(other => other.name.cut('#').0 == name.cut('#').0 and not other.written.is_empty())
}

fn after(take state: State, effect: Effect) -> State {
  for id in effect.written {
    if effect.view.get(id) is some(row) { state[id] = row } else { _ = state.swap_remove(id) }
  }

  state
}

// A time, and a place among the things that happen then. Lines go in the order that they're
// written.
type Instant = (Int, Int)

data Span { start: Instant, end: Instant }

data Request {
  node: Size,
  span: Span,
  statements: List<Statement>,
  commits_before_abort: Int? = none,  // Only a retry after an abort has this.
}

data Fault { nodes: List<Size>, span: Span }

data Timetable {
  nodes: Size,
  timeout: Timeout?,
  requests: Map<Text, Request> = Map(),
  crashes: List<Fault> = [],
  partitions: List<Fault> = [],
}

fn timetable_of(plan: Scenario, timeout: Timeout? = none) -> Timetable {
  var timetable = Timetable { nodes: plan.nodes, timeout }
  for line, step in plan.steps {
    span = Span { start: (step.start, 2 * line), end: (step.start + step.duration, 2 * line + 1) }
    match step.activity {
      :run(node, request) => timetable.requests[request.name] = Request {
        node,
        span,
        statements: request.statements,
      }
      :crash(nodes) => timetable.crashes.push(Fault { nodes, span })
      :isolate(nodes) => timetable.partitions.push(Fault { nodes, span })
    }
  }

  timetable
}

// Whether a verdict that the try's own node reaches at this time comes after its timeout.
fn Timetable.is_late(self, name: Str, time: Int) -> Bool {
  @timeout is some(limit) and time - @requests[name].span.end.0 > limit
}

fn Timetable.node_after(self, node: Size) -> Size {
  if node == @nodes - 1 { 0 } else { node + 1 }
}

// Adds a try, if one is left, for each timeout, each abort that's in time and, with a timeout, each
// loss. It's submitted after the lines for its time. The timeouts and losses are the run's, and
// `expect_right_timeouts` and `expected_ending` check them.
fn Timetable.add_retries(edit self, plan: Scenario, outcome: Outcome, retries: Retries) {
  var commits = List.filled(@nodes, 0)
  for at, record in outcome.records {
    place = 2 * plan.steps.size + at
    match record.event {
      :ruled(judge, :certified(_, _, _, :commit)) => commits[judge] += 1
      :ruled(judge, :certified(name, _, _, _)) => {
        if judge != @requests[name].node or @is_late(name, record.time) { continue }
        @add_try_after(name, retries, judge, @instant_of(name, record), place, commits[judge])
      }
      :timed_out(silent, name, _) => {
        start = (record.time, Int.max_value())
        @add_try_after(name, retries, @node_after(silent), start, place, none)
      }
      :lost(down, name) if @timeout is not none => {
        request = @requests[name]
        start = @loss(request) else panic("it shouldn't have been lost")

        // A retry that's lost as it begins passes on its turn.
        turn = if name.has('#') and start == request.span.start {
          request.span.end.1
        } else {
          place
        }

        @add_try_after(name, retries, @node_after(down), start, turn, none)
      }
      else => {}
    }
  }
}

fn Timetable.add_try_after(
  edit self,
  name: Str,
  retries: Retries,
  node: Size,
  start: Instant,
  place: Int,
  commits_before_abort: Int?,
) {
  (transaction, suffix) = name.cut('#')
  number = suffix?.to_int() else 1
  if number > retries { return }

  previous = @requests[name]
  end = (start.0 + previous.span.end.0 - previous.span.start.0, place)
  @requests["{transaction}#{number + 1}"] = Request {
    ..previous,
    node,
    span: Span { start, end },
    commits_before_abort,
  }
}

// Just the tries with late verdicts time out, each on the dot, in the order of their submissions.
fn expect_right_timeouts(timetable: Timetable, outcome: Outcome) {
  var expected = List<(Instant, Record)>()
  for record in outcome.records {
    limit = timetable.timeout else break
    :ruled(judge, :certified(name, _, _, _)) = record.event else continue
    request = timetable.requests[name]
    if judge != request.node or not timetable.is_late(name, record.time) { continue }

    submitted = request.span.end
    expected.push(
      (submitted, Record { time: submitted.0 + limit, event: :timed_out(judge, name, limit) })
    )
  }

  expect outcome.records.filter(record => record.event is :timed_out(_, _, _))
    == expected.sorted_by(entry => entry.0).map(entry => entry.1)
}

fn Span.covers(self, from: Instant, to: Instant) -> Bool { @start <= from and to < @end }

fn Timetable.is_down(self, node: Size, from: Instant, to: Instant) -> Bool {
  @crashes.any(crash => crash.nodes.has(node) and crash.span.covers(from, to))
}

// When its node first crashes while the transaction is open.
fn Timetable.interruption(self, request: Request) -> Instant? {
  @crashes
    .filter(crash => crash.nodes.has(request.node))
    .map(crash => crash.span.start)
    .filter(start => request.span.covers(start, start))
    .min()
}

// When a try is lost, unless it's refused first.
fn Timetable.loss(self, request: Request) -> Instant? {
  start = request.span.start
  if @is_down(request.node, start, start) { start } else { @interruption(request) }
}

// Messages arrive after the lines for their time. A lone node needs none, and rules as it submits.
fn Timetable.instant_of(self, name: Str, verdict: Record) -> Instant {
  if @nodes == 1 { @requests[name].span.end } else { (verdict.time, Int.max_value()) }
}

// How many commits the try's node may have applied when it began. A retry after an abort has every
// commit before the abort, and may have those that its node reached along with it. Any other try
// has one answer.
fn Timetable.snapshots(self, request: Request, outcome: Outcome) -> List<Int> {
  most = outcome.records.count(record => {
    record.event is :ruled(judge, :certified(name, _, _, :commit))
      and judge == request.node
      and @instant_of(name, record) <= request.span.start
  })

  least = request.commits_before_abort else most
  List.filled_by(most - least + 1, extra => least + extra)
}

// Whether most of the nodes could have heard of the transaction by this instant.
fn Timetable.could_have_majority(self, request: Request, by: Instant) -> Bool {
  submitted = request.span.end
  in_reach = List.filled_by(@nodes, id => id).count(id => {
    not @is_down(id, submitted, by) and not @partitions.any(cut => {
      cut.span.covers(submitted, by) and cut.nodes.has(id) != cut.nodes.has(request.node)
    })
  })

  submitted <= by and in_reach * 2 > @nodes
}

// Checks each verdict, and returns the commits and the state after each.
fn expect_right_verdicts(timetable: Timetable, outcome: Outcome) -> (List<Effect>, List<State>) {
  var states: List<State> = [Map()]
  var commits = List<Effect>()
  for record in outcome.records {
    :ruled(judge, :certified(name, origin, snapshot, verdict)) = record.event else continue
    request = timetable.requests[name]
    instant = timetable.instant_of(name, record)
    expect record.time == instant.0
    expect timetable.could_have_majority(request, instant)
    expect not timetable.is_down(judge, instant, instant)
    if judge != 0 { continue }

    expect origin == request.node and timetable.snapshots(request, outcome).has(snapshot)
    effect =
      effect_of(name, request.statements, states[snapshot]) else panic("it should've been refused")
    concurrent = commits[snapshot..]
    expect (verdict is :conflict(_)) == concurrent.any(other => in_conflict(effect, other))
    if verdict is :conflict(conflict) {
      expect concurrent.any(other => {
        other.name == conflict.winner.name
          and rows_conflict(effect, conflict.row, other, conflict.winner.row)
      })
    } else if overwritten_check(effect, concurrent) is some(reason) {
      expect verdict is :stale_check(winner) and (winner.row, winner.name) == reason
    } else {
      expect verdict is :commit
      states.push(after(states[commits.size], effect))

      // No other try of it has taken effect.
      expect not has_taken_effect(name, commits)

      // Run by itself at its place in the order, it passes its checks and leaves the same rows.
      expect effect_of(name, request.statements, states[commits.size])?.view == states.last()
      commits.push(effect)
      expect is_consistent(states[commits.size])
    }
  }

  (commits, states)
}

type Ending = lost(node: Size, time: Int) | refused(node: Size, time: Int) | certified

fn expected_ending(timetable: Timetable, name: Str, seen: State, commits: [Effect]) -> Ending {
  request = timetable.requests[name]
  start = request.span.start
  if timetable.is_down(request.node, start, start) { return :lost(request.node, start.0) }
  if effect_of(name, request.statements, seen) is none or has_taken_effect(name, commits) {
    return :refused(request.node, start.0)
  }

  if timetable.interruption(request) is some(crash) { return :lost(request.node, crash.0) }
  :certified
}

fn endings_of(outcome: Outcome) -> Map<Text, List<Ending>> {
  var endings = Map<Text, List<Ending>>()
  for record in outcome.records {
    match record.event {
      :lost(node, name) => endings.get_or_insert(name, []).push(:lost(node, record.time))
      :refused(node, name, _, _) =>
        endings.get_or_insert(name, []).push(:refused(node, record.time))
      :ruled(0, :certified(name, _, _, _)) => endings.get_or_insert(name, []).push(:certified)
      else => {}
    }
  }

  endings
}

fn expect_model_agrees(plan: Scenario, outcome: Outcome, policy: RetryPolicy) {
  var timetable = timetable_of(plan, policy.timeout)
  timetable.add_retries(plan, outcome, policy.retries)
  expect_right_timeouts(timetable, outcome)
  (commits, states) = expect_right_verdicts(timetable, outcome)
  endings = endings_of(outcome)
  expect endings.size == timetable.requests.size
  for name, request in timetable.requests {
    expect timetable.snapshots(request, outcome).any(snapshot => {
      endings.get(name) == [expected_ending(timetable, name, states[snapshot], commits[..snapshot])]
    })
  }

  for record in outcome.records {
    :refused(_, name, snapshot, refusal) = record.event else continue
    request = timetable.requests[name]
    expect timetable.snapshots(request, outcome).has(snapshot)
    if has_taken_effect(name, commits[..snapshot]) {
      expect refusal == :already_committed(name.cut('#').0)
    } else {
      expect effect_of(name, request.statements, states[snapshot]) is none
      expect refusal is not :already_committed(_)
    }
  }

  for node in outcome.nodes {
    expect node.replica.database.store.rows == states[states.size - 1]
    expect node.replica.certifier.history.is_empty()
  }
}

fn expect_correct_run(script: Str, settings: Settings, policy: RetryPolicy) {
  plan = scenario.parse(script)
  outcome = simulation.run(plan, settings, policy)
  expect audit.find_breach(plan, outcome, policy) is none
  expect_model_agrees(plan, outcome, policy)
}

type Nodes = u32 where 1 <= it <= 5

table Weather | loss: network.Loss | repeats: network.Percent | max_delay: network.Delay {
  calm        | 0                  | 0                        | 2
  rough       | 15                 | 15                       | 10
  stormy      | 60                 | 50                       | 20
}

fn Weather.settings(self, seed: Int) -> Settings {
  Settings { seed, loss: @loss, repeats: @repeats, max_delay: @max_delay }
}

test "generated workloads match the model" (seed: Int, nodes: Nodes, weather: Weather) {
  var script = ""
  workload.generate(
    Shape { seed, nodes, transactions: 60, faults: 2 },
    line => script.add("{line}\n"),
  )
  expect_correct_run(script, weather.settings(seed), one_try)
}

// With four rows that refer to each other, rows come back after a delete, unique values change
// hands and references form cycles.
fn crowded_statement(edit rng: random.Rng) -> Text {
  row = "t/{rng.below(4)}"
  match rng.below(7) {
    0 => "insert {row} code={rng.below(3)}"
    1 => "insert {row} boss={rng.below(4)}"
    2 => "update {row} code={rng.below(3)}"
    3 => "update {row} boss={rng.below(4)}"
    4 => "update {row} boss=null code=null n+=1"
    else => "delete {row}"
  }
}

// A hundred transactions, two crashes and two partitions.
fn random_lines(
  edit rng: random.Rng,
  nodes: Nodes,
  weather: Weather,
  body_of: fn(edit random.Rng) -> Text,
) -> Text {
  var script = ""
  span = 100 * weather.max_delay
  for number in 0..100 {
    body = body_of(edit rng)
    script.add("at {rng.below(span)} run t{number} on n{rng.between(1, nodes)}")
    script.add(" for {rng.below(span / 5)}: {body}\n")
  }

  for kind in ["crash", "crash", "isolate", "isolate"] {
    script.add("at {rng.below(span)} {kind} n{rng.between(1, nodes)} for {rng.below(span / 3)}\n")
  }

  script
}

fn crowded_statements(edit rng: random.Rng) -> Text {
  List.filled_by(rng.between(1, 2), _ => crowded_statement(edit rng)).join(";")
}

test "a crowded table matches the model" (seed: Int, nodes: Nodes, weather: Weather) {
  var rng = random.new(seed), script = "nodes {nodes}\ntable t code:unique boss->t n:number\n"
  script.add(random_lines(edit rng, nodes, weather, crowded_statements))
  expect_correct_run(script, weather.settings(seed), one_try)
}

// A few items are sold, restocked, withdrawn and brought back. Most transactions check one item,
// and many write another.
fn checking_statements(edit rng: random.Rng) -> Text {
  (item, other) = ("items/{rng.below(3)}", "items/{rng.below(3)}")
  condition = "stock{["=", "!=", "<", "<=", ">", ">="][rng.below(6)]}{rng.below(4)}"
  match rng.below(10) {
    0..=1 => "absent {item}; insert {item} stock=2"
    2..=3 => "check {item} stock>=1; update {item} stock+=-1"
    4 => "update {item} stock+=1; check {other} {condition}"
    5 => "check {item} {condition}; check {other} code!=null"
    6 => "check {item} code=null; update {other} code={rng.below(2)}"
    7 => "absent {item}; check {other}; insert orders/{rng.below(3)}"
    8 => "check {item}; delete {other}"
    else => "check {other}; absent orders/{rng.below(3)}"
  }
}

test "checks match the model" (seed: Int, nodes: Nodes, weather: Weather) {
  var rng = random.new(seed)
  var script = "nodes {nodes}\ntable items stock:number code:unique\ntable orders\n"
  script.add(random_lines(edit rng, nodes, weather, checking_statements))
  expect_correct_run(script, weather.settings(seed), one_try)
}

type FewRetries = Int where 1 <= it <= 3

test "retries match the model" (seed: Int, nodes: Nodes, weather: Weather, retries: FewRetries) {
  var rng = random.new(seed)
  var script = "nodes {nodes}\ntable items stock:number code:unique\ntable orders\n"
  script.add("table t code:unique boss->t n:number\n")
  script.add(random_lines(edit rng, nodes, weather, mixed_statements))
  expect_correct_run(script, weather.settings(seed), without_timeout(retries))
}

fn mixed_statements(edit rng: random.Rng) -> Text {
  if rng.chance(0.5) { checking_statements(edit rng) } else { crowded_statements(edit rng) }
}

// The crash comes at each millisecond from before the first try of `b` is submitted until after its
// second has committed.
test "a retry takes effect at most once, whenever its node crashes" {
  nodes = each(1, 3)
  script = """
    nodes {nodes}
    table t n:number
    at 0 run setup on n1: insert t/1
    at 20 run b on n{nodes} for {each(0, 4)}: update t/1 n+=1
    at 20 run a on n1: update t/1 n+=10
    at {each(20..=38)} crash n{nodes} for {each(0, 50)}
    """
  expect_correct_run(script, Weather.calm.settings(1), without_timeout(2))
}

// Nothing in these statements would stop one from taking effect twice.
fn repeatable_statements(edit rng: random.Rng) -> Text {
  counter = "counters/{rng.below(5)}"
  match rng.below(6) {
    0 => "check {counter}"
    1 => "insert orders/9; delete orders/9"
    else => "update {counter} n+=1"
  }
}

// The timeouts go from shorter than any verdict takes to longer than most do.
test "timeouts match the model" (seed: Int, nodes: Nodes, weather: Weather) {
  set_time_limit(120s)
  var rng = random.new(seed)
  var script = "nodes {nodes}\ntable items stock:number code:unique\ntable orders\n"
  script.add("table counters n:number\n")
  for key in 0..5 {
    script.add("at 0 run setup{key} on n1: insert counters/{key}\n")
  }

  script.add(random_lines(edit rng, nodes, weather, repeatable_or_checking_statements))
  timeout = rng.between(1, 10 * weather.max_delay)
  expect_correct_run(script, weather.settings(seed), RetryPolicy { retries: rng.below(4), timeout })
}

fn repeatable_or_checking_statements(edit rng: random.Rng) -> Text {
  if rng.chance(0.5) { repeatable_statements(edit rng) } else { checking_statements(edit rng) }
}

// Crashes of several nodes overlap each other and the tries, and many lines share a millisecond.
test "no transaction stops at a crashed node while it has tries left" (seed: Int, nodes: Nodes) {
  var rng = random.new(seed), script = "nodes {nodes}\ntable counters n:number\ntable orders\n"
  for key in 0..5 {
    script.add("at 0 run setup{key} on n1: insert counters/{key}\n")
  }

  for number in 0..40 {
    (start, length) = (20 + 2 * rng.below(30), 2 * rng.below(6))
    victims = List.filled_by(rng.between(1, 3), _ => "n{rng.between(1, nodes)}")
    script.add(match rng.below(10) {
      0 => "at {start} isolate {victims.join(" ")} for {length}\n"
      1..=2 => "at {start} crash {victims.join(" ")} for {length}\n"
      else =>
        "at {start} run t{number} on {victims[0]} for {length}: {repeatable_statements(edit rng)}\n"
    })
  }

  policy = RetryPolicy { retries: rng.below(7), timeout: rng.between(1, 12) }
  expect_correct_run(script, Weather.calm.settings(seed), policy)
}

// A node goes silent at each millisecond from before the first try is submitted until after its
// verdict. It's back before the second try begins, while that's open, or long after.
test "a transaction takes effect at most once, whenever a node goes silent" {
  script = """
    table t n:number
    at 0 run setup on n1: insert t/1
    at 20 run a on n3 for 4: update t/1 n+=1
    at {each(23..=31)} {each("crash", "isolate")} {each("n1", "n3")} for {each(2, 6, 50)}
    """
  policy = RetryPolicy { retries: 3, timeout: each(1, 5) }
  expect_correct_run(script, Weather.calm.settings(1), policy)
}

test "tries that time out together go by when they were submitted, and not by when they began" {
  script = """
    nodes 2
    table t
    at 0 isolate n1 for 100
    at 20 run a on n2: insert t/1
    at 15 run b on n1 for 5: insert t/2
    at 0 run c on n1 for 5: insert t/3
    """
  policy = RetryPolicy { retries: 2, timeout: 10 }
  expect_correct_run(script, Weather.calm.settings(1), policy)

  outcome = simulation.run(scenario.parse(script), Weather.calm.settings(1), policy)
  expect outcome.records.filter(record => record.time == 30).map(record => record.event)
    == [:timed_out(1, "a", 10), :timed_out(0, "b", 10), :timed_out(1, "c#2", 10)]
}

test "a crash loses just what it overlaps, even when they share a millisecond" {
  nodes = each(1, 3)
  crash = "at {each(9..=13)} crash n1 for {each(0..=2)}"
  request = "at 10 run a on n1 for {each(0, 2)}: {each("insert", "delete")} t/1"
  lines = if each(true, false) { [crash, request] } else { [request, crash] }
  expect_correct_run(
    "nodes {nodes}\ntable t\n{lines.join("\n")}\nat 12 run b on n1: insert t/1",
    Weather.calm.settings(1),
    one_try,
  )
}

// The first leader and a bare majority vote on `a`, while the rest campaign on their own for `b`.
// Some of the voters then go silent, at each millisecond of that vote. The new leader hears of `a`
// only as a vote, and mustn't put `b` in its place.
test "a change of leader in the middle of a vote matches the model" {
  (nodes, minority, silent) =
    each((3, "n3", "n1"), (3, "n3", "n2"), (5, "n4 n5", "n1 n2"), (5, "n4 n5", "n2 n3"))
  switch = 100 + each(0..=6)
  script = """
    nodes {nodes}
    table t code:unique
    at 0 isolate {minority} for {switch}
    at 0 run b on n{nodes}: insert t/2 code=x
    at 100 run a on n1: insert t/1 code=x
    at {switch} {each("crash", "isolate")} {silent} for 400
    """
  expect_correct_run(script, Weather.calm.settings(each(1..=3)), one_try)
}

// The running nodes that this one can reach at this instant, if it's running itself.
fn Timetable.in_reach(self, node: Size, at: Instant) -> List<Int> {
  if @is_down(node, at, at) { return [] }
  cuts = @partitions.filter(cut => cut.span.covers(at, at))
  List.filled_by(@nodes, id => id).filter(id => {
    not @is_down(id, at, at) and cuts.all(cut => cut.nodes.has(id) == cut.nodes.has(node))
  })
}

fn rulings_before(outcome: Outcome, node: Size, time: Int) -> List<Ruling> {
  outcome.records.filter_map(record => match record.event {
    :ruled(judge, ruling) if judge == node and record.time < time => some(ruling)
    else => none
  })
}

// Nodes that can reach each other have the same verdicts and prunings, and if they're a majority,
// none of them is still waiting for a verdict.
fn expect_settled(timetable: Timetable, outcome: Outcome, time: Int) {
  for node in 0..timetable.nodes {
    group = timetable.in_reach(node, (time, -1))
    reached = rulings_before(outcome, node, time)
    for other in group { expect rulings_before(outcome, other, time) == reached }
    if group.size * 2 <= timetable.nodes { continue }
    for ruling in audit.rulings_by(outcome, node)[reached.size..] {
      :certified(name, origin, _, _) = ruling else continue
      expect origin != node or timetable.requests[name].span.end.0 >= time
    }
  }
}

// Lines start and end on a few of the times that a scenario can name, which are days apart.
test "long faults cost little and make no verdict late" (
  seed: Int,
  nodes: Nodes,
  weather: Weather,
) {
  (eras, era) = (6, 700_000_000)
  var rng = random.new(seed), script = "nodes {nodes}\ntable t\n"
  for number in 0..12 {
    start = rng.below(eras) * era + rng.below(5)
    script.add("at {start} run t{number} on n{rng.between(1, nodes)}: insert t/{number}\n")
  }

  faults = 3
  for _ in 0..faults {
    (start, kind) = (rng.below(eras), if rng.chance(0.5) { "crash" } else { "isolate" })
    victims = "n{rng.between(1, nodes)} n{rng.between(1, nodes)}"
    length = rng.between(1, eras - start) * era
    script.add("at {start * era + rng.below(5)} {kind} {victims} for {length}\n")
  }

  plan = scenario.parse(script)
  outcome = simulation.run(plan, weather.settings(seed), one_try)
  expect audit.find_breach(plan, outcome, one_try) is none
  expect_model_agrees(plan, outcome, one_try)
  for at in 0..=eras {
    expect_settled(timetable_of(plan), outcome, at * era + 2500 * weather.max_delay)
  }

  // An era has room for at least 35 million rounds of messages.
  expect outcome.network.sent < faults * 3000 * nodes * nodes
}
