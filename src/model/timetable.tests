// The model's clock: when and where each try is open, and which nodes are down or cut off. It calls
// none of the simulator's code.
import ../scenario { Scenario }
import ../simulation { Outcome, Record }
import ../transaction { Statement }
import ../tries { RetryPolicy, TryId }

// A time, and a turn among the things that happen in that millisecond.
pub data Instant { time: Int, turn: Turn }

// The phases below come in order. Within one, `order` decides, and a line starts before it ends.
pub data Turn { phase: Int, order: Int = 0, is_end: Bool = false }

Instant is Ordered
Turn is Ordered

pub const first_turn = Turn { phase: 0 }

// Lines go in the order that they're written.
fn turn_of_line(line: Int, is_end: Bool) -> Turn { Turn { phase: 1, order: line, is_end } }

// Then retries are submitted, in the order of the records that led to them.
fn turn_of_retry(record: Int) -> Turn { Turn { phase: 2, order: record } }

// Then messages arrive, and tries time out.
const last_turn = Turn { phase: 3 }

pub data Span { start: Instant, end: Instant }

fn Span.covers(self, from: Instant, to: Instant) -> Bool { @start <= from and to < @end }

pub data Request {
  node: Size,
  span: Span,
  statements: List<Statement>,
  commits_before_abort: Int? = none,  // Only a retry after an abort has this.
}

// Where and when the try after another begins, and its turn to be submitted.
data Sequel { node: Size, start: Instant, turn: Turn, commits_before_abort: Int? = none }

pub data Fault { nodes: List<Size>, span: Span }

pub data Timetable {
  nodes: Size,
  policy: RetryPolicy,
  requests: Map<TryId, Request> = Map(),
  crashes: List<Fault> = [],
  partitions: List<Fault> = [],
}

pub fn timetable_of(plan: Scenario, policy: RetryPolicy, outcome: Outcome) -> Timetable {
  var timetable = Timetable { nodes: plan.nodes, policy }
  for line, step in plan.steps {
    span = Span {
      start: Instant { time: step.start, turn: turn_of_line(line, is_end: false) },
      end: Instant { time: step.start + step.duration, turn: turn_of_line(line, is_end: true) },
    }

    match step.activity {
      :run(node, transaction) => timetable.requests[TryId { transaction, number: 1 }] = Request {
        node,
        span,
        statements: plan.transactions[transaction].statements,
      }
      :crash(nodes) => timetable.crashes.push(Fault { nodes, span })
      :isolate(nodes) => timetable.partitions.push(Fault { nodes, span })
    }
  }

  timetable.add_retries(outcome)
  timetable
}

pub fn Timetable.is_down(self, node: Size, from: Instant, to: Instant) -> Bool {
  @crashes.any(crash => crash.nodes.has(node) and crash.span.covers(from, to))
}

// The running nodes that this one can reach at this instant, if it's running itself.
pub fn Timetable.in_reach(self, node: Size, at: Instant) -> List<Int> {
  if @is_down(node, at, at) { return [] }
  cuts = @partitions.filter(cut => cut.span.covers(at, at))
  List.filled_by(@nodes, id => id).filter(id => {
    not @is_down(id, at, at) and cuts.all(cut => cut.nodes.has(id) == cut.nodes.has(node))
  })
}

// Whether most of the nodes could have heard of the transaction by this instant.
pub fn Timetable.could_have_majority(self, request: Request, by: Instant) -> Bool {
  submitted = request.span.end
  in_reach = List.filled_by(@nodes, id => id).count(id => {
    not @is_down(id, submitted, by) and not @partitions.any(cut => {
      cut.span.covers(submitted, by) and cut.nodes.has(id) != cut.nodes.has(request.node)
    })
  })

  submitted <= by and in_reach * 2 > @nodes
}

// When its node first crashes while the transaction is open.
pub fn Timetable.interruption(self, request: Request) -> Instant? {
  @crashes
    .filter(crash => crash.nodes.has(request.node))
    .map(crash => crash.span.start)
    .filter(start => request.span.covers(start, start))
    .min()
}

// When a try is lost, unless it's refused first.
fn Timetable.loss(self, request: Request) -> Instant? {
  start = request.span.start
  if @is_down(request.node, start, start) { start } else { @interruption(request) }
}

// Messages arrive after the lines for their time. A lone node needs none, and rules as it submits.
pub fn Timetable.instant_of(self, try_id: TryId, verdict: Record) -> Instant {
  if @nodes == 1 {
    @requests[try_id].span.end
  } else {
    Instant { time: verdict.time, turn: last_turn }
  }
}

// Whether a verdict that the try's own node reaches at this time comes after its timeout.
pub fn Timetable.is_late(self, try_id: TryId, time: Int) -> Bool {
  @policy.timeout is some(limit) and time - @requests[try_id].span.end.time > limit
}

// How many commits the try's node may have applied when it began. A retry after an abort has every
// commit before the abort, and may have those that its node reached along with it. Any other try
// has one answer.
pub fn Timetable.snapshots(self, request: Request, outcome: Outcome) -> List<Int> {
  most = outcome.records.count(record => {
    record.event is :ruled(judge, :certified(try_id, _, _, :commit))
      and judge == request.node
      and @instant_of(try_id, record) <= request.span.start
  })

  least = request.commits_before_abort else most
  List.filled_by(most - least + 1, extra => least + extra)
}

// Adds a try, if one is left, for each timeout, each abort that's in time and, with a timeout, each
// loss. The timeouts and losses are the run's, and `expect_right_timeouts` and `expected_fate`
// check them.
fn Timetable.add_retries(edit self, outcome: Outcome) {
  var commits = List.filled(@nodes, 0)
  for at, record in outcome.records {
    turn = turn_of_retry(at)
    match record.event {
      :ruled(judge, :certified(_, _, _, :commit)) => commits[judge] += 1
      :ruled(judge, :certified(try_id, _, _, _)) => {
        if judge != @requests[try_id].node or @is_late(try_id, record.time) { continue }
        start = @instant_of(try_id, record)
        @add_try_after(try_id, Sequel {
          node: judge,
          start,
          turn,
          commits_before_abort: commits[judge],
        })
      }
      :timed_out(silent, try_id, _) => {
        start = Instant { time: record.time, turn: last_turn }
        @add_try_after(try_id, Sequel { node: @node_after(silent), start, turn })
      }
      :lost(down, try_id) if @policy.timeout is not none =>
        @add_try_after(try_id, @sequel_to_loss(try_id, down, turn))
      else => {}
    }
  }
}

fn Timetable.sequel_to_loss(self, try_id: TryId, down: Size, turn: Turn) -> Sequel {
  lost = @requests[try_id]
  start = @loss(lost) else panic("it shouldn't have been lost")

  // A retry that's lost as it begins is followed before anything else happens, so the next try
  // takes over its turn.
  is_lost_at_once = try_id.number > 1 and start == lost.span.start
  Sequel {
    node: @node_after(down),
    start,
    turn: if is_lost_at_once { lost.span.end.turn } else { turn },
  }
}

fn Timetable.add_try_after(edit self, try_id: TryId, sequel: Sequel) {
  if try_id.number > @policy.retries { return }

  previous = @requests[try_id]
  duration = previous.span.end.time - previous.span.start.time
  end = Instant { time: sequel.start.time + duration, turn: sequel.turn }
  @requests[TryId { ..try_id, number: try_id.number + 1 }] = Request {
    node: sequel.node,
    span: Span { start: sequel.start, end },
    statements: previous.statements,
    commits_before_abort: sequel.commits_before_abort,
  }
}

fn Timetable.node_after(self, node: Size) -> Size {
  if node == @nodes - 1 { 0 } else { node + 1 }
}
