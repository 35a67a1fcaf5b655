// The model's clock: when and where each try is open, and which nodes are down or cut off. It calls
// none of the simulator's code.
import ../scenario { Scenario }
import ../simulation { Outcome, Record }
import ../transaction { Statement }
import ../tries { Retries, Timeout }

// A time, and a place among the things that happen then. Lines go in the order that they're
// written.
pub type Instant = (Int, Int)

pub data Span { start: Instant, end: Instant }

fn Span.covers(self, from: Instant, to: Instant) -> Bool { @start <= from and to < @end }

pub data Request {
  node: Size,
  span: Span,
  statements: List<Statement>,
  commits_before_abort: Int? = none,  // Only a retry after an abort has this.
}

pub data Fault { nodes: List<Size>, span: Span }

pub data Timetable {
  nodes: Size,
  timeout: Timeout?,
  requests: Map<Text, Request> = Map(),
  crashes: List<Fault> = [],
  partitions: List<Fault> = [],
}

pub fn timetable_of(plan: Scenario, timeout: Timeout? = none) -> Timetable {
  var timetable = Timetable { nodes: plan.nodes, timeout }
  for line, step in plan.steps {
    span = Span { start: (step.start, 2 * line), end: (step.start + step.duration, 2 * line + 1) }
    match step.activity {
      :run(node, request) => timetable.requests[request.name] = Request {
        node,
        span,
        statements: request.statements,
      }
      :crash(nodes) => timetable.crashes.push(Fault { nodes, span })
      :isolate(nodes) => timetable.partitions.push(Fault { nodes, span })
    }
  }

  timetable
}

pub fn Timetable.is_down(self, node: Size, from: Instant, to: Instant) -> Bool {
  @crashes.any(crash => crash.nodes.has(node) and crash.span.covers(from, to))
}

// The running nodes that this one can reach at this instant, if it's running itself.
pub fn Timetable.in_reach(self, node: Size, at: Instant) -> List<Int> {
  if @is_down(node, at, at) { return [] }
  cuts = @partitions.filter(cut => cut.span.covers(at, at))
  List.filled_by(@nodes, id => id).filter(id => {
    not @is_down(id, at, at) and cuts.all(cut => cut.nodes.has(id) == cut.nodes.has(node))
  })
}

// Whether most of the nodes could have heard of the transaction by this instant.
pub fn Timetable.could_have_majority(self, request: Request, by: Instant) -> Bool {
  submitted = request.span.end
  in_reach = List.filled_by(@nodes, id => id).count(id => {
    not @is_down(id, submitted, by) and not @partitions.any(cut => {
      cut.span.covers(submitted, by) and cut.nodes.has(id) != cut.nodes.has(request.node)
    })
  })

  submitted <= by and in_reach * 2 > @nodes
}

// When its node first crashes while the transaction is open.
pub fn Timetable.interruption(self, request: Request) -> Instant? {
  @crashes
    .filter(crash => crash.nodes.has(request.node))
    .map(crash => crash.span.start)
    .filter(start => request.span.covers(start, start))
    .min()
}

// When a try is lost, unless it's refused first.
fn Timetable.loss(self, request: Request) -> Instant? {
  start = request.span.start
  if @is_down(request.node, start, start) { start } else { @interruption(request) }
}

// Messages arrive after the lines for their time. A lone node needs none, and rules as it submits.
pub fn Timetable.instant_of(self, name: Str, verdict: Record) -> Instant {
  if @nodes == 1 { @requests[name].span.end } else { (verdict.time, Int.max_value()) }
}

// Whether a verdict that the try's own node reaches at this time comes after its timeout.
pub fn Timetable.is_late(self, name: Str, time: Int) -> Bool {
  @timeout is some(limit) and time - @requests[name].span.end.0 > limit
}

// How many commits the try's node may have applied when it began. A retry after an abort has every
// commit before the abort, and may have those that its node reached along with it. Any other try
// has one answer.
pub fn Timetable.snapshots(self, request: Request, outcome: Outcome) -> List<Int> {
  most = outcome.records.count(record => {
    record.event is :ruled(judge, :certified(name, _, _, :commit))
      and judge == request.node
      and @instant_of(name, record) <= request.span.start
  })

  least = request.commits_before_abort else most
  List.filled_by(most - least + 1, extra => least + extra)
}

// Adds a try, if one is left, for each timeout, each abort that's in time and, with a timeout, each
// loss. It's submitted after the lines for its time. The timeouts and losses are the run's, and
// `expect_right_timeouts` and `expected_ending` check them.
pub fn Timetable.add_retries(edit self, plan: Scenario, outcome: Outcome, retries: Retries) {
  var commits = List.filled(@nodes, 0)
  for at, record in outcome.records {
    place = 2 * plan.steps.size + at
    match record.event {
      :ruled(judge, :certified(_, _, _, :commit)) => commits[judge] += 1
      :ruled(judge, :certified(name, _, _, _)) => {
        if judge != @requests[name].node or @is_late(name, record.time) { continue }
        @add_try_after(name, retries, judge, @instant_of(name, record), place, commits[judge])
      }
      :timed_out(silent, name, _) => {
        start = (record.time, Int.max_value())
        @add_try_after(name, retries, @node_after(silent), start, place, none)
      }
      :lost(down, name) if @timeout is not none => {
        request = @requests[name]
        start = @loss(request) else panic("it shouldn't have been lost")

        // A retry that's lost as it begins passes on its turn.
        turn = if name.has('#') and start == request.span.start {
          request.span.end.1
        } else {
          place
        }

        @add_try_after(name, retries, @node_after(down), start, turn, none)
      }
      else => {}
    }
  }
}

fn Timetable.add_try_after(
  edit self,
  name: Str,
  retries: Retries,
  node: Size,
  start: Instant,
  place: Int,
  commits_before_abort: Int?,
) {
  (transaction, suffix) = name.cut('#')
  number = suffix?.to_int() else 1
  if number > retries { return }

  previous = @requests[name]
  end = (start.0 + previous.span.end.0 - previous.span.start.0, place)
  @requests["{transaction}#{number + 1}"] = Request {
    ..previous,
    node,
    span: Span { start, end },
    commits_before_abort,
  }
}

fn Timetable.node_after(self, node: Size) -> Size {
  if node == @nodes - 1 { 0 } else { node + 1 }
}
