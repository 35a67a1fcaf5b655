// Plays a scenario on simulated nodes, in simulated time, until nothing is left to happen.
import ./network { Network, Settings }
import ./node { Message, Node, Ruling }
import ./scenario { Activity, Scenario, Step }
import ./transaction { Refusal, Transaction }
import ./tries { RetryPolicy, Timeout, try_name }

// How long nodes that a fault has left stuck go on resending and campaigning.
const ticks_per_fault = 1000

pub data Outcome { records: List<Record>, nodes: List<Node>, network: Network }
pub data Record { time: Int, event: Event }

pub type Event =
  | ruled(node: Size, ruling: Ruling)
  | refused(node: Size, name: Text, snapshot: Size, refusal: Refusal)
  | lost(node: Size, name: Text)  // Its node was down at some point before it was submitted.
  | timed_out(node: Size, name: Text, waited: Timeout)  // It still ends with a verdict, later.
  | crashed(node: Size)
  | restarted(node: Size)
  | isolated(nodes: List<Size>)
  | rejoined(nodes: List<Size>)

pub type Ending = committed | aborted | refused | lost

// The try that this event ends, and how. Of the nodes' verdicts, only the first node's counts.
pub fn Event.ending(self) -> (Str, Ending)? {
  match self {
    :ruled(0, :certified(name, _, _, :commit)) => (name, :committed)
    :ruled(0, :certified(name, _, _, _)) => (name, :aborted)
    :refused(_, name, _, _) => (name, :refused)
    :lost(_, name) => (name, :lost)
    else => none
  }
}

type Task =
  | start(step: Size)
  | finish(step: Size)
  | submit_retry(node: Size, name: Text)
  | time_out(node: Size, name: Text, waited: Timeout)
  | arrive(Message)
  | tick

// One try at the transaction in a step.
data Attempt { step: Size, number: Size }

data Scheduled { time: Int, order: Size, task: Task }

// Tasks that are due together run in the order that they were scheduled, except that timeouts come
// last, so that a verdict in the same millisecond is in time.
fn is_sooner(a: Scheduled, b: Scheduled) -> Bool {
  if a.time != b.time { return a.time < b.time }
  (a.task is :time_out(_, _, _), a.order) < (b.task is :time_out(_, _, _), b.order)
}

type Cluster {
  steps: [Step],
  policy: RetryPolicy,
  retriable: Map<Text, Attempt> = Map(),  // The tries whose transactions have another left.
  awaited: Set<Text> = Set(),             // The submitted tries that can still time out.
  nodes: List<Node>,
  outages: List<Size>,  // How many crashes each node is in, since they may overlap.
  network: Network,
  now: Int = 0,
  agenda: Heap<Scheduled> = Heap(),
  scheduled: Size = 0,
  is_tick_due: Bool = false,
  ticks_since_fault: Size = 0,  // Since a crash or a partition last began or ended.
  records: List<Record> = [],
}

pub fn run(plan: Scenario, settings: Settings, policy: RetryPolicy) -> Outcome uses nothing {
  var cluster = Cluster {
    steps: plan.steps,
    policy,
    nodes: List.filled_by(plan.nodes, id => Node.new(id, plan.nodes)),
    outages: List.filled(plan.nodes, 0),
    network: Network.new(settings),
  }

  for index, step in plan.steps {
    cluster.schedule(step.start, :start(index))
    cluster.schedule(step.start + step.duration, :finish(index))
    if step.activity is :run(_, request) {
      cluster.allow_retry(request.name, Attempt { step: index, number: 1 })
    }
  }

  while cluster.agenda.pop(is_sooner) is some(next) {
    cluster.now = next.time
    match take next.task {
      :start(step) => cluster.start(plan.steps[step].activity)
      :finish(step) => cluster.finish(plan.steps[step].activity)
      :submit_retry(id, name) => cluster.submit(id, name)
      :time_out(id, name, waited) => cluster.time_out(id, name, waited)
      :arrive(message) => cluster.arrive(message)
      :tick => cluster.tick()
    }
  }

  Outcome {
    records: take cluster.records,
    nodes: take cluster.nodes,
    network: take cluster.network,
  }
}

fn Cluster.schedule(edit self, time: Int, take task: Task) {
  @agenda.push(Scheduled { time, order: @scheduled, task }, is_sooner)
  @scheduled += 1
}

fn Cluster.record(edit self, take event: Event) { @records.push(Record { time: @now, event }) }

fn Cluster.is_up(self, id: Size) -> Bool { @outages[id] == 0 }

fn Cluster.start(edit self, activity: Activity) {
  if activity is not :run(_, _) { @ticks_since_fault = 0 }
  match activity {
    :run(id, request) => @begin(id, request)
    :crash(ids) => @crash(ids)
    :isolate(ids) => {
      @network.isolate(ids)
      @record(:isolated(ids))
    }
  }
}

fn Cluster.finish(edit self, activity: Activity) {
  if activity is not :run(_, _) { @ticks_since_fault = 0 }
  match activity {
    :run(id, request) => @submit(id, request.name)
    :crash(ids) => for id in ids {
      @outages[id] -= 1
      if not @is_up(id) { continue }
      @record(:restarted(id))
      @advance(id)
    }
    :isolate(ids) => {
      @network.rejoin(ids)
      @record(:rejoined(ids))
      @wind_clock()
    }
  }
}

fn Cluster.begin(edit self, id: Size, request: Transaction) {
  if not @is_up(id) {
    @record(:lost(id, request.name))
    return @move_on(id, request.name)
  }

  @nodes[id].begin(request) catch refusal {
    @record(:refused(id, request.name, @nodes[id].replica.certifier.commits, refusal))
  }
}

fn Cluster.submit(edit self, id: Size, name: Str) {
  if not @nodes[id].submit(name) { return }
  if @policy.timeout is some(limit) {
    @awaited.add(name)
    @schedule(@now + limit, :time_out(id, name, limit))
  }

  @advance(id)
}

// The try stays submitted, and may yet commit. It's the nodes that keep the next one from taking
// effect as well.
fn Cluster.time_out(edit self, id: Size, name: Str, waited: Timeout) {
  if not @awaited.swap_remove(name) { return }
  @record(:timed_out(id, name, waited))
  @move_on(id, name)
}

// Follows a try that timed out or was lost with one on the next node. Only runs with a timeout do.
fn Cluster.move_on(edit self, from: Size, name: Str) {
  if @policy.timeout is not none { @retry((from + 1) % @nodes.size, name) }
}

fn Cluster.allow_retry(edit self, name: Str, attempt: Attempt) {
  if attempt.number <= @policy.retries { @retriable[name] = attempt }
}

// Begins the try after `previous` on this node, unless none is left or it has begun already.
fn Cluster.retry(edit self, id: Size, previous: Str) {
  last = @retriable.swap_remove(previous) else return
  step = @steps[last.step]
  :run(_, request) = step.activity else panic("only a transaction is tried")
  next = Attempt { ..last, number: last.number + 1 }
  name = try_name(request.name, next.number)
  @allow_retry(name, next)
  @begin(id, Transaction { ..request, name })
  @schedule(@now + step.duration, :submit_retry(id, name))
}

// All the nodes go down before any try moves on, so none begins on a node that's about to.
fn Cluster.crash(edit self, ids: [Size]) {
  var losses = List<(Size, Text)>()
  for id in ids {
    if @is_up(id) {
      @record(:crashed(id))
      for name in @nodes[id].open.keys() {
        @record(:lost(id, name))
        losses.push((id, name))
      }

      @nodes[id].crash()
    }

    @outages[id] += 1
  }

  for (id, name) in losses { @move_on(id, name) }
}

fn Cluster.arrive(edit self, take message: Message) {
  to = message.to
  if not (@network.delivers(message.from, to) and @is_up(to)) { return }
  @nodes[to].receive(message)
  @advance(to)
}

// The clock stops while there's nothing to do, or only what a fault has long kept from being done.
// So a lull costs nothing, and an outage costs the same however long it lasts.
fn Cluster.tick(edit self) {
  @is_tick_due = false
  running = List.filled_by(@nodes.size, id => id).filter(id => @is_up(id))
  if @are_idle(running) and @are_level(running) { return }
  if @ticks_since_fault >= ticks_per_fault and running.all(id => @is_stuck(id, running)) { return }

  @ticks_since_fault += 1
  for id in running {
    @nodes[id].tick()
    @advance(id)
  }
}

fn Cluster.are_idle(self, ids: [Int]) -> Bool { ids.all(id => @nodes[id].is_idle()) }

fn Cluster.are_level(self, ids: [Int]) -> Bool {
  ids.all(id => @nodes[id].decided_slots() == @nodes[ids[0]].decided_slots())
}

// Whether the nodes that this one can reach have done all that they can without the others.
fn Cluster.is_stuck(self, id: Size, running: [Int]) -> Bool {
  group = running.filter(other => @network.connects(id, other))
  @are_level(group) and (@are_idle(group) or group.size * 2 <= @nodes.size)
}

fn Cluster.advance(edit self, id: Size) {
  output = @nodes[id].advance()
  for ruling in output.rulings { @record(:ruled(id, ruling)) }
  for message in output.messages {
    for delay in @network.delays() { @schedule(@now + delay, :arrive(message)) }
  }

  // The copy already has all these rulings, so a retry's line has to come after all of theirs.
  for ruling in output.rulings {
    if ruling is :certified(name, origin, _, verdict) and origin == id {
      @awaited.swap_remove(name)
      if verdict is not :commit { @retry(id, name) }
    }
  }

  @wind_clock()
}

fn Cluster.wind_clock(edit self) {
  if not replace(edit @is_tick_due, true) { @schedule(@now + @network.settings.max_delay, :tick) }
}
