// Plays a scenario on simulated nodes, in simulated time, until nothing is left to happen. Which
// try follows which is up to tries.stet.
import ./network { Network, Settings }
import ./node { Message, Node, Ruling }
import ./scenario { Activity, Scenario, Step }
import ./transaction { Refusal, Transaction }
import ./tries { News, RetryPolicy, Timeout, Tries, Try, TryId, first_try }

// How long nodes that a fault has left stuck go on resending and campaigning.
const ticks_per_fault = 1000

pub data Outcome { records: List<Record>, nodes: List<Node>, network: Network }
pub data Record { time: Int, event: Event }

pub type Event =
  | ruled(node: Size, ruling: Ruling)
  | refused(node: Size, try_id: TryId, snapshot: Size, refusal: Refusal)
  | lost(node: Size, try_id: TryId)  // Its node was down at some point before it was submitted.
  | timed_out(node: Size, try_id: TryId, waited: Timeout)  // It still ends with a verdict, later.
  | crashed(node: Size)
  | restarted(node: Size)
  | isolated(nodes: List<Size>)
  | rejoined(nodes: List<Size>)

pub type Ending = committed | aborted | refused | lost

// The try that this event ends, and how. Of the nodes' verdicts, only the first node's counts.
pub fn Event.ending(self) -> (TryId, Ending)? {
  match self {
    :ruled(0, :certified(try_id, _, _, :commit)) => (try_id, :committed)
    :ruled(0, :certified(try_id, _, _, _)) => (try_id, :aborted)
    :refused(_, try_id, _, _) => (try_id, :refused)
    :lost(_, try_id) => (try_id, :lost)
    else => none
  }
}

// The try that this event tells of, and what it tells.
fn Event.news(self) -> (TryId, News)? {
  match self {
    :ruled(judge, :certified(try_id, origin, _, verdict)) if judge == origin =>
      (try_id, if verdict is :commit { :committed } else { :aborted })
    :refused(_, try_id, _, _) => (try_id, :refused)
    :lost(_, try_id) => (try_id, :lost)
    :timed_out(_, try_id, _) => (try_id, :timed_out)
    else => none
  }
}

type Task =
  | start(step: Size)
  | finish(step: Size)
  | submit_retry(node: Size, try_id: TryId)
  | time_out(node: Size, try_id: TryId, waited: Timeout)
  | arrive(Message)
  | tick

data Scheduled { time: Int, order: Size, task: Task }

// Tasks that are due together run in the order that they were scheduled, except that timeouts come
// last, so that a verdict in the same millisecond is in time.
fn is_sooner(a: Scheduled, b: Scheduled) -> Bool {
  if a.time != b.time { return a.time < b.time }
  (a.task is :time_out(_, _, _), a.order) < (b.task is :time_out(_, _, _), b.order)
}

type Cluster {
  transactions: [Transaction],
  tries: Tries,
  nodes: List<Node>,
  outages: List<Size>,  // How many crashes each node is in, since they may overlap.
  network: Network,
  now: Int = 0,
  agenda: Heap<Scheduled> = Heap(),
  scheduled: Size = 0,
  is_tick_due: Bool = false,
  ticks_since_fault: Size = 0,  // Since a crash or a partition last began or ended.
  records: List<Record> = [],
}

pub fn run(plan: Scenario, settings: Settings, policy: RetryPolicy) -> Outcome uses nothing {
  var cluster = Cluster {
    transactions: plan.transactions,
    tries: Tries.new(policy, plan.nodes),
    nodes: List.filled_by(plan.nodes, id => Node.new(id, plan.nodes)),
    outages: List.filled(plan.nodes, 0),
    network: Network.new(settings),
  }

  for index, step in plan.steps {
    cluster.schedule(step.start, :start(index))
    cluster.schedule(step.start + step.duration, :finish(index))
  }

  while cluster.agenda.pop(is_sooner) is some(next) {
    cluster.now = next.time
    match take next.task {
      :start(step) => cluster.start(plan.steps[step])
      :finish(step) => cluster.finish(plan.steps[step].activity)
      :submit_retry(id, try_id) => cluster.submit(id, try_id)
      :time_out(id, try_id, waited) => cluster.time_out(id, try_id, waited)
      :arrive(message) => cluster.arrive(message)
      :tick => cluster.tick()
    }
  }

  Outcome {
    records: take cluster.records,
    nodes: take cluster.nodes,
    network: take cluster.network,
  }
}

fn Cluster.schedule(edit self, time: Int, take task: Task) {
  @agenda.push(Scheduled { time, order: @scheduled, task }, is_sooner)
  @scheduled += 1
}

// Records events that happen together, and only then begins the tries that follow from them. So a
// retry's lines come after theirs, and none begins on a node that the same crash takes down.
fn Cluster.announce(edit self, events: [Event]) {
  for event in events { @records.push(Record { time: @now, event }) }
  for event in events {
    (try_id, news) = event.news() else continue
    next = @tries.hear(try_id, news) else continue
    @begin(next)
    @schedule(@now + next.duration, :submit_retry(next.node, next.id))
  }
}

fn Cluster.is_up(self, id: Size) -> Bool { @outages[id] == 0 }

fn Cluster.start(edit self, step: Step) {
  if step.activity is not :run(_, _) { @ticks_since_fault = 0 }
  match step.activity {
    :run(node, transaction) =>
      @begin(Try { id: first_try(transaction), node, duration: step.duration })
    :crash(ids) => @crash(ids)
    :isolate(ids) => {
      @network.isolate(ids)
      @announce([:isolated(ids)])
    }
  }
}

fn Cluster.finish(edit self, activity: Activity) {
  if activity is not :run(_, _) { @ticks_since_fault = 0 }
  match activity {
    :run(id, transaction) => @submit(id, first_try(transaction))
    :crash(ids) => for id in ids {
      @outages[id] -= 1
      if not @is_up(id) { continue }
      @announce([:restarted(id)])
      @advance(id)
    }
    :isolate(ids) => {
      @network.rejoin(ids)
      @announce([:rejoined(ids)])
      @wind_clock()
    }
  }
}

fn Cluster.begin(edit self, begun: Try) {
  Try { id, node, .. } = begun
  @tries.wait_for(begun)
  if not @is_up(node) { return @announce([:lost(node, id)]) }

  @nodes[node].begin(id, @transactions[id.transaction]) catch refusal {
    @announce([:refused(node, id, @nodes[node].replica.certifier.commits, refusal)])
  }
}

fn Cluster.submit(edit self, id: Size, try_id: TryId) {
  if not @nodes[id].submit(try_id) { return }
  if @tries.policy.timeout is some(limit) { @schedule(@now + limit, :time_out(id, try_id, limit)) }
  @advance(id)
}

fn Cluster.time_out(edit self, id: Size, try_id: TryId, waited: Timeout) {
  if @tries.is_awaited(try_id) { @announce([:timed_out(id, try_id, waited)]) }
}

fn Cluster.crash(edit self, ids: [Size]) {
  var events = List<Event>()
  for id in ids {
    if @is_up(id) {
      events.push(:crashed(id))
      for try_id, _ in @nodes[id].open { events.push(:lost(id, try_id)) }
      @nodes[id].crash()
    }

    @outages[id] += 1
  }

  @announce(events)
}

fn Cluster.arrive(edit self, take message: Message) {
  to = message.to
  if not (@network.delivers(message.from, to) and @is_up(to)) { return }
  @nodes[to].receive(message)
  @advance(to)
}

// The clock stops while there's nothing to do, or only what a fault has long kept from being done.
// So a lull costs nothing, and an outage costs the same however long it lasts.
fn Cluster.tick(edit self) {
  @is_tick_due = false
  running = List.filled_by(@nodes.size, id => id).filter(id => @is_up(id))
  if @are_idle(running) and @are_level(running) { return }
  if @ticks_since_fault >= ticks_per_fault and running.all(id => @is_stuck(id, running)) { return }

  @ticks_since_fault += 1
  for id in running {
    @nodes[id].tick()
    @advance(id)
  }
}

fn Cluster.are_idle(self, ids: [Int]) -> Bool { ids.all(id => @nodes[id].is_idle()) }

fn Cluster.are_level(self, ids: [Int]) -> Bool {
  ids.all(id => @nodes[id].decided_slots() == @nodes[ids[0]].decided_slots())
}

// Whether the nodes that this one can reach have done all that they can without the others.
fn Cluster.is_stuck(self, id: Size, running: [Int]) -> Bool {
  group = running.filter(other => @network.connects(id, other))
  @are_level(group) and (@are_idle(group) or group.size * 2 <= @nodes.size)
}

fn Cluster.advance(edit self, id: Size) {
  output = @nodes[id].advance()
  for message in output.messages {
    for delay in @network.delays() { @schedule(@now + delay, :arrive(message)) }
  }

  // Most messages lead to no ruling, and this runs for each of them.
  if not output.rulings.is_empty() {
    @announce(output.rulings.map(ruling => Event.ruled(id, ruling)))
  }

  @wind_clock()
}

fn Cluster.wind_clock(edit self) {
  if not replace(edit @is_tick_due, true) { @schedule(@now + @network.settings.max_delay, :tick) }
}
