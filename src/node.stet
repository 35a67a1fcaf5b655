// All the rules that one node follows. It uses no clock or network: whoever drives it passes in
// requests, messages and ticks, and calls `advance` after each to see what comes of it.
import ./certifier { Verdict, WriteSet, is_real, is_stale, is_unopposed }
import ./conflicts
import ./database { Database }
import ./replica { Replica, has_taken_effect }
import ./rows { Changes, RowId }
import ./stream { Mesh, Stream, Submission }
import ./transaction { Statement, Transaction, are_made_by, is_deserved, rows_checked_by }
import ./tries { TryId }

part proofs/cluster, proofs/rulings, proofs/horizons, proofs/verdicts, proofs/once

const ticks_per_horizon = 10

pub type Entry =
  | write_set(WriteSet)
  | horizon(Size)  // Nothing that its node submits from here on has an older snapshot.

pub type Message = stream.Message<Entry>

// What a node made of an entry in the stream. Every node should reach the same rulings.
pub type Ruling =
  | certified(try_id: TryId, origin: Size, snapshot: Size, verdict: Verdict)
  | pruned(floor: Size, dropped: Size, kept: Size)

pub data Output { rulings: List<Ruling>, messages: List<Message> }

data Start { try_id: TryId, snapshot: Size }

pub type Node {
  pub readonly replica: Replica,
  stream: Stream<Entry>,
  pub readonly open: Map<TryId, WriteSet> = Map(),  // These have run, and aren't submitted yet.
  // The oldest open try and all that have begun since, in order.
  starts: Deque<Start> = Deque(),
  reported_horizon: Size = 0,
  ticks: Size = 0,
  // Where it stood at the start, and after each entry that it has read from the stream.
  trail: ProofOnly<List<Stage>>,
}
  claim is_trail(@trail, @stream.order) and identical(@trail[@stream.order.size].replica, @replica)
  claim every try_id, write_set in @open {
    @starts.items().has(Start { try_id, snapshot: write_set.snapshot })
  }
  claim every late, start in @starts.items() {
    start.snapshot <= @replica.certifier.commits
      and every early in 0..late { @starts.items()[early].snapshot <= start.snapshot }
  }
  // A reported horizon is never above a snapshot that this node may still submit.
  claim @reported_horizon <= @replica.certifier.commits
  claim every _, write_set in @open { @reported_horizon <= write_set.snapshot }
  claim every submission in @stream.submitted {
    if submission.entry.value is :horizon(horizon) { horizon <= @reported_horizon }
  }
  claim keeps_horizons(@stream.submitted)
  // No try that's open or submitted began after its transaction had taken effect here.
  claim every _, write_set in @open {
    write_set.snapshot <= @replica.certifier.commits
      and not had_taken_effect(@replica.certifier.committed, write_set)
  }
  claim every submission in @stream.submitted {
    if submission.entry.value is :write_set(write_set) {
      write_set.snapshot <= @replica.certifier.commits
        and not had_taken_effect(@replica.certifier.committed, write_set)
    }
  }
  // A write set only gets into the stream by being begun and then submitted.
  claim every method except [begin, submit, crash] { identical(@open, old @open) }
  claim every method except [submit] {
    every at in old @stream.submitted.size..@stream.submitted.size {
      not is_write_set(@stream.submitted[at])
    }
  }
  claim every method except [advance] { identical(@trail, old @trail) }
  claim every method except [receive] { @stream.comes_from(old @stream, none) }

pub fn Node.new(id: Size, nodes: Size) -> Node {
  state = Replica.new(nodes)
  Node {
    replica: state,
    stream: Stream<Entry>(id, nodes),
    trail: proof_only([Stage { replica: state, rulings: [] }]),
  }
}

// Begins a try, by running its transaction against this node's copy, or fails with a Refusal.
pub fn Node.begin(edit self, try_id: TryId, request: Transaction) {
  require not @open.has(try_id)
  claim if succeeds {
    @open.get(try_id) is some(write_set)
      and write_set.try_id == try_id
      and write_set.snapshot == @replica.certifier.commits
      and are_made_by(write_set.changes, request.statements, @replica.database)
      and write_set.checked == rows_checked_by(request.statements)
  }

  // A node that has a transaction's changes says so, and never blames anything else.
  claim (fails :already_committed)
    == has_taken_effect(@replica.certifier.committed, try_id.transaction)
  claim if fails refusal {
    identical(self, old self)
      and (refusal is :already_committed
        or is_deserved(refusal, request.statements, @replica.database))
  }

  claim every other: TryId {
    other == try_id or identical(@open.get(other), (old @open).get(other))
  }

  @open[try_id] = @replica.begin(try_id, request)
  @starts.push_back(Start { try_id, snapshot: @replica.certifier.commits })
}

// Asks to commit an open try. Returns false if it was refused, or lost in a crash.
pub fn Node.submit(edit self, try_id: TryId) -> Bool {
  claim result == (old @open).has(try_id) and not @open.has(try_id)
  claim every other: TryId {
    other == try_id or identical(@open.get(other), (old @open).get(other))
  }

  claim @stream.submitted.size == old @stream.submitted.size + Int(result)
  claim if (old @open).get(try_id) is some(write_set) {
    identical(@stream.submitted[old @stream.submitted.size].entry.value, :write_set(write_set))
  }

  write_set = @open.swap_remove(try_id) else return false
  while @starts.first() is some(oldest) and not @open.has(oldest.try_id) { @starts.pop_front() }
  @stream.submit(:write_set(write_set))
  true
}

pub fn Node.receive(edit self, take message: Message) {
  claim @stream.comes_from(old @stream, message)

  @stream.receive(message)
}

pub fn Node.tick(edit self) {
  @stream.tick()
  @ticks += 1
  if @ticks % ticks_per_horizon == 0 and @horizon() > @reported_horizon {
    @reported_horizon = @horizon()
    @stream.submit(:horizon(@reported_horizon))
  }
}

// Submitted tries don't count, because the stream keeps them ahead of a later horizon.
fn Node.horizon(self) -> Size {
  claim result <= @replica.certifier.commits
  claim every _, write_set in @open { result <= write_set.snapshot }

  @starts.first()?.snapshot else @replica.certifier.commits
}

// Loses what's only in memory. The replica, and all that was submitted, count as saved.
pub fn Node.crash(edit self) {
  claim @open.is_empty()

  @open.clear()
  @starts.clear()
  @stream.restart()
}

pub fn Node.advance(edit self) -> Output uses nothing {
  claim every message in result.messages { @stream.stands_by(message) }
  claim (old @trail).is_prefix_of(@trail)
    and @rulings_so_far() == (old self).rulings_so_far() + result.rulings

  var rulings = List<Ruling>()
  next = @stream.advance()
  for at, submission in next {
    invariant (old @trail).is_prefix_of(@trail) and is_trail(@trail, old @stream.order + next[..at])
    invariant identical(@trail[@trail.size - 1].replica, @replica)
    invariant (old @replica).certifier.committed.is_prefix_of(@replica.certifier.committed)
    invariant @reported_horizon <= @replica.certifier.commits
    invariant @trail[@trail.size - 1].rulings == (old self).rulings_so_far() + rulings

    ruling = rule(edit @replica, submission.origin, submission.entry)
    @trail = proof_only(@trail + [@trail[@trail.size - 1].then(@replica, ruling)])
    if ruling is some(made) { rulings.push(made) }
  }

  Output { rulings, messages: @stream.take_messages() }
}

// This is given nothing that differs from node to node.
fn rule(edit state: Replica, origin: Size, entry: Entry) -> Ruling? {
  claim identical(ruled(old state, origin, entry), (state, result))

  match entry {
    :write_set(candidate) =>
      :certified(candidate.try_id, origin, candidate.snapshot, state.certify(candidate))
    :horizon(horizon) => {
      (floor, size) = (state.certifier.floor, state.certifier.history.size)
      state.note_horizon(origin, horizon)
      if state.certifier.floor == floor { return none }
      kept = state.certifier.history.size
      :pruned(state.certifier.floor, size - kept, kept)
    }
  }
}

pub fn Node.decided_slots(self) -> Size { @stream.member.decided.size }

// Whether this node has nothing to get into the stream.
pub fn Node.is_idle(self) -> Bool { not @stream.is_waiting() and @horizon() == @reported_horizon }
