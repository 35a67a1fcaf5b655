// The state that every node builds from the ordered stream. It depends on nothing else, so nodes
// that have read the same entries have the same rows and history, and reach the same verdicts.
import ./certifier { Certifier, Verdict, WriteSet, is_unopposed, is_unwritten }
import ./conflicts
import ./database { Database }
import ./rows { Row, RowId }
import ./transaction { Refusal, Transaction, are_made_by }
import ./tries { TryId }

part proofs/serial

pub type Replica {
  pub readonly database: Database,
  pub readonly certifier: Certifier,
  // For each node, the oldest snapshot that it has said it may still submit.
  pub readonly horizons: List<Size>,
  // Whether each transaction has taken effect. It's never pruned, since a retry may come at
  // any time.
  taken_effect: List<Bool> = [],
}
  // Nothing is pruned until every node is past it.
  claim every horizon in @horizons { @certifier.floor <= horizon }
  claim every id: RowId {
    @database.store.rows.get(id) == row_left_by(@certifier.committed, id)
  }
  claim every id: Size {
    (@taken_effect.get(id) == true) == has_taken_effect(@certifier.committed, id)
  }

// A transaction takes effect when one of its tries commits a change to any row.
pub spec fn has_taken_effect(committed: [WriteSet], transaction: Int) -> Bool {
  any commit in committed {
    commit.try_id.transaction == transaction and not commit.changes.is_empty()
  }
}

// A row is as the latest commit to write it left it.
pub spec fn row_left_by(committed: [WriteSet], id: RowId) -> Row? {
  latest = committed.last() else return none
  if latest.changes.get(id) is some(change) { return change.row() }
  row_left_by(committed[..committed.size - 1], id)
}

pub fn Replica.new(nodes: Size) -> Replica {
  Replica { database: Database.new(), certifier: Certifier.new(), horizons: List.filled(nodes, 0) }
}

// Whether certification alone is enough to keep this write set from breaking a constraint. That's
// claimed of a new write set, and to stay true whatever is certified or pruned after it began.
pub spec fn Replica.is_safe(self, candidate: WriteSet) -> Bool {
  candidate.snapshot <= @certifier.commits
    and if is_unopposed(@certifier.committed, candidate) { @database.allows(candidate.changes) }
}

// A try is refused if this copy has the changes of another try of its transaction. If those come
// later, certification lets only one of the two commit, since they write the same rows.
pub fn Replica.begin(self, try_id: TryId, request: Transaction) -> WriteSet {
  claim if succeeds { result.snapshot == @certifier.commits and @is_safe(result) }

  // This comes first, since the statements may fail on what their own transaction did.
  if @taken_effect.get(try_id.transaction) == true { fail Refusal.already_committed }

  changes = request.run(@database)
  WriteSet { try_id, snapshot: @certifier.commits, changes, checked: request.checked_rows() }
}

pub fn Replica.certify(edit self, candidate: WriteSet) -> Verdict uses nothing {
  claim result == (old @certifier).verdict(candidate)
  claim @horizons == old @horizons and @certifier.floor == old @certifier.floor
  claim if result is :commit {
    identical(@certifier.committed, old @certifier.committed + [candidate])
      and @database.is_after(old @database, candidate.changes)
  } else {
    identical(self, old self)
  }

  claim if result is :commit and (old self).is_safe(candidate) {
    (old @database).allows(candidate.changes)
  }

  claim every other: WriteSet {
    if (old self).is_safe(other) { @is_safe(other) }
  }

  verdict = @certifier.verdict(candidate)
  if verdict is not :commit { return verdict }

  spec before = self

  // allow(slow-guard): The constraints are checked again on purpose, for the changed rows only.
  @database.commit(candidate.changes)
  @certifier.record(candidate)
  if not candidate.changes.is_empty() {
    @taken_effect.grow_to(candidate.try_id.transaction + 1, false)
    @taken_effect[candidate.try_id.transaction] = true
  }

  prove every other: WriteSet {
    if before.is_safe(other) { @is_safe(other) }
  } by {
    stays_safe(before, self, candidate, other)
  }

  :commit
}

// History is pruned up to the lowest horizon. Horizons come through the stream, so every node
// prunes the same commits at the same point in it.
pub fn Replica.note_horizon(edit self, node: Size, horizon: Size) uses nothing {
  claim @horizons == (old @horizons).with_item_at(node, max(horizon, (old @horizons)[node]))
  claim @horizons.has(@certifier.floor)
  claim identical(@database, old @database)
  claim identical(@certifier.committed, old @certifier.committed)
  claim every other: WriteSet {
    if (old self).is_safe(other) { @is_safe(other) }
  }

  @horizons[node] = max(@horizons[node], horizon)
  @certifier.prune(@horizons.min() else panic("this node has a horizon"))
}

// Why certification keeps the constraints, though it never looks at the rows: two sets of changes
// that are each allowed, and don't clash, are allowed one after the other.
proof fn stays_safe(before: Replica, after: Replica, winner: WriteSet, other: WriteSet) {
  require before.is_safe(other), after.database.is_after(before.database, winner.changes)
  require identical(after.certifier.committed, before.certifier.committed + [winner])
  claim after.is_safe(other)
}
