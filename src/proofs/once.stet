// The proof that a transaction takes effect at most once. It has two halves, which
// `takes_effect_at_most_once` joins:
//
// - All of a transaction's tries write the same rows, which is `tries_write_the_same_rows`.
// - No row is written by two of them, which `cluster_after` claims and the rest of this file
//   proves. The later of two that write a row either began after the earlier had committed, and so
//   was refused, or is concurrent with it, and so is aborted.
part of node

// Two tries of a transaction only both commit if neither changes a row. `cluster_after` claims the
// first requirement, and `Node.begin` the last, so long as both tries are given these statements.
pub proof fn takes_effect_at_most_once(
  committed: [WriteSet],
  early: Size,
  late: Size,
  statements: [Statement],
  first: Database,
  second: Database,
) {
  require repeats_no_write(committed), early < late < committed.size
  require committed[early].try_id.transaction == committed[late].try_id.transaction
  require are_made_by(committed[early].changes, statements, first)
    and are_made_by(committed[late].changes, statements, second)
  claim committed[early].changes.is_empty() and committed[late].changes.is_empty()

  // A row that either one changed would have been written by both.
  tries_write_the_same_rows(
    committed[early].changes,
    committed[late].changes,
    statements,
    first,
    second,
  )
}

// The same statements write the same rows, whatever copies they run on.
pub proof fn tries_write_the_same_rows(
  earlier: Changes,
  later: Changes,
  statements: [Statement],
  first: Database,
  second: Database,
) {
  require are_made_by(earlier, statements, first), are_made_by(later, statements, second)
  claim every row: RowId { earlier.has(row) == later.has(row) }
}

spec fn repeats_no_write(committed: [WriteSet]) -> Bool {
  every late in 0..committed.size {
    every early in 0..late { not repeats_a_write(committed[late], committed[early]) }
  }
}

spec fn repeats_a_write(later: WriteSet, earlier: WriteSet) -> Bool {
  later.try_id.transaction == earlier.try_id.transaction
    and any row: RowId { later.changes.has(row) and earlier.changes.has(row) }
}

// Whether the try's transaction had taken effect in those of these commits that the try saw.
spec fn had_taken_effect(committed: [WriteSet], candidate: WriteSet) -> Bool {
  has_taken_effect(committed.first_items(candidate.snapshot), candidate.try_id.transaction)
}

proof fn no_write_is_repeated(cluster: Cluster, id: Size) {
  require cluster.is_sound(), id < cluster.nodes.size
  claim repeats_no_write(cluster.nodes[id].replica.certifier.committed)

  node = cluster.nodes[id]
  prove every at, submission in node.stream.order {
    if submission.entry.value is :write_set(candidate) {
      not had_taken_effect(node.trail[at].replica.certifier.committed, candidate)
    }
  } by {
    began_before_taking_effect(cluster, id, at)
  }

  no_step_repeats_a_write(node.trail, node.stream.order, node.stream.order.size)
}

// What a try saw on its own node holds for any other, since they have the same commits.
proof fn began_before_taking_effect(cluster: Cluster, id: Size, at: Int) {
  require cluster.is_sound(), id < cluster.nodes.size, 0 <= at < cluster.nodes[id].stream.order.size
  claim if cluster.nodes[id].stream.order[at].entry.value is :write_set(candidate) {
    not had_taken_effect(cluster.nodes[id].trail[at].replica.certifier.committed, candidate)
  }

  stream.delivers_what_was_submitted(cluster.mesh(), id)
  node = cluster.nodes[id]
  submission = node.stream.order[at]
  origin = cluster.nodes[submission.origin]
  prove identical(origin.stream.submitted[submission.sequence], submission)

  stream.delivers_one_order(cluster.mesh(), id, submission.origin)
  read = origin.stream.order.size
  if node.stream.order.is_prefix_of(origin.stream.order) {
    rulings_agree(node, origin)
    commits_grow(node.trail, node.stream.order, at, node.stream.order.size)
    commits_grow(origin.trail, origin.stream.order, node.stream.order.size, read)
  } else {
    rulings_agree(origin, node)
    commits_grow(node.trail, node.stream.order, min(at, read), max(at, read))
  }
}

proof fn commits_grow(trail: [Stage], order: [Submission<Entry>], early: Int, late: Int) {
  require is_trail(trail, order), 0 <= early <= late <= order.size
  decreases late
  claim trail[early].replica.certifier.committed.is_prefix_of(
    trail[late].replica.certifier.committed
  )

  if early < late {
    commits_grow(trail, order, early, late - 1)
    prove trail[late - 1].leads_to(trail[late], order[late - 1])
  }
}

proof fn no_step_repeats_a_write(trail: [Stage], order: [Submission<Entry>], read: Int) {
  require is_trail(trail, order), trail[0].is_start(), 0 <= read <= order.size
  require every at, submission in order {
    if submission.entry.value is :write_set(candidate) {
      not had_taken_effect(trail[at].replica.certifier.committed, candidate)
    }
  }

  decreases read
  claim repeats_no_write(trail[read].replica.certifier.committed)

  if read > 0 {
    no_step_repeats_a_write(trail, order, read - 1)
    prove trail[read - 1].leads_to(trail[read], order[read - 1])
    if order[read - 1].entry.value is :write_set(candidate) {
      winner_repeats_no_write(trail[read - 1].replica.certifier.committed, candidate)
    }
  }
}

proof fn winner_repeats_no_write(committed: [WriteSet], candidate: WriteSet) {
  require repeats_no_write(committed), not had_taken_effect(committed, candidate)
  claim if is_unopposed(committed, candidate) { repeats_no_write(committed + [candidate]) }
}
