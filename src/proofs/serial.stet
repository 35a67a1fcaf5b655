// The proof that a transaction which commits could have run by itself, at its place in the order.
part of replica

// A transaction begins on one copy, and is certified on one that has the same commits and any
// number more. If it commits, then running it there instead would have passed every check, and made
// the same changes.
pub proof fn commits_are_serial(began: Replica, now: Replica, try_id: TryId, request: Transaction) {
  require began.certifier.committed.is_prefix_of(now.certifier.committed)
  claim if began.begin(try_id, request) returns candidate
      and now.certifier.verdict(candidate) is :commit {
    are_made_by(candidate.changes, request.statements, now.database)
  }

  if began.begin(try_id, request) returns candidate
      and now.certifier.verdict(candidate) is :commit {
    prove every statement in request.statements {
      now.database.store.rows.get(statement.row) == began.database.store.rows.get(statement.row)
    } by {
      transaction.is_written_or_checked(
        candidate.changes, request.statements, began.database, statement,
      )
      prove every index in candidate.snapshot..now.certifier.committed.size {
        not (candidate.changes.has(statement.row)
          and now.certifier.committed[index].changes.has(statement.row))
      } by {
        prove not conflicts.rows_clash(
          candidate.changes,
          statement.row,
          now.certifier.committed[index].changes,
          statement.row,
        )
      }

      unwritten_row_stays(began.certifier.committed, now.certifier.committed, statement.row)
    }

    transaction.other_rows_are_ignored(
      candidate.changes, request.statements, began.database, now.database,
    )
  }
}

proof fn unwritten_row_stays(earlier: [WriteSet], later: [WriteSet], id: RowId) {
  require earlier.is_prefix_of(later), is_unwritten(later, earlier.size, id)
  decreases later.size
  claim row_left_by(later, id) == row_left_by(earlier, id)

  if earlier.size < later.size { unwritten_row_stays(earlier, later[..later.size - 1], id) }
}
