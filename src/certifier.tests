import ./rows { Change }
import ./samples { delete, email, order, put_order, put_user, user }
import ./tries { first_try }

fn write_set(transaction: Size, snapshot: Size, change: (RowId, Change)) -> WriteSet {
  WriteSet {
    try_id: first_try(transaction),
    snapshot,
    changes: Map.of_pairs([change]),
    checked: [],
  }
}

// The verdict on the second of two transactions that began together.
fn race(first: (RowId, Change), second: (RowId, Change)) -> Verdict {
  var certifier = Certifier.new()
  certifier.record(write_set(1, 0, first))
  certifier.verdict(write_set(2, 0, second))
}

fn lost(row: RowId, touch: Touch, winning_row: RowId) -> Verdict {
  :conflict(Conflict {
    row,
    touch,
    winner: Mark { index: 0, try_id: first_try(1), row: winning_row },
  })
}

test "the earlier write to a row wins" {
  expect race(put_user(1, "a"), put_user(1, "b")) == lost(user(1), :writes(user(1)), user(1))
  expect race(delete(user(1)), put_user(1, "b")) == lost(user(1), :writes(user(1)), user(1))
}

test "the earlier use of a unique value wins" {
  expect race(put_user(1, "a"), put_user(2, "a")) == lost(user(2), :takes(email("a")), user(1))
}

test "of a new child and the delete of its parent, the earlier wins" {
  expect race(delete(user(1)), put_order(7, 1)) == lost(order(7), :refers_to(user(1)), user(1))
  expect race(put_order(7, 1), delete(user(1))) == lost(user(1), :deletes(user(1)), order(7))
}

test "a child doesn't conflict with a sibling, or with an update of its parent" {
  expect race(put_order(7, 1), put_order(8, 1)) == :commit
  expect race(put_order(7, 1), put_user(1, "b")) == :commit
  expect race(put_user(1, "b"), put_order(7, 1)) == :commit
}

fn checker(snapshot: Size, checked: [RowId]) -> WriteSet {
  WriteSet { try_id: first_try(9), snapshot, changes: Map(), checked }
}

test "a check loses to the latest write of its first row that was written" {
  var certifier = Certifier.new()
  certifier.record(write_set(1, 0, put_user(1, "a")))
  certifier.record(write_set(2, 1, put_user(2, "b")))
  certifier.record(write_set(3, 2, delete(user(2))))
  expect certifier.verdict(checker(0, [user(3), user(2), user(1)]))
    == :stale_check(Mark { index: 2, try_id: first_try(3), row: user(2) })
  expect certifier.verdict(checker(0, [user(1), user(2)]))
    == :stale_check(Mark { index: 0, try_id: first_try(1), row: user(1) })
  expect certifier.verdict(checker(1, [user(1)])) == :commit
}

test "a check doesn't lose to a new child of its row" {
  var certifier = Certifier.new()
  certifier.record(write_set(1, 0, put_order(7, 1)))
  expect certifier.verdict(checker(0, [user(1)])) == :commit
}

test "a committed check leaves no history, and aborts nobody" {
  var certifier = Certifier.new()
  certifier.record(checker(0, [user(1)]))
  expect certifier.commits == 1 and certifier.history.is_empty()
  expect certifier.verdict(write_set(9, 0, each(put_user(1, "a"), delete(user(1))))) == :commit
}

test "pruning drops just the commits that every later snapshot has seen" {
  var certifier = Certifier.new()
  certifier.record(write_set(1, 0, put_user(1, "a")))
  certifier.record(write_set(2, 0, put_user(2, "b")))
  certifier.prune(1)
  expect Set.of(certifier.history.keys()) == Set.of([Touch.writes(user(2)), :takes(email("b"))])
  expect certifier.verdict(write_set(9, 1, put_user(1, "c"))) == :commit
  expect certifier.verdict(write_set(9, 1, put_user(2, "c"))) is :conflict(_)
  expect certifier.verdict(write_set(9, 2, put_user(2, "c"))) == :commit
  expect certifier.verdict(write_set(9, 0, put_user(1, "c"))) == :too_old
}
