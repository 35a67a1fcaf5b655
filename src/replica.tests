import ./samples { sign_up, user }
import ./transaction { Action, Statement }
import ./tries { first_try }

test "a commit is applied, and an abort leaves no trace" {
  var replica = Replica.new(1)
  first = replica.begin(first_try(1), sign_up(1, "a"))
  second = replica.begin(first_try(2), sign_up(2, "a"))
  third = replica.begin(first_try(3), sign_up(2, "b"))
  expect replica.certify(first) == :commit
  expect replica.certify(second) is :conflict(_)
  expect replica.database.store.rows.keys() == [user(1)]
  expect replica.certify(third) == :commit
}

test "history is kept until every node is past it" {
  var replica = Replica.new(3)
  _ = replica.certify(replica.begin(first_try(1), sign_up(1, "a")))
  replica.note_horizon(0, 1)
  replica.note_horizon(2, 1)
  expect replica.certifier.history.size == 2
  replica.note_horizon(1, 1)
  expect replica.certifier.history.is_empty()
}

test "a horizon never goes back" {
  var replica = Replica.new(2)
  _ = replica.certify(replica.begin(first_try(1), sign_up(1, "a")))
  replica.note_horizon(0, 1)
  replica.note_horizon(0, 0)
  replica.note_horizon(1, 1)
  expect replica.certifier.floor == 1
}

fn with_one_user() -> Replica {
  var replica = Replica.new(1)
  _ = replica.certify(replica.begin(first_try(1), sign_up(1, "a")))
  replica
}

// Begins the try with this number, at a transaction that does one thing to user 1.
fn Replica.begin_on_user(self, number: Size, action: Action, transaction: Size = 5) -> WriteSet {
  request = Transaction { name: "t", statements: [Statement { row: user(1), action }] }
  @begin(TryId { transaction, number }, request)
}

test "once a try has taken effect, the others are refused, even after it's pruned" {
  var replica = with_one_user()
  expect replica.certify(replica.begin_on_user(each(1, 2), :update([]))) == :commit
  replica.note_horizon(0, each(0, 2))
  expect replica.begin_on_user(3, :update([])) fails Refusal.already_committed
  expect replica.certify(replica.begin_on_user(2, :update([]), each(4, 6))) == :commit
}

test "of two tries that overlap, the later in the order is aborted" {
  var replica = with_one_user()
  (earlier, later) = each((1, 2), (2, 1))
  loser = replica.begin_on_user(later, :update([]))
  expect replica.certify(replica.begin_on_user(earlier, :update([]))) == :commit
  expect replica.certify(loser) is :conflict(_)
}

test "an earlier try is the reason for a refusal, before a statement that can't be done" {
  var replica = with_one_user()
  expect replica.certify(replica.begin_on_user(1, :delete)) == :commit
  expect replica.begin_on_user(2, :delete) fails Refusal.already_committed
  expect replica.begin_on_user(1, :delete, 6) fails Refusal.no_such_row(_)
}

test "a try that only checks has no effect, so it stops no other" {
  var replica = with_one_user()
  for number in [1, 2] {
    expect replica.certify(replica.begin_on_user(number, :check([]))) == :commit
  }
}
