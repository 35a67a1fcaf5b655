import ./samples { sign_up, user }
import ./transaction { Action, Statement }

test "a commit is applied, and an abort leaves no trace" {
  var replica = Replica.new(1)
  first = replica.begin(sign_up(1, "a"))
  second = replica.begin(sign_up(2, "a"))
  third = replica.begin(sign_up(2, "b"))
  expect replica.certify(first) == :commit
  expect replica.certify(second) is :conflict(_)
  expect replica.database.store.rows.keys() == [user(1)]
  expect replica.certify(third) == :commit
}

test "history is kept until every node is past it" {
  var replica = Replica.new(3)
  _ = replica.certify(replica.begin(sign_up(1, "a")))
  replica.note_horizon(0, 1)
  replica.note_horizon(2, 1)
  expect replica.certifier.history.size == 2
  replica.note_horizon(1, 1)
  expect replica.certifier.history.is_empty()
}

test "a horizon never goes back" {
  var replica = Replica.new(2)
  _ = replica.certify(replica.begin(sign_up(1, "a")))
  replica.note_horizon(0, 1)
  replica.note_horizon(0, 0)
  replica.note_horizon(1, 1)
  expect replica.certifier.floor == 1
}

fn with_one_user() -> Replica {
  var replica = Replica.new(1)
  _ = replica.certify(replica.begin(sign_up(1, "a")))
  replica
}

fn on_user(name: Str, action: Action, id: Size = 5) -> Transaction {
  Transaction { id, name, statements: [Statement { row: user(1), action }] }
}

test "once a try has taken effect, the others are refused, even after it's pruned" {
  var replica = with_one_user()
  expect replica.certify(replica.begin(on_user(each("buy", "buy#2"), :update([])))) == :commit
  replica.note_horizon(0, each(0, 2))
  expect replica.begin(on_user("buy#3", :update([]))) fails Refusal.already_committed("buy")
  expect replica.certify(replica.begin(on_user("other#2", :update([]), each(4, 6)))) == :commit
}

test "of two tries that overlap, the later in the order is aborted" {
  var replica = with_one_user()
  (earlier, later) = each(("buy", "buy#2"), ("buy#2", "buy"))
  loser = replica.begin(on_user(later, :update([])))
  expect replica.certify(replica.begin(on_user(earlier, :update([])))) == :commit
  expect replica.certify(loser) is :conflict(_)
}

test "an earlier try is the reason for a refusal, before a statement that can't be done" {
  var replica = with_one_user()
  expect replica.certify(replica.begin(on_user("leave", :delete))) == :commit
  expect replica.begin(on_user("leave#2", :delete)) fails Refusal.already_committed("leave")
  expect replica.begin(on_user("other", :delete, 6)) fails Refusal.no_such_row(_)
}

test "a try that only checks has no effect, so it stops no other" {
  var replica = with_one_user()
  for name in ["look", "look#2"] {
    expect replica.certify(replica.begin(on_user(name, :check([])))) == :commit
  }
}
