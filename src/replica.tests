import ./samples { sign_up, user }

test "a commit is applied, and an abort leaves no trace" {
  var replica = Replica.new(1)
  first = replica.begin(sign_up(1, "a"))
  second = replica.begin(sign_up(2, "a"))
  third = replica.begin(sign_up(2, "b"))
  expect replica.certify(first) == :commit
  expect replica.certify(second) is :conflict(_)
  expect replica.database.store.rows.keys() == [user(1)]
  expect replica.certify(third) == :commit
}

test "history is kept until every node is past it" {
  var replica = Replica.new(3)
  _ = replica.certify(replica.begin(sign_up(1, "a")))
  replica.note_horizon(0, 1)
  replica.note_horizon(2, 1)
  expect replica.certifier.history.size == 2
  replica.note_horizon(1, 1)
  expect replica.certifier.history.is_empty()
}

test "a horizon never goes back" {
  var replica = Replica.new(2)
  _ = replica.certify(replica.begin(sign_up(1, "a")))
  replica.note_horizon(0, 1)
  replica.note_horizon(0, 0)
  replica.note_horizon(1, 1)
  expect replica.certifier.floor == 1
}
