import ./rows { Change }
import ./samples { delete, email, order, put_order, put_user, user }

// Users 1 and 2 have the emails a and b, and order 1 belongs to user 1.
fn shop() -> Database {
  var database = Database.new()
  database.commit(Map.of_pairs([put_user(1, "a"), put_user(2, "b"), put_order(1, 1)]))
  database
}

fn violation_of(take changes: List<(RowId, Change)>) -> Violation? {
  shop().violation(Map.of_pairs(changes))
}

test "a unique value can't be in two rows" {
  expect violation_of([put_user(3, "a")]) == :duplicate(email("a"), user(3), user(1))
  expect violation_of([put_user(3, "c"), put_user(4, "c")])
    == :duplicate(email("c"), user(4), user(3))
}

test "a unique value can be kept, swapped or handed on" {
  expect violation_of([put_user(1, "a")]) is none
  expect violation_of([put_user(1, "b"), put_user(2, "a")]) is none
  expect violation_of([put_user(3, "b"), delete(user(2))]) is none
}

test "a child needs its parent" {
  expect violation_of([put_order(2, 3)]) == :missing_parent(order(2), user(3))
  expect violation_of([put_order(2, 2), delete(user(2))]) == :missing_parent(order(2), user(2))
  expect violation_of([put_order(2, 3), put_user(3, "c")]) is none
}

test "a parent can only be deleted if its children are deleted or moved" {
  expect violation_of([delete(user(1))]) == :has_child(user(1), order(1))
  expect violation_of([delete(user(1)), delete(order(1))]) is none
  expect violation_of([delete(user(1)), put_order(1, 2)]) is none
}

test "a row that's only rewritten isn't blamed for what another row's change broke" {
  expect violation_of([put_user(2, "a"), put_user(1, "a")])
    == :duplicate(email("a"), user(2), user(1))
  expect violation_of([put_order(1, 1), delete(user(1))]) == :has_child(user(1), order(1))
}
