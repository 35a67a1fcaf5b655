// The other tests use these tables too.
pub fn shop() -> Schema {
  var schema = Schema.new()
  schema.declare("users", ["email:unique", "name", "credit:number"])
  schema.declare("orders", ["user->users"])
  schema
}

test "a table may refer to itself, and a bad one is refused" {
  var schema = shop()
  schema.declare("staff", ["boss->staff"])
  expect schema.declare(each("users", "a/b"), []) fails Mistake { .. }
  expect schema.declare("t", ["a", each("a", "b:date", "b->pets", ":unique")]) fails Mistake { .. }
}
