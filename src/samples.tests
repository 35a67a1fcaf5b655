// Rows for the other tests: users with a unique email, and orders that belong to a user.
import ./rows { Cell, Change, RowId, UniqueValue }
import ./transaction { Statement, Transaction }

pub fn user(key: Int) -> RowId { RowId { table: "users", key: "{key}" } }
pub fn order(key: Int) -> RowId { RowId { table: "orders", key: "{key}" } }
pub fn email(value: Str) -> UniqueValue { UniqueValue { table: "users", column: "email", value } }

pub fn put_user(key: Int, address: Str) -> (RowId, Change) {
  (user(key), :put([:unique(email(address))]))
}

pub fn put_order(key: Int, owner: Int) -> (RowId, Change) {
  (order(key), :put([:reference(user(owner))]))
}

pub fn delete(id: RowId) -> (RowId, Change) { (id, :delete) }

pub fn sign_up(key: Size, address: Str) -> Transaction {
  statement = Statement { row: user(key), action: :insert([:unique(email(address))]) }
  Transaction { name: "t{key}", statements: [statement] }
}
