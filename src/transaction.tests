import ./samples { order, user }

// Runs the statements on a database where user 1 has 10 in their only column.
fn run(statements: [(RowId, Action)]) -> Changes {
  var database = Database.new()
  database.commit(Map.of_pairs([(user(1), Change.put([:number(10)]))]))
  listed = statements.map(((row, action)) => Statement { row, action })
  Transaction { name: "t", statements: listed }.run(database)
}

test "a statement sees the ones before it" {
  changes = run([(user(1), :update([:add(0, 5)])), (user(1), :update([:add(0, -2)]))])
  expect changes == Map.of_pairs([(user(1), Change.put([:number(13)]))])
  expect run([(user(1), :delete), (user(1), :insert([:null]))])[user(1)] == :put([:null])
  expect run([(user(1), :delete), (user(1), :delete)]) fails :no_such_row(_)
}

test "a statement that can't be done refuses the transaction" {
  expect run([(user(1), :insert([]))]) fails :row_exists(_)
  expect run([(user(2), :update([:set(0, :null)]))]) fails :no_such_row(_)
  expect run([(user(1), :update([:add(0, Int.max_value())]))]) fails :overflow(_)
}

test "constraints are checked at the end" {
  child = (order(1), Action.insert([:reference(user(2))]))
  expect run([child]) fails :breaks(:missing_parent(_, _))
  expect run([child, (user(2), :insert([]))]).size == 2
}

fn compared_to(comparison: Comparison, number: Int) -> Condition {
  Condition { column: 0, comparison, cell: :number(number) }
}

fn passes(condition: Condition) -> Bool {
  _ = run([(user(1), :check([condition]))]) catch :unmet(_, _, _) { return false }
  true
}

test "each comparison passes just the numbers that it should" {
  (comparison, passing) = each<(Comparison, List<Int>)>(
    (:equal, [10]),
    (:unequal, [9, 11]),
    (:at_most, [10, 11]),
    (:below, [11]),
    (:at_least, [9, 10]),
    (:above, [9]),
  )
  expect [9, 10, 11].filter(number => passes(compared_to(comparison, number))) == passing
}

test "a check changes nothing, and sees the statements before it" {
  expect run([(user(1), :check([])), (user(2), :absent)]).is_empty()
  changes = run([(user(1), :update([:add(0, 1)])), (user(1), :check([compared_to(:equal, 11)]))])
  expect changes == Map.of_pairs([(user(1), Change.put([:number(11)]))])
  expect run([(user(1), :delete), (user(1), :absent)])[user(1)] == :delete
  expect run([(user(2), :insert([])), (user(2), :absent)]) fails :row_exists(_)
}
