// What statements mean, for the claims on Transaction.run. None of it shares the code's helpers.
part of transaction

// The row after these assignments, or none if a number would overflow. The parser only makes
// assignments that suit their columns, and the code panics at any other.
spec fn assigned(row: [Cell], assignments: [Assignment]) -> Row? {
  last = assignments.last() else return row
  before = try assigned(row, assignments[..assignments.size - 1])
  match last {
    :set(column, cell) if column < before.size => before.with_item_at(column, cell)
    :add(column, amount) if before.get(column) is some(:number(number)) => if Int.min_value()
        <= number + amount
        <= Int.max_value() {
      before.with_item_at(column, :number(number + amount))
    } else {
      none
    }
    else => before
  }
}

spec fn Condition.is_met_by(self, row: [Cell]) -> Bool {
  found = row.get(@column) else return false
  is_below = found is :number(a) and @cell is :number(b) and a < b
  is_above = found is :number(a) and @cell is :number(b) and a > b
  match @comparison {
    :equal => found == @cell
    :unequal => found != @cell
    :at_most => is_below or found == @cell
    :below => is_below
    :at_least => is_above or found == @cell
    :above => is_above
  }
}

// The refusal for the first condition that the row doesn't meet.
spec fn first_unmet(id: RowId, row: [Cell], conditions: [Condition]) -> Refusal? {
  at = try conditions.find_where(condition => not condition.is_met_by(row))
  :unmet(id, conditions[at], row.get(conditions[at].column) else :null)
}

spec fn Statement.is_write(self) -> Bool { @action is :insert(_) | :update(_) | :delete }

pub spec fn rows_checked_by(statements: [Statement]) -> [RowId] {
  statements.filter(statement => not statement.is_write()).map(statement => statement.row)
}

spec fn Statement.applied_to(self, before: Row?) -> Row? {
  match @action {
    :insert(row) => row
    :update(assignments) => assigned(try before, assignments)
    :delete => none
    :check(_) | :absent => before
  }
}

// Why the statement can't be done, if it can't.
spec fn Statement.obstacle(self, before: Row?) -> Refusal? {
  match @action {
    :insert(_) | :absent if before is not none => :row_exists(@row)
    :update(_) | :delete | :check(_) if before is none => :no_such_row(@row)
    :update(_) if @applied_to(before) is none => :overflow(@row)
    :check(conditions) if before is some(row) => first_unmet(@row, row, conditions)
    else => none
  }
}

// A row as a transaction sees it after these statements.
spec fn seen_after(statements: [Statement], database: Database, id: RowId) -> Row? {
  last = statements.last() else return database.store.rows.get(id)
  before = seen_after(statements[..statements.size - 1], database, id)
  if last.row == id { last.applied_to(before) } else { before }
}

spec fn obstacle_at(statements: [Statement], database: Database, at: Int) -> Refusal? {
  statement = try statements.get(at)
  statement.obstacle(seen_after(statements[..at], database, statement.row))
}

spec fn can_be_done(statements: [Statement], database: Database) -> Bool {
  every at in 0..statements.size { obstacle_at(statements, database, at) is none }
}

// Every statement can be done, so every check passes. The changes are to just the rows that they
// write, as they leave them.
pub spec fn are_made_by(changes: Changes, statements: [Statement], database: Database) -> Bool {
  can_be_done(statements, database) and every id: RowId {
    changes.has(id) == statements.any(statement => statement.row == id and statement.is_write())
      and seen_after(statements, database, id)
        == if changes.get(id) is some(change) { change.row() } else { database.store.rows.get(id) }
  }
}

// The refusal is for the first statement that can't be done, or else for rows that would really
// break a constraint once they all were.
pub spec fn is_deserved(refusal: Refusal, statements: [Statement], database: Database) -> Bool {
  if refusal is :breaks(violation) {
    any changes: Changes {
      are_made_by(changes, statements, database) and database.would_break(changes, violation)
    }
  } else {
    any at in 0..statements.size {
      can_be_done(statements[..at], database) and obstacle_at(statements, database, at) == refusal
    }
  }
}

// Every row that a transaction looks at is one that it submits, as changed or as checked.
pub proof fn is_written_or_checked(
  changes: Changes,
  statements: [Statement],
  database: Database,
  statement: Statement,
) {
  require are_made_by(changes, statements, database), statements.has(statement)
  claim changes.has(statement.row) or rows_checked_by(statements).has(statement.row)
}

// Statements do the same on any two copies that agree on the rows that they name.
pub proof fn other_rows_are_ignored(
  changes: Changes,
  statements: [Statement],
  first: Database,
  second: Database,
) {
  require are_made_by(changes, statements, first)
  require every statement in statements {
    second.store.rows.get(statement.row) == first.store.rows.get(statement.row)
  }

  claim are_made_by(changes, statements, second)

  prove every at in 0..statements.size { obstacle_at(statements, second, at) is none } by {
    is_seen_alike(statements[..at], first, second, statements[at].row)
  }

  prove every id: RowId {
    seen_after(statements, second, id)
      == if changes.get(id) is some(change) { change.row() } else { second.store.rows.get(id) }
  } by {
    is_seen_alike(statements, first, second, id)
  }
}

proof fn is_seen_alike(statements: [Statement], first: Database, second: Database, id: RowId) {
  decreases statements.size
  claim if first.store.rows.get(id) == second.store.rows.get(id) {
    seen_after(statements, first, id) == seen_after(statements, second, id)
  }

  claim if not statements.any(statement => statement.row == id) {
    seen_after(statements, second, id) == second.store.rows.get(id)
  }

  if statements.size > 0 {
    is_seen_alike(statements[..statements.size - 1], first, second, id)
  }
}
