// Runs a transaction's statements against one copy of the database, without changing that copy.
import ./database { Database, Violation }
import ./rows { Cell, Change, Changes, Row, RowId }

part proofs/statements

pub data Transaction { name: Text, statements: List<Statement> }
pub data Statement { row: RowId, action: Action }
pub type Action = insert(Row) | update(List<Assignment>) | delete | check(List<Condition>) | absent
pub type Assignment = set(column: Size, cell: Cell) | add(column: Size, amount: Int)
pub data Condition { column: Size, comparison: Comparison, cell: Cell }

// A symbol comes before any that it starts with, since the parser takes the first that fits.
pub table Comparison | symbol: Str | needs_number: Bool {
  equal              | "="         | false
  unequal            | "!="        | false
  at_most            | "<="        | true
  below              | "<"         | true
  at_least           | ">="        | true
  above              | ">"         | true
}

// Why a try failed on its own node. The other nodes never hear of it.
pub type Refusal =
  | row_exists(RowId)
  | no_such_row(RowId)
  | overflow(RowId)
  | unmet(row: RowId, condition: Condition, found: Cell)
  | breaks(Violation)
  | already_committed  // Another of its transaction's tries has taken effect.

// Each statement sees the ones before it, and the constraints are checked after the last.
pub fn Transaction.run(self, database: Database) -> Changes {
  claim if succeeds {
    database.allows(result) and are_made_by(result, @statements, database)
  }

  claim if fails refusal { is_deserved(refusal, @statements, database) }

  var changes = Map<RowId, Change>()
  for at, statement in @statements {
    invariant are_made_by(changes, @statements[..at], database)

    before = database.row_after(changes, statement.row)
    if statement.change(before) is some(change) { changes[statement.row] = change }
  }

  if database.violation(changes) is some(violation) { fail Refusal.breaks(violation) }
  changes
}

// The row of each `check` and `absent`, in order.
pub fn Transaction.checked_rows(self) -> List<RowId> {
  claim result == rows_checked_by(@statements)

  @statements
    .filter(statement => statement.action is :check(_) | :absent)
    .map(statement => statement.row)
}

pub fn Transaction.only_checks(self) -> Bool {
  @statements.all(statement => statement.action is :check(_) | :absent)
}

// Returns none for a check that passes.
fn Statement.change(self, take before: Row?) -> Change? {
  claim if succeeds {
    @obstacle(before) is none
      and (result is not none) == @is_write()
      and @applied_to(before) == if result is some(change) { change.row() } else { before }
  }

  claim if fails refusal { @obstacle(before) == refusal }

  match @action {
    :insert(row) => if before is none { :put(row) } else { fail Refusal.row_exists(@row) }
    :delete => if before is none { fail Refusal.no_such_row(@row) } else { :delete }
    :update(assignments) => {
      var row = before else fail Refusal.no_such_row(@row)
      spec start = row
      for at, assignment in assignments {
        invariant assigned(start, assignments[..at]) == row

        prove if assigned(start, assignments[..at + 1]) is none {
          assigned(start, assignments) is none
        }

        assignment.apply(@row, edit row)
      }

      :put(row)
    }
    :absent => if before is none { none } else { fail Refusal.row_exists(@row) }
    :check(conditions) => {
      row = before else fail Refusal.no_such_row(@row)
      for condition in conditions {
        found = row[condition.column]
        if not condition.accepts(found) { fail Refusal.unmet(@row, condition, found) }
      }

      none
    }
  }
}

fn Condition.accepts(self, found: Cell) -> Bool {
  match @comparison {
    :equal => found == @cell
    :unequal => found != @cell
    :at_most => number_in(found) <= number_in(@cell)
    :below => number_in(found) < number_in(@cell)
    :at_least => number_in(found) >= number_in(@cell)
    :above => number_in(found) > number_in(@cell)
  }
}

fn number_in(cell: Cell) -> Int {
  :number(number) = cell else panic("only number columns are compared by size")
  number
}

fn Assignment.apply(self, id: RowId, edit row: Row) {
  match self {
    :set(column, cell) => row[column] = cell
    :add(column, amount) => {
      :number(before) = row[column] else panic("only number columns are added to")
      after = before.checked_add(amount) else fail Refusal.overflow(id)
      row[column] = :number(after)
    }
  }
}
