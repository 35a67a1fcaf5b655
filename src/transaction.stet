// Runs a transaction's statements against one copy of the database, without changing that copy.
import ./database { Database, Violation }
import ./rows { Cell, Change, Changes, Row, RowId }

part proofs/statements

pub data Transaction { name: Text, statements: List<Statement> }
pub data Statement { row: RowId, action: Action }
pub type Action = insert(Row) | update(List<Assignment>) | delete
pub type Assignment = set(column: Size, cell: Cell) | add(column: Size, amount: Int)

// Why a transaction failed on its own node. The other nodes never hear of it.
pub type Refusal = row_exists(RowId) | no_such_row(RowId) | overflow(RowId) | breaks(Violation)

// Each statement sees the ones before it, and the constraints are checked after the last.
pub fn Transaction.run(self, database: Database) -> Changes {
  claim if succeeds {
    database.allows(result) and are_made_by(result, @statements, database)
  }

  claim if fails refusal { is_deserved(refusal, @statements, database) }

  var changes = Map<RowId, Change>()
  for at, statement in @statements {
    invariant are_made_by(changes, @statements[..at], database)

    changes[statement.row] = statement.change(database.row_after(changes, statement.row))
  }

  if database.violation(changes) is some(violation) { fail Refusal.breaks(violation) }
  changes
}

fn Statement.change(self, take before: Row?) -> Change {
  claim if succeeds {
    @obstacle(before) is none and result.row() == @applied_to(before)
  }

  claim if fails refusal { @obstacle(before) == refusal }

  match @action {
    :insert(row) => if before is none { :put(row) } else { fail Refusal.row_exists(@row) }
    :delete => if before is none { fail Refusal.no_such_row(@row) } else { :delete }
    :update(assignments) => {
      var row = before else fail Refusal.no_such_row(@row)
      spec start = row
      for at, assignment in assignments {
        invariant assigned(start, assignments[..at]) == row

        prove if assigned(start, assignments[..at + 1]) is none {
          assigned(start, assignments) is none
        }

        assignment.apply(@row, edit row)
      }

      :put(row)
    }
  }
}

fn Assignment.apply(self, id: RowId, edit row: Row) {
  match self {
    :set(column, cell) => row[column] = cell
    :add(column, amount) => {
      :number(before) = row[column] else panic("only number columns are added to")
      after = before.checked_add(amount) else fail Refusal.overflow(id)
      row[column] = :number(after)
    }
  }
}
