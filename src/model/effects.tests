// The model's rows: what statements do to them, and when two tries conflict. It has no index, and
// calls none of the nodes' code.
import ../rows { Cell, Row, RowId }
import ../transaction { Condition, Statement }
import ../tries { TryId }

pub type State = Map<RowId, Row>

// The rows that a transaction wrote and checked, and its own view of the database afterward.
pub data Effect { try_id: TryId, written: List<RowId>, checked: List<RowId>, view: State }

pub fn is_consistent(state: State) -> Bool {
  state.all((_, row) => row.all(cell => match cell {
    :unique(_) => state.count((_, other) => other.has(cell)) == 1
    :reference(parent) => state.has(parent)
    else => true
  }))
}

fn meets(row: [Cell], condition: Condition) -> Bool {
  symbol = condition.comparison.symbol
  if row[condition.column] == condition.cell { return ["=", "<=", ">="].has(symbol) }
  symbol == "!="
    or (row[condition.column] is :number(found)
      and condition.cell is :number(given)
      and symbol.starts_with(if found < given { "<" } else { ">" }))
}

pub fn effect_of(try_id: TryId, statements: [Statement], take view: State) -> Effect? {
  var written = List<RowId>(), checked = List<RowId>()
  for statement in statements {
    id = statement.row
    if statement.action is :check(_) | :absent { checked.push(id) } else { written.push(id) }
    if view.has(id) == (statement.action is :insert(_) | :absent) { return none }
    match statement.action {
      :insert(row) => view[id] = row
      :delete => _ = view.swap_remove(id)
      :check(conditions) => if not conditions.all(condition => meets(view[id], condition)) {
        return none
      }
      :absent => {}
      :update(assignments) => for assignment in assignments {
        match assignment {
          :set(at, cell) => view[id][at] = cell
          :add(at, amount) => if view[id][at] is :number(n) { view[id][at] = :number(n + amount) }
        }
      }
    }
  }

  if not is_consistent(view) { return none }
  Effect { try_id, written, checked, view }
}

pub fn rows_conflict(a: Effect, a_id: RowId, b: Effect, b_id: RowId) -> Bool {
  if not (a.written.has(a_id) and b.written.has(b_id)) { return false }
  a_id == b_id or match (a.view.get(a_id), b.view.get(b_id)) {
    (some(a_row), some(b_row)) => a_row.any(cell => cell is :unique(_) and b_row.has(cell))
    (some(child), none) => child.has(Cell.reference(b_id))
    (none, some(child)) => child.has(Cell.reference(a_id))
    (none, none) => false
  }
}

pub fn in_conflict(a: Effect, b: Effect) -> Bool {
  a.written.any(a_id => b.written.any(b_id => rows_conflict(a, a_id, b, b_id)))
}

// The first row that it checked and one of the others wrote, with the last of them to write it.
pub fn overwritten_check(effect: Effect, others: [Effect]) -> (RowId, TryId)? {
  for id in effect.checked {
    if others.last_where(other => other.written.has(id)) is some(other) {
      return (id, other.try_id)
    }
  }

  none
}

// Whether one of these commits wrote rows for the same transaction as this try.
pub fn has_taken_effect(try_id: TryId, commits: [Effect]) -> Bool {
  commits.any(
    other => other.try_id.transaction == try_id.transaction and not other.written.is_empty()
  )
}

pub fn after(take state: State, effect: Effect) -> State {
  for id in effect.written {
    if effect.view.get(id) is some(row) { state[id] = row } else { _ = state.swap_remove(id) }
  }

  state
}
