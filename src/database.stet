// One node's copy of the committed rows, and the constraints that it always meets.
import ./rows { Cell, Changes, Row, RowId, UniqueValue }
import ./store { Store, holds }

pub type Database { pub readonly store: Store }
  // No two rows have the same unique value.
  claim every a: RowId, b: RowId, value: UniqueValue {
    if holds(@store.rows, a, :unique(value)) and holds(@store.rows, b, :unique(value)) { a == b }
  }
  // Every child's parent exists.
  claim every child: RowId, parent: RowId {
    if holds(@store.rows, child, :reference(parent)) { @store.rows.has(parent) }
  }

pub type Violation =
  | duplicate(value: UniqueValue, row: RowId, holder: RowId)
  | missing_parent(child: RowId, parent: RowId)
  | has_child(parent: RowId, child: RowId)

pub fn Database.new() -> Database { Database { store: Store.new() } }

// Whether the row would have the cell, or would exist, once the changes were made.
pub spec fn Database.would_hold(self, changes: Changes, id: RowId, cell: Cell) -> Bool {
  if changes.get(id) is some(change) { change.stores(cell) } else { holds(@store.rows, id, cell) }
}

pub spec fn Database.would_have(self, changes: Changes, id: RowId) -> Bool {
  if changes.get(id) is some(change) { change is :put(_) } else { @store.rows.has(id) }
}

// Whether both constraints would still hold once the changes were made.
pub spec fn Database.allows(self, changes: Changes) -> Bool {
  has_no_duplicate = every a: RowId, b: RowId, value: UniqueValue {
    if @would_hold(changes, a, :unique(value)) and @would_hold(changes, b, :unique(value)) {
      a == b
    }
  }

  has_no_orphan = every child: RowId, parent: RowId {
    if @would_hold(changes, child, :reference(parent)) { @would_have(changes, parent) }
  }

  has_no_duplicate and has_no_orphan
}

// Whether the rows that the violation names would really break a constraint, and the first of them
// is to blame: it gains the value or the reference, or it's a parent that's deleted.
pub spec fn Database.would_break(self, changes: Changes, violation: Violation) -> Bool {
  match violation {
    :duplicate(value, row, holder) => row != holder
      and @would_gain(changes, row, :unique(value))
      and @would_hold(changes, holder, :unique(value))
    :missing_parent(child, parent) =>
      @would_gain(changes, child, :reference(parent)) and not @would_have(changes, parent)
    :has_child(parent, child) => @store.rows.has(parent)
      and not @would_have(changes, parent)
      and @would_hold(changes, child, :reference(parent))
  }
}

spec fn Database.would_gain(self, changes: Changes, id: RowId, cell: Cell) -> Bool {
  @would_hold(changes, id, cell) and not holds(@store.rows, id, cell)
}

// Finds a constraint that the changes would break. They're judged as a whole, so a transaction may
// swap two unique values, or insert a child before its parent.
pub fn Database.violation(self, changes: Changes) -> Violation? {
  claim (result is none) == @allows(changes)
  claim if result is some(violation) { @would_break(changes, violation) }

  @duplicate(changes) else @missing_parent(changes) else @abandoned_child(changes)
}

fn Database.duplicate(self, changes: Changes) -> Violation? {
  claim if result is some(violation) { @would_break(changes, violation) and not @allows(changes) }
  claim if result is none {
    every a: RowId, b: RowId, value: UniqueValue {
      if changes.has(a)
          and @would_hold(changes, a, :unique(value))
          and @would_hold(changes, b, :unique(value)) {
        a == b
      }
    }
  }

  var takers = Map<UniqueValue, RowId>()
  cells = rows.cells_of(changes)
  for at, (id, cell) in cells {
    invariant every value, taker in takers { @would_hold(changes, taker, :unique(value)) }
    invariant every (done, its_cell) in cells[..at] {
      if its_cell is :unique(value) {
        takers.get(value) == done and every other: RowId {
          changes.has(other) or not holds(@store.rows, other, its_cell)
        }
      }
    }

    :unique(value) = cell else continue
    holder = @store.unchanged_holder(cell, changes) else takers.get(value) else id
    if holder != id {
      if @store.has_cell(id, cell) { return :duplicate(value, holder, id) }
      return :duplicate(value, id, holder)
    }

    takers[value] = id
  }

  none
}

fn Database.missing_parent(self, changes: Changes) -> Violation? {
  claim if result is some(violation) { @would_break(changes, violation) and not @allows(changes) }
  claim if result is none {
    every child: RowId, parent: RowId {
      if changes.has(child) and @would_hold(changes, child, :reference(parent)) {
        @would_have(changes, parent)
      }
    }
  }

  for (child, cell) in rows.cells_of(changes) {
    :reference(parent) = cell else continue
    if @row_after(changes, parent) is not none { continue }
    if @store.has_cell(child, cell) { return :has_child(parent, child) }
    return :missing_parent(child, parent)
  }

  none
}

fn Database.abandoned_child(self, changes: Changes) -> Violation? {
  claim if result is some(violation) { @would_break(changes, violation) and not @allows(changes) }
  claim if result is none {
    every child: RowId, parent: RowId {
      if not changes.has(child) and holds(@store.rows, child, :reference(parent)) {
        @would_have(changes, parent)
      }
    }
  }

  for parent, change in changes {
    if change is :delete and @store.unchanged_holder(:reference(parent), changes) is some(child) {
      return :has_child(parent, child)
    }
  }

  none
}

// The row as a transaction that has made these changes sees it.
pub fn Database.row_after(self, changes: Changes, id: RowId) -> Row? {
  if changes.get(id) is some(change) { change.row() } else { @store.rows.get(id) }
}

// Whether this is `before` with these changes, and no others.
pub spec fn Database.is_after(self, before: Database, changes: Changes) -> Bool {
  every id: RowId {
    @store.rows.get(id)
      == if changes.get(id) is some(change) { change.row() } else { before.store.rows.get(id) }
  }
}

pub fn Database.commit(edit self, changes: Changes) {
  // Certification should already have ensured this. If a bug ever gets past it, stopping is better
  // than committing a broken state.
  require @violation(changes) is none
  claim @is_after(old self, changes)

  @store.write_all(changes)
}
