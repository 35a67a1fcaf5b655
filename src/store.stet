// Rows with an index of their unique values and references. It enforces no constraint, so that a
// transaction's changes can be made in any order.
import ./rows { Cell, Change, Changes, Row, RowId }

pub fn is_indexed(cell: Cell) -> Bool { cell is :unique(_) | :reference(_) }

type Index = Map<Cell, Set<RowId>>

spec fn lists(index: Index, cell: Cell, id: RowId) -> Bool {
  index.get(cell) is some(ids) and ids.has(id)
}

fn link(edit index: Index, id: RowId, row: Row) {
  claim every cell: Cell, other: RowId {
    lists(index, cell, other)
      == (lists(old index, cell, other) or (other == id and is_indexed(cell) and row.has(cell)))
  }

  for at, added in row {
    invariant every cell: Cell, other: RowId {
      lists(index, cell, other)
        == (lists(old index, cell, other)
          or (other == id and is_indexed(cell) and row[..at].has(cell)))
    }

    if is_indexed(added) { index.get_or_insert(added, Set()).add(id) }
  }
}

fn unlink(edit index: Index, id: RowId, row: Row) {
  claim every cell: Cell, other: RowId {
    lists(index, cell, other)
      == (lists(old index, cell, other) and not (other == id and row.has(cell)))
  }

  for at, removed in row {
    invariant every cell: Cell, other: RowId {
      lists(index, cell, other)
        == (lists(old index, cell, other) and not (other == id and row[..at].has(cell)))
    }

    edit ids = index.get(removed) else continue
    ids.swap_remove(id)
    if ids.is_empty() { index.swap_remove(removed) }
  }
}

pub type Store { pub readonly rows: Map<RowId, Row>, index: Index }
  claim every cell: Cell, id: RowId {
    lists(@index, cell, id) == (is_indexed(cell) and holds(@rows, id, cell))
  }

pub spec fn holds(rows: Map<RowId, Row>, id: RowId, cell: Cell) -> Bool {
  rows.get(id) is some(row) and row.has(cell)
}

pub fn Store.new() -> Store {
  claim result.rows.is_empty()

  Store { rows: Map(), index: Map() }
}

pub fn Store.has_cell(self, id: RowId, cell: Cell) -> Bool {
  @rows.get(id) is some(row) and row.has(cell)
}

// Finds a row that has this cell, among those that the changes leave alone.
pub fn Store.unchanged_holder(self, cell: Cell, changes: Changes) -> RowId? {
  require is_indexed(cell)
  claim if result is some(id) { holds(@rows, id, cell) and not changes.has(id) }
  claim if result is none {
    every id: RowId { changes.has(id) or not holds(@rows, id, cell) }
  }

  ids = try @index.get(cell)
  for id in ids {
    if not changes.has(id) { return id }
  }

  none
}

pub fn Store.write(edit self, id: RowId, change: Change) {
  claim @rows.get(id) == change.row()
  claim every other: RowId { other == id or @rows.get(other) == (old @rows).get(other) }

  if @rows.swap_remove(id) is some(before) { unlink(edit @index, id, before) }
  if change is :put(row) {
    link(edit @index, id, row)
    @rows[id] = row
  }
}

pub fn Store.write_all(edit self, changes: Changes) {
  claim every id: RowId {
    @rows.get(id)
      == if changes.get(id) is some(change) { change.row() } else { (old @rows).get(id) }
  }

  for id, change in changes { @write(id, change) }
}
