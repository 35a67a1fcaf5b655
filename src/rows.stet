// Rows, and the changes that a transaction makes to them.

pub data RowId { table: Text, key: Text }

pub RowId is Shown {
  fn text(self) -> Text { "{@table}/{@key}" }
}

pub data UniqueValue { table: Text, column: Text, value: Text }

pub UniqueValue is Shown {
  fn text(self) -> Text { "{@table}.{@column}={@value}" }
}

// A cell carries its own constraint, so a node can certify a row without looking at a schema.
pub type Cell =
  | null
  | text(Text)
  | number(Int)
  | unique(UniqueValue)  // No other row may have this cell.
  | reference(RowId)     // This parent has to exist.

// A cell is shown as a scenario would give it.
pub Cell is Shown {
  fn text(self) -> Text {
    match self {
      :null => "null"
      :text(text) => text
      :number(number) => "{number}"
      :unique(unique) => unique.value
      :reference(parent) => parent.key
    }
  }
}

pub type Row = List<Cell>

pub type Change = put(Row) | delete

// What a transaction leaves in each row that it wrote.
pub type Changes = Map<RowId, Change>

pub spec fn Change.stores(self, cell: Cell) -> Bool { self is :put(row) and row.has(cell) }

pub fn Change.row(self) -> Row? {
  if self is :put(row) { row } else { none }
}

// Lists each cell that the changes store, with its row.
pub fn cells_of(changes: Changes) -> List<(RowId, Cell)> {
  claim every id: RowId, cell: Cell {
    result.has((id, cell)) == (changes.get(id) is some(change) and change.stores(cell))
  }

  var cells = List<(RowId, Cell)>()
  for changed, change in changes {
    invariant every id: RowId, cell: Cell {
      cells.has((id, cell))
        == (not _rest.has(id) and changes.get(id) is some(done) and done.stores(cell))
    }

    if change is :put(row) { cells.append(row.map(cell => (changed, cell))) }
  }

  cells
}
