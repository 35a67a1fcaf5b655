// What it means for two concurrent transactions to conflict.
import ./rows { Changes, RowId, UniqueValue }

// Something that a transaction does, and that another may conflict with.
pub type Touch = writes(RowId) | takes(UniqueValue) | refers_to(RowId) | deletes(RowId)

// The one touch that conflicts with this one. A reference only conflicts with a delete, so a parent
// can be updated, and gain children on several nodes, all at once.
pub fn Touch.rival(self) -> Touch {
  match self {
    :writes(_) | :takes(_) => self
    :refers_to(parent) => :deletes(parent)
    :deletes(parent) => :refers_to(parent)
  }
}

// Whether the changes make this touch by what they do to this row.
pub spec fn makes(changes: Changes, row: RowId, touch: Touch) -> Bool {
  change = changes.get(row) else return false
  match touch {
    :writes(id) => id == row
    :deletes(id) => id == row and change is :delete
    :takes(value) => change.stores(:unique(value))
    :refers_to(parent) => change.stores(:reference(parent))
  }
}

// The rule in the spec's terms. It doesn't mention touches, so that it's a check on them.
pub spec fn clash(a: Changes, b: Changes) -> Bool {
  any row: RowId, other: RowId { rows_clash(a, row, b, other) }
}

pub spec fn rows_clash(a: Changes, a_row: RowId, b: Changes, b_row: RowId) -> Bool {
  a_change = a.get(a_row) else return false
  b_change = b.get(b_row) else return false
  a_row == b_row
    or (a_change is :delete and b_change.stores(:reference(a_row)))
    or (b_change is :delete and a_change.stores(:reference(b_row)))
    or any value: UniqueValue {
      a_change.stores(:unique(value)) and b_change.stores(:unique(value))
    }
}

// Lists each touch with the changed row that makes it. Rows come before what their cells hold.
pub fn touches(changes: Changes) -> List<(RowId, Touch)> {
  claim every row: RowId, touch: Touch { result.has((row, touch)) == makes(changes, row, touch) }

  var found = List<(RowId, Touch)>()
  for id, change in changes {
    invariant every row: RowId, touch: Touch {
      found.has((row, touch))
        == (makes(changes, row, touch) and touch is :writes(_) | :deletes(_) and not _rest.has(row))
    }

    found.push((id, :writes(id)))
    if change is :delete { found.push((id, :deletes(id))) }
  }

  cells = rows.cells_of(changes)
  for at, (id, cell) in cells {
    invariant every row: RowId, touch: Touch {
      found.has((row, touch)) == match touch {
        :writes(_) | :deletes(_) => makes(changes, row, touch)
        :takes(value) => cells[..at].has((row, :unique(value)))
        :refers_to(parent) => cells[..at].has((row, :reference(parent)))
      }
    }

    match cell {
      :unique(value) => found.push((id, :takes(value)))
      :reference(parent) => found.push((id, :refers_to(parent)))
      :null | :text(_) | :number(_) => {}
    }
  }

  found
}

// Looking for rival touches misses no conflict.
pub proof fn clash_has_rivals(a: Changes, b: Changes) {
  require every a_row: RowId, b_row: RowId, touch: Touch {
    not (makes(a, a_row, touch) and makes(b, b_row, touch.rival()))
  }

  claim not clash(a, b)

  prove every a_row: RowId, b_row: RowId { not rows_clash(a, a_row, b, b_row) } by {
    prove not (makes(a, a_row, :writes(a_row)) and makes(b, b_row, :writes(a_row)))
    prove not (makes(a, a_row, :deletes(a_row)) and makes(b, b_row, :refers_to(a_row)))
    prove not (makes(a, a_row, :refers_to(b_row)) and makes(b, b_row, :deletes(b_row)))
    prove every value: UniqueValue {
      not (makes(a, a_row, :takes(value)) and makes(b, b_row, :takes(value)))
    }
  }
}
