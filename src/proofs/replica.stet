// Why certification keeps the constraints, though it never looks at the rows.
part of replica

import ../conflicts { clash, rows_clash }
import ../rows { Cell, Changes, RowId, UniqueValue }

// Two sets of changes that are each allowed, and don't clash, are allowed one after the other.
proof fn stays_allowed(before: Database, after: Database, winner: Changes, other: Changes) {
  require before.allows(other), after.is_after(before, winner), not clash(other, winner)
  claim after.allows(other)

  prove every a: RowId, b: RowId, value: UniqueValue {
    if after.would_hold(other, a, :unique(value)) and after.would_hold(other, b, :unique(value)) {
      a == b
    }
  } by {
    prove not rows_clash(other, a, winner, b) and not rows_clash(other, b, winner, a)
    prove if other.has(a) or other.has(b) {
      before.would_hold(other, a, :unique(value)) and before.would_hold(other, b, :unique(value))
    }
  }

  prove every child: RowId, parent: RowId {
    if after.would_hold(other, child, :reference(parent)) { after.would_have(other, parent) }
  } by {
    prove not rows_clash(other, child, winner, parent)
      and not rows_clash(other, parent, winner, child)
    prove if other.has(child) or other.has(parent) {
      before.would_hold(other, child, :reference(parent)) or after.would_have(other, parent)
    }
  }
}

proof fn stays_safe(before: Replica, after: Replica, winner: WriteSet, other: WriteSet) {
  require before.is_safe(other), after.database.is_after(before.database, winner.changes)
  require identical(after.certifier.committed, before.certifier.committed + [winner])
  claim after.is_safe(other)

  if after.certifier.is_unopposed(other) {
    prove identical(after.certifier.committed[before.certifier.commits], winner)
    prove before.certifier.is_unopposed(other)
    stays_allowed(before.database, after.database, winner.changes, other.changes)
  }
}
