// The certification test, and the history of commits that it looks for conflicts in.
import ./conflicts { Touch, clash, makes, rows_clash, touches }
import ./rows { Changes, RowId }
import ./tries { TryId }

// What a node submits for a try. `snapshot` is how many commits its copy had when the try began, so
// the commits from that index on are concurrent with it.
pub data WriteSet { try_id: TryId, snapshot: Size, changes: Changes, checked: List<RowId> }

// A commit, and the row of it that made some touch.
pub data Mark { index: Size, try_id: TryId, row: RowId }

// The loser's `row` makes `touch`, and the winner made its rival.
pub data Conflict { row: RowId, touch: Touch, winner: Mark }

pub type Verdict =
  | commit
  | conflict(Conflict)
  | stale_check(winner: Mark)  // The winner wrote a row that the loser checked.
  | too_old  // The history that it needs was pruned, since its node reported a false horizon.

pub type Certifier {
  pub readonly commits: Size = 0,
  pub readonly floor: Size = 0,                    // Commits below this index have been pruned.
  pub readonly history: Map<Touch, Mark> = Map(),  // The latest commit to make each touch.
  // What each commit that isn't pruned touched, so that a pruning visits only what it may drop.
  unpruned: Deque<List<Touch>> = Deque(),
  // Every commit, never pruned, for the claims to measure the history against.
  pub readonly committed: ProofOnly<List<WriteSet>> = proof_only([]),
}
  claim @committed.size == @commits
  // Every mark is true.
  claim every touch, mark in @history {
    mark.index < @committed.size
      and @committed[mark.index].try_id == mark.try_id
      and makes(@committed[mark.index].changes, mark.row, touch)
  }
  // Nothing below the floor is kept.
  claim @floor + @unpruned.size == @commits
  claim every touch, mark in @history {
    @floor <= mark.index and @unpruned.items()[mark.index - @floor].has(touch)
  }
  // Nothing from the floor on is forgotten.
  claim every index in @floor..@committed.size {
    every row: RowId, touch: Touch {
      if makes(@committed[index].changes, row, touch) {
        @history.get(touch) is some(mark) and mark.index >= index
      }
    }
  }

pub fn Certifier.new() -> Certifier { Certifier {} }

// Whether nothing that has committed since the transaction began conflicts with its changes, or
// wrote a row that it checked. What those commits checked doesn't count.
pub spec fn is_unopposed(committed: [WriteSet], candidate: WriteSet) -> Bool {
  has_no_clash(committed, candidate)
    and every row in candidate.checked { is_unwritten(committed, candidate.snapshot, row) }
}

pub spec fn is_unwritten(committed: [WriteSet], since: Int, row: RowId) -> Bool {
  every index, commit in committed { index < since or not commit.changes.has(row) }
}

spec fn has_no_clash(committed: [WriteSet], candidate: WriteSet) -> Bool {
  every index in candidate.snapshot..committed.size {
    not clash(candidate.changes, committed[index].changes)
  }
}

// Whether the winner committed after the loser began, and the two rows that are named do conflict,
// in the way that's named. No later commit made the winner's touch.
pub spec fn is_real(committed: [WriteSet], loser: WriteSet, conflict: Conflict) -> Bool {
  winner = conflict.winner
  loser.snapshot <= winner.index < committed.size
    and committed[winner.index].try_id == winner.try_id
    and rows_clash(loser.changes, conflict.row, committed[winner.index].changes, winner.row)
    and makes(loser.changes, conflict.row, conflict.touch)
    and makes(committed[winner.index].changes, winner.row, conflict.touch.rival())
    and every later in winner.index + 1..committed.size {
      every row: RowId {
        not makes(committed[later].changes, row, conflict.touch.rival())
      }
    }
}

// Whether the winner committed after the loser began, and is the latest to write the row that's
// named. That's the first of the loser's checked rows to be written, and it has no other conflict.
pub spec fn is_stale(committed: [WriteSet], loser: WriteSet, winner: Mark) -> Bool {
  loser.snapshot <= winner.index < committed.size
    and committed[winner.index].try_id == winner.try_id
    and committed[winner.index].changes.has(winner.row)
    and is_unwritten(committed, winner.index + 1, winner.row)
    and has_no_clash(committed, loser)
    and any at in 0..loser.checked.size {
      loser.checked[at] == winner.row
        and every row in loser.checked[..at] { is_unwritten(committed, loser.snapshot, row) }
    }
}

pub fn Certifier.verdict(self, candidate: WriteSet) -> Verdict {
  claim (result is :too_old) == (candidate.snapshot < @floor)
  claim (result is :commit)
    == (candidate.snapshot >= @floor and is_unopposed(@committed, candidate))
  claim if result is :conflict(conflict) { is_real(@committed, candidate, conflict) }
  claim if result is :stale_check(winner) { is_stale(@committed, candidate, winner) }

  if candidate.snapshot < @floor { return :too_old }
  for (row, touch) in touches(candidate.changes) {
    if @history.get(touch.rival()) is some(winner) and winner.index >= candidate.snapshot {
      return :conflict(Conflict { row, touch, winner })
    }
  }

  prove every index in candidate.snapshot..@committed.size {
    not clash(candidate.changes, @committed[index].changes)
  } by {
    conflicts.clash_has_rivals(candidate.changes, @committed[index].changes)
  }

  for row in candidate.checked {
    if @history.get(:writes(row)) is some(winner) and winner.index >= candidate.snapshot {
      return :stale_check(winner)
    }
  }

  :commit
}

pub fn Certifier.record(edit self, commit: WriteSet) {
  claim identical(@committed, old @committed + [commit])
  claim @floor == old @floor

  @unpruned.push_back(mark_touches(edit @history, commit, @commits))
  @commits += 1
  @committed = proof_only(@committed + [commit])
}

// Returns the touches that it marked.
fn mark_touches(edit history: Map<Touch, Mark>, commit: WriteSet, index: Size) -> List<Touch> {
  claim every touch: Touch {
    history.get(touch) == (old history).get(touch)
      or (is_marked(history, touch, commit, index) and result.has(touch))
  }

  claim every row: RowId, touch: Touch {
    if makes(commit.changes, row, touch) { is_marked(history, touch, commit, index) }
  }

  made = touches(commit.changes)
  for at, (row, next) in made {
    invariant every (_, touch) in made[..at] { is_marked(history, touch, commit, index) }

    history[next] = Mark { index, try_id: commit.try_id, row }
  }

  made.map(((_, touch)) => touch)
}

spec fn is_marked(history: Map<Touch, Mark>, touch: Touch, commit: WriteSet, index: Int) -> Bool {
  mark = history.get(touch) else return false
  mark.index == index and mark.try_id == commit.try_id and makes(commit.changes, mark.row, touch)
}

pub fn Certifier.prune(edit self, floor: Size) {
  require floor <= @commits
  claim @floor == max(floor, old @floor)
  claim identical(@committed, old @committed)

  while @floor < floor {
    // Each pass raises the floor by one, so it stops just at the new one.
    invariant old @floor <= @floor <= max(floor, old @floor)
      and identical(@committed, old @committed)

    @prune_oldest()
  }
}

fn Certifier.prune_oldest(edit self) {
  claim @floor == old @floor + 1
  claim identical(@committed, old @committed)

  touched = @unpruned.pop_front() else panic("a commit is left to prune")
  unmark_touches(edit @history, touched, @floor)
  @floor += 1
}

// A touch that a later commit has made again keeps its mark.
fn unmark_touches(edit history: Map<Touch, Mark>, touched: [Touch], index: Size) {
  claim every touch: Touch {
    history.get(touch) == mark_left(old history, touch, touched, index)
  }

  for at, next in touched {
    invariant every touch: Touch {
      history.get(touch) == mark_left(old history, touch, touched[..at], index)
    }

    if history.get(next) is some(mark) and mark.index == index { history.swap_remove(next) }
  }
}

spec fn mark_left(history: Map<Touch, Mark>, touch: Touch, touched: [Touch], index: Int) -> Mark? {
  mark = try history.get(touch)
  if mark.index == index and touched.has(touch) { none } else { mark }
}
