// The proof that each verdict is the one that the spec calls for, given the agreed order.
part of node

spec fn is_write_set(submission: Submission<Entry>) -> Bool {
  submission.entry.value is :write_set(_)
}

spec fn is_verdict(ruling: Ruling) -> Bool { ruling is :certified(_, _, _, _) }

// The write sets that commit, by the spec's rule. It has no index, and never prunes.
spec fn winners_of(candidates: [Submission<Entry>]) -> [WriteSet] {
  // Of two concurrent transactions that conflict, at most one commits.
  claim every late, winner in result {
    every early in winner.snapshot..late {
      not conflicts.clash(winner.changes, result[early].changes)
    }
  }

  last = candidates.last() else return []
  earlier = winners_of(candidates[..candidates.size - 1])
  if last.entry.value is :write_set(candidate) and is_unopposed(earlier, candidate) {
    earlier + [candidate]
  } else {
    earlier
  }
}

spec fn is_right(ruling: Ruling, submission: Submission<Entry>, winners: [WriteSet]) -> Bool {
  :certified(try_id, origin, snapshot, verdict) = ruling else return false
  :write_set(candidate) = submission.entry.value else return false
  try_id == candidate.try_id
    and origin == submission.origin
    and snapshot == candidate.snapshot
    and match verdict {
      :commit => is_unopposed(winners, candidate)
      :conflict(conflict) => is_real(winners, candidate, conflict)
      :stale_check(winner) => is_stale(winners, candidate, winner)
      :too_old => false
    }
}

spec fn are_right(verdicts: [Ruling], candidates: [Submission<Entry>]) -> Bool {
  verdicts.size == candidates.size and every at, candidate in candidates {
    is_right(verdicts[at], candidate, winners_of(candidates[..at]))
  }
}

proof fn verdicts_are_right(trail: [Stage], order: [Submission<Entry>], read: Int) {
  require is_trail(trail, order),
    trail[0].is_start(),
    keeps_horizons(order),
    0 <= read <= order.size
  require every submission in order { submission.origin < trail[0].replica.horizons.size }
  decreases read
  claim identical(
    trail[read].replica.certifier.committed,
    winners_of(order[..read].filter(is_write_set)),
  )
  claim are_right(trail[read].rulings.filter(is_verdict), order[..read].filter(is_write_set))

  if read > 0 {
    verdicts_are_right(trail, order, read - 1)
    nothing_is_too_old(trail, order, read)
    step_is_right(trail[read - 1], trail[read], order[..read - 1], order[read - 1])
  }
}

proof fn step_is_right(
  before: Stage,
  after: Stage,
  earlier: [Submission<Entry>],
  next: Submission<Entry>,
) {
  require before.leads_to(after, next)
  require every ruling in after.rulings { ruling is not :certified(_, _, _, :too_old) }
  require identical(before.replica.certifier.committed, winners_of(earlier.filter(is_write_set)))
  require are_right(before.rulings.filter(is_verdict), earlier.filter(is_write_set))
  claim identical(
    after.replica.certifier.committed,
    winners_of((earlier + [next]).filter(is_write_set)),
  )
  claim are_right(after.rulings.filter(is_verdict), (earlier + [next]).filter(is_write_set))

  candidates = earlier.filter(is_write_set)
  verdicts = before.rulings.filter(is_verdict)
  if is_write_set(next) {
    prove after.rulings.size == before.rulings.size + 1
    ruling = after.rulings[before.rulings.size]
    prove is_right(ruling, next, winners_of(candidates))
    prove identical(after.rulings.filter(is_verdict), verdicts + [ruling])
    prove identical((earlier + [next]).filter(is_write_set), candidates + [next])
    prove are_right(verdicts + [ruling], candidates + [next])
  } else {
    prove identical(after.rulings.filter(is_verdict), verdicts)
    prove identical((earlier + [next]).filter(is_write_set), candidates)
  }
}
