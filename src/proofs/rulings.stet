// The proof that nodes which read the same entries make the same rulings.
part of node

// A node's replica after some of the stream, and all its rulings up to there.
spec data Stage { replica: Replica, rulings: List<Ruling> }

spec fn Stage.is_start(self) -> Bool {
  @rulings.is_empty()
    and @replica.certifier.commits == 0
    and every horizon in @replica.horizons { horizon == 0 }
}

spec fn Stage.then(self, replica: Replica, ruling: Ruling?) -> Stage {
  Stage { replica, rulings: @rulings + if ruling is some(made) { [made] } else { [] } }
}

// `rule`, in a form that a claim can call. The prover takes it that this returns, which is safe,
// since claims only use it to repeat a call of `rule` that has.
fn ruled(before: Replica, origin: Size, entry: Entry) -> (Replica, Ruling?) {
  var state = copy before
  ruling = rule(edit state, origin, entry)
  (state, ruling)
}

spec fn Stage.leads_to(self, next: Stage, submission: Submission<Entry>) -> Bool {
  if not (ruled(@replica, submission.origin, submission.entry) returns _) { return false }
  (replica, ruling) = ruled(@replica, submission.origin, submission.entry)
  identical(next, @then(replica, ruling))
}

spec fn is_trail(trail: [Stage], order: [Submission<Entry>]) -> Bool {
  trail.size == order.size + 1
    and every at, submission in order { trail[at].leads_to(trail[at + 1], submission) }
}

spec fn Node.rulings_so_far(self) -> [Ruling] { @trail[@trail.size - 1].rulings }

proof fn rulings_agree(behind: Node, ahead: Node) {
  require behind.stream.order.is_prefix_of(ahead.stream.order),
    identical(behind.trail[0], ahead.trail[0])
  claim behind.rulings_so_far().is_prefix_of(ahead.rulings_so_far())
  claim identical(behind.trail[behind.stream.order.size], ahead.trail[behind.stream.order.size])

  read = behind.stream.order.size
  prove every at in 0..read + 1 { identical(behind.trail[at], ahead.trail[at]) }
  rulings_grow(ahead.trail, ahead.stream.order, read, ahead.stream.order.size)
}

proof fn rulings_grow(trail: [Stage], order: [Submission<Entry>], early: Int, late: Int) {
  require is_trail(trail, order), 0 <= early <= late <= order.size
  decreases late
  claim trail[early].rulings.is_prefix_of(trail[late].rulings)

  if early < late { rulings_grow(trail, order, early, late - 1) }
}
