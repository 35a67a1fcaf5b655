// Multi-Paxos: a majority decides the value for each slot of a log, one slot at a time.
//
// Members only exchange their Status, which stands for all four of the usual messages. A promise of
// the sender's own ballot is a "prepare", and of another's a "promise". A vote from the ballot's
// leader is an "accept", and from anyone else an "accepted". So a lost message needs no special
// retry, since the next status says all that it did.

part proofs/agreement, proofs/members

// Ballot b is led by member b % size.
pub type Ballot = Size

pub data Vote<T> { slot: Size, ballot: Ballot, value: T }

// A member won't vote in a ballot below `promised`, and `vote` is the last that it cast.
pub data Status<T> { promised: Ballot = 0, vote: Vote<T>? = none }

pub type Member<T> {
  pub readonly id: Size,
  known: List<Status<T>>,  // The latest status heard from each member, and this one's own.
  pub readonly decided: List<T> = [],
  // Every vote that it has cast, and every value that it has been asked to propose.
  pub readonly votes: ProofOnly<List<Vote<T>>> = proof_only([]),
  pub readonly proposals: ProofOnly<List<T>> = proof_only([]),
} where id < known.size
  claim every status in @known { status.promised <= @known[@id].promised }
  claim if @known[@id].vote is some(last) {
    is_among(last, @votes) and last.ballot <= @known[@id].promised and last.slot <= @decided.size
  }
  claim every vote in @votes { @known[@id].covers(vote) }
  claim every method { @is_later_than(old self) }
  claim every method except [propose] { identical(@proposals, old @proposals) }
  claim every method except [follow, propose, cast] { identical(@votes, old @votes) }

pub fn Member.new<T: Copy + Owned>(id: Size, size: Size) -> Member<T> {
  require id < size

  Member { id, known: List.filled(size, Status<T> {}) }
}

pub fn Member.status(self) -> read Status<T> { @known[@id] }

pub fn Member.leader(self) -> Size { @status().promised % @known.size }

fn Member.is_majority(self, count: Int) -> Bool { count > @known.size / 2 }

fn Status.has_vote(self, slot: Size, ballot: Ballot) -> Bool {
  @vote is some(vote) and vote.slot == slot and vote.ballot == ballot
}

// Each part only grows over a member's life, so this orders its statuses by age.
pub fn Status.progress(self) -> (Int, Int, Int) {
  (@promised, @vote?.ballot else -1, @vote?.slot else -1)
}

pub fn Member.hear<T: Copy + Owned>(edit self, from: Size, status: Status<T>) {
  from status
  claim every world: World<T> {
    if world.admits(old self) and world.with_member(old self).is_true(from, status) {
      world.admits(self)
    }
  } by {
    knowing_is_sound(world, old self, self)
  }

  if from == @id or status.progress() < @known[from].progress() { return }
  @known[from] = status
  @known[@id].promised = max(@known[@id].promised, status.promised)
}

// Moves to the next ballot that this member leads.
pub fn Member.campaign(edit self) {
  claim every world: World<T> {
    if world.admits(old self) { world.admits(self) }
  } by {
    knowing_is_sound(world, old self, self)
  }

  round = @status().promised / @known.size + 1
  @known[@id].promised = round * @known.size + @id
}

// Votes as any other member has in the open slot and the promised ballot.
pub fn Member.follow<T: Copy + Owned>(edit self) {
  claim every world: World<T> {
    if world.admits(old self) { world.admits(self) }
  } by {
    following_is_sound(world, old self, self)
  }

  voter =
    @known.find_where(status => status.has_vote(@decided.size, @status().promised)) else return
  @cast(@known[voter].vote else panic("the voter has a vote"))
}

fn Member.cast<T: Copy + Owned>(edit self, take vote: Vote<T>) {
  from vote
  proved require vote.slot == @decided.size and vote.ballot == @status().promised
  claim @has_just_cast(old self, vote)

  @votes = proof_only(@votes + [vote])
  @known[@id].vote = vote
}

// A member that has voted in a later slot no longer says how it voted in this one, so its promise
// is no use until the leader has caught up.
fn Status.backs(self, slot: Size, ballot: Ballot) -> Bool {
  @promised == ballot and not (@vote is some(vote) and vote.slot > slot)
}

pub fn Member.can_propose(self) -> Bool {
  ballot = @status().promised
  @leader() == @id
    and not @status().has_vote(@decided.size, ballot)
    and @is_majority(@known.count(status => status.backs(@decided.size, ballot)))
}

// The vote with the highest ballot in the open slot.
fn Member.latest_vote<T: Copy + Owned>(self) -> Vote<T>? {
  claim if result is some(vote) {
    vote.slot == @decided.size and any status in @known { identical(status.vote, result) }
  }

  claim every status in @known {
    if status.vote is some(vote) and vote.slot == @decided.size {
      result is some(best) and best.ballot >= vote.ballot
    }
  }

  var latest: Vote<T>? = none
  for status in @known {
    vote = status.vote else continue
    if vote.slot == @decided.size and vote.ballot > (latest?.ballot else -1) { latest = vote }
  }

  latest
}

// An earlier leader's value may have been decided already, so it goes in place of `fresh`.
pub fn Member.propose<T: Copy + Owned>(edit self, fresh: T) {
  from fresh
  claim identical(@proposals, old @proposals + [fresh])
  claim every world: World<T> {
    if world.admits(old self) { world.admits(self) }
  } by {
    if (old self).can_propose() and @known[@id].vote is some(vote) {
      proposing_is_sound(world, old self, self, vote)
    } else {
      knowing_is_sound(world, old self, self)
    }
  }

  @proposals = proof_only(@proposals + [fresh])
  if not @can_propose() { return }
  value = if @latest_vote() is some(earlier) { earlier.value } else { fresh }
  @cast(Vote { slot: @decided.size, ballot: @status().promised, value })
}

// Decides the open slot, if a majority is known to have voted in one ballot.
pub fn Member.decide<T: Copy + Owned>(edit self) {
  claim every world: World<T> {
    if world.admits(old self) { world.admits(self) }
  } by {
    if @decided.size > old @decided.size and (old self).latest_vote() is some(vote) {
      deciding_is_sound(world, old self, self, vote)
    }
  }

  vote = @latest_vote() else return
  if @is_majority(@known.count(status => status.has_vote(vote.slot, vote.ballot))) {
    @decided.push(vote.value)
  }
}

// Catches up from another member, which has decided these values for the slots from `first` on.
pub fn Member.learn<T: Copy + Owned>(edit self, first: Size, values: [T]) {
  from values
  claim every world: World<T> {
    if world.admits(old self) and world.with_member(old self).has_decided(first, values) {
      world.admits(self)
    }
  } by {
    knowing_is_sound(world, old self, self)
  }

  already = @decided.size - first
  if 0 <= already < values.size { @decided.extend(values[already..]) }
}

// A member's own status and its log are durable, and what it has heard is not.
pub fn Member.restart(edit self) {
  claim every world: World<T> {
    if world.admits(old self) { world.admits(self) }
  } by {
    knowing_is_sound(world, old self, self)
  }

  for peer in 0..@known.size {
    if peer != @id { @known[peer] = Status {} }
  }
}
