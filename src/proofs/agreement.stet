// The proof that members never decide different values for a slot.
//
// It runs the real Member under an adversary, who picks every step, and may deliver any status that
// a member ever had to anyone, at any time and any number of times. The values are numbers here,
// which loses nothing, since a Member can't look inside its T.
part of paxos

pub type Step =
  | send
  | hear(message: Size)
  | campaign
  | follow
  | propose(value: Int)
  | decide
  | learn(teacher: Size, first: Size, end: Size)
  | restart

pub fn members_after(size: Size, steps: [(Size, Step)]) -> List<Member<Int>> {
  claim every a in result {
    every b in result {
      every slot in 0..min(a.decided.size, b.decided.size) { a.decided[slot] == b.decided[slot] }
    }
  }

  var world = World {
    members: List.filled_by(size, id => Member<Int>(id, size)),
    sent: [],
    votes: [],
  }

  for (id, step) in steps {
    // The proof is an induction on the steps, and this is all that it carries from one to the next.
    invariant world.is_sound()

    if id < world.members.size { world = world.after(id, step) }
  }

  prove every a in 0..world.members.size {
    every b in 0..world.members.size {
      every slot in 0..min(world.members[a].decided.size, world.members[b].decided.size) {
        world.members[a].decided[slot] == world.members[b].decided[slot]
      }
    }
  } by {
    one_value_is_decided(world)
  }

  world.members
}

type World {
  members: List<Member<Int>>,
  sent: List<(Size, Status<Int>)>,
  votes: List<(Size, Vote<Int>)>,  // Every vote ever cast, with its voter.
}

spec fn World.promised(self, id: Int) -> Int {
  if @members.get(id) is some(member) { member.known[member.id].promised } else { 0 }
}

spec fn World.voted(self, id: Int, vote: Vote<Int>) -> Bool {
  any (voter, cast) in @votes { voter == id and cast == vote }
}

spec fn World.is_chosen(self, vote: Vote<Int>) -> Bool {
  opaque
  range_list(0, @members.size).count(id => @voted(id, vote)) * 2 > @members.size
}

// A majority has cast this vote, or is still free to.
spec fn World.may_be_chosen(self, vote: Vote<Int>) -> Bool {
  opaque
  range_list(0, @members.size).count(id => @voted(id, vote) or @promised(id) <= vote.ballot) * 2
    > @members.size
}

// No lower ballot can choose another value for this vote's slot.
spec fn World.is_safe(self, vote: Vote<Int>) -> Bool {
  every lower: Vote<Int> {
    if lower.slot == vote.slot and lower.ballot < vote.ballot and @may_be_chosen(lower) {
      lower.value == vote.value
    }
  }
}

spec fn World.is_decided(self, slot: Int, value: Int) -> Bool {
  any vote: Vote<Int> {
    @is_chosen(vote) and vote.slot == slot and vote.value == value
  }
}

spec fn covers(status: Status<Int>, vote: Vote<Int>) -> Bool {
  status.vote is some(last) and vote.slot <= last.slot and vote.ballot <= last.ballot
}

// What a status says about its member, however old it is.
spec fn World.is_true(self, id: Int, status: Status<Int>) -> Bool {
  0 <= id < @members.size
    and status.promised <= @promised(id)
    and (if status.vote is some(last) { @voted(id, last) and last.ballot <= status.promised })
    and every vote: Vote<Int> {
      if @voted(id, vote) and vote.ballot < status.promised { covers(status, vote) }
    }
}

// All that this member has heard and decided is true.
spec fn World.bears_out(self, member: Member<Int>) -> Bool {
  member.known.size == @members.size
    and (every peer in 0..member.known.size {
      member.known[peer].promised <= member.known[member.id].promised
        and (peer == member.id or @is_true(peer, member.known[peer]))
    })
    and every slot in 0..member.decided.size { @is_decided(slot, member.decided[slot]) }
}

spec fn World.has_sound_member(self, id: Int) -> Bool {
  member = @members.get(id) else return false
  own = member.known[member.id]
  member.id == id
    and @bears_out(member)
    and @is_true(id, own)
    and (if own.vote is some(last) { last.slot <= member.decided.size })
    and every vote: Vote<Int> {
      if @voted(id, vote) { covers(own, vote) }
    }
}

// A vote is safe, its ballot's leader cast it too, and a ballot has one value for each slot.
spec fn World.has_sound_votes(self) -> Bool {
  every id: Int, vote: Vote<Int> {
    if @voted(id, vote) {
      0 <= id < @members.size
        and @is_safe(vote)
        and @voted(vote.ballot % @members.size, vote)
        and @has_no_rival(vote)
    }
  }
}

spec fn World.has_no_rival(self, vote: Vote<Int>) -> Bool {
  every id: Int, other: Vote<Int> {
    if @voted(id, other) and other.slot == vote.slot and other.ballot == vote.ballot {
      other == vote
    }
  }
}

spec fn World.is_sound(self) -> Bool {
  @has_sound_votes()
    and (every id in 0..@members.size { @has_sound_member(id) })
    and every (id, status) in @sent { @is_true(id, status) }
}

fn World.after(self, id: Size, step: Step) -> World {
  proved require @is_sound() and id < @members.size
  claim result.is_sound()

  prove @has_sound_member(id)
  var member = @members[id]
  match step {
    :send => {
      var next = copy self
      next.sent.push((id, member.status()))
      proof facts_last(self, next)

      next
    }
    :hear(message) => {
      (from, status) = @sent.get(message) else return self
      member.hear(from, status)
      @with_knowledge(member)
    }
    :campaign => {
      member.campaign()
      @with_knowledge(member)
    }
    :restart => {
      member.restart()
      @with_knowledge(member)
    }
    :learn(teacher, first, end) => {
      if teacher >= @members.size or not (first <= end <= @members[teacher].decided.size) {
        return self
      }

      member.learn(first, @members[teacher].decided[first..end])
      @with_knowledge(member)
    }
    :decide => {
      if member.latest_vote() is some(vote) {
        proof counted_votes_are_cast(self, id, vote)
      }

      member.decide()
      @with_knowledge(member)
    }
    :follow => {
      member.follow()
      @with_vote(member)
    }
    :propose(value) => {
      member.propose(value)
      if @members[id].can_propose() and member.status().vote is some(vote) {
        proof proposal_is_safe(self, id, vote)
      }

      @with_vote(member)
    }
  }
}

// Puts back a member that has heard, promised or decided something, but hasn't voted.
fn World.with_knowledge(self, member: Member<Int>) -> World {
  proved require @is_sound() and @bears_out(member)
  proved require member.status().promised >= @promised(member.id)
  proved require member.status().vote == @members[member.id].status().vote
  proved require member.decided.size >= @members[member.id].decided.size
  claim result.is_sound()

  var next = copy self
  next.members[member.id] = member
  proof facts_last(self, next)

  next
}

// Puts back a member that may have voted, and has done nothing else.
fn World.with_vote(self, member: Member<Int>) -> World {
  proved require @is_sound() and @bears_out(member)
  proved require member.status().promised == @promised(member.id)
  proved require member.decided.size == @members[member.id].decided.size
  proved require member.status().vote == @members[member.id].status().vote
    or (member.status().vote is some(vote) and @may_cast(member, vote))
  claim result.is_sound()

  if member.status().vote == @members[member.id].status().vote { return @with_knowledge(member) }
  vote = member.status().vote else panic("a vote is never taken back")
  var next = copy self
  next.members[member.id] = member
  next.votes.push((member.id, vote))
  prove every id: Int, other: Vote<Int> {
    next.voted(id, other) == (@voted(id, other) or (id == member.id and other == vote))
  }

  proof facts_last(self, next)
  prove every id in 0..@members.size { next.has_sound_member(id) } by {
    prove @has_sound_member(id)
  }

  next
}

spec fn World.may_cast(self, member: Member<Int>, vote: Vote<Int>) -> Bool {
  leader = vote.ballot % member.known.size
  vote.slot == member.decided.size
    and vote.ballot == @promised(member.id)
    and @is_safe(vote)
    and @has_no_rival(vote)
    and (leader == member.id or @voted(leader, vote))
}

// While promises only rise and are kept, nothing that a member relies on stops being true.
proof fn facts_last(before: World, after: World) {
  require after.members.size == before.members.size
  require every id in 0..before.members.size { after.promised(id) >= before.promised(id) }
  require every id: Int, vote: Vote<Int> {
    if before.voted(id, vote) {
      after.voted(id, vote)
    } else if after.voted(id, vote) {
      vote.ballot >= before.promised(id)
    }
  }

  claim every vote: Vote<Int> {
    if before.is_safe(vote) { after.is_safe(vote) }
  }

  claim every slot: Int, value: Int {
    if before.is_decided(slot, value) { after.is_decided(slot, value) }
  }

  claim every id: Int, status: Status<Int> {
    if before.is_true(id, status) { after.is_true(id, status) }
  }

  // A vote that has been ruled out stays ruled out.
  prove every vote: Vote<Int> {
    if after.may_be_chosen(vote) { before.may_be_chosen(vote) }
  }
}

proof fn counted_votes_are_cast(world: World, id: Size, vote: Vote<Int>) {
  require world.is_sound(), id < world.members.size
  require any status in world.members[id].known { status.vote == vote }
  claim if world.members[id].known.count(status => status.has_vote(vote.slot, vote.ballot)) * 2
      > world.members.size {
    world.is_chosen(vote)
  }

  known = world.members[id].known

  count_by_index(
    known,
    status => status.has_vote(vote.slot, vote.ballot),
    peer => world.voted(peer, vote),
  )
}

// The heart of Paxos. Any majority that could choose a lower ballot has a member who backs this
// one. That member can no longer vote there, so it already has, and the leader has seen its vote.
proof fn proposal_is_safe(world: World, id: Size, vote: Vote<Int>) {
  require world.is_sound(), id < world.members.size
  require world.members[id].known.count(status => status.backs(vote.slot, vote.ballot)) * 2
    > world.members.size
  require every status in world.members[id].known {
    if status.vote is some(seen) and seen.slot == vote.slot {
      any best in world.members[id].known {
        best.vote is some(latest)
          and latest.slot == vote.slot
          and latest.ballot >= seen.ballot
          and latest.value == vote.value
      }
    }
  }

  claim world.is_safe(vote)

  known = world.members[id].known
  prove world.has_sound_member(id)
  prove every lower: Vote<Int> {
    if lower.slot == vote.slot and lower.ballot < vote.ballot and world.may_be_chosen(lower) {
      lower.value == vote.value
    }
  } by {
    count_by_index(
      known,
      status => status.backs(vote.slot, vote.ballot),
      peer => known.get(peer) is some(status) and status.backs(vote.slot, vote.ballot),
    )
    counts_overlap(
      range_list(0, known.size),
      peer => known.get(peer) is some(status) and status.backs(vote.slot, vote.ballot),
      peer => world.voted(peer, lower) or world.promised(peer) <= lower.ballot,
    )
    prove any peer in 0..known.size {
      known[peer].backs(vote.slot, vote.ballot) and world.voted(peer, lower)
    }

    prove any status in known {
      status.vote is some(seen) and seen.slot == vote.slot and seen.ballot >= lower.ballot
    }
  }
}

proof fn one_value_is_decided(world: World) {
  require world.has_sound_votes()
  claim every slot: Int, a: Int, b: Int {
    if world.is_decided(slot, a) and world.is_decided(slot, b) { a == b }
  }

  prove every vote: Vote<Int> {
    if world.is_chosen(vote) { world.may_be_chosen(vote) }
  }
}

proof fn count_by_index<T: Exact>(items: [T], by_item: fn(T) -> Bool, by_index: fn(Int) -> Bool) {
  require every at in 0..items.size {
    if by_item(items[at]) { by_index(at) }
  }

  claim items.count(by_item) <= range_list(0, items.size).count(by_index)

  if items.size > 0 { count_by_index(items[..items.size - 1], by_item, by_index) }
}
