// The proof that members never decide different values for a slot, or any without a majority.
//
// Each of Member's methods claims to keep a World sound, so the proof holds for whatever drives
// them: the streams in delivery.stet, or the adversary in members.stet.
part of paxos

pub proof fn starts_sound<T>(world: World<T>) {
  require every id in 0..world.members.size { world.members[id].is_new(id, world.members.size) }
  claim world.is_sound()
}

pub spec fn Member.is_new<T>(self, id: Int, size: Int) -> Bool {
  @id == id
    and @known.size == size
    and @decided.is_empty()
    and @votes.is_empty()
    and @proposals.is_empty()
    and every status in @known { status.promised == 0 and status.vote is none }
}

// What a member has said or decided stays true, whatever any member does next.
pub proof fn news_stays_true<T>(world: World<T>, member: Member<T>) {
  require world.admits(member), member.is_later_than(world.members[member.id])
  claim every id: Int, status: Status<T> {
    if world.is_true(id, status) { world.with_member(member).is_true(id, status) }
  }

  claim every slot: Int, value: T {
    if world.is_decided(slot, value) { world.with_member(member).is_decided(slot, value) }
  }
}

// In a sound world the logs agree, and each value in them was proposed and chosen.
pub proof fn what_soundness_means<T>(world: World<T>) {
  require world.is_sound()
  claim every id in 0..world.members.size {
    member = world.members[id]
    member.id == id
      and world.is_true(id, member.known[member.id])
      and every slot in 0..member.decided.size {
        world.is_decided(slot, member.decided[slot]) and world.was_proposed(member.decided[slot])
      }
  }

  claim every a in 0..world.members.size {
    every b in 0..world.members.size {
      every slot in 0..min(world.members[a].decided.size, world.members[b].decided.size) {
        identical(world.members[a].decided[slot], world.members[b].decided[slot])
      }
    }
  }

  one_value_is_decided(world)
}

pub spec fn is_among<T: Exact>(item: T, items: [T]) -> Bool {
  any other in items { identical(other, item) }
}

spec fn Status.covers<T>(self, vote: Vote<T>) -> Bool {
  @vote is some(last) and vote.slot <= last.slot and vote.ballot <= last.ballot
}

// What a status says about its member, however old it is.
pub spec fn Member.stands_by<T>(self, status: Status<T>) -> Bool {
  status.promised <= @known[@id].promised
    and (if status.vote is some(last) { is_among(last, @votes) and last.ballot <= status.promised })
    and every vote in @votes {
      if vote.ballot < status.promised { status.covers(vote) }
    }
}

// Nothing is taken back, and no promise is broken.
pub spec fn Member.is_later_than<T>(self, before: Member<T>) -> Bool {
  @id == before.id
    and @known.size == before.known.size
    and @known[@id].promised >= before.known[@id].promised
    and before.decided.is_prefix_of(@decided)
    and before.proposals.is_prefix_of(@proposals)
    and before.votes.is_prefix_of(@votes)
    and every at in before.votes.size..@votes.size {
      @votes[at].ballot >= before.known[@id].promised
    }
}

spec fn Member.has_just_cast<T>(self, before: Member<T>, vote: Vote<T>) -> Bool {
  @is_later_than(before)
    and identical(@votes, before.votes + [vote])
    and identical(@decided, before.decided)
    and @known[@id].promised == before.known[@id].promised
    and every peer in 0..@known.size { peer == @id or identical(@known[peer], before.known[peer]) }
}

// If this member knows of any votes in the slot, the latest of them has this vote's value.
spec fn Member.calls_for<T>(self, vote: Vote<T>) -> Bool {
  every status in @known {
    if status.vote is some(seen) and seen.slot == vote.slot {
      any best in @known {
        best.vote is some(latest)
          and latest.slot == vote.slot
          and latest.ballot >= seen.ballot
          and identical(latest.value, vote.value)
      }
    }
  }
}

// All the members at one moment. Only proofs look at them together.
pub data World<T> { members: List<Member<T>> }

pub spec fn World.with_member<T>(self, member: Member<T>) -> World<T> {
  if member.id >= @members.size { return self }
  World { members: @members.with_item_at(member.id, member) }
}

// Whether the world would be sound with this member in its place.
pub spec fn World.admits<T>(self, member: Member<T>) -> Bool {
  member.id < @members.size and @with_member(member).is_sound()
}

spec fn World.promised<T>(self, id: Int) -> Int {
  if @members.get(id) is some(member) { member.known[member.id].promised } else { 0 }
}

pub spec fn World.voted<T>(self, id: Int, vote: Vote<T>) -> Bool {
  @members.get(id) is some(member) and is_among(vote, member.votes)
}

// A majority has cast this vote.
pub spec fn World.is_chosen<T>(self, vote: Vote<T>) -> Bool {
  opaque
  range_list(0, @members.size).count(id => @voted(id, vote)) * 2 > @members.size
}

// A majority has cast this vote, or is still free to.
spec fn World.may_be_chosen<T>(self, vote: Vote<T>) -> Bool {
  opaque
  range_list(0, @members.size).count(id => @voted(id, vote) or @promised(id) <= vote.ballot) * 2
    > @members.size
}

// No lower ballot can choose another value for this vote's slot.
spec fn World.is_safe<T>(self, vote: Vote<T>) -> Bool {
  every lower: Vote<T> {
    if lower.slot == vote.slot and lower.ballot < vote.ballot and @may_be_chosen(lower) {
      identical(lower.value, vote.value)
    }
  }
}

pub spec fn World.is_decided<T>(self, slot: Int, value: T) -> Bool {
  any vote: Vote<T> {
    @is_chosen(vote) and vote.slot == slot and identical(vote.value, value)
  }
}

pub spec fn World.has_decided<T>(self, first: Int, values: [T]) -> Bool {
  every at in 0..values.size { @is_decided(first + at, values[at]) }
}

pub spec fn World.was_proposed<T>(self, value: T) -> Bool {
  any id in 0..@members.size { is_among(value, @members[id].proposals) }
}

pub spec fn World.is_true<T>(self, id: Int, status: Status<T>) -> Bool {
  @members.get(id) is some(member) and member.stands_by(status)
}

// All that this member has heard and decided is true.
spec fn World.bears_out<T>(self, member: Member<T>) -> Bool {
  member.known.size == @members.size
    and (every peer in 0..member.known.size {
      peer == member.id or @is_true(peer, member.known[peer])
    })
    and every slot in 0..member.decided.size { @is_decided(slot, member.decided[slot]) }
}

// A vote is safe, its ballot's leader cast it too, and a ballot has one value for each slot.
spec fn World.has_sound_votes<T>(self) -> Bool {
  every id: Int, vote: Vote<T> {
    if @voted(id, vote) {
      @is_safe(vote)
        and @voted(vote.ballot % @members.size, vote)
        and @has_no_rival(vote)
        and @was_proposed(vote.value)
    }
  }
}

spec fn World.has_no_rival<T>(self, vote: Vote<T>) -> Bool {
  every id: Int, other: Vote<T> {
    if @voted(id, other) and other.slot == vote.slot and other.ballot == vote.ballot {
      identical(other, vote)
    }
  }
}

pub spec fn World.is_sound<T>(self) -> Bool {
  opaque
  @has_sound_votes()
    and every id in 0..@members.size { @members[id].id == id and @bears_out(@members[id]) }
}

spec fn World.may_cast<T>(self, member: Member<T>, vote: Vote<T>) -> Bool {
  leader = vote.ballot % member.known.size
  @is_safe(vote)
    and @has_no_rival(vote)
    and (leader == member.id or @voted(leader, vote))
    and (@was_proposed(vote.value) or is_among(vote.value, member.proposals))
}

// While promises only rise and are kept, nothing that a member relies on stops being true.
proof fn facts_last<T>(before: World<T>, after: World<T>) {
  require after.members.size == before.members.size
  require every id in 0..before.members.size { after.members[id].is_later_than(before.members[id]) }

  claim every id: Int, vote: Vote<T> {
    if before.voted(id, vote) { after.voted(id, vote) }
  }

  claim every vote: Vote<T> {
    if before.is_safe(vote) { after.is_safe(vote) }
  }

  claim every slot: Int, value: T {
    if before.is_decided(slot, value) { after.is_decided(slot, value) }
  }

  claim every id: Int, status: Status<T> {
    if before.is_true(id, status) { after.is_true(id, status) }
  }

  claim every value: T {
    if before.was_proposed(value) { after.was_proposed(value) }
  }

  prove every id: Int, vote: Vote<T> {
    if before.voted(id, vote) {
      after.voted(id, vote)
    } else if after.voted(id, vote) {
      vote.ballot >= before.promised(id)
    }
  }

  prove every id in 0..before.members.size { after.promised(id) >= before.promised(id) }

  // A vote that has been ruled out stays ruled out.
  prove every vote: Vote<T> {
    if after.may_be_chosen(vote) { before.may_be_chosen(vote) }
  }
}

// A member may promise anything, forget what it has heard, and take in whatever is true.
proof fn knowing_is_sound<T>(world: World<T>, before: Member<T>, after: Member<T>) {
  require world.admits(before), after.is_later_than(before), identical(after.votes, before.votes)
  require every peer in 0..after.known.size {
    status = after.known[peer]
    peer == after.id
      or identical(status, before.known[peer])
      or (status.promised == 0 and status.vote is none)
      or world.with_member(before).is_true(peer, status)
  }

  require every slot in before.decided.size..after.decided.size {
    world.with_member(before).is_decided(slot, after.decided[slot])
  }

  claim world.admits(after)

  earlier = world.with_member(before)
  later = world.with_member(after)
  known_votes_are_cast(earlier, before.id)
  prove earlier.bears_out(after)
  unfold later.is_sound()
  facts_last(earlier, later)
  prove every id: Int, vote: Vote<T> { later.voted(id, vote) == earlier.voted(id, vote) }
}

proof fn voting_is_sound<T>(world: World<T>, before: Member<T>, after: Member<T>, vote: Vote<T>) {
  require world.admits(before), after.has_just_cast(before, vote)
  require world.with_member(before).may_cast(after, vote)
  claim world.admits(after)

  earlier = world.with_member(before)
  later = world.with_member(after)
  unfold earlier.is_sound()
  facts_last(earlier, later)
  prove every id: Int, other: Vote<T> {
    later.voted(id, other)
      == (earlier.voted(id, other) or (id == after.id and identical(other, vote)))
  }

  prove later.was_proposed(vote.value)
  prove later.has_sound_votes()
  prove earlier.bears_out(before)
}

// Any vote that a member knows of was really cast.
proof fn known_votes_are_cast<T>(world: World<T>, id: Int) {
  require world.is_sound(), 0 <= id < world.members.size
  claim world.has_sound_votes()
    and world.members[id].id == id
    and world.bears_out(world.members[id])
  claim every peer in 0..world.members.size { world.is_true(peer, world.members[id].known[peer]) }
  claim every peer in 0..world.members.size {
    if world.members[id].known[peer].vote is some(vote) { world.voted(peer, vote) }
  }
}

proof fn following_is_sound<T>(world: World<T>, before: Member<T>, after: Member<T>) {
  require world.admits(before)
  require identical(after, before)
    or (after.known[after.id].vote is some(vote)
      and after.has_just_cast(before, vote)
      and any peer in 0..before.known.size { identical(before.known[peer].vote, some(vote)) })
  claim world.admits(after)

  if not identical(after, before) and after.known[after.id].vote is some(vote) {
    known_votes_are_cast(world.with_member(before), before.id)
    voting_is_sound(world, before, after, vote)
  }
}

proof fn deciding_is_sound<T>(world: World<T>, before: Member<T>, after: Member<T>, vote: Vote<T>) {
  require world.admits(before), after.is_later_than(before), vote.slot == before.decided.size
  require identical(after.votes, before.votes), identical(after.known, before.known)
  require identical(after.decided, before.decided + [vote.value])
  require any status in before.known { identical(status.vote, some(vote)) }
  require before.known.count(status => status.has_vote(vote.slot, vote.ballot)) * 2
    > before.known.size
  claim world.admits(after)

  earlier = world.with_member(before)
  counted_votes_are_cast(earlier, before.id, vote)
  knowing_is_sound(world, before, after)
}

proof fn proposing_is_sound<T>(
  world: World<T>,
  before: Member<T>,
  after: Member<T>,
  vote: Vote<T>,
) {
  require world.admits(before), after.has_just_cast(before, vote)
  require vote.slot == before.decided.size, vote.ballot == before.known[before.id].promised
  require vote.ballot % before.known.size == before.id
  require not before.known[before.id].has_vote(vote.slot, vote.ballot)
  require before.known.count(status => status.backs(vote.slot, vote.ballot)) * 2 > before.known.size
  require before.calls_for(vote)
  require is_among(vote.value, after.proposals) or any status in before.known {
    status.vote is some(seen) and identical(seen.value, vote.value)
  }

  claim world.admits(after)

  earlier = world.with_member(before)
  known_votes_are_cast(earlier, before.id)
  proposal_is_safe(earlier, before.id, vote)
  prove earlier.has_no_rival(vote)
  voting_is_sound(world, before, after, vote)
}

proof fn counted_votes_are_cast<T>(world: World<T>, id: Size, vote: Vote<T>) {
  require world.is_sound(), id < world.members.size
  require any status in world.members[id].known { identical(status.vote, some(vote)) }
  claim if world.members[id].known.count(status => status.has_vote(vote.slot, vote.ballot)) * 2
      > world.members.size {
    world.is_chosen(vote)
  }

  known = world.members[id].known
  count_by_index(
    known,
    status => status.has_vote(vote.slot, vote.ballot),
    peer => world.voted(peer, vote),
  )
}

// The heart of Paxos. Any majority that could choose a lower ballot has a member who backs this
// one. That member can no longer vote there, so it already has, and the leader has seen its vote.
proof fn proposal_is_safe<T>(world: World<T>, id: Size, vote: Vote<T>) {
  require world.is_sound(), id < world.members.size
  require world.members[id].known.count(status => status.backs(vote.slot, vote.ballot)) * 2
    > world.members.size
  require world.members[id].calls_for(vote)
  claim world.is_safe(vote)

  known = world.members[id].known
  known_votes_are_cast(world, id)
  prove every lower: Vote<T> {
    if lower.slot == vote.slot and lower.ballot < vote.ballot and world.may_be_chosen(lower) {
      identical(lower.value, vote.value)
    }
  } by {
    count_by_index(
      known,
      status => status.backs(vote.slot, vote.ballot),
      peer => known.get(peer) is some(status) and status.backs(vote.slot, vote.ballot),
    )
    counts_overlap(
      range_list(0, known.size),
      peer => known.get(peer) is some(status) and status.backs(vote.slot, vote.ballot),
      peer => world.voted(peer, lower) or world.promised(peer) <= lower.ballot,
    )

    // This is the member that's in both majorities.
    prove any peer in 0..known.size {
      known[peer].backs(vote.slot, vote.ballot) and world.voted(peer, lower)
    }

    prove any status in known {
      status.vote is some(seen) and seen.slot == vote.slot and seen.ballot >= lower.ballot
    }
  }
}

proof fn one_value_is_decided<T>(world: World<T>) {
  require world.has_sound_votes()
  claim every slot: Int, a: T, b: T {
    if world.is_decided(slot, a) and world.is_decided(slot, b) { identical(a, b) }
  }

  prove every a: Vote<T>, b: Vote<T> {
    if world.is_chosen(a) and world.is_chosen(b) and a.slot == b.slot {
      identical(a.value, b.value)
    }
  } by {
    // Whichever has the higher ballot is safe, so it has the other's value.
    chosen_vote_is_sound(world, a)
    chosen_vote_is_sound(world, b)  // Either of them may be the higher.
  }
}

proof fn chosen_vote_is_sound<T>(world: World<T>, vote: Vote<T>) {
  require world.has_sound_votes(), world.is_chosen(vote)
  claim world.may_be_chosen(vote) and world.is_safe(vote) and world.has_no_rival(vote)
  claim world.was_proposed(vote.value) and world.voted(vote.ballot % world.members.size, vote)

  unfold world.is_chosen(vote)
}

proof fn count_by_index<T: Exact>(items: [T], by_item: fn(T) -> Bool, by_index: fn(Int) -> Bool) {
  require every at in 0..items.size {
    if by_item(items[at]) { by_index(at) }
  }

  claim items.count(by_item) <= range_list(0, items.size).count(by_index)

  if items.size > 0 { count_by_index(items[..items.size - 1], by_item, by_index) }
}
