// Paxos by itself, under an adversary who picks every step, and may deliver any status that a
// member ever had to anyone, at any time and any number of times.
//
// `cluster_after` doesn't rely on this, but doesn't cover it either. It's about the entries that
// nodes deliver, and these claims add that:
//
// - The logs agree slot by slot, and each value had its majority in its own slot.
// - More than half of the members took a step to vote. `cluster_after` only counts the votes
//   that each member has recorded.
// - That holds whenever members campaign and whatever they propose, and not just as a Stream would.
part of paxos

pub type MemberStep =
  | send
  | hear(message: Size)
  | campaign
  | follow
  | propose(value: Int)
  | decide
  | learn(teacher: Size, first: Size, end: Size)
  | restart

pub fn members_after(size: Size, steps: [(Size, MemberStep)]) -> List<Member<Int>> {
  claim result.size == size
  claim every a in result {
    every b in result {
      every slot in 0..min(a.decided.size, b.decided.size) { a.decided[slot] == b.decided[slot] }
    }
  }

  // What's decided was proposed, and a majority voted for it in that slot, in one ballot.
  claim every member in result {
    every slot, value in member.decided {
      proposes(steps, value) and World { members: result }.is_decided(slot, value)
    }
  }

  // Nothing is decided while half of the members or more take no part.
  claim every member in result {
    member.decided.is_empty() or range_list(0, size).count(id => takes_part(steps, id)) * 2 > size
  }

  var members = List.filled_by(size, id => Member<Int>(id, size))
  var sent = List<(Size, Status<Int>)>()
  for (id, step) in steps {
    // The proof is an induction on the steps, and this is what it carries from one to the next.
    invariant members.size == size and World { members }.is_sound()
    invariant every (from, status) in sent { World { members }.is_true(from, status) }
    invariant every value: Int {
      if World { members }.was_proposed(value) { proposes(steps, value) }
    }

    invariant every voter in 0..size { members[voter].votes.is_empty() or takes_part(steps, voter) }

    if id >= size { continue }
    if step is :send { sent.push((id, members[id].status())) }
    members[id] = member_after(members, sent, id, step)
  }

  proof what_soundness_means(World { members })
  prove every member in members {
    member.decided.is_empty() or range_list(0, size).count(id => takes_part(steps, id)) * 2 > size
  } by {
    prove World { members }.is_decided(0, member.decided[0])
  }

  members
}

spec fn proposes(steps: [(Size, MemberStep)], value: Int) -> Bool {
  any (_, step) in steps { step is :propose(proposed) and proposed == value }
}

spec fn takes_part(steps: [(Size, MemberStep)], id: Int) -> Bool {
  any (actor, step) in steps { actor == id and step is :follow | :propose(_) }
}

fn member_after(
  members: [Member<Int>],
  sent: [(Size, Status<Int>)],
  id: Size,
  step: MemberStep,
) -> Member<Int> {
  spec world = World { members }
  proved require world.is_sound() and id < members.size
  proved require every (from, status) in sent { world.is_true(from, status) }
  claim world.admits(result) and result.is_later_than(members[id])
  claim step is :follow | :propose(_) or identical(result.votes, members[id].votes)
  claim result.proposals
    == members[id].proposals + if step is :propose(value) { [value] } else { [] }

  var member = members[id]
  prove identical(world.with_member(member), world)
  match step {
    :send => {}
    :hear(message) => if sent.get(message) is some((from, status)) { member.hear(from, status) }
    :campaign => member.campaign()
    :follow => member.follow()
    :propose(value) => member.propose(value)
    :decide => member.decide()
    :learn(teacher, first, end) => if members.get(teacher) is some(other)
        and first <= end <= other.decided.size {
      member.learn(first, other.decided[first..end])
    }
    :restart => member.restart()
  }

  member
}
