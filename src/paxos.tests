fn three() -> List<Member<Int>> { List.filled_by(3, id => Member<Int>(id, 3)) }

fn tell(edit members: List<Member<Int>>, from: Size, to: Size) {
  status = copy members[from].status()
  members[to].hear(from, status)
  members[to].follow()
  members[to].decide()
}

test "nothing is decided until a majority has voted" {
  var members = three()
  members[0].propose(7)
  members[0].decide()
  expect members[0].decided == []
  tell(edit members, 0, 1)
  tell(edit members, 1, 0)
  expect members[0].decided == [7] and members[1].decided == [7]
}

test "half isn't a majority" {
  var member = Member<Int>(0, 2)
  member.propose(7)
  member.decide()
  expect member.decided == []
}

test "a new leader keeps a value that may have been decided" {
  var members = three()
  members[0].propose(7)
  tell(edit members, 0, 1)
  members[1].restart()
  members[2].campaign()
  expect not members[2].can_propose()

  tell(edit members, 2, 0)
  tell(edit members, 0, 2)
  members[2].propose(8)
  tell(edit members, 2, 0)
  expect members[0].decided == [7] and members[1].decided == [7]
}

test "a deposed leader gets no votes" {
  var members = three()
  members[2].campaign()
  tell(edit members, 2, 1)
  members[0].propose(7)
  tell(edit members, 0, 1)
  expect members[1].status().vote is none
}

test "catching up skips what's known, and leaves no gap" {
  var member = Member<Int>(0, 3)
  member.learn(0, [1, 2])
  member.learn(1, [2, 3])
  member.learn(4, [5])
  expect member.decided == [1, 2, 3]
}

test "the proof's adversary can reach a decision" {
  members = members_after(3, [
    (0, :propose(7)),
    (0, :send),
    (1, :hear(0)),
    (1, :follow),
    (1, :decide),
    (2, :learn(1, 0, 1)),
  ])
  expect members.map(member => member.decided.first()) == [none, 7, 7]
}

test "the proof's adversary can reach a change of leader, with a vote outstanding" {
  members = members_after(3, [
    (0, :propose(7)),
    (2, :campaign),
    (2, :send),
    (0, :hear(0)),
    (0, :send),
    (2, :hear(1)),
    (2, :propose(8)),
    (2, :send),
    (0, :hear(2)),
    (0, :follow),
    (0, :decide),
  ])
  expect members.map(member => member.decided.first()) == [7, none, none]
}

test "a new leader can't count on a member that has voted in a later slot" {
  var members = three()
  for value in [7, 8] {
    members[0].propose(value)
    tell(edit members, 0, 1)
    tell(edit members, 1, 0)
  }

  members[2].campaign()
  tell(edit members, 2, 1)
  tell(edit members, 1, 2)
  expect not members[2].can_propose()

  members[2].learn(0, members[1].decided)
  expect members[2].can_propose()
}
