import random

// Three nodes, with every message that they've sent and every entry that they've delivered.
type Group {
  streams: List<Stream<Int>> = List.filled_by(3, id => Stream<Int>(id, 3)),
  sent: List<Message<Int>> = [],
  entries: List<List<Int>> = [[], [], []],
}

fn Group.flush(edit self, id: Size) {
  for submission in @streams[id].advance() { @entries[id].push(submission.entry) }
  @sent.append(@streams[id].take_messages())
}

// Lets these nodes talk to each other on a perfect network.
fn Group.run(edit self, ids: [Size], ticks: Int) {
  for _ in 0..ticks {
    var next = @sent.size
    for id in ids {
      @streams[id].tick()
      @flush(id)
    }

    while next < @sent.size {
      if ids.has(@sent[next].to) { @deliver(next) }
      next += 1
    }
  }
}

fn Group.deliver(edit self, index: Size) {
  to = @sent[index].to
  @streams[to].receive(@sent[index])
  @flush(to)
}

test "a majority replaces a leader that's cut off, whose entry waits until it's back" {
  var group = Group {}
  group.streams[0].submit(10)
  group.streams[1].submit(11)
  group.run([0], 30)
  group.run([1, 2], 30)
  expect group.entries == [[], [11], [11]]
  group.run([0, 1, 2], 30)
  expect group.entries == [[11, 10], [11, 10], [11, 10]]
}

test "backlogs that are too long for one message get through" {
  var group = Group {}
  for entry in 0..3 * batches_per_message {
    group.streams[0].submit(entry)
    group.run([0, 1], 1)
  }

  for entry in 3 * batches_per_message..1000 { group.streams[2].submit(entry) }
  group.run([0, 1, 2], 10)
  for entries in group.entries { expect entries == List.filled_by(1000, entry => entry) }
}

type Id = Int where 0 <= it <= 2
type Move = submit(Id) | time_out(Id) | restart(Id) | talk(Id, Id) | deliver(age: u8)

test "whatever the network does, each entry is delivered once, in one order" (moves: List<Move>) {
  var group = Group {}, submitted: List<List<Int>> = [[], [], []]
  for entry, move in moves {
    match move {
      :submit(id) => {
        submitted[id].push(entry)
        group.streams[id].submit(entry)
        group.flush(id)
      }
      :time_out(id) => group.run([id], base_patience)
      :restart(id) => group.streams[id].restart()
      :talk(a, b) => group.run([a, b], 1)
      :deliver(age) => if age < group.sent.size { group.deliver(group.sent.size - 1 - age) }
    }
  }

  group.settle(submitted)
}

// Mends the network, and expects each node to deliver every entry once, in one order.
fn Group.settle(edit self, submitted: [List<Int>]) {
  @run([0, 1, 2], 20)
  order = @entries[0]
  expect @entries == [order, order, order]
  expect order.size == submitted.sum(own => own.size)
  for own in submitted { expect order.filter(entry => own.has(entry)) == own }
}

// Hands over the latest message from one node to another, if there is one.
fn Group.pass(edit self, from: Size, to: Size) {
  latest = @sent.find_last_where(message => message.from == from and message.to == to) else return
  @deliver(latest)
}

// Whether the open slot has a vote from an earlier ballot that this node would have to take over.
fn Group.has_inherited_vote(self, id: Size) -> Bool {
  member = @streams[id].member
  member.leader() == id and @streams.any(other => {
    other.member.status().vote is some(vote)
      and vote.slot == member.decided.size
      and vote.ballot < member.status().promised
  })
}

// Generated moves seldom overlap a campaign with a vote. These are weighted so that they do, and
// each run counts how often.
test "entries get through leaders that keep changing in the middle of a vote" {
  var rng = random.new(each(0..100)), group = Group {}, submitted: List<List<Int>> = [[], [], []]
  var takeovers = 0
  for entry in 0..300 {
    id = rng.below(3)
    match rng.below(12) {
      0..=1 => {
        submitted[id].push(entry)
        group.streams[id].submit(entry)
        group.flush(id)
      }
      2..=3 => {
        ballot = group.streams[id].member.status().promised
        while group.streams[id].is_waiting()
            and group.streams[id].member.status().promised == ballot {
          group.run([id], 1)
        }

        if group.streams[id].member.status().promised > ballot and group.has_inherited_vote(id) {
          takeovers += 1
        }
      }
      4 => group.streams[id].restart()
      5 => if not group.sent.is_empty() { group.deliver(rng.below(group.sent.size)) }
      else => group.pass(id, (id + rng.between(1, 2)) % 3)
    }
  }

  expect takeovers > 0
  group.settle(submitted)
}

test "a submission that's repeated, or ahead of its turn, is left out" {
  offered = [(0, 1), (0, 0), (1, 2), (0, 0), (0, 2), (0, 1), (1, 3)].map(((origin, sequence)) => {
    Submission { origin, sequence, entry: Frozen.of(0) }
  })

  var counts: List<Size> = [0, 3]
  expect in_sequence(edit counts, offered) == [offered[1], offered[5], offered[6]]
  expect counts == [2, 4]
}
