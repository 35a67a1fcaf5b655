// The proof that all the streams of a cluster deliver one order, of entries that were really
// submitted. Each of Stream's methods claims `comes_from`, and any such step keeps a Mesh sound.
part of stream

pub spec fn Stream.has_submitted<T: Owned>(self, submission: Submission<T>) -> Bool {
  @submitted.get(submission.sequence) is some(own) and identical(own, submission)
}

spec fn Stream.knows_all<T: Owned>(self, submissions: [Submission<T>]) -> Bool {
  every submission in submissions { @has_submitted(submission) or is_among(submission, @heard) }
}

// What a message says about its sender, however old it is.
pub spec fn Stream.stands_by<T: Owned>(self, message: Message<T>) -> Bool {
  message.from == @member.id
    and @member.stands_by(message.status)
    and @knows_all(message.submissions)
    and every at, batch in message.batches {
      @member.decided.get(message.first_slot + at) is some(own) and identical(own, batch)
    }
}

spec fn Message.is_true_in<T: Owned>(self, world: World<Batch<T>>) -> Bool {
  world.is_true(@from, @status) and world.has_decided(@first_slot, @batches)
}

// Whether this stream got here from `before` by the rules, having received at most this message.
pub spec fn Stream.comes_from<T: Owned>(self, before: Stream<T>, received: Message<T>?) -> Bool {
  @member.is_later_than(before.member)
    and @delivered.size == before.delivered.size
    and before.submitted.is_prefix_of(@submitted)
    and identical(
      @heard,
      before.heard + if received is some(message) { message.submissions } else { [] },
    )
    and every world: World<Batch<T>> {
      if world.admits(before.member)
          and (if received is some(message) {
            message.is_true_in(world.with_member(before.member))
          }) {
        world.admits(@member)
      }
    }
}

// All the streams at one moment, and every message that they've sent.
pub data Mesh<T: Owned> { streams: List<Stream<T>>, sent: List<Message<T>> }

pub spec fn Mesh.world<T: Owned>(self) -> World<Batch<T>> {
  World { members: @streams.map(stream => stream.member) }
}

pub spec fn Mesh.was_submitted<T: Owned>(self, submission: Submission<T>) -> Bool {
  @streams.get(submission.origin) is some(origin) and origin.has_submitted(submission)
}

pub spec fn Mesh.is_sound<T: Owned>(self) -> Bool {
  opaque
  @world().is_sound()
    and (every message in @sent {
      @streams.get(message.from) is some(sender) and sender.stands_by(message)
    })
    and every id, stream in @streams {
      stream.member.id == id
        and stream.delivered.size == @streams.size
        and every submission in stream.heard { @was_submitted(submission) }
    }
}

pub spec fn Stream.is_new<T: Owned>(self, id: Int, nodes: Int) -> Bool {
  @member.is_new(id, nodes) and @delivered.size == nodes and @heard.is_empty()
}

pub proof fn starts_sound<T: Owned>(mesh: Mesh<T>) {
  require mesh.sent.is_empty()
  require every id, stream in mesh.streams { stream.is_new(id, mesh.streams.size) }
  claim mesh.is_sound()

  paxos.starts_sound(mesh.world())
}

// One stream takes a step, in which it may receive an old message and send new ones.
pub proof fn stays_sound<T: Owned>(
  before: Mesh<T>,
  after: Mesh<T>,
  id: Size,
  received: Message<T>?,
) {
  require before.is_sound(), id < before.streams.size, after.streams.size == before.streams.size
  require every other in 0..before.streams.size {
    other == id or identical(after.streams[other], before.streams[other])
  }

  require after.streams[id].comes_from(before.streams[id], received)
  require if received is some(message) { is_among(message, before.sent) }
  require every message in after.sent {
    is_among(message, before.sent) or after.streams[id].stands_by(message)
  }

  claim after.is_sound()

  unfold before.is_sound()
  unfold after.is_sound()
  world = before.world()
  paxos.what_soundness_means(world)
  prove identical(world.with_member(before.streams[id].member), world)
  prove world.admits(before.streams[id].member)
  prove if received is some(message) { message.is_true_in(world) }
  prove world.admits(after.streams[id].member)
  prove identical(world.with_member(after.streams[id].member), after.world())
  paxos.news_stays_true(world, after.streams[id].member)
  prove every submission: Submission<T> {
    if before.was_submitted(submission) { after.was_submitted(submission) }
  }

  prove every message in before.sent { after.streams[message.from].stands_by(message) } by {
    prove world.is_true(message.from, message.status)
    prove after.world().is_true(message.from, message.status)
  }

  prove every submission in after.streams[id].heard { before.was_submitted(submission) }
}

// A batch with this submission was proposed, and a majority voted for it in one ballot.
pub spec fn Mesh.had_majority<T: Owned>(self, submission: Submission<T>) -> Bool {
  any slot: Size, batch: Batch<T> {
    @world().was_proposed(batch)
      and @world().is_decided(slot, batch)
      and is_among(submission, batch)
  }
}

pub proof fn delivers_one_order<T: Owned>(mesh: Mesh<T>, a: Size, b: Size) {
  require mesh.is_sound(), a < mesh.streams.size, b < mesh.streams.size
  claim mesh.streams[a].order.is_prefix_of(mesh.streams[b].order)
    or mesh.streams[b].order.is_prefix_of(mesh.streams[a].order)

  paxos.what_soundness_means(mesh.world())
  (first, second) = (mesh.streams[a], mesh.streams[b])
  first_log = first.member.decided[..first.delivered_slots]
  second_log = second.member.decided[..second.delivered_slots]
  if first_log.size <= second_log.size {
    order_grows(mesh.streams.size, first_log, second_log)
  } else {
    order_grows(mesh.streams.size, second_log, first_log)
  }
}

proof fn order_grows<T: Owned>(nodes: Int, log: [Batch<T>], longer: [Batch<T>]) {
  require log.is_prefix_of(longer)
  claim order_of(nodes, log).is_prefix_of(order_of(nodes, longer))

  if log.size < longer.size { order_grows(nodes, log, longer[..longer.size - 1]) }
}

pub proof fn delivers_what_was_submitted<T: Owned>(mesh: Mesh<T>, id: Size) {
  require mesh.is_sound(), id < mesh.streams.size
  claim is_numbered(mesh.streams[id].order)
  claim every submission in mesh.streams[id].order {
    mesh.was_submitted(submission) and mesh.had_majority(submission)
  }

  world = mesh.world()
  paxos.what_soundness_means(world)
  member = mesh.streams[id].member
  prove every slot, batch in member.decided {
    world.is_decided(slot, batch) and every submission in batch { mesh.was_submitted(submission) }
  } by {
    prove any stream in mesh.streams { is_among(batch, stream.member.proposals) }
  }
}
