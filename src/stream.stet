// One node's end of the majority-ordered stream. Any node may submit an entry, and every node
// delivers it once, in the same place, and after the entries that its node submitted before it.
//
// Paxos orders batches of entries. This adds what Paxos needs to get anywhere on a bad network:
// resending, catching up, and replacing a leader that has gone quiet.
import ./paxos { Ballot, Member, Status, World, is_among }

part proofs/order, proofs/delivery

// These bound the size of a message. What doesn't fit goes in a later one.
const submissions_per_message = 256
const batches_per_message = 64

// A tick is the longest that a message takes, and a new leader needs five hops to order an entry.
const base_patience = 8

// `sequence` counts the origin's submissions, so that one that's resent can be recognized.
pub data Submission<T: Owned> { origin: Size, sequence: Size, entry: Frozen<T> }

pub type Batch<T: Owned> = Frozen<List<Submission<T>>>

// Each message says all that's outstanding, so any may be lost, repeated or overtaken.
pub type Message<T: Owned> {
  pub readonly from: Size,
  pub readonly to: Size,
  status: Status<Batch<T>>,
  decided: Size,  // How many slots the sender has decided.
  first_slot: Size,
  batches: List<Batch<T>>,  // Decisions that the receiver seems to lack, from `first_slot` on.
  submissions: List<Submission<T>>,  // What the sender is waiting for, if the receiver leads.
}

// What was last heard from another node.
type Peer<T: Owned> { decided: Size = 0, submissions: List<Submission<T>> = [] }

pub type Stream<T: Owned> {
  // These survive a crash.
  pub readonly member: Member<Batch<T>>,
  outbox: Deque<Submission<T>>,  // This node's submissions, until they're delivered.
  next_sequence: Size = 0,
  delivered: List<Size>,  // How many of each node's submissions have been delivered.
  delivered_slots: Size = 0,

  // These don't.
  peers: List<Peer<T>>,
  timer: ElectionTimer = ElectionTimer {},
  has_news: Bool = false,

  // All that this node has ever submitted, and all that `advance` has returned.
  pub readonly submitted: ProofOnly<List<Submission<T>>> = proof_only([]),
  pub readonly order: ProofOnly<List<Submission<T>>> = proof_only([]),
  // Every submission that it has been sent.
  heard: ProofOnly<List<Submission<T>>> = proof_only([]),
}
  claim @submitted.size == @next_sequence
  claim every at, submission in @submitted {
    submission.origin == @member.id and submission.sequence == at
  }
  // What's delivered depends on nothing but the log.
  claim @delivered_slots <= @member.decided.size
    and identical(@order, order_of(@delivered.size, @member.decided[..@delivered_slots]))
  claim every origin, count in @delivered { count == count_from(origin, @order) }
  // A submission stays in the outbox until it has been delivered.
  claim @outbox.size <= @submitted.size
    and @submitted.size - @outbox.size <= count_from(@member.id, @order)
    and every at, submission in @outbox.items() {
      identical(submission, @submitted[@submitted.size - @outbox.size + at])
    }
  // It proposes only what it has submitted or been sent.
  claim every peer in @peers { @knows_all(peer.submissions) }
  claim every batch in @member.proposals { @knows_all(batch) }
  claim every method except [receive] { @comes_from(old self, none) }
  claim every method except [submit] { identical(@submitted, old @submitted) }
  claim every method except [advance, deliver] { identical(@order, old @order) }

pub fn Stream.new<T: Copy + Owned>(id: Size, nodes: Size) -> Stream<T> {
  Stream {
    member: Member<Batch<T>>(id, nodes),
    outbox: Deque(),
    delivered: List.filled(nodes, 0),
    peers: List.filled(nodes, Peer<T> {}),
  }
}

pub fn Stream.is_waiting(self) -> Bool { not @outbox.is_empty() }

pub fn Stream.submit<T: Copy + Owned>(edit self, take entry: T) {
  claim @submitted.size == old @submitted.size + 1 and (old @submitted).is_prefix_of(@submitted)
  claim identical(@submitted[old @submitted.size].entry.value, entry)

  // If others are waiting already, this one can go with the next tick or decision.
  if not @is_waiting() { @has_news = true }
  submission = Submission { origin: @member.id, sequence: @next_sequence, entry: Frozen.of(entry) }
  @submitted = proof_only(@submitted + [submission])
  @next_sequence += 1
  @outbox.push_back(submission)
}

pub fn Stream.receive<T: Copy + Owned>(edit self, take message: Message<T>) {
  claim @comes_from(old self, message)

  @heard = proof_only(@heard + message.submissions)
  promised = @member.status().promised
  @member.hear(message.from, message.status)
  prove every world: World<Batch<T>> {
    earlier = world.with_member(old @member)
    if world.admits(old @member) and message.is_true_in(earlier) {
      world.admits(@member)
        and world.with_member(@member).has_decided(message.first_slot, message.batches)
    }
  } by {
    prove identical(world.with_member(old @member).with_member(@member), world.with_member(@member))
    paxos.news_stays_true(world.with_member(old @member), @member)
  }

  if @member.status().promised != promised { @has_news = true }
  @member.learn(message.first_slot, message.batches)

  edit peer = @peers[message.from]
  peer.decided = max(peer.decided, message.decided)
  if not message.submissions.is_empty() { peer.submissions = take message.submissions }
}

pub fn Stream.tick(edit self) {
  @has_news = true
  if @is_waiting() and @timer.expires(@member.status().promised) { @member.campaign() }
}

pub fn Stream.restart(edit self) {
  @member.restart()
  for edit peer in @peers { peer = Peer {} }
  @timer = ElectionTimer {}
}

// Takes every step that's now possible, and returns the submissions that are next in the stream.
pub fn Stream.advance<T: Copy + Owned>(edit self) -> List<Submission<T>> {
  claim identical(@order, old @order + result)
  claim identical(@order, order_of(@delivered.size, @member.decided))

  var ready = List<Submission<T>>()
  loop {
    // Each pass is made of Paxos steps, so any number of passes keeps the cluster sound.
    invariant @comes_from(old self, none)

    before = (@member.status().progress(), @delivered_slots)
    @member.follow()
    @member.decide()
    @deliver(edit ready)
    @propose()
    if (@member.status().progress(), @delivered_slots) == before { return ready }
    @has_news = true
  }
}

fn Stream.deliver<T: Copy + Owned>(edit self, edit ready: List<Submission<T>>) {
  claim (old ready).is_prefix_of(ready) and identical(@order, old @order + ready[old ready.size..])
  claim @delivered_slots == @member.decided.size

  for slot in @delivered_slots..@member.decided.size {
    invariant every origin, count in @delivered { count == count_from(origin, @order) }

    prove @delivered == counts_in(@delivered.size, @order)
    next = in_sequence(edit @delivered, @member.decided[slot])
    @order = proof_only(@order + next)
    ready.append(next)
  }

  @delivered_slots = @member.decided.size
  while @outbox.first() is some(oldest) and oldest.sequence < @delivered[@member.id] {
    invariant every at, submission in @outbox.items() {
      identical(submission, @submitted[@submitted.size - @outbox.size + at])
    }

    _ = @outbox.pop_front()
    @timer = ElectionTimer {}
  }
}

fn Stream.propose<T: Copy + Owned>(edit self) {
  if not @member.can_propose() { return }
  var counts = copy @delivered
  var batch = in_sequence(edit counts, @oldest_submissions())
  for peer in @peers {
    invariant @knows_all(batch)

    batch.append(in_sequence(edit counts, peer.submissions))
  }

  if not batch.is_empty() { @member.propose(Frozen.of(batch)) }
}

// Keeps each submission that's the next one from its origin, and counts it.
fn in_sequence<T: Copy + Owned>(
  edit counts: List<Size>,
  offered: [Submission<T>],
) -> List<Submission<T>> {
  claim identical(result, next_in(old counts, offered))
  claim counts.size == old counts.size
  claim every origin, count in counts { count == (old counts)[origin] + count_from(origin, result) }

  var kept = List<Submission<T>>()
  for submission in offered {
    invariant every origin, count in counts {
      count == (old counts)[origin] + count_from(origin, kept)
    }

    if submission.sequence != counts[submission.origin] { continue }
    counts[submission.origin] += 1
    kept.push(submission)
  }

  kept
}

fn Stream.oldest_submissions<T: Copy + Owned>(self) -> List<Submission<T>> {
  claim @knows_all(result)

  List.filled_by(min(@outbox.size, submissions_per_message), at => @outbox[at])
}

// A message for each other node, if there's anything to tell them.
pub fn Stream.take_messages<T: Copy + Owned>(edit self) -> List<Message<T>> {
  claim every message in result { @stands_by(message) }

  var messages = List<Message<T>>()
  if not replace(edit @has_news, false) { return messages }
  for to in 0..@peers.size {
    if to != @member.id { messages.push(@message_for(to)) }
  }

  messages
}

fn Stream.message_for<T: Copy + Owned>(self, to: Size) -> Message<T> {
  claim @stands_by(result)

  first_slot = min(@peers[to].decided, @member.decided.size)
  Message {
    from: @member.id,
    to,
    status: @member.status(),
    decided: @member.decided.size,
    first_slot,
    batches: @member.decided[first_slot..].first_items(batches_per_message),
    submissions: if to == @member.leader() { @oldest_submissions() } else { [] },
  }
}

// Counts the ticks that a node has waited for a leader to order anything of its own.
type ElectionTimer { ballot: Ballot = 0, waited: Size = 0, patience: Size = base_patience }

// Each new ballot gets a full wait. Waits grow with each campaign, so that however bad the network
// is, rival candidates end up leaving each other enough time.
fn ElectionTimer.expires(edit self, ballot: Ballot) -> Bool {
  if replace(edit @ballot, ballot) != ballot { @waited = 0 }
  @waited += 1
  if @waited < @patience { return false }
  @patience += base_patience
  true
}
