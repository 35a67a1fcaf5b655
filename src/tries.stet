// What a try is, and when and where the next one begins.
//
// A try is one run of a transaction's statements, on one node. A transaction waits on one try at a
// time. One that it has given up on may still commit, and it's the nodes that keep a later try from
// taking effect as well.
import ./millis { Millis, max_millis }

// `transaction` is a place among the scenario's transactions. Its tries count from 1.
pub data TryId { transaction: Size, number: Size }

// It stays open on its node for `duration`, and is then submitted.
pub data Try { id: TryId, node: Size, duration: Millis }

pub type Retries = Int where 0 <= it <= 100
pub type Timeout = Int where 1 <= it <= max_millis

// How many more tries a transaction may have after its first, and how long each waits for its own
// node's verdict once it's submitted.
pub data RetryPolicy { retries: Retries, timeout: Timeout? }

// What ends the wait for a try. A verdict only counts once the try's own node has reached it.
pub type News = committed | aborted | refused | lost | timed_out

pub type Tries { pub readonly policy: RetryPolicy, nodes: Size, awaited: Map<TryId, Try> = Map() }

pub fn Tries.new(policy: RetryPolicy, nodes: Size) -> Tries { Tries { policy, nodes } }

pub fn first_try(transaction: Size) -> TryId { TryId { transaction, number: 1 } }

pub fn Tries.wait_for(edit self, begun: Try) { @awaited[begun.id] = begun }

pub fn Tries.is_awaited(self, id: TryId) -> Bool { @awaited.has(id) }

// Ends the wait for a try, and returns the one that begins at once in its place, if any does. Only
// the first news of a try counts, so the late abort of one that timed out starts nothing.
pub fn Tries.hear(edit self, id: TryId, news: News) -> Try? {
  last = try @awaited.swap_remove(id)
  if id.number > @policy.retries { return none }

  next_node = (last.node + 1) % @nodes
  node = match news {
    :committed | :refused => return none
    :aborted => last.node
    :timed_out => next_node
    :lost => if @policy.timeout is none { return none } else { next_node }
  }

  Try { id: TryId { ..id, number: id.number + 1 }, node, duration: last.duration }
}
