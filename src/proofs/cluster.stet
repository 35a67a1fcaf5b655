// The proof of the rules that are about all the nodes together.
//
// It runs the real Nodes under an adversary, who picks every step, and may hand any message that
// was ever sent to any node, at any time and any number of times. The names in quotes are those
// that README.md gives the rules.
part of node

pub type Step =
  | begin(TryId, Transaction)
  | submit(TryId)
  | receive(message: Size)
  | tick
  | crash
  | advance

// `rulings` has all that each node's calls of `advance` have returned.
pub type Cluster { nodes: List<Node>, rulings: List<List<Ruling>>, sent: List<Message> = [] }

spec fn Cluster.mesh(self) -> Mesh<Entry> {
  Mesh { streams: @nodes.map(node => node.stream), sent: @sent }
}

spec fn Cluster.is_sound(self) -> Bool {
  @mesh().is_sound()
    and (every node in @nodes {
      node.trail[0].is_start() and node.trail[0].replica.horizons.size == @nodes.size
    })
    and @rulings.size == @nodes.size
    and every id, node in @nodes {
      identical(node.trail[0], @nodes[0].trail[0]) and @rulings[id] == node.rulings_so_far()
    }
}

pub fn cluster_after(size: Size, steps: [(Size, Step)]) -> Cluster {
  claim result.nodes.size == size and result.rulings.size == size

  // "The same verdicts": every node reaches the same rulings. Two that have read as far have the
  // same rows and history.
  claim every a in 0..size {
    every b in 0..size {
      (first, second) = (result.nodes[a], result.nodes[b])
      (result.rulings[a].is_prefix_of(result.rulings[b])
          or result.rulings[b].is_prefix_of(result.rulings[a]))
        and if first.stream.order.size == second.stream.order.size {
          identical(first.replica, second.replica) and result.rulings[a] == result.rulings[b]
        }
    }
  } by {
    stream.delivers_one_order(result.mesh(), a, b)
    (first, second) = (result.nodes[a], result.nodes[b])
    if first.stream.order.is_prefix_of(second.stream.order) {
      rulings_agree(first, second)
    } else {
      rulings_agree(second, first)
    }
  }

  // "Pruning is safe": no history is pruned before a try that needs it has its verdict.
  claim every id in 0..size {
    every ruling in result.rulings[id] { ruling is not :certified(_, _, _, :too_old) }
  } by {
    horizons_are_kept(result, id)
    node = result.nodes[id]
    nothing_is_too_old(node.trail, node.stream.order, node.stream.order.size)
  }

  // "The earlier one wins" and "An abort gives a true reason": each write set gets one verdict,
  // which is what it would get if nothing were ever pruned.
  claim every id in 0..size {
    node = result.nodes[id]
    candidates = node.stream.order.filter(is_write_set)
    are_right(result.rulings[id].filter(is_verdict), candidates)
      and identical(node.replica.certifier.committed, winners_of(candidates))
  } by {
    horizons_are_kept(result, id)
    node = result.nodes[id]
    verdicts_are_right(node.trail, node.stream.order, node.stream.order.size)
  }

  // Half of "At most once": however many tries a transaction has, wherever and whenever they begin,
  // no row is written by two of them. `takes_effect_at_most_once` adds the other half.
  claim every id in 0..size {
    repeats_no_write(result.nodes[id].replica.certifier.committed)
  } by {
    no_write_is_repeated(result, id)
  }

  // "The same verdicts" too: every node delivers the same order, though some may be behind.
  claim every a in 0..size {
    every b in 0..size {
      (first, second) = (result.nodes[a].stream.order, result.nodes[b].stream.order)
      first.is_prefix_of(second) or second.is_prefix_of(first)
    }
  } by {
    stream.delivers_one_order(result.mesh(), a, b)
  }

  // "Once, and in order" and "No verdict without a majority": that order has each node's
  // submissions once and in order, and none without a majority's votes.
  claim every id in 0..size {
    order = result.nodes[id].stream.order
    stream.is_numbered(order) and every submission in order {
      result.mesh().was_submitted(submission) and result.mesh().had_majority(submission)
    }
  } by {
    stream.delivers_what_was_submitted(result.mesh(), id)
  }

  var cluster = Cluster {
    nodes: List.filled_by(size, id => Node.new(id, size)),
    rulings: List.filled(size, []),
  }

  proof stream.starts_sound(cluster.mesh())
  for (id, step) in steps {
    invariant cluster.nodes.size == size and cluster.is_sound()

    if id < size { cluster.take_step(id, step) }
  }

  cluster
}

fn Cluster.take_step(edit self, id: Size, step: Step) {
  proved require id < @nodes.size and @is_sound()
  claim @nodes.size == old @nodes.size
  claim @is_sound() by {
    received = if step is :receive(message) { (old @sent).get(message) } else { none }
    stream.stays_sound((old self).mesh(), @mesh(), id, received)
  }

  edit node = @nodes[id]
  match step {
    :begin(try_id, request) => if not node.open.has(try_id) {
      node.begin(try_id, request) catch _ {}
    }
    :submit(try_id) => _ = node.submit(try_id)
    :receive(index) => if @sent.get(index) is some(message) { node.receive(message) }
    :tick => node.tick()
    :crash => node.crash()
    :advance => {
      output = node.advance()
      @rulings[id].append(output.rulings)
      @sent.append(output.messages)
    }
  }
}
