// The proof of the rules that are about all the nodes together.
//
// It runs the real Nodes under an adversary, who picks every step, and may hand any message that
// was ever sent to any node, at any time and any number of times.
part of node

pub type Step =
  | begin(Transaction)
  | submit(name: Text)
  | receive(message: Size)
  | tick
  | crash
  | advance

pub type Cluster { nodes: List<Node>, sent: List<Message> = [] }

spec fn Cluster.mesh(self) -> Mesh<Entry> {
  Mesh { streams: @nodes.map(node => node.stream), sent: @sent }
}

pub fn cluster_after(size: Size, steps: [(Size, Step)]) -> Cluster {
  claim result.nodes.size == size

  // Every node delivers the same order, though some may have got further than others.
  claim every a in 0..size {
    every b in 0..size {
      (first, second) = (result.nodes[a].stream.order, result.nodes[b].stream.order)
      first.is_prefix_of(second) or second.is_prefix_of(first)
    }
  } by {
    stream.delivers_one_order(result.mesh(), a, b)
  }

  // It has each node's submissions once and in order, and none without a majority's votes.
  claim every id in 0..size {
    order = result.nodes[id].stream.order
    stream.is_numbered(order) and every submission in order {
      result.mesh().was_submitted(submission) and result.mesh().had_majority(submission)
    }
  } by {
    stream.delivers_what_was_submitted(result.mesh(), id)
  }

  var cluster = Cluster { nodes: List.filled_by(size, id => Node.new(id, size)) }
  proof stream.starts_sound(cluster.mesh())
  for (id, step) in steps {
    invariant cluster.nodes.size == size and cluster.mesh().is_sound()

    if id < size { cluster.take_step(id, step) }
  }

  cluster
}

fn Cluster.take_step(edit self, id: Size, step: Step) {
  proved require id < @nodes.size and @mesh().is_sound()
  claim @nodes.size == old @nodes.size
  claim @mesh().is_sound() by {
    received = if step is :receive(message) { (old @sent).get(message) } else { none }
    stream.stays_sound((old self).mesh(), @mesh(), id, received)
  }

  edit node = @nodes[id]
  match step {
    :begin(request) => if not node.open.has(request.name) {
      node.begin(request) catch _ {}
    }
    :submit(name) => _ = node.submit(name)
    :receive(index) => if @sent.get(index) is some(message) { node.receive(message) }
    :tick => node.tick()
    :crash => node.crash()
    :advance => @sent.append(node.advance().messages)
  }
}
