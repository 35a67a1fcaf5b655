import ./samples { sign_up }
import ./tries { first_try }

const t1 = first_try(1)
const t2 = first_try(2)

// A lone node is its own majority.
fn Node.rulings(edit self) -> List<Ruling> {
  var rulings = List<Ruling>()
  for _ in 0..2 * ticks_per_horizon {
    @tick()
    rulings.append(@advance().rulings)
  }

  rulings
}

test "an open try holds back pruning until it has its verdict" {
  var node = Node.new(0, 1)
  node.begin(t1, sign_up(1, "a"))
  node.begin(t2, sign_up(2, "a"))
  expect node.submit(t2)
  expect node.rulings() == [:certified(t2, 0, 0, :commit)]
  expect node.submit(t1)
  expect node.rulings() is [:certified(loser, 0, 0, :conflict(_)), :pruned(1, 2, 0)] and loser == t1
  expect node.is_idle()
}

test "a crash loses open tries, and keeps submitted ones" {
  var node = Node.new(0, 1)
  node.begin(t1, sign_up(1, "a"))
  node.begin(t2, sign_up(2, "b"))
  expect node.submit(t2)
  node.crash()
  expect not node.submit(t1)
  expect node.rulings() == [:certified(t2, 0, 0, :commit), :pruned(1, 2, 0)]
}

test "a node that hears from nobody commits nothing" {
  var node = Node.new(0, 3)
  node.begin(t1, sign_up(1, "a"))
  expect node.submit(t1)
  expect node.rulings() == []
  expect not node.is_idle()
}

test "the proof's adversary can reach a commit" {
  cluster = cluster_after(3, [
    (0, :begin(t1, sign_up(1, "a"))),
    (0, :submit(t1)),
    (0, :advance),
    (1, :receive(0)),
    (1, :advance),
  ])
  expect cluster.nodes.map(node => node.replica.certifier.commits) == [0, 1, 0]
}
