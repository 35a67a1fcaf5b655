// The proof that nodes wait long enough to prune. Each node's own submissions keep to its horizons,
// the stream keeps them in order, and the floor is never above any node's horizon.
part of node

// No write set comes after a horizon from its node that's above its snapshot.
spec fn keeps_horizons(entries: [Submission<Entry>]) -> Bool {
  every late in 0..entries.size {
    every early in 0..late {
      if entries[early].origin == entries[late].origin
          and entries[early].entry.value is :horizon(horizon)
          and entries[late].entry.value is :write_set(candidate) {
        horizon <= candidate.snapshot
      }
    }
  }
}

proof fn horizons_are_kept(cluster: Cluster, id: Size) {
  require cluster.is_sound(), id < cluster.nodes.size
  claim keeps_horizons(cluster.nodes[id].stream.order)
  claim every submission in cluster.nodes[id].stream.order {
    submission.origin < cluster.nodes.size
  }

  order = cluster.nodes[id].stream.order
  stream.delivers_what_was_submitted(cluster.mesh(), id)
  prove every late in 0..order.size {
    every early in 0..late {
      if order[early].origin == order[late].origin
          and order[early].entry.value is :horizon(horizon)
          and order[late].entry.value is :write_set(candidate) {
        horizon <= candidate.snapshot
      }
    }
  } by {
    stream.numbers_rise(order, early, late)
    own = cluster.nodes[order[late].origin].stream.submitted
    prove identical(own[order[early].sequence], order[early])
      and identical(own[order[late].sequence], order[late])
  }
}

// Each horizon that a replica holds came from the stream.
proof fn horizons_were_read(trail: [Stage], order: [Submission<Entry>], read: Int, origin: Int) {
  require is_trail(trail, order), trail[0].is_start(), 0 <= read <= order.size
  decreases read
  claim if trail[read].replica.horizons.get(origin) is some(horizon) and horizon > 0 {
    any at in 0..read {
      order[at].origin == origin and order[at].entry.value is :horizon(said) and said == horizon
    }
  }

  if read > 0 {
    horizons_were_read(trail, order, read - 1, origin)
    prove trail[read - 1].leads_to(trail[read], order[read - 1])
  }
}

proof fn nothing_is_too_old(trail: [Stage], order: [Submission<Entry>], read: Int) {
  require is_trail(trail, order),
    trail[0].is_start(),
    keeps_horizons(order),
    0 <= read <= order.size
  require every submission in order { submission.origin < trail[0].replica.horizons.size }
  decreases read
  claim trail[read].replica.horizons.size == trail[0].replica.horizons.size
  claim every ruling in trail[read].rulings { ruling is not :certified(_, _, _, :too_old) }

  if read > 0 {
    nothing_is_too_old(trail, order, read - 1)
    horizons_were_read(trail, order, read - 1, order[read - 1].origin)

    // The floor is at most its node's horizon, which came earlier, and so is at most its snapshot.
    prove if order[read - 1].entry.value is :write_set(candidate) {
      trail[read - 1].replica.certifier.floor <= candidate.snapshot
    }
  }
}
