// The order that a log of batches stands for, and the proof that it has each node's submissions
// once, in the order that they were made.
part of stream

pub spec fn count_from<T: Owned>(origin: Int, order: [Submission<T>]) -> Int {
  order.count(submission => submission.origin == origin)
}

spec fn counts_in<T: Owned>(nodes: Int, order: [Submission<T>]) -> [Int] {
  range_list(0, nodes).map(origin => count_from(origin, order))
}

// Those of the offered submissions that come next, after this many from each node.
spec fn next_in<T: Owned>(counts: [Int], offered: [Submission<T>]) -> [Submission<T>] {
  claim every kept in result { is_among(kept, offered) }
  claim every at, kept in result {
    counts.get(kept.origin) is some(count)
      and kept.sequence == count + count_from(kept.origin, result[..at])
  }

  last = offered.last() else return []
  kept = next_in(counts, offered[..offered.size - 1])
  count = counts.get(last.origin) else return kept
  if last.sequence == count + count_from(last.origin, kept) { kept + [last] } else { kept }
}

spec fn order_of<T: Owned>(nodes: Int, log: [Batch<T>]) -> [Submission<T>] {
  claim is_numbered(result)
  claim every submission in result {
    any batch in log { is_among(submission, batch) }
  }

  batch = log.last() else return []
  earlier = order_of(nodes, log[..log.size - 1])
  earlier + next_in(counts_in(nodes, earlier), batch)
}

// Each node's submissions are numbered from 0, with no gap and no repeat.
pub spec fn is_numbered<T: Owned>(order: [Submission<T>]) -> Bool {
  every at, submission in order {
    submission.sequence == count_from(submission.origin, order[..at])
  }
}

pub proof fn numbers_rise<T: Owned>(order: [Submission<T>], early: Int, late: Int) {
  require is_numbered(order), 0 <= early < late < order.size
  require order[early].origin == order[late].origin
  claim order[early].sequence < order[late].sequence

  origin = order[late].origin
  prove count_from(origin, order[..early + 1]) == count_from(origin, order[..early]) + 1
}
