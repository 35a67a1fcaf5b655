// The pub helpers here are for the other tests too.
import ./scenario { Scenario }

// The try that the output calls by this name, such as "buy#2".
pub fn try_named(plan: Scenario, name: Str) -> TryId {
  (transaction, number) = name.cut('#')
  TryId {
    transaction: plan.transactions.find_where(known => known.name == transaction)
      else panic("the scenario has no such transaction"),
    number: number?.to_int() else 1,
  }
}

pub const one_try = RetryPolicy { retries: 0, timeout: none }

pub fn without_timeout(retries: Retries) -> RetryPolicy { RetryPolicy { retries, timeout: none } }

// Tries of transaction 7, each open for 20 ms.
fn try_on(node: Size, number: Size) -> Try {
  Try { id: TryId { transaction: 7, number }, node, duration: 20 }
}

// What follows a try in a cluster of three nodes, with two retries.
fn next_after(last: Try, news: [News], timeout: Timeout?) -> List<Try> {
  var tries = Tries.new(RetryPolicy { retries: 2, timeout }, 3)
  tries.wait_for(last)
  var begun = List<Try>()
  for heard in news {
    if tries.hear(last.id, heard) is some(next) { begun.push(next) }
  }

  begun
}

test "an abort is retried on its own node, and a commit or a refusal isn't" {
  timeout = each<Timeout?>(none, 100)
  expect next_after(try_on(1, 1), [:aborted], timeout) == [try_on(1, 2)]
  expect next_after(try_on(1, 1), [each<News>(:committed, :refused)], timeout) == []
}

test "with a timeout, a try that's late or lost moves to the next node, and n1 follows the last" {
  news = each<News>(:timed_out, :lost)
  expect next_after(try_on(1, 1), [news], 100) == [try_on(2, 2)]
  expect next_after(try_on(2, 2), [news], 100) == [try_on(0, 3)]
}

test "without a timeout, a lost try is the last" {
  expect next_after(try_on(1, 1), [:lost], none) == []
}

test "nothing follows a try once the retries are spent" {
  expect next_after(try_on(1, 3), [each(News.all)], 100) == []
}

test "the verdict on a try that has timed out starts nothing" {
  verdict = each<News>(:committed, :aborted)
  expect next_after(try_on(1, 1), [:timed_out, verdict], 100) == [try_on(2, 2)]
}
