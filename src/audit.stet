// Checks a finished run for what no single node can see: that they all agree, and that every
// transaction is accounted for.
import ./node { Ruling }
import ./scenario { Scenario }
import ./simulation { Ending, Outcome }
import ./tries { RetryPolicy, TryId }

pub type Breach =
  | different_rulings(node: Size)
  | different_rows(node: Size)
  | wrong_ending_count(TryId, count: Int)
  | pruned_too_soon(TryId)
  | missing_retry(TryId)
  | extra_try(TryId)
  | took_effect_twice(transaction: Size)

// How many times a try ended, and how it first did.
data Tally { count: Int, ending: Ending }

pub fn rulings_by(outcome: Outcome, id: Size) -> List<Ruling> {
  outcome.records.filter_map(record => match record.event {
    :ruled(judge, ruling) if judge == id => some(ruling)
    else => none
  })
}

pub fn find_breach(plan: Scenario, outcome: Outcome, policy: RetryPolicy) -> Breach? {
  rulings = rulings_by(outcome, 0)
  rows = outcome.nodes[0].replica.database.store.rows
  for id in 1..outcome.nodes.size {
    if rulings_by(outcome, id) != rulings { return :different_rulings(id) }
    if outcome.nodes[id].replica.database.store.rows != rows { return :different_rows(id) }
  }

  var tallies = Map<TryId, Tally>(), timed_out = Set<TryId>()
  for record in outcome.records {
    if record.event is :ruled(_, :certified(try_id, _, _, :too_old)) {
      return :pruned_too_soon(try_id)
    }

    if record.event is :timed_out(_, try_id, _) { timed_out.add(try_id) }
    (try_id, ending) = record.event.ending() else continue
    tallies.get_or_insert(try_id, Tally { count: 0, ending }).count += 1
  }

  for transaction in 0..plan.transactions.size {
    if remove_tries(edit tallies, timed_out, plan, transaction, policy) is some(breach) {
      return breach
    }
  }

  for try_id, _ in tallies { return :extra_try(try_id) }
  none
}

// Removes the tries that the transaction should have had, each of which has to have ended once.
fn remove_tries(
  edit tallies: Map<TryId, Tally>,
  timed_out: Set<TryId>,
  plan: Scenario,
  transaction: Size,
  policy: RetryPolicy,
) -> Breach? {
  var commits = 0
  for number in 1..=policy.retries + 1 {
    try_id = TryId { transaction, number }
    tally = tallies.swap_remove(try_id)
      else return if number == 1 { :wrong_ending_count(try_id, 0) } else { :missing_retry(try_id) }
    if tally.count != 1 { return :wrong_ending_count(try_id, tally.count) }
    if tally.ending is :committed { commits += 1 }
    if commits > 1 and not plan.transactions[transaction].only_checks() {
      return :took_effect_twice(transaction)
    }

    is_last = match tally.ending {
      :committed => not timed_out.has(try_id)
      :aborted => false
      :refused => true
      :lost => policy.timeout is none
    }

    if is_last { break }
  }

  none
}
