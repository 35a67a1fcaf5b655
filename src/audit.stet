// Checks a finished run for what no single node can see: that they all agree, and that every
// transaction is accounted for.
import ./node { Ruling }
import ./scenario { Scenario }
import ./simulation { Ending, Outcome }
import ./transaction { Transaction }
import ./tries { RetryPolicy, try_name }

pub type Breach =
  | different_rulings(node: Size)
  | different_rows(node: Size)
  | wrong_ending_count(name: Text, count: Int)
  | pruned_too_soon(name: Text)
  | missing_retry(name: Text)
  | extra_try(name: Text)
  | took_effect_twice(name: Text)

// How many times a try ended, and how it first did.
data Tally { count: Int, ending: Ending }

pub fn rulings_by(outcome: Outcome, id: Size) -> List<Ruling> {
  outcome.records.filter_map(record => match record.event {
    :ruled(judge, ruling) if judge == id => some(ruling)
    else => none
  })
}

pub fn find_breach(plan: Scenario, outcome: Outcome, policy: RetryPolicy) -> Breach? {
  rulings = rulings_by(outcome, 0)
  rows = outcome.nodes[0].replica.database.store.rows
  for id in 1..outcome.nodes.size {
    if rulings_by(outcome, id) != rulings { return :different_rulings(id) }
    if outcome.nodes[id].replica.database.store.rows != rows { return :different_rows(id) }
  }

  var tallies = Map<Text, Tally>(), timed_out = Set<Text>()
  for record in outcome.records {
    if record.event is :ruled(_, :certified(name, _, _, :too_old)) { return :pruned_too_soon(name) }
    if record.event is :timed_out(_, name, _) { timed_out.add(name) }
    (name, ending) = record.event.ending() else continue
    tallies.get_or_insert(name, Tally { count: 0, ending }).count += 1
  }

  for step in plan.steps {
    :run(_, request) = step.activity else continue
    if remove_tries(edit tallies, timed_out, request, policy) is some(breach) { return breach }
  }

  for name, _ in tallies { return :extra_try(name) }
  none
}

// Removes the tries that the transaction should have had, each of which has to have ended once.
fn remove_tries(
  edit tallies: Map<Text, Tally>,
  timed_out: Set<Text>,
  request: Transaction,
  policy: RetryPolicy,
) -> Breach? {
  var commits = 0
  for number in 1..=policy.retries + 1 {
    name = try_name(request.name, number)
    tally = tallies.swap_remove(name)
      else return if number == 1 { :wrong_ending_count(name, 0) } else { :missing_retry(name) }
    if tally.count != 1 { return :wrong_ending_count(name, tally.count) }
    if tally.ending is :committed { commits += 1 }
    if commits > 1 and not request.only_checks() { return :took_effect_twice(request.name) }
    is_last = match tally.ending {
      :committed => not timed_out.has(name)
      :aborted => false
      :refused => true
      :lost => policy.timeout is none
    }

    if is_last { break }
  }

  none
}
