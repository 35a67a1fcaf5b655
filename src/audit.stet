// Checks a finished run for what no single node can see: that they all agree, and that every
// transaction is accounted for.
import ./node { Ruling }
import ./scenario { Scenario }
import ./simulation { Outcome }

pub type Breach =
  | different_rulings(node: Size)
  | different_rows(node: Size)
  | wrong_ending_count(name: Text, count: Int)
  | pruned_too_soon(name: Text)

pub fn rulings_by(outcome: Outcome, id: Size) -> List<Ruling> {
  outcome.records.filter_map(record => match record.event {
    :ruled(judge, ruling) if judge == id => some(ruling)
    else => none
  })
}

pub fn find_breach(plan: Scenario, outcome: Outcome) -> Breach? {
  rulings = rulings_by(outcome, 0)
  rows = outcome.nodes[0].replica.database.store.rows
  for id in 1..outcome.nodes.size {
    if rulings_by(outcome, id) != rulings { return :different_rulings(id) }
    if outcome.nodes[id].replica.database.store.rows != rows { return :different_rows(id) }
  }

  var endings = Map<Text, Int>()
  for record in outcome.records {
    match record.event {
      :ruled(_, :certified(name, _, _, :too_old)) => return :pruned_too_soon(name)
      :ruled(0, :certified(name, _, _, _)) | :refused(_, name, _, _) | :lost(_, name) =>
        endings.increment(name)
      else => {}
    }
  }

  for step in plan.steps {
    :run(_, request) = step.activity else continue
    count = endings.get(request.name) else 0
    if count != 1 { return :wrong_ending_count(request.name, count) }
  }

  none
}
