// Puts a run into words.
import ./audit { Breach }
import ./certifier { Conflict, Verdict }
import ./node { Ruling }
import ./scenario { Scenario, node_name }
import ./schema { Schema }
import ./simulation { Ending, Event, Outcome }
import ./transaction { Condition, Refusal }
import ./tries { RetryPolicy, transaction_of, try_number }

data EndedTry { number: Int, ending: Ending }

// A line for each event. Unless `each_node` is set, a ruling is shown once, when the first node
// reaches it.
pub fn timeline(plan: Scenario, outcome: Outcome, each_node: Bool) -> List<Text> {
  var lines = List<Text>(), reached = List.filled(outcome.nodes.size, 0), shown = 0
  for record in outcome.records {
    var speaker = ""
    if record.event is :ruled(id, _) {
      reached[id] += 1
      if each_node { speaker = "[{node_name(id)}] " } else if reached[id] <= shown { continue }
      shown = max(shown, reached[id])
    }

    lines.push(
      "{record.time} ms".pad_start(9) + "  {speaker}{event_text(plan.schema, record.event)}"
    )
  }

  lines
}

fn event_text(schema: Schema, event: Event) -> Text {
  match event {
    :ruled(_, ruling) => ruling_text(ruling)
    :refused(id, name, _, refusal) =>
      "refuse  {name} on {node_name(id)}: {refusal_text(schema, refusal)}"
    :lost(id, name) => "lose    {name} on {node_name(id)}: the node is down"
    :timed_out(id, name, waited) =>
      "timeout {name} on {node_name(id)}: no verdict after {waited} ms"
    :crashed(id) => "crash   {node_name(id)}"
    :restarted(id) => "restart {node_name(id)}"
    :isolated(ids) => "isolate {ids.map(node_name).join(" ")}"
    :rejoined(ids) => "rejoin  {ids.map(node_name).join(" ")}"
  }
}

fn ruling_text(ruling: Ruling) -> Text {
  match ruling {
    :certified(name, origin, _, verdict) => verdict_text("{name} on {node_name(origin)}", verdict)
    :pruned(floor, dropped, kept) =>
      "prune   history through commit {floor}: {dropped} dropped, {kept} kept"
  }
}

fn verdict_text(who: Str, verdict: Verdict) -> Text {
  match verdict {
    :commit => "commit  {who}"
    :conflict(conflict) => "abort   {who}: {conflict_text(conflict)}"
    :stale_check(winner) => "abort   {who}: {winner.row} was checked, but {winner.name} wrote it"
    :too_old => "abort   {who}: it began before the oldest history"
  }
}

fn conflict_text(conflict: Conflict) -> Text {
  Conflict { row, touch, winner } = conflict
  match touch {
    :writes(_) => "{row} was written first by {winner.name}"
    :takes(value) => "{row} needs {value}, which {winner.name} stored in {winner.row}"
    :refers_to(parent) => "{row} refers to {parent}, which {winner.name} deleted"
    :deletes(_) => "{row} is the parent of {winner.row}, which {winner.name} wrote"
  }
}

fn refusal_text(schema: Schema, refusal: Refusal) -> Text {
  match refusal {
    :row_exists(row) => "{row} already exists"
    :no_such_row(row) => "{row} doesn't exist"
    :overflow(row) => "a number in {row} would overflow"
    :unmet(row, condition, found) => {
      has = schema.condition_text(row.table, Condition {
        ..condition,
        comparison: :equal,
        cell: found,
      })

      "{row} has {has}, which fails {schema.condition_text(row.table, condition)}"
    }
    :breaks(:duplicate(value, row, holder)) => "{row} needs {value}, which is in {holder}"
    :breaks(:missing_parent(child, parent)) => "{child} refers to {parent}, which doesn't exist"
    :breaks(:has_child(parent, child)) => "{parent} is the parent of {child}"
    :already_committed(name) => "{name} has already committed"
  }
}

// The rest describe the first node, so they're for a run that has passed its audit.
pub fn final_rows(plan: Scenario, outcome: Outcome) -> List<Text> {
  var rows = outcome.nodes[0].replica.database.store.rows.entry_list()

  if rows.is_empty() { return ["There are no rows."] }

  // Shorter keys come first, which puts numbers in order.
  rows.sort_by(entry => (entry.key.table[..], entry.key.key.size, entry.key.key[..]))
  rows.map(entry => plan.schema.row_text(entry.key, entry.value))
}

// A transaction counts by a try that committed, or else by its highest-numbered one. That needn't
// be the last to end.
fn counts_over(a: EndedTry, b: EndedTry) -> Bool {
  (a.ending is :committed, a.number) > (b.ending is :committed, b.number)
}

pub fn summary(outcome: Outcome, policy: RetryPolicy) -> List<Text> {
  var counted = Map<Text, EndedTry>(), retried = 0, committed_retries = 0
  for record in outcome.records {
    (name, ending) = record.event.ending() else continue
    ended = EndedTry { number: try_number(name), ending }
    edit chosen = counted.get_or_insert(transaction_of(name), ended)
    if counts_over(ended, chosen) { chosen = ended }

    if ended.number > 1 {
      retried += 1
      if ending is :committed { committed_retries += 1 }
    }
  }

  totals = Ending.all.map(ending => {
    "{counted.count((_, chosen) => chosen.ending == ending)} {ending.name}"
  })

  var lines: List<Text> = ["{totals.join(", ")}."]
  if policy.retries > 0 {
    lines.push("Retries: {retried} made, {committed_retries} committed.")
  }

  lines + [
    "The network dropped {outcome.network.lost} of {outcome.network.sent} messages.",
    "Every node reached the same verdicts, and has the same rows.",
  ]
}

pub fn breach_text(breach: Breach) -> Text {
  match breach {
    :different_rulings(id) => "n1 and {node_name(id)} differ in their verdicts or their pruning"
    :different_rows(id) => "n1 and {node_name(id)} have different rows"
    :wrong_ending_count(name, count) => "{name} ended {count} times"
    :pruned_too_soon(name) => "history that {name} needed was pruned"
    :missing_retry(name) => "{name} was due after an abort, a timeout or a loss, but never ended"
    :extra_try(name) => "{name} came after its transaction's last try"
    :took_effect_twice(name) => "{name} took effect more than once"
  }
}
