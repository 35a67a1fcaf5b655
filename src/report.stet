// Puts a run into words.
import ./audit { Breach }
import ./certifier { Conflict, Verdict }
import ./node { Ruling }
import ./rows { Cell, RowId }
import ./scenario { Scenario, node_name }
import ./schema { Schema }
import ./simulation { Ending, Event, Outcome }
import ./transaction { Condition, Refusal }
import ./tries { RetryPolicy, TryId }

data EndedTry { number: Int, ending: Ending }

// A line for each event. Unless `each_node` is set, a ruling is shown once, when the first node
// reaches it.
pub fn timeline(plan: Scenario, outcome: Outcome, each_node: Bool) -> List<Text> {
  var lines = List<Text>(), reached = List.filled(outcome.nodes.size, 0), shown = 0
  for record in outcome.records {
    var speaker = ""
    if record.event is :ruled(id, _) {
      reached[id] += 1
      if each_node { speaker = "[{node_name(id)}] " } else if reached[id] <= shown { continue }
      shown = max(shown, reached[id])
    }

    lines.push("{record.time} ms".pad_start(9) + "  {speaker}{event_text(plan, record.event)}")
  }

  lines
}

// A scenario can't put a # in a name, so no two tries share one.
pub fn try_name(plan: Scenario, try_id: TryId) -> Text {
  name = plan.transactions[try_id.transaction].name
  if try_id.number == 1 { name } else { "{name}#{try_id.number}" }
}

fn try_text(plan: Scenario, try_id: TryId, node: Size) -> Text {
  "{try_name(plan, try_id)} on {node_name(node)}"
}

fn event_text(plan: Scenario, event: Event) -> Text {
  match event {
    :ruled(_, ruling) => ruling_text(plan, ruling)
    :refused(id, try_id, _, refusal) =>
      "refuse  {try_text(plan, try_id, id)}: {refusal_text(plan, try_id, refusal)}"
    :lost(id, try_id) => "lose    {try_text(plan, try_id, id)}: the node is down"
    :timed_out(id, try_id, waited) =>
      "timeout {try_text(plan, try_id, id)}: no verdict after {waited} ms"
    :crashed(id) => "crash   {node_name(id)}"
    :restarted(id) => "restart {node_name(id)}"
    :isolated(ids) => "isolate {ids.map(node_name).join(" ")}"
    :rejoined(ids) => "rejoin  {ids.map(node_name).join(" ")}"
  }
}

fn ruling_text(plan: Scenario, ruling: Ruling) -> Text {
  match ruling {
    :certified(try_id, origin, _, verdict) =>
      verdict_text(plan, try_text(plan, try_id, origin), verdict)
    :pruned(floor, dropped, kept) =>
      "prune   history through commit {floor}: {dropped} dropped, {kept} kept"
  }
}

fn verdict_text(plan: Scenario, who: Str, verdict: Verdict) -> Text {
  match verdict {
    :commit => "commit  {who}"
    :conflict(conflict) => "abort   {who}: {conflict_text(plan, conflict)}"
    :stale_check(winner) =>
      "abort   {who}: {winner.row} was checked, but {try_name(plan, winner.try_id)} wrote it"
    :too_old => "abort   {who}: it began before the oldest history"
  }
}

fn conflict_text(plan: Scenario, conflict: Conflict) -> Text {
  Conflict { row, touch, winner } = conflict
  winner_name = try_name(plan, winner.try_id)
  match touch {
    :writes(_) => "{row} was written first by {winner_name}"
    :takes(value) => "{row} needs {value}, which {winner_name} stored in {winner.row}"
    :refers_to(parent) => "{row} refers to {parent}, which {winner_name} deleted"
    :deletes(_) => "{row} is the parent of {winner.row}, which {winner_name} wrote"
  }
}

fn refusal_text(plan: Scenario, try_id: TryId, refusal: Refusal) -> Text {
  match refusal {
    :row_exists(row) => "{row} already exists"
    :no_such_row(row) => "{row} doesn't exist"
    :overflow(row) => "a number in {row} would overflow"
    :unmet(row, condition, found) => unmet_text(plan.schema, row, condition, found)
    :breaks(:duplicate(value, row, holder)) => "{row} needs {value}, which is in {holder}"
    :breaks(:missing_parent(child, parent)) => "{child} refers to {parent}, which doesn't exist"
    :breaks(:has_child(parent, child)) => "{parent} is the parent of {child}"
    :already_committed => "{plan.transactions[try_id.transaction].name} has already committed"
  }
}

fn unmet_text(schema: Schema, row: RowId, condition: Condition, found: Cell) -> Text {
  column = schema.tables[row.table][condition.column].name
  "{row} has {column}={found}, which fails {column}{condition.comparison.symbol}{condition.cell}"
}

// Writes a row as an insert would give it.
fn row_text(schema: Schema, id: RowId, row: [Cell]) -> Text {
  var text = "{id}"
  for at, column in schema.tables[id.table] { text.add(" {column.name}={row[at]}") }
  text
}

// The rest describe the first node, so they're for a run that has passed its audit.
pub fn final_rows(plan: Scenario, outcome: Outcome) -> List<Text> {
  var rows = outcome.nodes[0].replica.database.store.rows.entry_list()

  if rows.is_empty() { return ["There are no rows."] }

  // Shorter keys come first, which puts numbers in order.
  rows.sort_by(entry => (entry.key.table[..], entry.key.key.size, entry.key.key[..]))
  rows.map(entry => row_text(plan.schema, entry.key, entry.value))
}

// A transaction counts by a try that committed, or else by its highest-numbered one. That needn't
// be the last to end.
fn counts_over(a: EndedTry, b: EndedTry) -> Bool {
  (a.ending is :committed, a.number) > (b.ending is :committed, b.number)
}

pub fn summary(outcome: Outcome, policy: RetryPolicy) -> List<Text> {
  var counted = Map<Size, EndedTry>(), retried = 0, committed_retries = 0
  for record in outcome.records {
    (try_id, ending) = record.event.ending() else continue
    ended = EndedTry { number: try_id.number, ending }
    edit chosen = counted.get_or_insert(try_id.transaction, ended)
    if counts_over(ended, chosen) { chosen = ended }

    if ended.number > 1 {
      retried += 1
      if ending is :committed { committed_retries += 1 }
    }
  }

  totals = Ending.all.map(ending => {
    "{counted.count((_, chosen) => chosen.ending == ending)} {ending.name}"
  })

  var lines: List<Text> = ["{totals.join(", ")}."]
  if policy.retries > 0 {
    lines.push("Retries: {retried} made, {committed_retries} committed.")
  }

  lines + [
    "The network dropped {outcome.network.dropped} of {outcome.network.sent} messages.",
    "Every node reached the same verdicts, and has the same rows.",
  ]
}

pub fn breach_text(plan: Scenario, breach: Breach) -> Text {
  match breach {
    :different_rulings(id) => "n1 and {node_name(id)} differ in their verdicts or their pruning"
    :different_rows(id) => "n1 and {node_name(id)} have different rows"
    :wrong_ending_count(try_id, count) => "{try_name(plan, try_id)} ended {count} times"
    :pruned_too_soon(try_id) => "history that {try_name(plan, try_id)} needed was pruned"
    :missing_retry(try_id) =>
      "{try_name(plan, try_id)} was due after an abort, a timeout or a loss, but never ended"
    :extra_try(try_id) => "{try_name(plan, try_id)} came after its transaction's last try"
    :took_effect_twice(transaction) =>
      "{plan.transactions[transaction].name} took effect more than once"
  }
}
