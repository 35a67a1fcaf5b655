import ./network { Settings }
import ./node { Node }
import ./simulation { Record }

fn breach_after(tamper: fn(edit Outcome)) -> Breach? {
  plan = scenario.parse("table t\nat 0 run a on n1: insert t/1")
  var outcome = simulation.run(plan, Settings {})
  tamper(edit outcome)
  find_breach(plan, outcome)
}

test "an honest run passes" {
  expect breach_after(_ => {}) is none
}

test "a node that differs is caught" {
  expect breach_after(outcome => outcome.records.retain(record => record.event is not :ruled(2, _)))
    == :different_rulings(2)
  expect breach_after(outcome => { outcome.nodes[1] = Node.new(1, 3) }) == :different_rows(1)
}

test "a transaction with no ending, or two, is caught" {
  expect breach_after(outcome => outcome.records.clear()) == :wrong_ending_count("a", 0)
  expect breach_after(outcome => outcome.records.push(Record { time: 0, event: :lost(0, "a") }))
    == :wrong_ending_count("a", 2)
}

test "history that was pruned too soon is caught" {
  breach = breach_after(
    outcome => for id in 0..3 {
      outcome.records.push(Record { time: 0, event: :ruled(id, :certified("b", 0, 0, :too_old)) })
    }
  )

  expect breach == :pruned_too_soon("b")
}
