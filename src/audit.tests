import ./network { Settings }
import ./node { Node }
import ./simulation { Record }
import ./tries { Retries, one_try, without_timeout }

fn breach_after(tamper: fn(edit Outcome)) -> Breach? {
  plan = scenario.parse("table t\nat 0 run a on n1: insert t/1")
  var outcome = simulation.run(plan, Settings {}, one_try)
  tamper(edit outcome)
  find_breach(plan, outcome, one_try)
}

test "an honest run passes" {
  expect breach_after(_ => {}) is none
}

test "a node that differs is caught" {
  expect breach_after(outcome => outcome.records.retain(record => record.event is not :ruled(2, _)))
    == :different_rulings(2)
  expect breach_after(outcome => { outcome.nodes[1] = Node.new(1, 3) }) == :different_rows(1)
}

test "a transaction with no ending, or two, is caught" {
  expect breach_after(outcome => outcome.records.clear()) == :wrong_ending_count("a", 0)
  expect breach_after(outcome => outcome.records.push(Record { time: 0, event: :lost(0, "a") }))
    == :wrong_ending_count("a", 2)
}

test "history that was pruned too soon is caught" {
  breach = breach_after(
    outcome => for id in 0..3 {
      outcome.records.push(Record { time: 0, event: :ruled(id, :certified("b", 0, 0, :too_old)) })
    }
  )

  expect breach == :pruned_too_soon("b")
}

// With two retries, a, b#2 and c#3 commit, d#3 is aborted, e#2 is refused and f is lost.
fn retried_breach_after(retries: Retries, tamper: fn(edit Outcome)) -> Breach? {
  plan = scenario.parse("""
    nodes 1
    table t
    at 0 run setup on n1: insert t/1
    at 1 run a on n1 for 5: update t/1; insert t/2
    at 1 run b on n1 for 5: update t/1
    at 1 run c on n1 for 5: update t/1
    at 1 run d on n1 for 5: update t/1
    at 1 run e on n1 for 5: absent t/2
    at 1 run f on n1 for 500: update t/1
    at 100 crash n1
    """)
  var outcome = simulation.run(plan, Settings {}, without_timeout(2))
  tamper(edit outcome)
  find_breach(plan, outcome, without_timeout(retries))
}

test "a try after the last is caught, however the last one ended" {
  expect retried_breach_after(2, _ => {}) is none
  expect retried_breach_after(1, _ => {}) is :extra_try(_)

  name = each("a#2", "a#3", "b#3", "d#4", "e#3", "f#2")
  extra = Record { time: 0, event: :ruled(0, :certified(name, 0, 0, :commit)) }
  expect retried_breach_after(2, outcome => outcome.records.push(extra)) == :extra_try(name)
}

test "an abort with tries left has to have one more, which ends once" {
  expect retried_breach_after(3, _ => {}) == :missing_retry("d#4")

  name = each("b#2", "c#2", "d#3", "e#2")
  expect retried_breach_after(2, outcome => outcome.records.retain(record => {
    not (record.event.ending() is some((ended, _)) and ended == name)
  })) == :missing_retry(name)

  again = Record { time: 0, event: :lost(0, name) }
  expect retried_breach_after(2, outcome => outcome.records.push(again))
    == :wrong_ending_count(name, 2)
}

// The first try commits, but its node is cut off before it hears so, and it times out.
fn timed_out_breach_after(statement: Str, tamper: fn(edit Outcome)) -> Breach? {
  plan = scenario.parse("""
    table t
    at 0 run setup on n1: insert t/1
    at 50 run a on n3: {statement}
    at 52 isolate n3 for 500
    """)
  var outcome =
    simulation.run(plan, Settings { max_delay: 1 }, RetryPolicy { retries: 2, timeout: 100 })
  tamper(edit outcome)
  find_breach(plan, outcome, RetryPolicy { retries: 2, timeout: 100 })
}

fn forget(edit outcome: Outcome, name: Str) {
  outcome.records.retain(record => match record.event {
    :ruled(_, :certified(ended, _, _, _)) | :refused(_, ended, _, _) => ended != name
    else => true
  })
}

test "a timeout with tries left is followed by just one more" {
  statement = each("update t/1", "check t/1")
  expect timed_out_breach_after(statement, _ => {}) is none
  expect timed_out_breach_after(statement, outcome => forget(edit outcome, "a#2"))
    == :missing_retry("a#2")
  expect timed_out_breach_after(statement, outcome => {
    outcome.records.retain(record => record.event is not :timed_out(_, _, _))
  }) == :extra_try("a#2")

  extra = Record { time: 0, event: :lost(0, "a#3") }
  expect timed_out_breach_after(statement, outcome => outcome.records.push(extra))
    == :extra_try("a#3")
}

test "a transaction that takes effect twice is caught" {
  breach = timed_out_breach_after("check t/1; update t/1", outcome => {
    forget(edit outcome, "a#2")
    for id in 0..3 {
      outcome.records.push(Record { time: 0, event: :ruled(id, :certified("a#2", 0, 2, :commit)) })
    }
  })

  expect breach == :took_effect_twice("a")
}

test "a loss with tries left is followed by another just if there's a timeout" {
  plan = scenario.parse("table t\nat 0 crash n1 for 50\nat 10 run a on n1: insert t/1")
  stopped = simulation.run(plan, Settings {}, without_timeout(1))
  expect find_breach(plan, stopped, without_timeout(1)) is none
  expect find_breach(plan, stopped, RetryPolicy { retries: 0, timeout: 100 }) is none
  expect find_breach(plan, stopped, RetryPolicy { retries: 1, timeout: 100 })
    == :missing_retry("a#2")

  moved = simulation.run(plan, Settings {}, RetryPolicy { retries: 1, timeout: 100 })
  expect find_breach(plan, moved, RetryPolicy { retries: 1, timeout: 100 }) is none
  expect find_breach(plan, moved, without_timeout(1)) == :extra_try("a#2")
}
