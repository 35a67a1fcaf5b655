import ./network { Settings }
import ./samples { user }
import ./schema { shop }
import ./simulation { Record }
import ./statement_parser { parse_statement }
import ./tries { without_timeout }

fn ending_of(number: Size, ending: Ending) -> Record {
  try_id = TryId { transaction: 0, number }
  event: Event = match ending {
    :committed => :ruled(0, :certified(try_id, 0, 0, :commit))
    :aborted => :ruled(0, :certified(try_id, 0, 0, :too_old))
    :refused => :refused(0, try_id, 0, :already_committed)
    :lost => :lost(0, try_id)
  }

  Record { time: 0, event }
}

test "a transaction counts by a commit, or else by its highest try, whichever ended first" {
  (ninth, tenth, totals) = each(
    (Ending.committed, Ending.committed, "1 committed, 0 aborted, 0 refused, 0 lost."),
    (Ending.committed, Ending.aborted, "1 committed, 0 aborted, 0 refused, 0 lost."),
    (Ending.committed, Ending.refused, "1 committed, 0 aborted, 0 refused, 0 lost."),
    (Ending.committed, Ending.lost, "1 committed, 0 aborted, 0 refused, 0 lost."),
    (Ending.aborted, Ending.committed, "1 committed, 0 aborted, 0 refused, 0 lost."),
    (Ending.aborted, Ending.aborted, "0 committed, 1 aborted, 0 refused, 0 lost."),
    (Ending.aborted, Ending.refused, "0 committed, 0 aborted, 1 refused, 0 lost."),
    (Ending.aborted, Ending.lost, "0 committed, 0 aborted, 0 refused, 1 lost."),
  )
  var outcome = simulation.run(scenario.parse(""), Settings {}, without_timeout(9))
  outcome.records = [ending_of(9, ninth), ending_of(10, tenth)]
  if each(true, false) { outcome.records.reverse() }
  expect summary(outcome, without_timeout(9))[0] == totals
}

test "a breach names its try, or its transaction" {
  plan = scenario.parse("table t\nat 0 run a on n1: insert t/1\nat 0 run b on n1: insert t/2")
  (first, third) = (TryId { transaction: 1, number: 1 }, TryId { transaction: 1, number: 3 })
  expect breach_text(plan, :wrong_ending_count(first, 2)) == "b ended 2 times"
  expect breach_text(plan, :pruned_too_soon(first)) == "history that b needed was pruned"
  expect breach_text(plan, :missing_retry(third))
    == "b#3 was due after an abort, a timeout or a loss, but never ended"
  expect breach_text(plan, :extra_try(third)) == "b#3 came after its transaction's last try"
  expect breach_text(plan, :took_effect_twice(1)) == "b took effect more than once"
}

test "a condition is read at its first symbol, and written back as it was" {
  word = each(
    "name=<a",
    "name=YQ==",
    "name!=a>=b",
    "name=",
    "email!=null",
    "email=a!=b",
    "credit<-1",
    "credit<=0",
    "credit>1",
    "credit>=2",
  )
  expect parse_statement(shop(), "check users/1 {word}").action is :check([condition])
    and unmet_text(shop(), user(1), condition, :null).ends_with("=null, which fails {word}")
}
