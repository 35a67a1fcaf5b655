import ./network { Settings }
import ./simulation { Record }
import ./tries { without_timeout }

fn ending_of(name: Str, ending: Ending) -> Record {
  event: Event = match ending {
    :committed => :ruled(0, :certified(name, 0, 0, :commit))
    :aborted => :ruled(0, :certified(name, 0, 0, :too_old))
    :refused => :refused(0, name, 0, :already_committed("buy"))
    :lost => :lost(0, name)
  }

  Record { time: 0, event }
}

test "a transaction counts by a commit, or else by its highest try, whichever ended first" {
  (ninth, tenth, totals) = each(
    (Ending.committed, Ending.committed, "1 committed, 0 aborted, 0 refused, 0 lost."),
    (Ending.committed, Ending.aborted, "1 committed, 0 aborted, 0 refused, 0 lost."),
    (Ending.committed, Ending.refused, "1 committed, 0 aborted, 0 refused, 0 lost."),
    (Ending.committed, Ending.lost, "1 committed, 0 aborted, 0 refused, 0 lost."),
    (Ending.aborted, Ending.committed, "1 committed, 0 aborted, 0 refused, 0 lost."),
    (Ending.aborted, Ending.aborted, "0 committed, 1 aborted, 0 refused, 0 lost."),
    (Ending.aborted, Ending.refused, "0 committed, 0 aborted, 1 refused, 0 lost."),
    (Ending.aborted, Ending.lost, "0 committed, 0 aborted, 0 refused, 1 lost."),
  )
  var outcome = simulation.run(scenario.parse(""), Settings {}, without_timeout(9))
  outcome.records = [ending_of("buy#9", ninth), ending_of("buy#10", tenth)]
  if each(true, false) { outcome.records.reverse() }
  expect summary(outcome, without_timeout(9))[0] == totals
}
