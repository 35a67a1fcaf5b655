// Each test tampers with an honest run, or audits it by another policy than it was played with.
import ./certifier { Verdict }
import ./network { Settings }
import ./node { Node }
import ./simulation { Event, Record }
import ./tries { one_try, try_named, without_timeout }

data Run { plan: Scenario, policy: RetryPolicy, outcome: Outcome }

fn play(script: Str, policy: RetryPolicy, settings: Settings = Settings {}) -> Run {
  plan = scenario.parse(script)
  outcome = simulation.run(plan, settings, policy)
  Run { plan, policy, outcome }
}

fn Run.id(self, name: Str) -> TryId { try_named(@plan, name) }

fn Run.breach_by(self, policy: RetryPolicy) -> Breach? { find_breach(@plan, @outcome, policy) }

fn Run.breach_after(self, tamper: fn(edit Run)) -> Breach? {
  var tampered = copy self
  tamper(edit tampered)
  tampered.breach_by(@policy)
}

fn Run.forget(edit self, is_forgotten: fn(Event) -> Bool) {
  @outcome.records.retain(record => not is_forgotten(record.event))
}

fn Run.forget_ending(edit self, name: Str) {
  try_id = @id(name)
  @forget(event => match event {
    :ruled(_, :certified(ended, _, _, _)) | :refused(_, ended, _, _) => ended == try_id
    else => false
  })
}

fn Run.forge(edit self, event: Event) { @outcome.records.push(Record { time: 0, event }) }

fn Run.forge_loss(edit self, name: Str) { @forge(:lost(0, @id(name))) }

fn Run.forge_verdict(edit self, name: Str, verdict: Verdict) {
  for id in 0..@plan.nodes { @forge(:ruled(id, :certified(@id(name), 0, 0, verdict))) }
}

fn one_insert() -> Run { play("table t\nat 0 run a on n1: insert t/1", one_try) }

// With two retries, a, b#2 and c#3 commit, d#3 is aborted, e#2 is refused and f is lost.
fn every_ending() -> Run {
  script = """
    nodes 1
    table t
    at 0 run setup on n1: insert t/1
    at 1 run a on n1 for 5: update t/1; insert t/2
    at 1 run b on n1 for 5: update t/1
    at 1 run c on n1 for 5: update t/1
    at 1 run d on n1 for 5: update t/1
    at 1 run e on n1 for 5: absent t/2
    at 1 run f on n1 for 500: update t/1
    at 100 crash n1
    """
  play(script, without_timeout(2))
}

// The first try commits, but its node is cut off before it hears so, and it times out.
fn unheard_commit(statements: Str) -> Run {
  script = """
    table t
    at 0 run setup on n1: insert t/1
    at 50 run a on n3: {statements}
    at 52 isolate n3 for 500
    """
  play(script, RetryPolicy { retries: 2, timeout: 100 }, Settings { max_delay: 1 })
}

test "an honest run passes" {
  honest =
    each(one_insert(), every_ending(), unheard_commit("update t/1"), unheard_commit("check t/1"))
  expect honest.breach_by(honest.policy) is none
}

test "a node that differs is caught" {
  honest = one_insert()
  expect honest.breach_after(run => run.forget(event => event is :ruled(2, _)))
    == :different_rulings(2)
  expect honest.breach_after(run => { run.outcome.nodes[1] = Node.new(1, 3) }) == :different_rows(1)
}

test "a transaction with no ending, or two, is caught" {
  honest = one_insert()
  expect honest.breach_after(run => run.outcome.records.clear())
    == :wrong_ending_count(honest.id("a"), 0)
  expect honest.breach_after(run => run.forge_loss("a")) == :wrong_ending_count(honest.id("a"), 2)
}

test "history that was pruned too soon is caught" {
  honest = one_insert()
  expect honest.breach_after(run => run.forge_verdict("a#2", :too_old))
    == :pruned_too_soon(honest.id("a#2"))
}

test "a try after the last is caught, however the last one ended" {
  honest = every_ending()
  expect honest.breach_by(without_timeout(1)) is :extra_try(_)

  name = each("a#2", "a#3", "b#3", "d#4", "e#3", "f#2")
  expect honest.breach_after(run => run.forge_verdict(name, :commit)) == :extra_try(honest.id(name))
}

test "an abort with tries left has to have one more, which ends once" {
  honest = every_ending()
  expect honest.breach_by(without_timeout(3)) == :missing_retry(honest.id("d#4"))

  name = each("b#2", "c#2", "d#3", "e#2")
  expect honest.breach_after(run => run.forget_ending(name)) == :missing_retry(honest.id(name))
  expect honest.breach_after(run => run.forge_loss(name)) == :wrong_ending_count(honest.id(name), 2)
}

test "a timeout with tries left is followed by just one more" {
  honest = unheard_commit(each("update t/1", "check t/1"))
  expect honest.breach_after(run => run.forget_ending("a#2")) == :missing_retry(honest.id("a#2"))
  expect honest.breach_after(run => run.forget(event => event is :timed_out(_, _, _)))
    == :extra_try(honest.id("a#2"))
  expect honest.breach_after(run => run.forge_loss("a#3")) == :extra_try(honest.id("a#3"))
}

test "a transaction that takes effect twice is caught" {
  honest = unheard_commit("check t/1; update t/1")
  breach = honest.breach_after(run => {
    run.forget_ending("a#2")
    run.forge_verdict("a#2", :commit)
  })

  expect breach == :took_effect_twice(honest.id("a").transaction)
}

test "a loss with tries left is followed by another just if there's a timeout" {
  script = "table t\nat 0 crash n1 for 50\nat 10 run a on n1: insert t/1"
  (stays, moves_on) = (without_timeout(1), RetryPolicy { retries: 1, timeout: 100 })

  stopped = play(script, stays)
  expect stopped.breach_by(stays) is none
  expect stopped.breach_by(RetryPolicy { ..moves_on, retries: 0 }) is none
  expect stopped.breach_by(moves_on) == :missing_retry(stopped.id("a#2"))

  moved = play(script, moves_on)
  expect moved.breach_by(moves_on) is none
  expect moved.breach_by(stays) == :extra_try(moved.id("a#2"))
}
