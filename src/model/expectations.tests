// Compares a run with the model, which keeps every committed state and never prunes. From the run
// it takes only the agreed order, when each node reached each verdict, how many of those that came
// with an abort a retry saw, and the order of one crash's losses. It works out the rest from the
// scenario.
import ../audit
import ../network { Settings }
import ../node { Ruling }
import ../scenario { Scenario }
import ../simulation { Outcome, Record }
import ../tries { RetryPolicy, TryId }
import ./effects {
  Effect, State, after, effect_of, has_taken_effect, in_conflict, is_consistent, overwritten_check,
  rows_conflict,
}
import ./timetable { Instant, Timetable, first_turn, timetable_of }

pub data CheckedRun { plan: Scenario, timetable: Timetable, outcome: Outcome }

// Plays a scenario, whose run has to pass the audit and agree with the model.
pub fn checked_run(script: Str, settings: Settings, policy: RetryPolicy) -> CheckedRun {
  plan = scenario.parse(script)
  outcome = simulation.run(plan, settings, policy)
  expect audit.find_breach(plan, outcome, policy) is none

  timetable = timetable_of(plan, policy, outcome)
  expect_model_agrees(timetable, outcome)
  CheckedRun { plan, timetable, outcome }
}

pub fn expect_correct_run(script: Str, settings: Settings, policy: RetryPolicy) {
  _ = checked_run(script, settings, policy)
}

fn expect_model_agrees(timetable: Timetable, outcome: Outcome) {
  expect_right_timeouts(timetable, outcome)
  (commits, states) = expect_right_verdicts(timetable, outcome)
  fates = fates_of(outcome)
  expect fates.size == timetable.requests.size
  for try_id, request in timetable.requests {
    expect timetable.snapshots(request, outcome).any(snapshot => {
      fates.get(try_id) == [expected_fate(timetable, try_id, states[snapshot], commits[..snapshot])]
    })
  }

  for record in outcome.records {
    :refused(_, try_id, snapshot, refusal) = record.event else continue
    request = timetable.requests[try_id]
    expect timetable.snapshots(request, outcome).has(snapshot)
    if has_taken_effect(try_id, commits[..snapshot]) {
      expect refusal == :already_committed
    } else {
      expect effect_of(try_id, request.statements, states[snapshot]) is none
      expect refusal is not :already_committed
    }
  }

  for node in outcome.nodes {
    expect node.replica.database.store.rows == states[states.size - 1]
    expect node.replica.certifier.history.is_empty()
  }
}

// Just the tries with late verdicts time out, each on the dot, in the order of their submissions.
fn expect_right_timeouts(timetable: Timetable, outcome: Outcome) {
  var expected = List<(Instant, Record)>()
  for record in outcome.records {
    limit = timetable.policy.timeout else break
    :ruled(judge, :certified(try_id, _, _, _)) = record.event else continue
    request = timetable.requests[try_id]
    if judge != request.node or not timetable.is_late(try_id, record.time) { continue }

    submitted = request.span.end
    expected.push(
      (submitted, Record { time: submitted.time + limit, event: :timed_out(judge, try_id, limit) })
    )
  }

  expect outcome.records.filter(record => record.event is :timed_out(_, _, _))
    == expected.sorted_by(entry => entry.0).map(entry => entry.1)
}

// Checks each verdict, and returns the commits and the state after each.
fn expect_right_verdicts(timetable: Timetable, outcome: Outcome) -> (List<Effect>, List<State>) {
  var states: List<State> = [Map()]
  var commits = List<Effect>()
  for record in outcome.records {
    :ruled(judge, :certified(try_id, origin, snapshot, verdict)) = record.event else continue
    request = timetable.requests[try_id]
    instant = timetable.instant_of(try_id, record)
    expect record.time == instant.time
    expect timetable.could_have_majority(request, instant)
    expect not timetable.is_down(judge, instant, instant)
    if judge != 0 { continue }

    expect origin == request.node and timetable.snapshots(request, outcome).has(snapshot)
    effect = effect_of(try_id, request.statements, states[snapshot])
      else panic("it should've been refused")
    concurrent = commits[snapshot..]
    expect (verdict is :conflict(_)) == concurrent.any(other => in_conflict(effect, other))
    if verdict is :conflict(conflict) {
      expect concurrent.any(other => {
        other.try_id == conflict.winner.try_id
          and rows_conflict(effect, conflict.row, other, conflict.winner.row)
      })
    } else if overwritten_check(effect, concurrent) is some(reason) {
      expect verdict is :stale_check(winner) and (winner.row, winner.try_id) == reason
    } else {
      expect verdict is :commit
      states.push(after(states[commits.size], effect))

      // No other try of it has taken effect.
      expect not has_taken_effect(try_id, commits)

      // Run by itself at its place in the order, it passes its checks and leaves the same rows.
      expect effect_of(try_id, request.statements, states[commits.size])?.view == states.last()
      commits.push(effect)
      expect is_consistent(states[commits.size])
    }
  }

  (commits, states)
}

// How far a try got: it was lost or refused, there and then, or it reached the stream.
type Fate = lost(node: Size, time: Int) | refused(node: Size, time: Int) | certified

fn expected_fate(timetable: Timetable, try_id: TryId, seen: State, commits: [Effect]) -> Fate {
  request = timetable.requests[try_id]
  start = request.span.start
  if timetable.is_down(request.node, start, start) { return :lost(request.node, start.time) }
  if effect_of(try_id, request.statements, seen) is none or has_taken_effect(try_id, commits) {
    return :refused(request.node, start.time)
  }

  if timetable.interruption(request) is some(crash) { return :lost(request.node, crash.time) }
  :certified
}

fn fates_of(outcome: Outcome) -> Map<TryId, List<Fate>> {
  var fates = Map<TryId, List<Fate>>()
  for record in outcome.records {
    match record.event {
      :lost(node, try_id) => fates.get_or_insert(try_id, []).push(:lost(node, record.time))
      :refused(node, try_id, _, _) =>
        fates.get_or_insert(try_id, []).push(:refused(node, record.time))
      :ruled(0, :certified(try_id, _, _, _)) => fates.get_or_insert(try_id, []).push(:certified)
      else => {}
    }
  }

  fates
}

// Nodes that can reach each other have the same verdicts and prunings, and if they're a majority,
// none of them is still waiting for a verdict.
pub fn expect_settled(timetable: Timetable, outcome: Outcome, time: Int) {
  for node in 0..timetable.nodes {
    group = timetable.in_reach(node, Instant { time, turn: first_turn })
    reached = rulings_before(outcome, node, time)
    for other in group { expect rulings_before(outcome, other, time) == reached }
    if group.size * 2 <= timetable.nodes { continue }
    for ruling in audit.rulings_by(outcome, node)[reached.size..] {
      :certified(try_id, origin, _, _) = ruling else continue
      expect origin != node or timetable.requests[try_id].span.end.time >= time
    }
  }
}

fn rulings_before(outcome: Outcome, node: Size, time: Int) -> List<Ruling> {
  outcome.records.filter_map(record => match record.event {
    :ruled(judge, ruling) if judge == node and record.time < time => some(ruling)
    else => none
  })
}
