import ./report { try_name }
import ./tries { Retries, try_named, without_timeout }

data Played { plan: Scenario, outcome: Outcome }

fn play(script: Str, settings: Settings = Settings {}, retries: Retries = 0) -> Played {
  plan = scenario.parse("table users email:unique\n{script}")
  outcome = run(plan, settings, without_timeout(retries))
  Played { plan, outcome }
}

// The time, the name and whether it committed, for each of a node's verdicts.
fn Played.verdicts(self, id: Size) -> List<(Int, Text, Bool)> {
  @outcome.records.filter_map(record => match record.event {
    :ruled(by, :certified(try_id, _, _, verdict)) if by == id =>
      some((record.time, try_name(@plan, try_id), verdict is :commit))
    else => none
  })
}

test "the agreed order picks the winner, and not the clock" {
  played = play("""
    at 0 isolate n1 for 1000
    at 10 run early on n1: insert users/1 email=a
    at 20 run late on n2: insert users/2 email=a
    """)
  expect played.verdicts(0) is [(heard, "late", true), (_, "early", false)] and heard >= 1000
  expect played.verdicts(each(1, 2)) is [(won, "late", true), (lost, "early", false)]
    and won < 1000 <= lost
}

test "an even split commits nothing until it heals" {
  played = play("""
    nodes 4
    at 0 isolate n1 n2 for 5000
    at 10 run left on n1: insert users/1
    at 10 run right on n4: insert users/1
    """)
  expect played.verdicts(each(0..4)) is [(time, _, true), (_, _, false)] and 5000 <= time < 5200
}

test "a submitted transaction outlives a crash of every node, and an open one doesn't" {
  played = play("""
    at 0 run submitted on n2: insert users/1
    at 0 run open on n2 for 500: insert users/2
    at 1 crash n1 n2 n3 for 100
    at 50 crash n2 for 100
    at 120 run unheard on n2: insert users/3
    """)
  expect played.verdicts(each(0..3)) is [(time, "submitted", true)] and time > 150
  lost = played.outcome.records.map(record => record.event).filter(event => event is :lost(_, _))
  expect lost == ["open", "unheard"].map(name => Event.lost(1, try_named(played.plan, name)))
}

test "a run ends even on the worst network, and at the latest times" {
  script =
    "at 0 run a on n2: insert users/1\nat 4294967295 run b on n3 for 4294967295: insert users/2"
  played =
    play(script, Settings { loss: 99, repeats: each(0, 100), max_delay: each(1, 4_294_967_295) })
  for id in 0..3 { expect played.verdicts(id).size == 2 }
}

test "a fault that lasts as long as it can is played to its end" {
  // In the first a node is left behind, and in the second a transaction has no majority.
  fault = each("isolate n1", "crash n1 n3")
  played = play("at 0 {fault} for 4294967295\nat 5 run a on n2: insert users/1")
  expect played.verdicts(0) is [(time, "a", true)] and 4_294_967_295 <= time < 4_294_967_495
  expect played.outcome.network.sent < 10_000
}

test "a node that's away for an abort retries when it catches up" {
  // n1 gets the loser from n3 at 51, and n3 is gone before it can hear the verdict.
  script = """
    at 0 run setup on n1: insert users/1
    at 20 run loser on n3 for 30: update users/1 email=b
    at 20 run winner on n1: update users/1 email=a
    at 52 {each("crash", "isolate")} n3 for 1000
    """
  played = play(script, Settings { max_delay: 1 }, retries: 1)
  expect played.verdicts(0) is [_, _, (aborted, "loser", false), (_, "loser#2", true)]
    and aborted < 60
  expect played.verdicts(2) is [_, _, (heard, "loser", false), (committed, "loser#2", true)]
    and heard >= 1052
    and heard + 30 < committed < heard + 40
}

test "the last of 101 tries commits, and a 102nd is never made" {
  var script = "nodes 1\nat 0 run setup on n1: insert users/1\n"
  for number in 1..=102 {
    script.add("at 1 run t{number} on n1 for 4294967295: update users/1\n")
  }

  expect play(script, retries: 100).verdicts(0).last_items(2)
    == [(1 + 101 * 4_294_967_295, "t101#101", true), (1 + 101 * 4_294_967_295, "t102#101", false)]
}
