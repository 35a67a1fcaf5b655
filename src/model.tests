// Replays whole runs on a plain model of the spec. The model and the makers of scenarios are in
// model/.
import random
import ./model/expectations { checked_run, expect_correct_run, expect_settled }
import ./model/scripts { Nodes, Weather, era, eras, long_faults }
import ./tries { RetryPolicy, one_try, try_named, without_timeout }

type FewRetries = Int where 1 <= it <= 3

test "generated workloads match the model" (seed: Int, nodes: Nodes, weather: Weather) {
  expect_correct_run(scripts.generated_script(seed, nodes), weather.settings(seed), one_try)
}

test "a crowded table matches the model" (seed: Int, nodes: Nodes, weather: Weather) {
  var rng = random.new(seed)
  script = scripts.busy_script(edit rng, nodes, weather, [:crowded])
  expect_correct_run(script, weather.settings(seed), one_try)
}

test "checks match the model" (seed: Int, nodes: Nodes, weather: Weather) {
  var rng = random.new(seed)
  script = scripts.busy_script(edit rng, nodes, weather, [:checking])
  expect_correct_run(script, weather.settings(seed), one_try)
}

test "retries match the model" (seed: Int, nodes: Nodes, weather: Weather, retries: FewRetries) {
  var rng = random.new(seed)
  script = scripts.busy_script(edit rng, nodes, weather, [:checking, :crowded])
  expect_correct_run(script, weather.settings(seed), without_timeout(retries))
}

// The crash comes at each millisecond from before the first try of `b` is submitted until after its
// second has committed.
test "a retry takes effect at most once, whenever its node crashes" {
  nodes = each(1, 3)
  script = """
    nodes {nodes}
    table t n:number
    at 0 run setup on n1: insert t/1
    at 20 run b on n{nodes} for {each(0, 4)}: update t/1 n+=1
    at 20 run a on n1: update t/1 n+=10
    at {each(20..=38)} crash n{nodes} for {each(0, 50)}
    """
  expect_correct_run(script, Weather.calm.settings(1), without_timeout(2))
}

// The timeouts go from shorter than any verdict takes to longer than most do.
test "timeouts match the model" (seed: Int, nodes: Nodes, weather: Weather) {
  set_time_limit(120s)
  var rng = random.new(seed)
  script = scripts.busy_script(edit rng, nodes, weather, [:checking, :repeatable])
  policy = RetryPolicy { retries: rng.below(4), timeout: rng.between(1, 10 * weather.max_delay) }
  expect_correct_run(script, weather.settings(seed), policy)
}

test "no transaction stops at a crashed node while it has tries left" (seed: Int, nodes: Nodes) {
  var rng = random.new(seed)
  script = scripts.crashing_script(edit rng, nodes)
  policy = RetryPolicy { retries: rng.below(7), timeout: rng.between(1, 12) }
  expect_correct_run(script, Weather.calm.settings(seed), policy)
}

// A node goes silent at each millisecond from before the first try is submitted until after its
// verdict. It's back before the second try begins, while that's open, or long after.
test "a transaction takes effect at most once, whenever a node goes silent" {
  script = """
    table t n:number
    at 0 run setup on n1: insert t/1
    at 20 run a on n3 for 4: update t/1 n+=1
    at {each(23..=31)} {each("crash", "isolate")} {each("n1", "n3")} for {each(2, 6, 50)}
    """
  policy = RetryPolicy { retries: 3, timeout: each(1, 5) }
  expect_correct_run(script, Weather.calm.settings(1), policy)
}

test "tries that time out together go by when they were submitted, and not by when they began" {
  script = """
    nodes 2
    table t
    at 0 isolate n1 for 100
    at 20 run a on n2: insert t/1
    at 15 run b on n1 for 5: insert t/2
    at 0 run c on n1 for 5: insert t/3
    """
  policy = RetryPolicy { retries: 2, timeout: 10 }
  run = checked_run(script, Weather.calm.settings(1), policy)
  expect run.outcome.records.filter(record => record.time == 30).map(record => record.event) == [
    :timed_out(1, try_named(run.plan, "a"), 10),
    :timed_out(0, try_named(run.plan, "b"), 10),
    :timed_out(1, try_named(run.plan, "c#2"), 10),
  ]
}

test "a crash loses just what it overlaps, even when they share a millisecond" {
  nodes = each(1, 3)
  crash = "at {each(9..=13)} crash n1 for {each(0..=2)}"
  request = "at 10 run a on n1 for {each(0, 2)}: {each("insert", "delete")} t/1"
  lines = if each(true, false) { [crash, request] } else { [request, crash] }
  expect_correct_run(
    "nodes {nodes}\ntable t\n{lines.join("\n")}\nat 12 run b on n1: insert t/1",
    Weather.calm.settings(1),
    one_try,
  )
}

// The first leader and a bare majority vote on `a`, while the rest campaign on their own for `b`.
// Some of the voters then go silent, at each millisecond of that vote. The new leader hears of `a`
// only as a vote, and mustn't put `b` in its place.
test "a change of leader in the middle of a vote matches the model" {
  (nodes, minority, silent) =
    each((3, "n3", "n1"), (3, "n3", "n2"), (5, "n4 n5", "n1 n2"), (5, "n4 n5", "n2 n3"))
  switch = 100 + each(0..=6)
  script = """
    nodes {nodes}
    table t code:unique
    at 0 isolate {minority} for {switch}
    at 0 run b on n{nodes}: insert t/2 code=x
    at 100 run a on n1: insert t/1 code=x
    at {switch} {each("crash", "isolate")} {silent} for 400
    """
  expect_correct_run(script, Weather.calm.settings(each(1..=3)), one_try)
}

test "long faults cost little and make no verdict late" (
  seed: Int,
  nodes: Nodes,
  weather: Weather,
) {
  var rng = random.new(seed)
  run = checked_run(scripts.long_fault_script(edit rng, nodes), weather.settings(seed), one_try)
  for at in 0..=eras {
    expect_settled(run.timetable, run.outcome, at * era + 2500 * weather.max_delay)
  }

  // An era has room for at least 35 million rounds of messages.
  expect run.outcome.network.sent < long_faults * 3000 * nodes * nodes
}
