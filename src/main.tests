// The command as a whole. The tests of each of its subjects are in command/.
import server/scenarios
import ./command/harness { expect_excerpt, expect_output, output_of, shop, shop_output }
import ./tries { one_try }

const readme: Str = embed "../README.md"
const last_pen: Str = embed "../examples/last_pen.txt"
const silent_node: Str = embed "../examples/silent_node.txt"

// Whether README.md shows this text, whole, as an indented block.
fn is_in_readme(text: Str) -> Bool {
  block = text.lines().map(line => if line.is_empty() { Text("") } else { "    {line}" }).join("\n")
  readme.contains(":\n\n{block}\n\n")
}

test "the example prints what examples/shop.out shows" with scenarios {
  expect output_of("run shop.txt --rows") == shop_output
}

test "README.md's scenarios run as it shows" with scenarios {
  (file, script, options) = each(
    ("last_pen.txt", last_pen, "--rows"),
    ("silent_node.txt", silent_node, "--timeout 200 --retries 3 --rows"),
  )
  expect is_in_readme(script)
  expect is_in_readme("out/certify run examples/{file} {options}")
  expect is_in_readme(output_of("run {options}", script))
}

test "an empty scenario runs, and --rows says that there are none" with scenarios {
  expect output_of("run --rows").starts_with("\nThere are no rows.\n\n0 committed")
}

test "--each-node prints a verdict for every node" with scenarios {
  expect_excerpt("run --each-node", shop, ["spend_60"], """
    211 ms  [n2] abort   spend_60 on n2: users/1 was written first by spend_70
    211 ms  [n3] abort   spend_60 on n2: users/1 was written first by spend_70
    215 ms  [n1] abort   spend_60 on n2: users/1 was written first by spend_70
    """)
}

test "a damaged scenario is refused, or else passes its audit" (position: u16, byte: u8?) {
  var bytes = copy shop.bytes
  at = Int(position) % bytes.size
  if byte is some(new) { bytes[at] = new } else { bytes.truncate(at) }
  plan = scenario.parse(bytes.utf8_lossy()) catch _ { return }
  expect audit.find_breach(plan, simulation.run(plan, Settings {}, one_try), one_try) is none
}

test "generate prints its tables, its faults and then its transactions" with scenarios {
  output = """
    nodes 4
    table users email:unique credit:number
    table orders user->users
    at 0 run setup on n1: insert users/guest0; insert users/1; insert orders/standing1; insert users/2; insert orders/standing2
    at 128 isolate n3 for 128
    at 116 crash n4 n1 for 278
    at 105 run t1 on n3 for 10: insert users/guest1
    at 110 run t2 on n3 for 12: update users/1 credit+=25
    at 115 run t3 on n4 for 1: update users/2 email=mail0
    at 120 run t4 on n3 for 8: delete users/guest0
    at 125 run t5 on n3 for 15: update users/2 credit+=25
    at 130 run t6 on n1 for 7: insert orders/6 user=guest0
    at 135 run t7 on n4 for 3: insert users/guest2
    at 140 run t8 on n2 for 13: insert orders/8 user=2; update users/2 credit+=-10
    """
  expect_output("generate --seed 3 --nodes 4 --transactions 8 --users 2 --faults 2", "", output)
}

test "a generated workload runs, and its seeds decide everything" with scenarios {
  script = output_of("generate --nodes 5 --transactions 400 --faults 3")
  expect output_of("generate --nodes 5 --transactions 400 --faults 3") == script
  expect output_of("generate --seed 2") != output_of("generate")

  output = output_of("run --loss 10", script)
  for reason in ["was written first", " stored in ", " deleted\n", " wrote\n"] {
    expect output.contains(reason)
  }

  expect output_of("run --loss 10", script) == output
  expect output_of("run --loss 10 --seed 2", script) != output
}
