// The command as a whole. The tests of each of its subjects are in command/.
import server/scenarios
import ./command/harness { expect_excerpt, output_of, shop, shop_output }

test "the example prints what examples/shop.out shows" with scenarios {
  expect output_of("run shop.txt --rows") == shop_output
}

test "an empty scenario runs, and --rows says that there are none" with scenarios {
  expect output_of("run --rows").starts_with("\nThere are no rows.\n\n0 committed")
}

test "--each-node prints a verdict for every node" with scenarios {
  expect_excerpt("run --each-node", shop, ["spend_60"], """
    211 ms  [n2] abort   spend_60 on n2: users/1 was written first by spend_70
    211 ms  [n3] abort   spend_60 on n2: users/1 was written first by spend_70
    215 ms  [n1] abort   spend_60 on n2: users/1 was written first by spend_70
    """)
}

test "a damaged scenario is refused, or else passes its audit" (position: u16, byte: u8?) {
  var bytes = copy shop.bytes
  at = Int(position) % bytes.size
  if byte is some(new) { bytes[at] = new } else { bytes.truncate(at) }
  plan = scenario.parse(bytes.utf8_lossy()) catch _ { return }
  expect audit.find_breach(plan, simulation.run(plan, Settings {})) is none
}

test "a generated workload runs, and its seeds decide everything" with scenarios {
  script = output_of("generate --nodes 5 --transactions 400 --faults 3")
  expect output_of("generate --nodes 5 --transactions 400 --faults 3") == script
  expect output_of("generate --seed 2") != output_of("generate")

  output = output_of("run --loss 10", script)
  for reason in ["was written first", " stored in ", " deleted\n", " wrote\n"] {
    expect output.contains(reason)
  }

  expect output_of("run --loss 10", script) == output
  expect output_of("run --loss 10 --seed 2", script) != output
}
