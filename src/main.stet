// The command: it reads a scenario, simulates it, and prints what happened.
import cli
import io
import system
import ./audit
import ./network { Settings }
import ./report
import ./scenario { InvalidLine }
import ./simulation
import ./tries { Retries, RetryPolicy, Timeout }
import ./workload { Shape }

// Simulates database nodes that all accept writes, and prints each transaction's verdict.
type Command =
  | run(file: cli.File?, Run)  // play the scenario in a file, or on standard input
  | generate(Shape)            // print a random scenario

data Run {
  seed: Int = 1,                 // the seed for the network's choices
  delay: network.Delay = 10,     // the longest that a message takes
  loss: network.Loss = 0,        // how many messages are lost
  repeats: network.Percent = 0,  // how many messages are sent twice
  retries: Retries = 0,          // how many more tries a transaction may have
  timeout: Timeout?,             // how long a try waits for a verdict; lost tries also move on
  each_node: Bool,               // print every node's verdicts
  rows: Bool,                    // print the final rows
}

Command is cli.Cli

Run is cli.Cli {
  delay as "--delay MS",
  loss as "--loss PERCENT",
  repeats as "--repeats PERCENT",
  retries as "--retries N",
  timeout as "--timeout MS"
}

// What the audit found wrong with a run.
data BrokenRule { message: Text }

fn print_lines(lines: [Text]) {
  for line in lines { Console.print(line) }
}

fn play(script: Str, options: Run) {
  plan = scenario.parse(script)
  settings = Settings {
    seed: options.seed,
    max_delay: options.delay,
    loss: options.loss,
    repeats: options.repeats,
  }

  policy = RetryPolicy { retries: options.retries, timeout: options.timeout }
  outcome = simulation.run(plan, settings, policy)
  print_lines(report.timeline(plan, outcome, options.each_node))
  if audit.find_breach(plan, outcome, policy) is some(breach) {
    fail BrokenRule { message: report.breach_text(plan, breach) }
  }

  if options.rows {
    Console.print("")
    print_lines(report.final_rows(plan, outcome))
  }

  Console.print("")
  print_lines(report.summary(outcome, policy))
}

fn read_script(file: cli.File?) -> Text {
  var script = "", number = 0
  io.reader_or_stdin(file?.path()).each_line(line => {
    number += 1
    script.add(line.utf8() else fail InvalidLine { number, message: "the line isn't UTF-8" })
    script.push('\n')
  })

  script
}

fn complain(exit_code: u8, message: Str) -> u8 {
  io.report(exit_code, "certify: {system.unquoted_line(message)}")
}

fn main() -> u8 {
  command = cli.read<Command>("certify") catch e { return cli.report(e) }
  match command {
    :generate(shape) => workload.generate(shape, line => Console.print(line))
    :run(file, options) => play(read_script(file), options) catch e {
      return match e {
        BrokenRule(rule) => complain(1, "a rule was broken: {rule.message}")
        InvalidLine(line) => complain(2, "line {line.number}: {line.message}")
        io.Error(error) => complain(2, "{error}")
      }
    }
  }

  0
}
