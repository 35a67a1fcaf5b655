// Runs the real main on a simulated machine, for main.tests and the tests in this folder.
import server/scenarios { CommandResult, run_command }
import ../main

pub const shop: Str = embed "../../examples/shop.txt"
pub const shop_output: Str = embed "../../examples/shop.out"

// The statements of an order in a `pen_shop`.
pub const buy_pen: Str = "check items/pen stock>=1; update items/pen stock+=-1"

// The first lines of a scenario, which put this many pens in stock.
pub fn pen_shop(pens: Int) -> Text {
  "table items stock:number\nat 0 run setup on n1: insert items/pen stock={pens}"
}

// The machine has one file, shop.txt.
pub fn certify(command: Str, input: [u8] = [], shop_file: [u8] = shop) -> CommandResult {
  var played = CommandResult {}
  scenarios.run(main.main, autostart: false, files: [("shop.txt", shop_file)], () => {
    played = run_command(command, input: input)
  })

  played
}

// What a command prints. It has to succeed, with nothing on standard error.
pub fn output_of(command: Str, script: Str = "") -> Text {
  played = certify(command, script)
  expect (played.exit_code, played.stderr) == (0, "")
  played.stdout
}

pub fn expect_output(command: Str, script: Str, output: Str) {
  expect output_of(command, script) == "{output}\n"
}

// Checks just the lines that have one of these words. The excerpt leaves out the spaces that pad
// each time.
pub fn expect_excerpt(command: Str, script: Str, words: [Str], excerpt: Str) {
  output = output_of(command, script)
  shown = output.lines().filter(line => words.any(word => line.contains(word)))
  expect shown.map(line => Text(line)) == excerpt.lines().map(with_padded_time)
}

fn with_padded_time(line: Str) -> Text {
  (time, some(event)) = line.cut_text(" ms  ") else return line
  "{time.pad_start(6)} ms  {event}"
}

// Plays these lines in a shop with five pens, and checks what's printed of `buy`, the stock and the
// totals.
pub fn expect_sale(options: Str, lines: Str, excerpt: Str) {
  script = "{pen_shop(5)}\n{lines}"
  expect_excerpt("run --rows {options}", script, ["buy", "stock=", "committed"], excerpt)
}

pub fn rejected(message: Str) -> CommandResult {
  CommandResult { exit_code: 2, stderr: "certify: {message}\n" }
}

pub fn expect_bad_option(option: Str, value: Str) {
  played = certify("run shop.txt --{option} {value}")
  expect played.exit_code == 2 and played.stdout == "" and played.stderr.contains(option)
}
