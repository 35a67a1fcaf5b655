import ./samples { email, order, user }
import ./schema { shop }

fn mistake_in(statement: Str) -> Text {
  _ = parse_statement(shop(), statement) catch e { return e.message }
  "none"
}

test "a column's kind decides what its cell holds" {
  expect parse_statement(shop(), " insert users/1  email=a=b ")
    == Statement { row: user(1), action: :insert([:unique(email("a=b")), :null, :number(0)]) }
  expect parse_statement(shop(), "update users/1 credit+=-5 name=Zoë email=null").action
    == :update([:add(2, -5), :set(1, :text("Zoë")), :set(0, :null)])
  expect parse_statement(shop(), "insert orders/2 user=1").action == :insert([:reference(user(1))])
  expect parse_statement(shop(), "delete orders/2") == Statement { row: order(2), action: :delete }
}

test "a mistake in a statement is explained" {
  expect mistake_in("") == "expected a statement, as in 'delete users/1'"
  expect mistake_in("delete users") == "'users' isn't a row, as in users/1"
  expect mistake_in("insert users/null") == "'users/null' isn't a row, as in users/1"
  expect mistake_in("delete pets/1") == "no table 'pets' is declared above"
  expect mistake_in("drop users/1") == "'drop' isn't insert, update, delete, check or absent"
  expect mistake_in("delete users/1 name=x") == "a delete takes no values"
  expect mistake_in("insert users/1 credit+=1") == "an insert can't use +="
  expect mistake_in("update users/1 name") == "'name' isn't COLUMN=VALUE"
  expect mistake_in("update users/1 age=3") == "users has no column 'age'"
  expect mistake_in("update users/1 name+=3") == "+= needs a number column"
  expect mistake_in("update users/1 credit=null")
    == "'null' isn't a whole number that fits in 64 bits"
}

// The one value that a statement stores or compares with, or none if it's bad input.
fn value_in(statement: Str) -> Text? {
  action = parse_statement(shop(), statement).action catch _ { return none }
  match action {
    :check([condition]) => "{condition.cell}"
    :update([:set(_, cell)]) => "{cell}"
    :insert(row) if row.first_where(cell => cell is not :null | :number(_)) is some(cell) =>
      "{cell}"
    else => panic("it should have one value")
  }
}

test "however symbols are run together, every = right after an operator is a mistake" {
  (verb, operators) =
    each<(Str, List<Str>)>(("check", ["=", "!="]), ("insert", ["="]), ("update", ["="]))
  target = each("users/1 name", "users/1 email", "orders/1 user")
  symbols = ["", "=", "!", "<", ">", "+"]
  for start in symbols.flat_map(a => symbols.flat_map(b => symbols.map(c => "{a}{b}{c}"))) {
    for rest in [start, "{start}paid", "{start}YQ=="] {
      value = operators.filter_map(operator => rest.strip_prefix(operator)).first()
      expected: Text? = if value is some(text) and not text.starts_with("=") { text } else { none }
      expect (rest, value_in("{verb} {target}{rest}")) == (rest, expected)
    }
  }
}

test "a check takes any number of conditions, and an absent none" {
  expect parse_statement(shop(), "check users/1 credit<=5 name!=null email=a").action == :check([
    Condition { column: 2, comparison: :at_most, cell: :number(5) },
    Condition { column: 1, comparison: :unequal, cell: :null },
    Condition { column: 0, comparison: :equal, cell: :unique(email("a")) },
  ])
  expect parse_statement(shop(), "check users/1").action == :check([])
  expect parse_statement(shop(), "absent orders/2") == Statement { row: order(2), action: :absent }
  expect mistake_in("absent users/1 name=x") == "an absent takes no conditions"
}

test "a mistake in a condition is explained" {
  word = each("name", "name!", "name!x=1")
  expect mistake_in("check users/1 {word}") == "'{word}' isn't a condition, as in stock>=1"
  expect mistake_in("check users/1 credit+=1") == "users has no column 'credit+'"
  expect mistake_in("check users/1 =1") == "users has no column ''"
  expect mistake_in("check users/1 name==") == "the value '=' can't begin with ="
  expect mistake_in("check users/1 name>=Ann") == ">= needs a number column"
  expect mistake_in("check orders/1 user<2") == "< needs a number column"
  expect mistake_in("check users/1 credit{each("!=null", "==1", "=>1", "<>1", "<")}")
    .ends_with("isn't a whole number that fits in 64 bits")
}
