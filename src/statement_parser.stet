// Reads a transaction's statements, against the tables that have been declared.
import ./rows { Cell, RowId, UniqueValue }
import ./schema { Column, Schema }
import ./syntax { Mistake }
import ./transaction { Action, Assignment, Comparison, Condition, Statement }

const symbol_starts = ascii_set("=!<>")

// Reads a statement such as "update users/1 name=Ann credit+=5".
pub fn parse_statement(schema: Schema, text: Str) -> Statement {
  words = text.words().list()
  [verb, target, ..] = words
    else fail Mistake { message: "expected a statement, as in 'delete users/1'" }
  (table, after) = target.cut('/')
  key = after else ""
  if key == "" or key == "null" {
    fail Mistake { message: "'{target}' isn't a row, as in users/1" }
  }

  columns = schema.tables.get(table)
    else fail Mistake { message: "no table '{table}' is declared above" }

  rest = words[2..]
  action: Action = match verb {
    "check" => :check(rest.map(word => parse_condition(table, columns, word)))
    "absent" if rest.is_empty() => :absent
    "absent" => fail Mistake { message: "an absent takes no conditions" }
    else => parse_write(verb, columns, rest.map(word => parse_assignment(table, columns, word)))
  }

  Statement { row: RowId { table, key }, action }
}

fn parse_write(verb: Str, columns: [Column], take assignments: List<Assignment>) -> Action {
  match verb {
    "insert" => {
      var row =
        columns.map(column => if column.kind is :number { Cell.number(0) } else { Cell.null })
      for assignment in assignments {
        :set(column, cell) = assignment else fail Mistake { message: "an insert can't use +=" }
        row[column] = cell
      }

      :insert(row)
    }
    "update" => :update(assignments)
    "delete" if assignments.is_empty() => :delete
    "delete" => fail Mistake { message: "a delete takes no values" }
    else => fail Mistake { message: "'{verb}' isn't insert, update, delete, check or absent" }
  }
}

fn parse_assignment(table: Str, columns: [Column], word: Str) -> Assignment {
  (left, some(value)) = word.cut('=') else fail Mistake { message: "'{word}' isn't COLUMN=VALUE" }
  name = left.trim_suffix("+")
  at = find_column(table, columns, name)
  if name == left { return :set(at, parse_cell(table, columns[at], value)) }
  if columns[at].kind is not :number { fail Mistake { message: "+= needs a number column" } }
  :add(at, parse_number(value))
}

// The first symbol ends the column's name, so a value may have more of them.
fn parse_condition(table: Str, columns: [Column], word: Str) -> Condition {
  name = word[..word.find_in(symbol_starts) else word.size]
  rest = word[name.size..]
  comparison = Comparison.all.first_where(known => rest.starts_with(known.symbol))
    else fail Mistake { message: "'{word}' isn't a condition, as in stock>=1" }
  at = find_column(table, columns, name)
  if comparison.needs_number and columns[at].kind is not :number {
    fail Mistake { message: "{comparison.symbol} needs a number column" }
  }

  cell = parse_cell(table, columns[at], rest[comparison.symbol.size..])
  Condition { column: at, comparison, cell }
}

fn find_column(table: Str, columns: [Column], name: Str) -> Size {
  columns.find_where(column => column.name == name)
    else fail Mistake { message: "{table} has no column '{name}'" }
}

fn parse_cell(table: Str, column: Column, value: Str) -> Cell {
  match column.kind {
    :number => :number(parse_number(value))
    _ if value == "null" => :null
    // Otherwise `state!==paid` would compare with "=paid", and pass.
    _ if value.starts_with("=") => fail Mistake {
      message: "the value '{value}' can't begin with =",
    }
    :text => :text(value)
    :unique => :unique(UniqueValue { table, column: column.name, value })
    :reference(parent) => :reference(RowId { table: parent, key: value })
  }
}

fn parse_number(word: Str) -> Int {
  word.to_int() else fail Mistake { message: "'{word}' isn't a whole number that fits in 64 bits" }
}
