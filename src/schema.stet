// A scenario's tables, and their columns.
import ./syntax { Mistake, parse_name }

pub type Kind = text | number | unique | reference(parent_table: Text)
pub data Column { name: Text, kind: Kind }

pub type Schema { pub readonly tables: Map<Text, List<Column>> }

pub fn Schema.new() -> Schema { Schema { tables: Map() } }

// Each column is NAME, NAME:number, NAME:unique or NAME->TABLE.
pub fn Schema.declare(edit self, table: Str, words: [Str]) {
  if @tables.has(table) { fail Mistake { message: "there's already a table {table}" } }
  var columns = List<Column>()
  for word in words {
    column = parse_column(word)
    if columns.any(other => other.name == column.name) {
      fail Mistake { message: "{table} has two columns named {column.name}" }
    }

    if column.kind is :reference(parent) and parent != table and not @tables.has(parent) {
      fail Mistake { message: "no table '{parent}' is declared above" }
    }

    columns.push(column)
  }

  @tables[parse_name(table)] = columns
}

fn parse_column(word: Str) -> Column {
  if word.cut_text("->") is (child, some(parent)) {
    return Column { name: parse_name(child), kind: :reference(parent) }
  }

  (name, suffix) = word.cut(':')
  kind: Kind = match suffix else "text" {
    "text" => :text
    "number" => :number
    "unique" => :unique
    else => fail Mistake { message: "in '{word}', the kind must be text, number or unique" }
  }

  Column { name: parse_name(name), kind }
}
