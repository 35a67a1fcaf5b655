// What the readers of a scenario's lines, tables and statements share.

pub data Mistake { message: Text }

pub fn parse_name(word: Str) -> Text {
  if word.is_empty() or not word.bytes.all(c => c.is_letter() or c.is_digit() or c == '_') {
    fail Mistake { message: "'{word}' isn't a name of letters, digits and underscores" }
  }

  word
}
