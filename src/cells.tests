fn row_of(line: Str) -> List<Text> {
  var reader = Reader(line)
  has_line = reader.next()
  expect has_line
  reader.row
}

test "a quoted cell may hold commas and doubled quotes" {
  expect row_of(`"a,b","1/2""","",""""""`) == ["a,b", `1/2"`, "", `""`]
}

test "in a cell that isn't quoted, a quote is kept as it is" {
  expect row_of(`1/2",a""b, "c,d",`) == [`1/2"`, `a""b`, ` "c`, `d"`, ""]
}

test "a line is refused for its first fault" {
  (line, kind) = each(
    (`"`, ErrorKind.unclosed_quote),
    (`a,"""`, ErrorKind.unclosed_quote),
    (`"a"b`, ErrorKind.text_after_quote),
    (`"a" ,"b`, ErrorKind.text_after_quote),
    ("a\rb,\"", ErrorKind.bare_cr),
    ("\"a\"\r", ErrorKind.bare_cr),
  )
  expect row_of(line) fails csv.ParseError(error) and error == csv.ParseError { line: 1, kind }
}

table Character   | text: Str {
  quote           | "\""
  comma           | ","
  space           | " "
  carriage_return | "\r"
  letter          | "ñ"
}

test "cells are read back as they were written" (cells: List<(List<Character>, Bool)>) {
  var values = List<Text>(), written = List<Text>()
  for (characters, wants_quotes) in cells {
    value = characters.map(character => character.text).join("")
    needs_quotes = value.starts_with(`"`) or value.has(',') or value.has('\r')
    written.push(
      if wants_quotes or needs_quotes { `"` + value.replace(`"`, `""`) + `"` } else { value }
    )
    values.push(value)
  }

  if values.is_empty() { values.push("") }  // An empty line has one empty cell.
  expect row_of(written.join(",") + each("\n", "\r\n")) == values
}
