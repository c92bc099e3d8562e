// Reads a CSV file's cells, one line at a time. The CSV library's readers won't do for this, since
// they let a quoted cell run on into the next line, and refuse a quote that follows a space.
import csv { ErrorKind }
import ./cell_rules {
  Row, are_well_formed, cell_end, cells_on, closing_quote, column_of, filled_rows, first_cell,
  has_column, is_marked_as_total, is_quoted, is_well_formed,
}
import ./refusal { Problem }

// `line` is the number of the line that was read last, counting from 1, and `row` has its cells.
pub type Reader { rest: Str, pub readonly line: Size = 0, pub readonly row: List<Text> = [] }

pub spec fn Reader.remaining(self) -> List<List<u8>> { @rest.bytes.line_list() }
pub spec fn cells_in(row: [Text]) -> Row { row.map(cell => cell.bytes) }

pub fn Reader.new(text: Str) -> Reader {
  claim result.remaining() == text.lines()

  Reader { rest: text.trim_prefix("\u{feff}") }
}

// Returns false if no line is left.
pub fn Reader.next(edit self) -> Bool {
  spec lines = (old self).remaining()
  claim succeeds == (lines.size == 0 or is_well_formed(lines[0]))
  claim if succeeds { result == (lines.size > 0) }
  claim if succeeds and result {
    cells_in(@row) == cells_on(lines[0]) and lines == [lines[0]] + @remaining()
  }

  if @rest.is_empty() { return false }
  (first, rest) = @rest.cut('\n')
  text = if rest is none { first } else { first.trim_suffix("\r") }
  @rest = rest else ""
  @line += 1
  split(text, edit @row) catch kind { fail csv.ParseError { line: @line, kind } }
  true
}

// Moves on to the next row that has a cell that isn't blank. Returns false if there's none.
pub fn next_filled_row(edit reader: Reader) -> Bool {
  claim are_well_formed((old reader).remaining())
    == (succeeds and (not result or are_well_formed(reader.remaining())))
  claim if succeeds {
    filled_rows((old reader).remaining())
      == if result { [cells_in(reader.row)] + filled_rows(reader.remaining()) } else { [] }
  }

  while reader.next() {
    invariant filled_rows(reader.remaining()) == filled_rows((old reader).remaining())
    invariant are_well_formed((old reader).remaining()) == are_well_formed(reader.remaining())

    if not reader.row.all(cell => cell.is_blank()) { return true }
  }

  false
}

pub fn find_column(header: [Text], name: Str) -> Size {
  claim succeeds == has_column(cells_in(header), name)
  claim if succeeds { result == column_of(cells_in(header), name) }

  names = header.map(cell => cell.trim().lower_ascii())
  position = names.find(name) else fail Problem.missing_column
  if names[position + 1..].has(name) { fail Problem.repeated_column }
  position
}

// The checks that every line below a header gets first. Returns false for a line that's skipped,
// which has 0 in the column that counts its pieces or its lengths.
pub fn should_read(row: [Text], header_size: Size, count_column: Size) -> Bool {
  if row.size == header_size and row[count_column].trim().to_int() == 0 { return false }

  // A total's other cells may be blank or out of range, and mending those wouldn't help.
  if is_total(row) { fail Problem.total }
  if row.size != header_size { fail Problem.wrong_cell_count }
  true
}

fn is_total(row: [Text]) -> Bool {
  claim result == is_marked_as_total(cells_in(row))

  row.any(cell => cell.trim().equals_no_case_ascii("total"))
}

fn split(line: Str, edit row: List<Text>) {
  claim succeeds == is_well_formed(line)
  claim if succeeds { cells_in(row) == cells_on(line) }

  row.clear()
  var rest = line
  loop {
    invariant is_well_formed(line) == is_well_formed(rest)
    invariant cells_on(line) == cells_in(row) + cells_on(rest)

    (cell, after) = read_cell(rest)
    row.push(cell)
    if after.is_empty() { return }
    if after.starts_with("\r") { fail ErrorKind.bare_cr }
    rest = after.strip_prefix(",") else fail ErrorKind.text_after_quote
  }
}

// Returns the first cell, and the text after it.
fn read_cell(text: Str) -> (Text, Str) {
  spec end = cell_end(text)
  claim succeeds == if is_quoted(text) { end <= text.size } else { not text.bytes[..end].has('\r') }
  claim if succeeds {
    result.0 == first_cell(text) and result.1 == text.bytes[end..]
  }

  if text.strip_prefix("\"") is some(inside) {
    close = find_closing_quote(inside) else fail ErrorKind.unclosed_quote
    return (inside[..close].replace("\"\"", "\""), inside[close + 1..])
  }

  comma = text.bytes.find_or_end(',')
  if text[..comma].has('\r') { fail ErrorKind.bare_cr }
  (text[..comma], text[comma..])
}

fn find_closing_quote(inside: [u8]) -> Size? {
  claim (result else inside.size) == closing_quote(inside)
  claim if result is some(at) { inside.get(at) == '"' }

  var at = 0
  while at < inside.size {
    invariant 0 <= at <= inside.size and closing_quote(inside) == at + closing_quote(inside[at..])

    if inside[at] == '"' {
      if inside.get(at + 1) != '"' { return at }
      at += 1
    }

    at += 1
  }

  none
}
