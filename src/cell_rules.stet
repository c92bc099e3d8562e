// The rules for lines, cells, columns and totals, which an order and a stock list have in common.
// cells.stet is proved to follow them, and they share none of its code.
import decimal

// The bytes of each cell.
pub type Row = List<List<u8>>

// In these rules for cells, `text` runs from the start of a cell to the end of its line.
pub spec fn is_quoted(text: [u8]) -> Bool { text.first() == '"' }

// The first quote that isn't doubled, or the size if there's none.
pub spec fn closing_quote(inside: [u8]) -> Int {
  decreases inside.size
  claim 0 <= result <= inside.size

  at = inside.find_or_end('"')
  if inside.get(at + 1) == '"' { at + 2 + closing_quote(inside[at + 2..]) } else { at }
}

// This is past the end of the line if the cell's quote isn't closed.
pub spec fn cell_end(text: [u8]) -> Int {
  if is_quoted(text) { closing_quote(text[1..]) + 2 } else { text.find_or_end(',') }
}

pub spec fn first_cell(text: [u8]) -> [u8] {
  end = cell_end(text)
  if is_quoted(text) { text[1..end - 1].replace("\"\"", "\"") } else { text[..end] }
}

pub spec fn cells_on(text: [u8]) -> Row {
  decreases text.size

  end = cell_end(text)
  [first_cell(text)] + if end < text.size { cells_on(text[end + 1..]) } else { [] }
}

// Each cell ends at a comma or at the end of the line, and only a quoted one may hold a CR.
pub spec fn is_well_formed(text: [u8]) -> Bool {
  decreases text.size

  end = cell_end(text)
  (is_quoted(text) or not text[..end].has('\r'))
    and (end == text.size or (text.get(end) == ',' and is_well_formed(text[end + 1..])))
}

pub spec fn is_blank_row(row: Row) -> Bool {
  every cell in row {
    every char in utf8_chars(cell) { is_blank_char(char) }
  }
}

// Each row comes from one line alone, so nothing on a line can change how another is read.
pub spec fn filled_rows(lines: [List<u8>]) -> List<Row> {
  lines.map(line => cells_on(line)).filter(row => not is_blank_row(row))
}

// The header, and then the lines below it.
pub spec fn rows_of(text: Str) -> List<Row> { filled_rows(text.lines()) }

pub spec fn are_well_formed(lines: [List<u8>]) -> Bool {
  every line in lines { is_well_formed(line) }
}

pub spec fn is_named(cell: [u8], name: [u8]) -> Bool {
  cell.trim().map(c => c.lower_ascii()) == name
}

pub spec fn is_only_column(header: Row, name: [u8], column: Int) -> Bool {
  0 <= column < header.size and every at, cell in header { is_named(cell, name) == (at == column) }
}

pub spec fn column_of(header: Row, name: [u8]) -> Int {
  header.find_where(cell => is_named(cell, name)) else -1
}

pub spec fn has_column(header: Row, name: [u8]) -> Bool {
  is_only_column(header, name, column_of(header, name))
}

pub spec fn cell_under(header: Row, name: [u8], line: Row) -> [u8] {
  cell = line.get(column_of(header, name)) else return []
  cell.trim()
}

// In ten-thousandths.
pub spec fn ticks_under(header: Row, name: [u8], line: Row) -> Int? {
  cell = cell_under(header, name, line)
  if is_utf8(cell) and cell.size <= 1 << 48 { decimal.read(cell, 4) } else { none }
}

pub spec fn length_on(header: Row, line: Row) -> Int? { ticks_under(header, "length", line) }

pub spec fn is_marked_as_total(line: Row) -> Bool {
  any cell in line { is_named(cell, "total") }
}
