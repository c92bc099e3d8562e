// What an order's text asks for. These are the rules that order.stet is proved to follow, and they
// share none of its code.
import decimal
import ./job { Job, max_quantity }

// The bytes of each cell.
pub type Row = List<List<u8>>

// In these rules for cells, `text` runs from the start of a cell to the end of its line.
pub spec fn is_quoted(text: [u8]) -> Bool { text.first() == '"' }

// The first quote that isn't doubled, or the size if there's none.
pub spec fn closing_quote(inside: [u8]) -> Int {
  decreases inside.size
  claim 0 <= result <= inside.size

  at = inside.find_or_end('"')
  if inside.get(at + 1) == '"' { at + 2 + closing_quote(inside[at + 2..]) } else { at }
}

// This is past the end of the line if the cell's quote isn't closed.
pub spec fn cell_end(text: [u8]) -> Int {
  if is_quoted(text) { closing_quote(text[1..]) + 2 } else { text.find_or_end(',') }
}

pub spec fn first_cell(text: [u8]) -> [u8] {
  end = cell_end(text)
  if is_quoted(text) { text[1..end - 1].replace("\"\"", "\"") } else { text[..end] }
}

pub spec fn cells_on(text: [u8]) -> Row {
  decreases text.size

  end = cell_end(text)
  [first_cell(text)] + if end < text.size { cells_on(text[end + 1..]) } else { [] }
}

// Each cell ends at a comma or at the end of the line, and only a quoted one may hold a CR.
pub spec fn is_well_formed(text: [u8]) -> Bool {
  decreases text.size

  end = cell_end(text)
  (is_quoted(text) or not text[..end].has('\r'))
    and (end == text.size or (text.get(end) == ',' and is_well_formed(text[end + 1..])))
}

pub spec fn is_blank_row(row: Row) -> Bool {
  every cell in row {
    every char in utf8_chars(cell) { is_blank_char(char) }
  }
}

// Each row comes from one line alone, so nothing on a line can change how another is read.
pub spec fn filled_rows(lines: [List<u8>]) -> List<Row> {
  lines.map(line => cells_on(line)).filter(row => not is_blank_row(row))
}

// The header, and then the lines of the order.
pub spec fn rows_of(text: Str) -> List<Row> { filled_rows(text.lines()) }

pub spec fn are_well_formed(lines: [List<u8>]) -> Bool {
  every line in lines { is_well_formed(line) }
}

pub spec fn is_named(cell: [u8], name: [u8]) -> Bool {
  cell.trim().map(c => c.lower_ascii()) == name
}

pub spec fn is_only_column(header: Row, name: [u8], column: Int) -> Bool {
  0 <= column < header.size and every at, cell in header { is_named(cell, name) == (at == column) }
}

pub spec fn column_of(header: Row, name: [u8]) -> Int {
  header.find_where(cell => is_named(cell, name)) else -1
}

pub spec fn has_column(header: Row, name: [u8]) -> Bool {
  is_only_column(header, name, column_of(header, name))
}

pub spec fn cell_under(header: Row, name: [u8], line: Row) -> [u8] {
  cell = line.get(column_of(header, name)) else return []
  cell.trim()
}

pub spec fn quantity_on(header: Row, line: Row) -> Int? {
  parsed_int(cell_under(header, "quantity", line))
}

// In ten-thousandths.
pub spec fn ticks_under(header: Row, name: [u8], line: Row) -> Int? {
  cell = cell_under(header, name, line)
  if is_utf8(cell) and cell.size <= 1 << 48 { decimal.read(cell, 4) } else { none }
}

pub spec fn length_on(header: Row, line: Row) -> Int? { ticks_under(header, "length", line) }

pub spec fn pieces_on(header: Row, line: Row, length: Int) -> Int {
  if length_on(header, line) == length { max(quantity_on(header, line) else 0, 0) } else { 0 }
}

pub spec fn pieces_on_all(header: Row, lines: [Row], length: Int) -> Int {
  lines.sum(line => pieces_on(header, line, length))
}

// How many pieces of this length the order asks for in all.
pub spec fn pieces_ordered(rows: [Row], length: Int) -> Int {
  if rows.size == 0 { 0 } else { pieces_on_all(rows[0], rows[1..], length) }
}

pub spec fn is_marked_as_total(line: Row) -> Bool {
  any cell in line { is_named(cell, "total") }
}

pub spec fn is_valid_line(header: Row, line: Row, stock: Int) -> Bool {
  line.size == header.size
    and quantity_on(header, line) is some(quantity)
    and (quantity == 0
      or (quantity > 0
        and not is_marked_as_total(line)
        and length_on(header, line) is some(length)
        and 1 <= length <= stock))
}

pub spec fn is_valid_order(rows: [Row], stock: Int) -> Bool {
  rows.size >= 1
    and has_column(rows[0], "length")
    and has_column(rows[0], "quantity")
    and (every line in rows[1..] { is_valid_line(rows[0], line, stock) })
    and every length: Int { pieces_ordered(rows, length) <= max_quantity }
}

// The job has every piece that the order asks for, and no others.
pub spec fn is_job_for(job: Job, rows: [Row]) -> Bool {
  every length: Int { job.quantity_of(length) == pieces_ordered(rows, length) }
}

// No later line can make up for a bad one, or bring a total back under the limit.
pub proof fn valid_order_starts_well(rows: [Row], start: [Row], rest: [Row], stock: Int) {
  require rows.size >= 1, rows[1..] == start + rest
  claim if is_valid_order(rows, stock) and start.last() is some(line) {
    is_valid_line(rows[0], line, stock)
      and if length_on(rows[0], line) is some(length) {
        pieces_on_all(rows[0], start, length) <= max_quantity
      }
  }

  if start.last() is some(line) {
    if length_on(rows[0], line) is some(length) {
      prove pieces_on_all(rows[0], start, length) <= pieces_ordered(rows, length)
    }
  }
}
