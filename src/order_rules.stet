// What an order's text asks for. These are the rules that order.stet is proved to follow, and they
// share none of its code.
import ./cell_rules { Row, cell_under, has_column, is_marked_as_total, length_on }
import ./job { Job, max_quantity }

pub spec fn quantity_on(header: Row, line: Row) -> Int? {
  parsed_int(cell_under(header, "quantity", line))
}

pub spec fn pieces_on(header: Row, line: Row, length: Int) -> Int {
  if length_on(header, line) == length { max(quantity_on(header, line) else 0, 0) } else { 0 }
}

pub spec fn pieces_on_all(header: Row, lines: [Row], length: Int) -> Int {
  lines.sum(line => pieces_on(header, line, length))
}

// How many pieces of this length the order asks for in all.
pub spec fn pieces_ordered(rows: [Row], length: Int) -> Int {
  if rows.size == 0 { 0 } else { pieces_on_all(rows[0], rows[1..], length) }
}

// `usable_length` is what the trim leaves of the longest unlimited stock.
pub spec fn is_valid_line(header: Row, line: Row, usable_length: Int) -> Bool {
  line.size == header.size
    and quantity_on(header, line) is some(quantity)
    and (quantity == 0
      or (quantity > 0
        and not is_marked_as_total(line)
        and length_on(header, line) is some(length)
        and 1 <= length <= usable_length))
}

pub spec fn is_valid_order(rows: [Row], usable_length: Int) -> Bool {
  rows.size >= 1
    and has_column(rows[0], "length")
    and has_column(rows[0], "quantity")
    and (every line in rows[1..] { is_valid_line(rows[0], line, usable_length) })
    and every length: Int { pieces_ordered(rows, length) <= max_quantity }
}

// The job has every piece that the order asks for, and no others.
pub spec fn is_job_for(job: Job, rows: [Row]) -> Bool {
  every length: Int { job.quantity_of(length) == pieces_ordered(rows, length) }
}

// No later line can make up for a bad one, or bring a total back under the limit.
pub proof fn valid_order_starts_well(rows: [Row], start: [Row], rest: [Row], usable_length: Int) {
  require rows.size >= 1, rows[1..] == start + rest
  claim if is_valid_order(rows, usable_length) and start.last() is some(line) {
    is_valid_line(rows[0], line, usable_length)
      and if length_on(rows[0], line) is some(length) {
        pieces_on_all(rows[0], start, length) <= max_quantity
      }
  }

  if start.last() is some(line) {
    if length_on(rows[0], line) is some(length) {
      prove pieces_on_all(rows[0], start, length) <= pieces_ordered(rows, length)
    }
  }
}
