// Reads the planner's order, which is CSV with the columns `length` and `quantity`.
import ./cell_rules {
  Row, are_well_formed, column_of, filled_rows, has_column, is_marked_as_total, length_on, rows_of,
}
import ./cells { Reader, cells_in, find_column, next_filled_row, should_read }
import ./job {
  Demand, Goal, Job, Length, Machine, Measurement, Quantity, Stocks, longest_unlimited,
  max_quantity,
}
import ./order_rules {
  is_job_for, is_valid_line, is_valid_order, pieces_on, pieces_on_all, valid_order_starts_well,
}
import ./refusal { BadLine, Problem }

// The message for a piece that's too long says what it was measured against.
pub fn message_for(problem: Problem, goal: Goal, machine: Machine) -> LogLine {
  if problem is not :too_long { return refusal.message(problem, :order) }
  message: LogLine = if goal is :least_cost {
    "the piece is longer than every unlimited stock"
  } else {
    refusal.message(problem, :order)
  }

  if machine.trim > 0 { "{message}, after the trim" } else { message }
}

// The positions of the two columns that matter, and how many columns there are in all.
data Columns { length: Size, quantity: Size, count: Size }

// Adds up the lines that have the same length, and ignores any other columns.
pub fn parse(text: Str, machine: Machine, stocks: Stocks) -> Job {
  spec rows = rows_of(text)

  // Every good order is accepted, and no other is.
  claim succeeds
    == (are_well_formed(text.lines())
      and is_valid_order(rows, longest_unlimited(stocks) - machine.trim))
  claim if succeeds {
    is_job_for(result, rows) and result.machine == machine and result.stocks == stocks
  }

  // No total is ever cut as pieces.
  claim if succeeds {
    every line in rows[1..] {
      if is_marked_as_total(line) {
        every length: Int { pieces_on(rows[0], line, length) == 0 }
      }
    }
  }

  usable_length = longest_unlimited(stocks) - machine.trim
  var reader = Reader(text)
  if not next_filled_row(edit reader) { fail BadLine { line: 1, problem: :missing_column } }
  columns = find_columns(reader.row) catch problem { fail BadLine { line: reader.line, problem } }

  spec header = cells_in(reader.row)
  spec var done: List<Row> = []
  var totals = Map<Length, Quantity>()
  while next_filled_row(edit reader) {
    invariant rows == [header] + done + filled_rows(reader.remaining())
    invariant are_well_formed(text.lines()) == are_well_formed(reader.remaining())
    invariant every line in done { is_valid_line(header, line, usable_length) }
    invariant every length: Int {
      total_of(totals, length) == pieces_on_all(header, done, length)
    }

    spec done += [cells_in(reader.row)]
    add_line(edit totals, reader.row, columns, usable_length, proof_only(header)) catch problem {
      proof valid_order_starts_well(rows, done, filled_rows(reader.remaining()), usable_length)
      fail BadLine { line: reader.line, problem }
    }
  }

  prove rows[1..] == done
  job_from(totals, machine, stocks)
}

fn job_from(totals: Map<Length, Quantity>, machine: Machine, stocks: Stocks) -> Job {
  claim result.machine == machine and result.stocks == stocks
  claim every length: Int { result.quantity_of(length) == total_of(totals, length) }

  demands = totals.map((length, quantity) => Demand { length, quantity })
  Job { machine, stocks, demands: demands.sorted_by(demand => -demand.length) }
}

spec fn are_columns_of(columns: Columns, header: Row) -> Bool {
  columns.length == column_of(header, "length")
    and columns.quantity == column_of(header, "quantity")
    and columns.count == header.size
}

fn find_columns(header: [Text]) -> Columns {
  spec names = cells_in(header)
  claim succeeds == (has_column(names, "length") and has_column(names, "quantity"))
  claim if succeeds { are_columns_of(result, names) }

  Columns {
    length: find_column(header, "length"),
    quantity: find_column(header, "quantity"),
    count: header.size,
  }
}

fn add_line(
  edit totals: Map<Length, Quantity>,
  row: [Text],
  columns: Columns,
  usable_length: Int,
  header: ProofOnly<Row>,
) {
  proved require are_columns_of(columns, header)
  spec line = cells_in(row)
  claim if succeeds { is_valid_line(header, line, usable_length) }
  claim if succeeds {
    every length: Int {
      total_of(totals, length) == total_of(old totals, length) + pieces_on(header, line, length)
    }
  }

  claim if fails and is_valid_line(header, line, usable_length) {
    length_on(header, line) is some(length)
      and total_of(old totals, length) + pieces_on(header, line, length) > max_quantity
  }

  if not should_read(row, columns.count, columns.quantity) { return }
  quantity = row[columns.quantity].trim().to_int() else fail Problem.bad_quantity
  if quantity < 0 { fail Problem.bad_quantity }

  measured = Measurement.read(row[columns.length].trim()) else fail Problem.bad_length
  length = measured.units
  if length <= 0 { fail Problem.bad_length }
  if length > usable_length { fail Problem.too_long }

  total = quantity.checked_add(totals.get(length) else 0) else fail Problem.too_many
  totals[length] = Quantity.of(total) else fail Problem.too_many
}

spec fn total_of(totals: Map<Length, Quantity>, length: Int) -> Int {
  if Length.of(length) is some(key) { totals.get(key) else 0 } else { 0 }
}
