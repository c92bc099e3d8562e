// Reads the planner's order, which is CSV with the columns `length` and `quantity`.
import csv
import ./job { Demand, Job, Length, Machine, Measurement, Quantity }

pub table Problem  | message: LogLine {
  missing_column   | "the header needs the columns length and quantity, with a comma between them"
  repeated_column  | "the header has more than one column for the length or the quantity"
  wrong_cell_count | "the line has a different number of cells than the header"
  bad_length       | "the length has to be a number above 0, with at most 4 decimal places"
  too_long         | "the piece is longer than the stock"
  bad_quantity     | "the quantity has to be a whole number, 0 or more"
  too_many         | "more than 1,000,000,000 pieces of one size"
}

pub data BadLine { line: Int, problem: Problem }

// The positions of the two columns that matter, and how many columns there are in all.
data Columns { length: Size, quantity: Size, count: Size }

// Adds up the lines that have the same length, and ignores any other columns.
pub fn parse(text: Str, machine: Machine) -> Job {
  var reader = csv.reader(text, ',')
  if not next_filled_row(edit reader) { fail BadLine { line: 1, problem: :missing_column } }
  columns = find_columns(reader.row) catch problem { fail BadLine { line: reader.line, problem } }

  var totals = Map<Length, Quantity>()
  while next_filled_row(edit reader) {
    add_line(edit totals, reader.row, columns, machine.stock) catch problem {
      fail BadLine { line: reader.line, problem }
    }
  }

  demands = totals.map((length, quantity) => Demand { length, quantity })
  Job { machine, demands: demands.sorted_by(demand => -demand.length) }
}

// Moves on to the next row that has a cell that isn't blank. Returns false if there's none.
fn next_filled_row(edit reader: csv.Reader) -> Bool {
  while reader.next() {
    if not reader.row.all(cell => cell.is_blank()) { return true }
  }

  false
}

fn find_columns(header: [Text]) -> Columns {
  Columns {
    length: find_column(header, "length"),
    quantity: find_column(header, "quantity"),
    count: header.size,
  }
}

fn find_column(header: [Text], name: Str) -> Size {
  names = header.map(cell => cell.trim().lower_ascii())
  position = names.find(name) else fail Problem.missing_column
  if names[position + 1..].has(name) { fail Problem.repeated_column }
  position
}

fn add_line(edit totals: Map<Length, Quantity>, row: [Text], columns: Columns, stock: Length) {
  if row.size != columns.count { fail Problem.wrong_cell_count }
  quantity = row[columns.quantity].trim().to_int() else fail Problem.bad_quantity
  if quantity < 0 { fail Problem.bad_quantity }
  if quantity == 0 { return }

  measured = Measurement.read(row[columns.length].trim()) else fail Problem.bad_length
  length = measured.units
  if length <= 0 { fail Problem.bad_length }
  if length > stock { fail Problem.too_long }

  total = quantity.checked_add(totals.get(length) else 0) else fail Problem.too_many
  totals[length] = Quantity.of(total) else fail Problem.too_many
}
