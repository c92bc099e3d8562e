// Reads the planner's order, which is CSV with the columns `length` and `quantity`.
import csv
import ./job { Demand, Job, Length, Machine, Measurement, Quantity }

pub table Problem | message: LogLine {
  missing_column  | "the header needs the columns length and quantity, with a comma between them"
  bad_length      | "the length has to be a number above 0, with at most 4 decimal places"
  too_long        | "the piece is longer than the stock"
  bad_quantity    | "the quantity has to be a whole number, 0 or more"
  too_many        | "more than 1,000,000,000 pieces of one size"
}

pub data BadLine { line: Int, problem: Problem }

// Adds up the lines that have the same length, and ignores any other columns.
pub fn parse(text: Str, machine: Machine) -> Job {
  var reader = csv.named_reader(text, ',')
  reader.rename_columns(name => name.trim().lower_ascii())
  (some(length_column), some(quantity_column)) = (
    reader.names.find("length"),
    reader.names.find("quantity"),
  ) else fail BadLine { line: reader.line, problem: :missing_column }

  var totals = Map<Length, Quantity>()
  while reader.next() {
    if reader.row.all(cell => cell.is_blank()) { continue }
    add_line(
      edit totals,
      reader.row[length_column],
      reader.row[quantity_column],
      machine.stock,
    ) catch problem {
      fail BadLine { line: reader.line, problem }
    }
  }

  demands = totals.map((length, quantity) => Demand { length, quantity })
  Job { machine, demands: demands.sorted_by(demand => -demand.length) }
}

fn add_line(
  edit totals: Map<Length, Quantity>,
  length_cell: Str,
  quantity_cell: Str,
  stock: Length,
) {
  measured = Measurement.read(length_cell.trim()) else fail Problem.bad_length
  length = measured.units
  if length <= 0 { fail Problem.bad_length }
  quantity = quantity_cell.trim().to_int() else fail Problem.bad_quantity
  if quantity < 0 { fail Problem.bad_quantity }
  if quantity == 0 { return }
  if length > stock { fail Problem.too_long }

  total = quantity.checked_add(totals.get(length) else 0) else fail Problem.too_many
  totals[length] = Quantity.of(total) else fail Problem.too_many
}
