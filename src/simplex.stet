// The revised simplex method, for covering the demands with fractions of patterns at the least
// cost.
// It uses floats, so it only ever proposes: both the plan and the minimum are worked out exactly.
import math
import ./pattern { Batch, Pattern }

// A `surplus` takes its pieces away again, which lets the patterns make more than is wanted. An
// `unused` length of a limited stock gives no pieces, which lets them take less than is on hand.
pub table Role | sign: F64 {
  cut          | 1.0
  surplus      | -1.0
  unused       | 1.0
}

pub data Column { stock: Size?, pattern: Pattern, role: Role = :cut, cost: F64 }

pub fn Column.surplus(take pattern: Pattern) -> Column {
  Column { stock: none, pattern, role: :surplus, cost: 0.0 }
}

pub fn Column.unused(stock: Size) -> Column {
  Column { stock, pattern: [], role: :unused, cost: 0.0 }
}

// A solution with one column in use for each row. There's a row for each item, and then one for
// each limited stock, whose lengths all have to be accounted for.
pub type Basis {
  pub readonly columns: List<Column>,
  pub readonly amounts: List<F64>,  // how much of each column is used
  pub readonly values: List<F64>,   // each row's value, at which every column breaks even
  inverse: List<List<F64>>,         // for each row, the amounts that make one unit of it
  stock_rows: List<Size?>,
}

// How far an amount may go below 0, for the sake of a pivot that loses less precision.
const slack = 1e-9

// `alone` has a pattern for each item by itself, on an unlimited stock. `limits` is by stock.
pub fn Basis.new(take alone: List<Column>, wanted: [Int], limits: [Int?]) -> Basis {
  rows = alone.size + limits.count(limit => limit is not none)
  var basis = Basis { columns: [], amounts: [], values: [], inverse: [], stock_rows: [] }
  for item, column in alone {
    basis.add_row(column, column.pattern[0].count, wanted[item], rows)
  }

  for stock, limit in limits {
    basis.stock_rows.push(limit.map(_ => basis.columns.size))
    if limit is some(count) { basis.add_row(Column.unused(stock), 1, count, rows) }
  }

  basis
}

// The column has `count` units of this row, and none of any other.
fn Basis.add_row(edit self, take column: Column, count: Int, wanted: Int, rows: Size) {
  row = @columns.size

  // Tiny, unequal extra amounts break the ties on which the method could go round in circles.
  nudge = 1e-7 * (1.0 + F64(row * 618 % 1009) / 1009.0)
  @amounts.push(F64(wanted) / F64(count) + nudge)
  @values.push(column.cost / F64(count))
  @columns.push(column)
  @inverse.push(List.filled(rows, 0.0))
  @inverse[row][row] = 1.0 / F64(count)
}

// What one more length of the stock would save, beyond its price.
pub fn Basis.premium(self, stock: Size) -> F64 {
  if @stock_rows[stock] is some(row) { -@values[row] } else { 0.0 }
}

pub fn Basis.value_of(self, pattern: [Batch]) -> F64 {
  var value = 0.0
  for batch in pattern { value += F64(batch.count) * @values[batch.item] }
  value
}

// What using the column once would save.
fn Basis.gain(self, column: Column) -> F64 {
  premium = column.stock.map(stock => @premium(stock)) else 0.0
  column.role.sign * (@value_of(column.pattern) - premium) - column.cost
}

// Uses as much of the column as it can, and returns the one that it replaces. Returns none, and
// changes nothing, if rounding error has left nothing to replace.
pub fn Basis.bring_in(edit self, take column: Column) -> Column? {
  var displaced = List.filled(@columns.size, 0.0)
  for batch in column.pattern {
    add_scaled(edit displaced, column.role.sign * F64(batch.count), @inverse[batch.item])
  }

  if column.stock is some(stock) and @stock_rows[stock] is some(row) {
    add_scaled(edit displaced, column.role.sign, @inverse[row])
  }

  position = try @first_to_run_out(displaced)
  gain = @gain(column)
  @amounts[position] = max(@amounts[position], 0.0)
  pivot(edit @amounts, displaced, position)
  for row in 0..@inverse.size {
    pivot(edit @inverse[row], displaced, position)
    @values[row] -= gain * @inverse[row][position]
  }

  replace(edit @columns[position], column)
}

// Harris's ratio test: of the columns that run out at about the same time, take the steepest.
fn Basis.first_to_run_out(self, displaced: [F64]) -> Size? {
  var reach = F64.infinity()
  for position, rate in displaced {
    if rate > slack {
      reach = min(reach, (max(@amounts[position], 0.0) + slack) / rate)
    }
  }

  var first: Size? = none, steepest = slack
  for position, rate in displaced {
    if rate > steepest and @amounts[position] / rate <= reach {
      (first, steepest) = (position, rate)
    }
  }

  first
}

// Takes what a column makes, `times` over, out of the demands. If that's more than the column's
// amount, the difference becomes a surplus. Call `refine_values` next.
pub fn Basis.remove_from_demands(edit self, position: Size, times: Int) {
  @amounts[position] -= F64(times)
  if @amounts[position] >= 0.0 { return }
  @amounts[position] = -@amounts[position]
  for edit amounts in @inverse { amounts[position] = -amounts[position] }
  @columns[position].role = :surplus
  @columns[position].cost = 0.0
}

// Call `refine_values` next.
pub fn Basis.set_cost(edit self, position: Size, cost: F64) { @columns[position].cost = cost }

// Corrects the values for any costs that have changed, and for the error that pivots leave in them.
pub fn Basis.refine_values(edit self) {
  errors = @columns.map(column => @gain(column))
  for row, amounts in @inverse { @values[row] -= math.dot(amounts, errors) }
}

fn pivot(edit amounts: [F64], displaced: [F64], position: Size) {
  if amounts[position] == 0.0 { return }
  step = amounts[position] / displaced[position]
  add_scaled(edit amounts, -step, displaced)
  amounts[position] = step
}

simd fn add_scaled(edit sums: [F64], factor: F64, terms: [F64]) {
  require terms.size == sums.size

  for at in 0..sums.size { sums[at] += factor * terms[at] }
}
