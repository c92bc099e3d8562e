// The revised simplex method, for covering the demands with fractions of patterns at the least
// cost.
// It uses floats, so it only ever proposes: both the plan and the minimum are worked out exactly.
import math
import ./pattern { Batch, Pattern }

// A `surplus` takes its pieces away again, which lets the patterns make more than is wanted.
pub table Role | sign: F64 {
  cut          | 1.0
  surplus      | -1.0
}

pub data Column { pattern: Pattern, role: Role = :cut, cost: F64 = 1.0 }

pub fn Column.surplus(take pattern: Pattern) -> Column {
  Column { pattern, role: :surplus, cost: 0.0 }
}

// A solution with one column in use for each item.
pub type Basis {
  pub readonly columns: List<Column>,
  pub readonly amounts: List<F64>,  // how much of each column is used
  pub readonly values: List<F64>,   // a piece's value, by item, at which every column breaks even
  inverse: List<List<F64>>,         // for each item, the amounts that make one piece of it
}

// How far an amount may go below 0, for the sake of a pivot that loses less precision.
const slack = 1e-9

// Starts with a pattern for each item by itself, which has `counts[item]` pieces.
pub fn Basis.new(counts: [Int], wanted: [Int]) -> Basis {
  values = counts.map(count => 1.0 / F64(count))
  var basis = Basis { columns: [], amounts: [], values, inverse: [] }
  for item, count in counts {
    // Tiny, unequal extra amounts break the ties on which the method could go round in circles.
    nudge = 1e-7 * (1.0 + F64(item * 618 % 1009) / 1009.0)
    basis.columns.push(Column { pattern: [Batch { item, count }] })
    basis.amounts.push(F64(wanted[item]) / F64(count) + nudge)
    basis.inverse.push(List.filled(counts.size, 0.0))
    basis.inverse[item][item] = values[item]
  }

  basis
}

pub fn Basis.value_of(self, pattern: [Batch]) -> F64 {
  var value = 0.0
  for batch in pattern { value += F64(batch.count) * @values[batch.item] }
  value
}

// What using the column once would save.
fn Basis.gain(self, column: Column) -> F64 {
  column.role.sign * @value_of(column.pattern) - column.cost
}

// Uses as much of the column as it can, and returns the one that it replaces. Returns none, and
// changes nothing, if rounding error has left nothing to replace.
pub fn Basis.bring_in(edit self, take column: Column) -> Column? {
  var displaced = List.filled(@columns.size, 0.0)
  for batch in column.pattern {
    add_scaled(edit displaced, column.role.sign * F64(batch.count), @inverse[batch.item])
  }

  position = try @first_to_run_out(displaced)
  gain = @gain(column)
  @amounts[position] = max(@amounts[position], 0.0)
  pivot(edit @amounts, displaced, position)
  for item in 0..@inverse.size {
    pivot(edit @inverse[item], displaced, position)
    @values[item] -= gain * @inverse[item][position]
  }

  replace(edit @columns[position], column)
}

// Harris's ratio test: of the columns that run out at about the same time, take the steepest.
fn Basis.first_to_run_out(self, displaced: [F64]) -> Size? {
  var reach = F64.infinity()
  for position, rate in displaced {
    if rate > slack {
      reach = min(reach, (max(@amounts[position], 0.0) + slack) / rate)
    }
  }

  var first: Size? = none, steepest = slack
  for position, rate in displaced {
    if rate > steepest and @amounts[position] / rate <= reach {
      (first, steepest) = (position, rate)
    }
  }

  first
}

// Takes what a column makes, `times` over, out of the demands. If that's more than the column's
// amount, the difference becomes a surplus. Call `refine_values` next.
pub fn Basis.remove_from_demands(edit self, position: Size, times: Int) {
  @amounts[position] -= F64(times)
  if @amounts[position] >= 0.0 { return }
  @amounts[position] = -@amounts[position]
  for edit amounts in @inverse { amounts[position] = -amounts[position] }
  @columns[position].role = :surplus
  @columns[position].cost = 0.0
}

// Call `refine_values` next.
pub fn Basis.set_cost(edit self, position: Size, cost: F64) { @columns[position].cost = cost }

// Corrects the values for any costs that have changed, and for the error that pivots leave in them.
pub fn Basis.refine_values(edit self) {
  errors = @columns.map(column => @gain(column))
  for item, amounts in @inverse { @values[item] -= math.dot(amounts, errors) }
}

fn pivot(edit amounts: [F64], displaced: [F64], position: Size) {
  if amounts[position] == 0.0 { return }
  step = amounts[position] / displaced[position]
  add_scaled(edit amounts, -step, displaced)
  amounts[position] = step
}

simd fn add_scaled(edit sums: [F64], factor: F64, terms: [F64]) {
  require terms.size == sums.size

  for at in 0..sums.size { sums[at] += factor * terms[at] }
}
