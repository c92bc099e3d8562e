// How large the knapsack's table may be. It has a cell for each step of a *grid* along the stock,
// so a table that's too small for the exact grid has to round.
import ./integers { Positive }
import ./job { Job }

// The largest number of ticks that divides every span.
pub fn exact_grid(job: Job) -> Int {
  var exact = 0
  for item in 0..job.demands.size { exact = exact.gcd(job.span(item)) }
  exact
}

pub fn grid_for(job: Job, stock: Size, cells: Positive) -> Positive {
  max(exact_grid(job), job.capacity(stock).ceil_div(cells))
}

// The knapsack's table is kept to about 130 MB.
const max_table_cells = 16_000_000

// How long a row of the table may be, if this is the longest stock that it covers.
pub fn affordable_cells(job: Job, stock: Size, steps: Int) -> Positive {
  rows = size_limit_of(job, stock) else 1
  var passes = 1
  for item in 0..job.demands.size {
    passes += rows * (2 + job.most_per_length(stock, item).bit_width())
  }

  max(min(max_table_cells / (rows + 2), steps / passes), 1)
}

// The table only needs a row for each number of sizes if the machine's limit matters.
pub fn size_limit_of(job: Job, stock: Size) -> Size? {
  if job.size_limit_matters(stock) { job.machine.max_sizes.map(most => Size(most)) } else { none }
}
