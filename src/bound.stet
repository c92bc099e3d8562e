// A proven minimum. A Bound can only be made here, where its claim has to be proved.
import ./job { Job }
import ./knapsack { Piece, Whole, highest_value, is_allowed, value_of, weight_of }
import ./measure {
  Measure, each_batch_is_worth_one, holds_at_most, order_worth, pattern_worth, plan_holds_the_order,
  tubing_is_limited, worth,
}
import ./pattern { Batch, can_cut }
import ./plan { Run, fills, stock_taken }

pub type Limit = Int where it >= 1

// By this measure the order is worth `total`, and a stock length holds at most `per_length`.
pub type Bound {
  pub readonly job: Job,
  pub readonly measure: Measure,
  pub readonly total: i128,
  pub readonly per_length: Limit,
}
  claim @total == order_worth(@job, @measure, @job.demands.size) and @total >= 0
  claim holds_at_most(@job, @measure, @per_length)

// The fraction `total / per_length`, rounded up.
pub fn Bound.minimum(self) -> Int {
  claim (result - 1) * @per_length < @total <= result * @per_length
  claim every runs: List<Run> {
    if fills(@job, runs) { stock_taken(runs) >= result }
  } by {
    plan_holds_the_order(@job, @measure, @per_length, runs)
  }

  Int((@total + @per_length - 1) / @per_length)
}

// Keeps this bound unless the other has a higher minimum.
pub fn Bound.or_stronger(take self, take other: Bound?) -> Bound {
  if other is some(rival) and rival.minimum() > @minimum() { rival } else { self }
}

pub fn by_tubing(job: Job) -> Bound {
  claim result.job == job

  proof tubing_is_limited(job)
  Bound { job, measure: :tubing, total: total_worth(job, :tubing), per_length: job.capacity() }
}

// This sees what fractions can't: the last few pieces of a size still take up one of the sizes that
// a pattern may have. It's exact for a machine that cuts one size at a time.
pub fn by_size_limit(job: Job) -> Bound? {
  claim if result is some(bound) { bound.job == job }

  limit = try job.machine.max_sizes
  prove every pattern: List<Batch> {
    if can_cut(job, pattern) { pattern_worth(job, :alone, pattern) <= limit }
  } by {
    tubing_is_limited(job)
    each_batch_is_worth_one(job, pattern)
  }

  Bound { job, measure: :alone, total: total_worth(job, :alone), per_length: limit }
}

// `steps` is about how much work the search for the best pattern may take.
pub fn by_points(job: Job, points: List<Whole>, steps: Int) -> Bound {
  require points.size == job.demands.size
  claim result.job == job

  size_limit = if job.size_limit_matters() {
    job.machine.max_sizes.map(most => Size(most))
  } else {
    none
  }

  grid = choose_grid(job, size_limit else 1, steps)
  pieces = List.filled_by(points.size, item => {
    Piece { weight: job.span(item) / grid, value: points[item], most: job.most_per_length(item) }
  })

  highest = highest_value(pieces, job.capacity() / grid, size_limit)
  measure = Measure.points(points)
  prove every pattern: List<Batch> {
    if can_cut(job, pattern) { pattern_worth(job, measure, pattern) <= highest }
  } by {
    tubing_is_limited(job)
    grid_keeps_pattern(job, points, grid, pieces, pattern)
  }

  Bound { job, measure, total: total_worth(job, measure), per_length: max(highest, 1) }
}

// The knapsack's table is kept to about 130 MB.
const max_table_cells = 16_000_000

// The knapsack measures spans in steps of this many ticks. If a grid that divides every span would
// take too long, this picks a coarser one. Rounding the spans down to it lets more patterns fit, so
// the minimum may be weaker but is still true.
fn choose_grid(job: Job, rows: Size, steps: Int) -> Limit {
  var exact = 0, passes = 1
  for item in 0..job.demands.size {
    exact = exact.gcd(job.span(item))
    passes += rows * (2 + job.most_per_length(item).bit_width())
  }

  cells = min(max_table_cells / (rows + 2), steps / passes)
  max(exact, job.capacity().ceil_div(max(cells, 1)))
}

proof fn grid_keeps_pattern(
  job: Job,
  points: List<Whole>,
  grid: Int,
  pieces: [Piece],
  pattern: [Batch],
) {
  require grid >= 1, pieces.size == job.demands.size, points.size == job.demands.size
  require every item, piece in pieces {
    span = job.demands[item].length + job.machine.kerf
    piece.weight == span / grid
      and piece.value == points[item]
      and piece.most == min(job.demands[item].quantity, job.capacity() / span)
  }

  require every batch in pattern { batch.item < pieces.size }
  require pattern_worth(job, :tubing, pattern) <= job.capacity()
  claim 0 <= weight_of(pieces, pattern) * grid <= pattern_worth(job, :tubing, pattern)
  claim value_of(pieces, pattern) == pattern_worth(job, :points(points), pattern)

  if pattern.last() is some(last) {
    grid_keeps_pattern(job, points, grid, pieces, pattern[..pattern.size - 1])
    span = job.demands[last.item].length + job.machine.kerf
    piece = pieces[last.item]
    prove last.count <= job.capacity() / span
    prove 0 <= min(last.count, piece.most) * piece.weight * grid <= last.count * span
  }
}

// The worth of all that's ordered of one item.
pub fn demand_worth(job: Job, measure: Measure, item: Size) -> i128 {
  require item < job.demands.size
  claim result == worth(job, measure, item, job.demands[item].quantity) and result >= 0

  quantity = job.demands[item].quantity
  match measure {
    :tubing => i128(quantity) * job.span(item)
    :alone => Int(quantity).ceil_div(job.capacity() / job.span(item))
    :points(points) => i128(quantity) * points[item]
  }
}

fn total_worth(job: Job, measure: Measure) -> i128 {
  claim result == order_worth(job, measure, job.demands.size) and result >= 0

  var total: i128 = 0
  for item in 0..job.demands.size { total += demand_worth(job, measure, item) }

  total
}
