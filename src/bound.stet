// A proven minimum. A Bound can only be made here, where its claim has to be proved.
import ./budget { Budget }
import ./ceiling { highest_in_fractions }
import ./exhaustive { fits, highest_value }
import ./integers { Positive, Whole }
import ./job { Job, is_plain, longest_stock, price_step }
import ./knapsack { Piece, highest_values, is_allowed, value_of, weight_of }
import ./measure {
  Measure, each_batch_is_worth_one, holds_at_most, order_worth, pattern_worth, plan_holds_the_order,
  tubing_adds_up, tubing_is_limited, worth,
}
import ./pattern { Batch, can_cut }
import ./plan { Run, cost_is_in_steps, cost_of, fills, plain_cost_is_lengths, stock_taken }
import ./room { MixedNumber, is_least_cost, least_cost }

// By this measure the order is worth `total`, and a length of each stock holds at most
// `per_length[stock]`. So no plan costs less than `cost`.
pub type Bound {
  pub readonly job: Job,
  pub readonly measure: Measure,
  pub readonly total: i128,
  pub readonly per_length: List<Whole>,
  pub readonly cost: MixedNumber,
}
  claim @total == order_worth(@job, @measure, @job.demands.size) and @total >= 0
  claim holds_at_most(@job, @measure, @per_length)
  claim is_least_cost(@job, @per_length, @total, @cost)
  claim if @job.stocks is [only] {
    @cost.numerator() * @per_length[0] == @total * only.price * @cost.denominator
  }

fn Bound.new(job: Job, measure: Measure, per_length: List<Whole>) -> Bound {
  proved require holds_at_most(job, measure, per_length)

  total = total_worth(job, measure)
  Bound { job, measure, total, per_length, cost: least_cost(job, per_length, total) }
}

// The cost, rounded up to the step.
pub fn Bound.minimum(self) -> i128 {
  spec step = price_step(@job.stocks)
  claim result % step == 0
  claim (result - step) * @cost.denominator < @cost.numerator() <= result * @cost.denominator
  claim every runs: List<Run> {
    if fills(@job, runs) { cost_of(@job, runs) >= result }
  } by {
    plan_holds_the_order(@job, @measure, @per_length, runs)
    cost_is_in_steps(@job, runs, price_step(@job.stocks))
  }

  // For a plain stock, it's `total / per_length` rounded up, and that's a number of lengths.
  claim if is_plain(@job.stocks) and @per_length[0] >= 1 {
    (result - 1) * @per_length[0] < @total <= result * @per_length[0]
  }

  claim every runs: List<Run> {
    if is_plain(@job.stocks) and fills(@job, runs) { stock_taken(runs) >= result }
  } by {
    plan_holds_the_order(@job, @measure, @per_length, runs)
    plain_cost_is_lengths(@job, runs)
  }

  @cost.rounded_up(price_step(@job.stocks))
}

// Keeps this bound unless the other has a higher minimum.
pub fn Bound.or_stronger(take self, take other: Bound?) -> Bound {
  if other is some(rival) and rival.minimum() > @minimum() { rival } else { self }
}

pub fn by_tubing(job: Job) -> Bound {
  claim result.job == job
  claim every at, stock in job.stocks {
    result.per_length[at] == max(stock.length - job.machine.trim, 0) + job.machine.kerf
  }

  claim result.total
    == job.demands.sum(demand => demand.quantity * (demand.length + job.machine.kerf))

  proof tubing_is_limited(job)
  proof tubing_adds_up(job, job.demands.size)
  Bound(job, :tubing, List.filled_by(job.stocks.size, stock => Whole(job.capacity(stock))))
}

// This sees what fractions can't: the last few pieces of a size still take up one of the sizes that
// a pattern may have. It's exact for one stock, on a machine that cuts one size at a time.
pub fn by_size_limit(job: Job) -> Bound? {
  claim if result is some(bound) { bound.job == job }

  limit = try job.machine.max_sizes
  prove every stock in 0..job.stocks.size {
    every pattern: List<Batch> {
      if can_cut(job, stock, pattern) { pattern_worth(job, :alone, pattern) <= limit }
    }
  } by {
    tubing_is_limited(job)
    each_batch_is_worth_one(job, pattern)
  }

  Bound(job, :alone, List.filled(job.stocks.size, Whole(limit)))
}

// `steps` is about how much work each search for the best pattern may take. There are two of them
// if the lengths are too finely divided for the knapsack's table.
pub fn by_points(job: Job, points: List<Whole>, steps: Int) -> Bound {
  require points.size == job.demands.size
  claim result.job == job

  beside_coils(job, points, [], affordable_cells(job, longest_stock, steps), steps)
}

// A table that's long enough for a coil is too coarse for short stocks, and a coil has too many
// patterns to try. So this settles for a rough limit on each of the first `coils` stocks, and
// measures the rest as if those weren't there. Returns none if `by_points` has nothing to round.
pub fn with_coils_apart(job: Job, points: List<Whole>, coils: Size, steps: Int) -> Bound? {
  require points.size == job.demands.size, coils < job.stocks.size
  claim if result is some(bound) { bound.job == job }

  if grid_for(job, longest_stock, affordable_cells(job, longest_stock, steps)) == exact_grid(job) {
    return none
  }

  rough = rough_limits(job, points, affordable_cells(job, longest_stock, steps / 4))
  beside_coils(job, points, rough[..coils], affordable_cells(job, coils, steps / 4), steps)
}

// The table sees the size limit, and the fractions round no span.
fn rough_limits(job: Job, points: List<Whole>, cells: Positive) -> List<Whole> {
  require points.size == job.demands.size
  claim holds_at_most(job, :points(points), result)

  tabled = with_rounded_spans(job, points, [], grid_for(job, longest_stock, cells)).per_length
  pieces = pieces_on_grid(job, points, 1)
  limits = List.filled_by(job.stocks.size, stock => {
    Whole(min(tabled[stock], highest_in_fractions(pieces, job.capacity(stock))))
  })

  prove every stock in 0..job.stocks.size {
    every pattern: List<Batch> {
      if can_cut(job, stock, pattern) {
        pattern_worth(job, :points(points), pattern) <= limits[stock]
      }
    }
  } by {
    tubing_is_limited(job)
    grid_keeps_pattern(job, points, 1, pieces, pattern)
  }

  limits
}

// `coils` has a limit for each of the first few stocks, so only the rest are still to be measured.
spec fn are_measured(job: Job, points: List<Whole>, coils: [Whole]) -> Bool {
  every stock, limit in coils {
    every pattern: List<Batch> {
      if can_cut(job, stock, pattern) { pattern_worth(job, :points(points), pattern) <= limit }
    }
  }
}

fn beside_coils(
  job: Job,
  points: List<Whole>,
  coils: [Whole],
  cells: Positive,
  steps: Int,
) -> Bound {
  require points.size == job.demands.size, coils.size < job.stocks.size
  proved require are_measured(job, points, coils)
  claim result.job == job

  exact = exact_grid(job)
  grid = grid_for(job, coils.size, cells)

  // With one stock, a step is a whole length, and the tables are fine enough for that.
  if grid != exact
      and job.stocks.size > 1
      and by_trying_all(job, points, coils, steps / 10) is some(tried) {
    return tried
  }

  bound = with_rounded_spans(job, points, coils, grid)
  if grid == exact { return bound }
  with_rounded_points(job, points, bound.per_length, coils.size, cells).or_stronger(bound)
}

// The largest number of ticks that divides every span.
fn exact_grid(job: Job) -> Int {
  var exact = 0
  for item in 0..job.demands.size { exact = exact.gcd(job.span(item)) }
  exact
}

fn grid_for(job: Job, stock: Size, cells: Positive) -> Positive {
  max(exact_grid(job), job.capacity(stock).ceil_div(cells))
}

// The knapsack's table is kept to about 130 MB.
const max_table_cells = 16_000_000

// How long a row of the table may be, if this is the longest stock that it covers.
fn affordable_cells(job: Job, stock: Size, steps: Int) -> Positive {
  rows = size_limit_of(job, stock) else 1
  var passes = 1
  for item in 0..job.demands.size {
    passes += rows * (2 + job.most_per_length(stock, item).bit_width())
  }

  max(min(max_table_cells / (rows + 2), steps / passes), 1)
}

fn size_limit_of(job: Job, stock: Size) -> Size? {
  if job.size_limit_matters(stock) { job.machine.max_sizes.map(most => Size(most)) } else { none }
}

fn pieces_on_grid(job: Job, points: [Whole], grid: Positive) -> List<Piece> {
  List.filled_by(points.size, item => {
    Piece {
      weight: job.span(item) / grid,
      value: points[item],
      most: job.most_per_length(longest_stock, item),
    }
  })
}

// Returns none if there are too many patterns.
fn by_trying_all(job: Job, points: List<Whole>, coils: [Whole], steps: Int) -> Bound? {
  require points.size == job.demands.size, coils.size < job.stocks.size
  proved require are_measured(job, points, coils)
  claim if result is some(bound) { bound.job == job }

  pieces = pieces_on_grid(job, points, 1)
  var budget = Budget(steps), highest = copy coils
  for stock in coils.size..job.stocks.size {
    invariant highest.size == stock and are_measured(job, points, highest)

    sizes = job.machine.max_sizes else Int.max_value()
    most = try highest_value(pieces, pieces.size, sizes, job.capacity(stock), edit budget)
    prove every pattern: List<Batch> {
      if can_cut(job, stock, pattern) { pattern_worth(job, :points(points), pattern) <= most }
    } by {
      tubing_is_limited(job)
      grid_keeps_pattern(job, points, 1, pieces, pattern)
    }

    highest.push(most)
  }

  Bound(job, :points(points), highest)
}

// Finds the most points for each span, measured in steps of `grid` ticks. If that doesn't divide
// the spans, rounding them down lets in patterns that miss by a hair, so the bound is true but
// weak.
fn with_rounded_spans(job: Job, points: List<Whole>, coils: [Whole], grid: Positive) -> Bound {
  require points.size == job.demands.size, coils.size < job.stocks.size
  proved require are_measured(job, points, coils)
  claim result.job == job and result.measure == :points(points)

  pieces = pieces_on_grid(job, points, grid)
  size_limit = size_limit_of(job, coils.size)
  var values = highest_values(pieces, job.capacity(coils.size) / grid, size_limit)
  keep_highest_so_far(edit values)
  highest = List.filled_by(job.stocks.size, stock => {
    coils.get(stock) else Whole(values[job.capacity(stock) / grid])
  })

  measure = Measure.points(points)
  prove every stock in 0..job.stocks.size {
    every pattern: List<Batch> {
      if can_cut(job, stock, pattern) { pattern_worth(job, measure, pattern) <= highest[stock] }
    }
  } by {
    tubing_is_limited(job)
    grid_keeps_pattern(job, points, grid, pieces, pattern)
    prove is_allowed(pieces, pattern, pieces.size, size_limit, weight_of(pieces, pattern))
  }

  Bound(job, measure, highest)
}

fn keep_highest_so_far(edit values: [Int]) {
  claim every later in 0..values.size {
    every earlier in 0..=later { values[later] >= (old values)[earlier] }
  }

  for at in 1..values.size { values[at] = max(values[at], values[at - 1]) }
}

// Turns the table around, and finds the shortest span for each number of points up to `ceilings`.
// No span is rounded. The points may be, but that costs each piece less than one point in `cells`.
// The first `coils` stocks are left out of the table, and keep their ceilings.
fn with_rounded_points(
  job: Job,
  points: List<Whole>,
  ceilings: [Whole],
  coils: Size,
  cells: Positive,
) -> Bound {
  require points.size == job.demands.size, coils < job.stocks.size
  proved require holds_at_most(job, :points(points), ceilings)
  claim result.job == job

  ceiling = max(ceilings[coils..].max() else panic("there's a stock"), 1)
  divisor = Int(ceiling).ceil_div(cells)
  rounded = points.map(each => Whole(each / divisor))
  pieces = List.filled_by(points.size, item => {
    Piece {
      weight: rounded[item],
      value: -job.span(item),
      most: job.most_per_length(longest_stock, item),
    }
  })

  size_limit = size_limit_of(job, coils)
  values = highest_values(pieces, ceiling / divisor, size_limit)
  highest = List.filled_by(job.stocks.size, stock => {
    if stock < coils { return Whole(ceilings[stock] / divisor) }
    reachable = values[..ceilings[stock] / divisor + 1]
    Whole(
      reachable.find_last_where(value => value >= -job.capacity(stock))
        else panic("the empty pattern fits")
    )
  })

  prove every stock in 0..job.stocks.size {
    every pattern: List<Batch> {
      if can_cut(job, stock, pattern) {
        pattern_worth(job, :points(rounded), pattern) <= highest[stock]
      }
    }
  } by {
    tubing_is_limited(job)
    turning_keeps_pattern(job, rounded, pieces, pattern)
    rounding_adds_no_points(job, points, rounded, divisor, pattern)

    // No pattern that can be cut is beyond the end of the table.
    prove weight_of(pieces, pattern) <= ceilings[stock] / divisor
    prove is_allowed(pieces, pattern, pieces.size, size_limit, weight_of(pieces, pattern))
  }

  Bound(job, :points(rounded), highest)
}

proof fn grid_keeps_pattern(
  job: Job,
  points: List<Whole>,
  grid: Int,
  pieces: [Piece],
  pattern: [Batch],
) {
  require grid >= 1, pieces.size == job.demands.size, points.size == job.demands.size
  require every item, piece in pieces {
    span = job.demands[item].length + job.machine.kerf
    piece.weight == span / grid
      and piece.value == points[item]
      and piece.most == min(job.demands[item].quantity, job.capacity(longest_stock) / span)
  }

  require every batch in pattern { batch.item < pieces.size }
  require pattern_worth(job, :tubing, pattern) <= job.capacity(longest_stock)
  claim 0 <= weight_of(pieces, pattern) * grid <= pattern_worth(job, :tubing, pattern)
  claim value_of(pieces, pattern) == pattern_worth(job, :points(points), pattern)

  if pattern.last() is some(last) {
    grid_keeps_pattern(job, points, grid, pieces, pattern[..pattern.size - 1])
    span = job.demands[last.item].length + job.machine.kerf
    piece = pieces[last.item]
    prove last.count <= job.capacity(longest_stock) / span
    prove 0 <= min(last.count, piece.most) * piece.weight * grid <= last.count * span
  }
}

proof fn turning_keeps_pattern(job: Job, points: List<Whole>, pieces: [Piece], pattern: [Batch]) {
  require pieces.size == job.demands.size, points.size == job.demands.size
  require every item, piece in pieces {
    span = job.demands[item].length + job.machine.kerf
    piece.weight == points[item]
      and piece.value == -span
      and piece.most == min(job.demands[item].quantity, job.capacity(longest_stock) / span)
  }

  require every batch in pattern { batch.item < pieces.size }
  require pattern_worth(job, :tubing, pattern) <= job.capacity(longest_stock)
  claim 0 <= -value_of(pieces, pattern) <= pattern_worth(job, :tubing, pattern)
  claim weight_of(pieces, pattern) == pattern_worth(job, :points(points), pattern)

  if pattern.last() is some(last) {
    turning_keeps_pattern(job, points, pieces, pattern[..pattern.size - 1])
    span = job.demands[last.item].length + job.machine.kerf
    prove last.count <= job.capacity(longest_stock) / span
  }
}

proof fn rounding_adds_no_points(
  job: Job,
  points: List<Whole>,
  rounded: List<Whole>,
  divisor: Int,
  pattern: [Batch],
) {
  require divisor >= 1, rounded.size == points.size
  require every item in 0..points.size { rounded[item] == points[item] / divisor }
  claim 0
    <= pattern_worth(job, :points(rounded), pattern) * divisor
    <= pattern_worth(job, :points(points), pattern)

  if pattern.last() is some(last) {
    rounding_adds_no_points(job, points, rounded, divisor, pattern[..pattern.size - 1])
  }
}

// The worth of all that's ordered of one item.
pub fn demand_worth(job: Job, measure: Measure, item: Size) -> i128 {
  require item < job.demands.size
  claim result == worth(job, measure, item, job.demands[item].quantity) and result >= 0

  quantity = job.demands[item].quantity
  match measure {
    :tubing => i128(quantity) * job.span(item)
    :alone => Int(quantity).ceil_div(job.capacity(longest_stock) / job.span(item))
    :points(points) => i128(quantity) * points[item]
  }
}

fn total_worth(job: Job, measure: Measure) -> i128 {
  claim result == order_worth(job, measure, job.demands.size) and result >= 0

  var total: i128 = 0
  for item in 0..job.demands.size { total += demand_worth(job, measure, item) }

  total
}
