// A minimum from the pieces' points. It needs a *limit* for each stock, which is a number of points
// that no length of it can exceed. These are the ways to measure one.
import ./bound { Bound }
import ./budget { Budget }
import ./ceiling { highest_in_fractions }
import ./effort
import ./exhaustive { fits, highest_value }
import ./integers { Positive, Whole }
import ./job { Job, longest_stock }
import ./knapsack { Piece, highest_values, is_allowed, value_of, weight_of }
import ./measure { Measure, first_hold_at_most, holds_at_most, pattern_worth, tubing_is_limited }
import ./pattern { Batch, can_cut }
import ./table_size { affordable_cells, exact_grid, grid_for, size_limit_of }

// `steps` is about how much work each search for the best pattern may take. There are two of them
// if the lengths are too finely divided for the knapsack's table.
pub fn by_points(job: Job, points: List<Whole>, steps: Int) -> Bound {
  require points.size == job.demands.size
  claim result.job == job

  measure_stocks(job, points, affordable_cells(job, longest_stock, steps), steps)
}

// Uses one exact table if a row of `cells` is long enough. Otherwise it tries every pattern, and if
// there are too many, it takes the better of two tables that round.
//
// The first few stocks may have limits that are `known` already. Only the rest are then measured,
// so the tables only have to be long enough for those.
pub fn measure_stocks(
  job: Job,
  points: List<Whole>,
  cells: Positive,
  steps: Int,
  known: [Whole] = [],
) -> Bound {
  require points.size == job.demands.size, known.size < job.stocks.size
  proved require first_hold_at_most(job, :points(points), known)
  claim result.job == job

  exact = exact_grid(job)
  grid = grid_for(job, known.size, cells)

  // With one stock, a step is a whole length, and the tables are fine enough for that.
  if grid != exact
      and job.stocks.size > 1
      and by_trying_all(job, points, known, effort.for_trying_all(steps)) is some(tried) {
    return tried
  }

  bound = with_rounded_spans(job, points, known, grid)
  if grid == exact { return bound }
  with_rounded_points(job, points, bound.per_length, known.size, cells).or_stronger(bound)
}

// Quick limits, which may be too high. Each is the lower of two, since the table sees the size
// limit, and the fractions round no span.
pub fn rough_limits(job: Job, points: List<Whole>, cells: Positive) -> List<Whole> {
  require points.size == job.demands.size
  claim holds_at_most(job, :points(points), result)

  tabled = with_rounded_spans(job, points, [], grid_for(job, longest_stock, cells)).per_length
  pieces = pieces_on_grid(job, points, 1)
  limits = List.filled_by(job.stocks.size, stock => {
    Whole(min(tabled[stock], highest_in_fractions(pieces, job.capacity(stock))))
  })

  prove every stock in 0..job.stocks.size {
    every pattern: List<Batch> {
      if can_cut(job, stock, pattern) {
        pattern_worth(job, :points(points), pattern) <= limits[stock]
      }
    }
  } by {
    tubing_is_limited(job)
    grid_keeps_pattern(job, points, 1, pieces, pattern)
  }

  limits
}

fn pieces_on_grid(job: Job, points: [Whole], grid: Positive) -> List<Piece> {
  List.filled_by(points.size, item => {
    Piece {
      weight: job.span(item) / grid,
      value: points[item],
      most: job.most_per_length(longest_stock, item),
    }
  })
}

// Returns none if there are too many patterns.
fn by_trying_all(job: Job, points: List<Whole>, known: [Whole], steps: Int) -> Bound? {
  require points.size == job.demands.size, known.size < job.stocks.size
  proved require first_hold_at_most(job, :points(points), known)
  claim if result is some(bound) { bound.job == job }

  pieces = pieces_on_grid(job, points, 1)
  var budget = Budget(steps), highest = copy known
  for stock in known.size..job.stocks.size {
    invariant highest.size == stock and first_hold_at_most(job, :points(points), highest)

    sizes = job.machine.max_sizes else Int.max_value()
    most = try highest_value(pieces, pieces.size, sizes, job.capacity(stock), edit budget)
    prove every pattern: List<Batch> {
      if can_cut(job, stock, pattern) { pattern_worth(job, :points(points), pattern) <= most }
    } by {
      tubing_is_limited(job)
      grid_keeps_pattern(job, points, 1, pieces, pattern)
    }

    highest.push(most)
  }

  Bound(job, :points(points), highest)
}

// Finds the most points for each span, measured in steps of `grid` ticks. If that doesn't divide
// the spans, rounding them down lets in patterns that miss by a hair, so the bound is true but
// weak.
fn with_rounded_spans(job: Job, points: List<Whole>, known: [Whole], grid: Positive) -> Bound {
  require points.size == job.demands.size, known.size < job.stocks.size
  proved require first_hold_at_most(job, :points(points), known)
  claim result.job == job and result.measure == :points(points)

  pieces = pieces_on_grid(job, points, grid)
  size_limit = size_limit_of(job, known.size)
  var values = highest_values(pieces, job.capacity(known.size) / grid, size_limit)
  keep_highest_so_far(edit values)
  highest = List.filled_by(job.stocks.size, stock => {
    known.get(stock) else Whole(values[job.capacity(stock) / grid])
  })

  measure = Measure.points(points)
  prove every stock in 0..job.stocks.size {
    every pattern: List<Batch> {
      if can_cut(job, stock, pattern) { pattern_worth(job, measure, pattern) <= highest[stock] }
    }
  } by {
    tubing_is_limited(job)
    grid_keeps_pattern(job, points, grid, pieces, pattern)
    prove is_allowed(pieces, pattern, pieces.size, size_limit, weight_of(pieces, pattern))
  }

  Bound(job, measure, highest)
}

fn keep_highest_so_far(edit values: [Int]) {
  claim every later in 0..values.size {
    every earlier in 0..=later { values[later] >= (old values)[earlier] }
  }

  for at in 1..values.size { values[at] = max(values[at], values[at - 1]) }
}

// Turns the table around, and finds the shortest span for each number of points up to `ceilings`.
// No span is rounded. The points may be, but that costs each piece less than one point in `cells`.
// The first `known_count` stocks are left out of the table, and keep their ceilings.
fn with_rounded_points(
  job: Job,
  points: List<Whole>,
  ceilings: [Whole],
  known_count: Size,
  cells: Positive,
) -> Bound {
  require points.size == job.demands.size, known_count < job.stocks.size
  proved require holds_at_most(job, :points(points), ceilings)
  claim result.job == job

  ceiling = max(ceilings[known_count..].max() else panic("there's a stock"), 1)
  divisor = Int(ceiling).ceil_div(cells)
  rounded = points.map(each => Whole(each / divisor))
  pieces = List.filled_by(points.size, item => {
    Piece {
      weight: rounded[item],
      value: -job.span(item),
      most: job.most_per_length(longest_stock, item),
    }
  })

  size_limit = size_limit_of(job, known_count)
  values = highest_values(pieces, ceiling / divisor, size_limit)
  highest = List.filled_by(job.stocks.size, stock => {
    if stock < known_count { return Whole(ceilings[stock] / divisor) }
    reachable = values[..ceilings[stock] / divisor + 1]
    Whole(
      reachable.find_last_where(value => value >= -job.capacity(stock))
        else panic("the empty pattern fits")
    )
  })

  prove every stock in 0..job.stocks.size {
    every pattern: List<Batch> {
      if can_cut(job, stock, pattern) {
        pattern_worth(job, :points(rounded), pattern) <= highest[stock]
      }
    }
  } by {
    tubing_is_limited(job)
    turning_keeps_pattern(job, rounded, pieces, pattern)
    rounding_adds_no_points(job, points, rounded, divisor, pattern)

    // No pattern that can be cut is beyond the end of the table.
    prove weight_of(pieces, pattern) <= ceilings[stock] / divisor
    prove is_allowed(pieces, pattern, pieces.size, size_limit, weight_of(pieces, pattern))
  }

  Bound(job, :points(rounded), highest)
}

proof fn grid_keeps_pattern(
  job: Job,
  points: List<Whole>,
  grid: Int,
  pieces: [Piece],
  pattern: [Batch],
) {
  require grid >= 1, pieces.size == job.demands.size, points.size == job.demands.size
  require every item, piece in pieces {
    span = job.demands[item].length + job.machine.kerf
    piece.weight == span / grid
      and piece.value == points[item]
      and piece.most == min(job.demands[item].quantity, job.capacity(longest_stock) / span)
  }

  require every batch in pattern { batch.item < pieces.size }
  require pattern_worth(job, :tubing, pattern) <= job.capacity(longest_stock)
  claim 0 <= weight_of(pieces, pattern) * grid <= pattern_worth(job, :tubing, pattern)
  claim value_of(pieces, pattern) == pattern_worth(job, :points(points), pattern)

  if pattern.last() is some(last) {
    grid_keeps_pattern(job, points, grid, pieces, pattern[..pattern.size - 1])
    span = job.demands[last.item].length + job.machine.kerf
    piece = pieces[last.item]
    prove last.count <= job.capacity(longest_stock) / span
    prove 0 <= min(last.count, piece.most) * piece.weight * grid <= last.count * span
  }
}

proof fn turning_keeps_pattern(job: Job, points: List<Whole>, pieces: [Piece], pattern: [Batch]) {
  require pieces.size == job.demands.size, points.size == job.demands.size
  require every item, piece in pieces {
    span = job.demands[item].length + job.machine.kerf
    piece.weight == points[item]
      and piece.value == -span
      and piece.most == min(job.demands[item].quantity, job.capacity(longest_stock) / span)
  }

  require every batch in pattern { batch.item < pieces.size }
  require pattern_worth(job, :tubing, pattern) <= job.capacity(longest_stock)
  claim 0 <= -value_of(pieces, pattern) <= pattern_worth(job, :tubing, pattern)
  claim weight_of(pieces, pattern) == pattern_worth(job, :points(points), pattern)

  if pattern.last() is some(last) {
    turning_keeps_pattern(job, points, pieces, pattern[..pattern.size - 1])
    span = job.demands[last.item].length + job.machine.kerf
    prove last.count <= job.capacity(longest_stock) / span
  }
}

proof fn rounding_adds_no_points(
  job: Job,
  points: List<Whole>,
  rounded: List<Whole>,
  divisor: Int,
  pattern: [Batch],
) {
  require divisor >= 1, rounded.size == points.size
  require every item in 0..points.size { rounded[item] == points[item] / divisor }
  claim 0
    <= pattern_worth(job, :points(rounded), pattern) * divisor
    <= pattern_worth(job, :points(points), pattern)

  if pattern.last() is some(last) {
    rounding_adds_no_points(job, points, rounded, divisor, pattern[..pattern.size - 1])
  }
}
