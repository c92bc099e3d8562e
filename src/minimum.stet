// Raises a minimum toward the fractional plan's cost, which is the most that points can prove.
import ./bound { Bound }
import ./coil
import ./effort
import ./fractional { Fractional }
import ./integers { Whole }
import ./job { Job, longest_stock, price_step }
import ./point_bound { by_points, measure_stocks, rough_limits }
import ./points { from_values, in_full }
import ./table_size { affordable_cells, exact_grid, grid_for }

// Points that are easy to read come first. With one stock they're fine enough, since a step is then
// a whole length.
pub fn raise_minimum(edit proven: Bound, fractional: Fractional, steps: Int) {
  claim proven.job == old proven.job
  claim identical(proven, old proven) or proven.minimum() > (old proven).minimum()

  try_points(edit proven, fractional, from_values, steps)
  if proven.job.stocks.size > 1 {
    try_points(edit proven, fractional, in_full, effort.for_second_try(steps))
  }
}

fn try_points(
  edit proven: Bound,
  fractional: Fractional,
  to_points: fn(Job, [F64]) -> List<Whole>,
  steps: Int,
) {
  if not could_raise(fractional, proven) { return }
  piece_points = to_points(proven.job, fractional.values(proven.job))
  rival = bound_from(proven.job, fractional, piece_points, steps)
  proven = proven.or_stronger(rival)
}

// A fractional plan that's only this many steps above a minimum is no reason to look for a higher
// one.
const rounding_error = 1e-7

fn could_raise(fractional: Fractional, proven: Bound) -> Bool {
  job = proven.job
  minimum_in_steps = F64(proven.minimum() / price_step(job.stocks))
  fractional.cost(job) * job.dearest_in_steps() > minimum_in_steps + rounding_error
}

fn bound_from(job: Job, fractional: Fractional, piece_points: List<Whole>, steps: Int) -> Bound {
  claim result.job == job

  var proven = by_points(job, piece_points, steps)
  for coil_count in coil_counts(job, fractional) {
    if could_raise(fractional, proven) {
      proven = proven.or_stronger(with_coils_apart(job, piece_points, coil_count, steps))
    }
  }

  proven
}

// How many of the longest stocks to set apart: first the coils beside every stock that the plan
// uses, and then the coils beside every unlimited one that it uses.
fn coil_counts(job: Job, fractional: Fractional) -> List<Size> {
  used = fractional.stocks_in_use()
  unlimited = used.filter(stock => job.stocks[stock].on_hand is none)
  var counts = List<Size>()
  for longest in [used.min(), unlimited.min()] {
    short = longest else continue
    count = coil.count_beside(job, short)
    if count > 0 { counts.push_unique(count) }
  }

  counts
}

// A table that's long enough for a coil is too coarse for short stocks, and a coil has too many
// patterns to try. So this settles for a rough limit on each of the first `coil_count` stocks, and
// measures the rest as if those weren't there. Returns none if `by_points` has nothing to round.
fn with_coils_apart(job: Job, piece_points: List<Whole>, coil_count: Size, steps: Int) -> Bound? {
  require piece_points.size == job.demands.size, coil_count < job.stocks.size
  claim if result is some(bound) { bound.job == job }

  if grid_for(job, longest_stock, affordable_cells(job, longest_stock, steps)) == exact_grid(job) {
    return none
  }

  table_steps = effort.for_second_try(steps)
  rough = rough_limits(job, piece_points, affordable_cells(job, longest_stock, table_steps))
  cells = affordable_cells(job, coil_count, table_steps)
  measure_stocks(job, piece_points, cells, steps, known: rough[..coil_count])
}
