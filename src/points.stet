// Turns the fractional plan's values into exact fractions with one denominator. Their numerators
// are the pieces' *points*. Any points give a true minimum, so an error here can only weaken it.
import ./integers { Whole }
import ./job { Job, longest_stock }

// The denominator for values that aren't simple fractions.
const finest = 1_000_000_000_000

// A float has no more digits than this.
const full_precision = 1e16

// Beyond this, a denominator is likelier to fit the values by chance than to be their own.
const largest_simple = 1e9

// The knapsack adds up points in an Int, so all that might share a length have to stay below this.
const most_points = 1_000_000_000_000_000_000

// `values` are in lengths of the dearest stock.
pub fn from_values(job: Job, values: [F64]) -> List<Whole> {
  denominator = common_denominator(job, values) else F64(finest)
  scaled(job, values, denominator).map(points => whole(points.round()))
}

// These are harder to read, but a step may be a ten-billionth of a price. None is rounded up, since
// a very cheap stock that then held a hair too much would lower the price of every point.
pub fn in_full(job: Job, values: [F64]) -> List<Whole> {
  scaled(job, values, full_precision).map(points => whole(points.floor()))
}

fn whole(points: F64) -> Whole { Whole(points.to_int_clamped(0, most_points)) }

fn scaled(job: Job, values: [F64], denominator: F64) -> List<F64> {
  // A search that was cut short may value a piece below 0, or above its share of a stock length.
  prices = job.relative_prices()
  var shares = List<F64>(), on_longest = 0.0
  for item, value in values {
    stock = job.cheapest_alone(item)
    share = prices[stock] / F64(job.most_per_length(stock, item))
    shares.push(min(value, share))
    on_longest += share * F64(job.most_per_length(longest_stock, item))
  }

  scale = min(denominator, F64(most_points) / on_longest)
  shares.map(share => share * scale)
}

fn common_denominator(job: Job, values: [F64]) -> F64? {
  var common = 1.0
  for item, value in values {
    tolerance = 1.0 / F64(finest) / F64(job.most_per_length(longest_stock, item))
    common *= try denominator_of(
      max(value, 0.0) * common,
      tolerance * common,
      largest_simple / common,
    )
  }

  common
}

// Follows the number's continued fraction until it's close enough.
fn denominator_of(number: F64, tolerance: F64, largest: F64) -> F64? {
  var previous = 0.0, denominator = 1.0, rest = number
  while denominator <= largest {
    numerator = number * denominator
    if (numerator - numerator.round()).abs() <= tolerance * denominator { return denominator }
    rest = 1.0 / (rest - rest.floor())
    (previous, denominator) = (denominator, rest.floor() * denominator + previous)
  }

  none
}
