// Turns the fractional plan's values into exact fractions with one denominator. Their numerators
// are the pieces' *points*. Any points give a true minimum, so an error here can only weaken it.
import ./job { Job }
import ./knapsack { Whole }

// The denominator for values that aren't simple fractions. It's larger if the prices are finely
// divided, so that rounding the points costs much less than a step.
fn finest(job: Job) -> F64 { max(1e12, 1e6 * job.dearest_in_steps()) }

// Beyond this, a denominator is likelier to fit the values by chance than to be their own.
const largest_simple = 1e9

// The knapsack adds up points in an Int, so all that might share a length have to stay below this.
const most_points = 1_000_000_000_000_000_000

// `values` are in lengths of the dearest stock.
pub fn from_values(job: Job, values: [F64]) -> List<Whole> {
  // A search that was cut short may value a piece below 0, or above its share of a stock length.
  prices = job.relative_prices()
  var shares = List<F64>(), on_longest = 0.0
  for item, value in values {
    stock = job.cheapest_alone(item)
    share = prices[stock] / F64(job.most_per_length(stock, item))
    shares.push(min(value, share))
    on_longest += share * F64(job.most_per_length(0, item))
  }

  denominator = min(common_denominator(job, values) else finest(job), F64(most_points) / on_longest)
  shares.map(share => Whole((share * denominator).round().to_int_clamped(0, most_points)))
}

fn common_denominator(job: Job, values: [F64]) -> F64? {
  precision = 1.0 / finest(job)
  var common = 1.0
  for item, value in values {
    tolerance = precision / F64(job.most_per_length(0, item))
    common *= try denominator_of(
      max(value, 0.0) * common,
      tolerance * common,
      largest_simple / common,
    )
  }

  common
}

// Follows the number's continued fraction until it's close enough.
fn denominator_of(number: F64, tolerance: F64, largest: F64) -> F64? {
  var previous = 0.0, denominator = 1.0, rest = number
  while denominator <= largest {
    numerator = number * denominator
    if (numerator - numerator.round()).abs() <= tolerance * denominator { return denominator }
    rest = 1.0 / (rest - rest.floor())
    (previous, denominator) = (denominator, rest.floor() * denominator + previous)
  }

  none
}
