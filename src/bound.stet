// A proven minimum, and the two that only take counting. point_bound.stet finds one from points.
// Whoever makes a Bound has to prove that no length holds more than it says.
import ./integers { Whole }
import ./job { Job, is_plain, longest_stock, price_step }
import ./measure {
  Measure, each_batch_is_worth_one, holds_at_most, order_worth, pattern_worth, plan_holds_the_order,
  tubing_adds_up, tubing_is_limited, worth,
}
import ./pattern { Batch, can_cut }
import ./plan { Run, cost_is_in_steps, cost_of, fills, plain_cost_is_lengths, stock_taken }
import ./room { MixedNumber, is_least_cost, least_cost }

// By this measure the order is worth `total`, and a length of each stock holds at most
// `per_length[stock]`. So no plan costs less than `cost`.
pub type Bound {
  pub readonly job: Job,
  pub readonly measure: Measure,
  pub readonly total: i128,
  pub readonly per_length: List<Whole>,
  pub readonly cost: MixedNumber,
}
  claim @total == order_worth(@job, @measure, @job.demands.size) and @total >= 0
  claim holds_at_most(@job, @measure, @per_length)
  claim is_least_cost(@job, @per_length, @total, @cost)
  claim if @job.stocks is [only] {
    @cost.numerator() * @per_length[0] == @total * only.price * @cost.denominator
  }

pub fn Bound.new(job: Job, measure: Measure, per_length: List<Whole>) -> Bound {
  proved require holds_at_most(job, measure, per_length)

  total = total_worth(job, measure)
  Bound { job, measure, total, per_length, cost: least_cost(job, per_length, total) }
}

// The cost, rounded up to the step.
pub fn Bound.minimum(self) -> i128 {
  spec step = price_step(@job.stocks)
  claim result % step == 0
  claim (result - step) * @cost.denominator < @cost.numerator() <= result * @cost.denominator
  claim every runs: List<Run> {
    if fills(@job, runs) { cost_of(@job, runs) >= result }
  } by {
    plan_holds_the_order(@job, @measure, @per_length, runs)
    cost_is_in_steps(@job, runs, price_step(@job.stocks))
  }

  // For a plain stock, it's `total / per_length` rounded up, and that's a number of lengths.
  claim if is_plain(@job.stocks) and @per_length[0] >= 1 {
    (result - 1) * @per_length[0] < @total <= result * @per_length[0]
  }

  claim every runs: List<Run> {
    if is_plain(@job.stocks) and fills(@job, runs) { stock_taken(runs) >= result }
  } by {
    plan_holds_the_order(@job, @measure, @per_length, runs)
    plain_cost_is_lengths(@job, runs)
  }

  @cost.rounded_up(price_step(@job.stocks))
}

// Keeps this bound unless the other has a higher minimum.
pub fn Bound.or_stronger(take self, take other: Bound?) -> Bound {
  if other is some(rival) and rival.minimum() > @minimum() { rival } else { self }
}

pub fn by_tubing(job: Job) -> Bound {
  claim result.job == job
  claim every at, stock in job.stocks {
    result.per_length[at] == max(stock.length - job.machine.trim, 0) + job.machine.kerf
  }

  claim result.total
    == job.demands.sum(demand => demand.quantity * (demand.length + job.machine.kerf))

  proof tubing_is_limited(job)
  proof tubing_adds_up(job, job.demands.size)
  Bound(job, :tubing, List.filled_by(job.stocks.size, stock => Whole(job.capacity(stock))))
}

// This sees what fractions can't: the last few pieces of a size still take up one of the sizes that
// a pattern may have. It's exact for one stock, on a machine that cuts one size at a time.
pub fn by_size_limit(job: Job) -> Bound? {
  claim if result is some(bound) { bound.job == job }

  limit = try job.machine.max_sizes
  prove every stock in 0..job.stocks.size {
    every pattern: List<Batch> {
      if can_cut(job, stock, pattern) { pattern_worth(job, :alone, pattern) <= limit }
    }
  } by {
    tubing_is_limited(job)
    each_batch_is_worth_one(job, pattern)
  }

  Bound(job, :alone, List.filled(job.stocks.size, Whole(limit)))
}

// The worth of all that's ordered of one item.
pub fn demand_worth(job: Job, measure: Measure, item: Size) -> i128 {
  require item < job.demands.size
  claim result == worth(job, measure, item, job.demands[item].quantity) and result >= 0

  quantity = job.demands[item].quantity
  match measure {
    :tubing => i128(quantity) * job.span(item)
    :alone => Int(quantity).ceil_div(job.capacity(longest_stock) / job.span(item))
    :points(points) => i128(quantity) * points[item]
  }
}

fn total_worth(job: Job, measure: Measure) -> i128 {
  claim result == order_worth(job, measure, job.demands.size) and result >= 0

  var total: i128 = 0
  for item in 0..job.demands.size { total += demand_worth(job, measure, item) }

  total
}
