// A proven minimum. A Bound can only be made here, where its claim has to be proved.
import ./job { Job }
import ./measure {
  Measure, holds_at_most, order_worth, plan_holds_the_order, tubing_is_limited, worth,
}
import ./plan { Run, fills, stock_taken }

pub type Limit = Int where it >= 1

// By this measure the order is worth `total`, and a stock length holds at most `per_length`.
pub type Bound {
  pub readonly job: Job,
  pub readonly measure: Measure,
  pub readonly total: i128,
  pub readonly per_length: Limit,
}
  claim @total == order_worth(@job, @measure, @job.demands.size) and @total >= 0
  claim holds_at_most(@job, @measure, @per_length)

// The fraction `total / per_length`, rounded up.
pub fn Bound.minimum(self) -> Int {
  claim (result - 1) * @per_length < @total <= result * @per_length
  claim every runs: List<Run> {
    if fills(@job, runs) { stock_taken(runs) >= result }
  } by {
    plan_holds_the_order(@job, @measure, @per_length, runs)
  }

  Int((@total + @per_length - 1) / @per_length)
}

pub fn by_tubing(job: Job) -> Bound {
  claim result.job == job

  proof tubing_is_limited(job)
  Bound { job, measure: :tubing, total: total_worth(job, :tubing), per_length: job.capacity() }
}

// The worth of all that's ordered of one item.
pub fn demand_worth(job: Job, measure: Measure, item: Size) -> i128 {
  require item < job.demands.size
  claim result == worth(job, measure, item, job.demands[item].quantity) and result >= 0

  quantity = job.demands[item].quantity
  match measure {
    :tubing => i128(quantity) * job.span(item)
  }
}

fn total_worth(job: Job, measure: Measure) -> i128 {
  claim result == order_worth(job, measure, job.demands.size) and result >= 0

  var total: i128 = 0
  for item in 0..job.demands.size {
    invariant total == order_worth(job, measure, item) and total >= 0

    total += demand_worth(job, measure, item)
  }

  total
}
