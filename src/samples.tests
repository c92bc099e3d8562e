// Jobs and patterns for the tests to share.
import ./job { Demand, Job, Machine, SizeLimit }
import ./pattern { Batch, Pattern }

// `demands` has a length in ticks and a quantity for each size, longest first.
pub fn job_of(stock: Int, kerf: Int, demands: [(Int, Int)], max_sizes: SizeLimit? = none) -> Job {
  Job {
    machine: Machine { stock, kerf, max_sizes },
    demands: demands.map(((length, quantity)) => Demand { length, quantity }),
  }
}

pub fn pattern_of(batches: [(Int, Int)]) -> Pattern {
  batches.map(((item, count)) => Batch { item, count })
}
