import random
import ./job { SizeLimit }
import ./model
import ./pattern { lay_out }
import ./samples { ListJob, SmallJob, UpTo3, job_of, textbook }

fn solved(job: Job) -> Fractional {
  var budget = Budget(1_000_000_000)
  Fractional.solve(job, edit budget)
}

fn takes_about(job: Job, lengths: F64) -> Bool { (solved(job).cost(job) - lengths).abs() < 1e-9 }

test "the textbook's order takes 452.25 lengths" { expect takes_about(textbook(), 452.25) }

test "a size limit makes the plan longer" {
  demands = [(50, 1), (30, 1), (20, 1)]
  expect takes_about(job_of(100, 0, demands), 1.0)
  expect takes_about(job_of(100, 0, demands, 2), 1.5)
  expect takes_about(job_of(100, 0, demands, 1), 3.0)
}

// By duality, these conditions together mean that the plan is the best.
fn check_is_optimal(job: Job) {
  fractional = solved(job)
  basis = fractional.basis
  var made = List.filled(job.demands.size, 0.0)
  var taken = List.filled(job.stocks.size, 0.0)
  var cost = 0.0
  for position, column in basis.columns {
    amount = basis.amounts[position]
    expect amount > -1e-6
    if column.role is not :cut { continue }
    stock = column.stock else panic("a cut has a stock")
    expect lay_out(job, stock, column.pattern) is not none
    taken[stock] += amount
    cost += amount * fractional.prices[stock]
    for batch in column.pattern { made[batch.item] += amount * F64(batch.count) }
  }

  for item, demand in job.demands { expect made[item] > F64(demand.quantity) - 1e-6 }
  expect (cost - fractional.cost(job)).abs() < 1e-5
  for at, stock in job.stocks {
    if stock.on_hand is some(count) { expect taken[at] < F64(count) + 1e-6 }
    expect basis.premium(at) > -1e-8
    for counts in model.all_patterns(job, at) {
      var value = 0.0
      for item, count in counts { value += F64(count) * basis.values[item] }
      expect value < fractional.charge(at) + 1e-8
    }
  }
}

test "a fractional plan costs what its pieces are worth, and no pattern is worth more" (
  small: SmallJob,
) {
  check_is_optimal(small.job())
}

test "a fractional plan from a list is the cheapest that stays within the counts" (
  listed: ListJob,
) {
  check_is_optimal(listed.job())
}

// A draft turns a bad pattern down without a word, so this is where one would be noticed.
test "every pattern can be cut, even with more lengths than the coarse search tells apart" (
  seed: u64,
  max_sizes: UpTo3,
) {
  var rng = random.new(seed)
  demands =
    List.filled_by(12, item => ((12 - item) * 40_000 - rng.below(40_000), rng.between(1, 50)))
  job = job_of(1_000_000, rng.below(1000), demands, SizeLimit.of(max_sizes))
  var budget = Budget(2_000_000)
  fractional = Fractional.solve(job, edit budget)
  in_use = fractional.basis.columns.map(column => column.pattern)
  for pattern in in_use + fractional.spares.map(spare => spare.pattern) {
    expect lay_out(job, 0, pattern) is not none
  }
}
