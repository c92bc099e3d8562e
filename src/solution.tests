import random
import tasks
import ./job { SizeLimit, Stock }
import ./model
import ./plan { lengths_used }
import ./point_bound { by_points }
import ./points
import ./samples {
  ListJob, SmallJob, crowded_fine_jobs, crowded_job, crowded_list_job, job_of, textbook,
  with_crushed_ends,
}

fn solved(job: Job) -> Solution { solve(job, 100_000_000) }

// Returns how many lengths the plan could have saved.
fn check_against_model(job: Job) -> Int {
  solution = solved(job)
  (minimum, used) = (solution.bound.minimum(), lengths_used(solution.plan.runs))
  fewest = model.fewest_lengths(job)
  expect minimum == max(model.fractional_minimum(job), model.size_limit_minimum(job))
  expect minimum <= fewest <= used <= fewest + 1
  used - fewest
}

expect model.fractional_minimum(textbook()) == 453

test "the minimum is as high as fractions can prove, and the plan is within 1 of the fewest" (
  small: SmallJob,
) {
  set_time_limit(120s)
  _ = check_against_model(small.job())
}

test "the minimum is as high as fractions can prove when patterns fit, or miss, by a hair" {
  set_time_limit(120s)
  for job in crowded_fine_jobs(300) { _ = check_against_model(job) }
}

// Few drawn jobs need the search at all, so this picks out some that do.
fn jobs_that_greed_gets_wrong(count: Int) -> List<Job> {
  var rng = random.new(1), jobs = List<Job>()
  while jobs.size < count {
    job = crowded_job(edit rng).job()
    greedy = lengths_used(draft.greedy_plan(job))
    if greedy > model.fractional_minimum(job) and greedy > model.fewest_lengths(job) {
      jobs.push(job)
    }
  }

  jobs
}

// README.md gives this figure. The search is a heuristic, so it does miss a few.
test "nearly every tiny job that a greedy plan gets wrong is given the fewest lengths" {
  set_time_limit(120s)
  expect jobs_that_greed_gets_wrong(500).count(job => check_against_model(job) == 0) >= 499
}

test "a plan that wastes nothing is best" {
  expect solved(job_of(101, 1, [(50, 6)])).verdict() == :best
}

test "an empty order needs no stock" {
  solution = solved(job_of(100, 1, []))
  expect solution.plan.runs.is_empty() and solution.verdict() == :best
}

test "a plan for a machine that cuts one size at a time is always best" (small: SmallJob) {
  expect solved(SmallJob { ..small, max_sizes: 1 }.job()).verdict() == :best
}

test "with no work to spare there's still a plan, and it isn't called best" {
  hurried = solve(textbook(), 0)
  expect hurried.bound.minimum() == 416 and hurried.verdict() is :above_minimum(_)
  expect solved(textbook()).verdict() == :best
}

// A table of every pair of these sizes would take 288 MB.
test "a few long reels with thousands of sizes are planned in little memory" {
  job = job_of(5_000_000, 1, List.filled_by(6000, item => (7000 - item, 1)), max_sizes: 1000)
  verdict = tasks.isolated(tasks.Limits { memory: 32 << 20 }, () => solved(job).verdict())

  // The greedy plan isn't best, so the search did run.
  expect verdict == :above_minimum(1)
}

// These are 48 inch sticks and a 1/32 inch blade, in millimeters. Some patterns miss by a hair.
test "lengths with four decimal places get the fractional plan's minimum" {
  job = job_of(1219_2000, 7938, [(171_4500, 101), (25_4000, 14_806)])
  solution = solve(job, 30_000_000_000)
  expect solution.bound.minimum() == 337 and solution.verdict() == :best
}

test "a short plan isn't stuck with the way that it was first rounded" {
  solution = solved(job_of(22, 0, [(8, 3), (3, 3), (1, 2)], max_sizes: 2))
  expect lengths_used(solution.plan.runs) == 2
}

// Returns whether the plan is the cheapest that there is.
fn check_list_against_model(job: Job, steps: Int = 100_000_000) -> Bool {
  solution = solve(job, steps)
  (minimum, spent) = (solution.bound.minimum(), cost(job, solution.plan.runs))
  least = model.least_cost(job)
  expect model.fractional_minimum(job) <= minimum <= least <= spent <= least + job.dearest_price()
  expect (solution.verdict() == :best) == (spent == minimum)
  expect model.is_thrifty(job, solution.plan.runs)
  spent == least
}

test "from a list, the minimum is as high as fractions can prove, and no plan costs less" (
  listed: ListJob,
) {
  set_time_limit(120s)
  _ = check_list_against_model(listed.job())
}

// README.md gives this figure.
test "nearly every tiny job with a list is given the cheapest plan" {
  set_time_limit(120s)
  var rng = random.new(3), cheapest = 0
  for _ in 0..300 {
    if check_list_against_model(crowded_list_job(edit rng).job(), 3_000_000_000) { cheapest += 1 }
  }

  expect cheapest >= 297
}

test "a list of one stock gives the same plan and minimum as --stock, at its price" (
  small: SmallJob,
) {
  set_time_limit(120s)
  job = small.job()
  priced = solved(Job { ..job, stocks: [samples.unlimited(small.stock, 12_3457)] })
  expect priced.plan.runs == solved(job).plan.runs
  expect priced.bound.minimum() == solved(job).bound.minimum() * 12_3457
}

test "the minimum is as high as fractions can prove, however fine the prices and the lengths" {
  set_time_limit(120s)
  (length_scale, price_scale) = (each(1, 1_000_000_007), each(1009, 1_000_003, 249_999_991))
  var rng = random.new(4)
  for _ in 0..500 {
    job = samples.magnified(crowded_list_job(edit rng).job(), length_scale, price_scale, edit rng)
    expect solve(job, 20_000_000).bound.minimum() >= model.fractional_minimum(job)
  }
}

test "a stock that's a billion times cheaper than another doesn't weaken the minimum" {
  stocks = [samples.unlimited(1819, 4_721_990_463), samples.unlimited(1329, 5)]
  job = samples.job_with(stocks, 1, [(1369, 2), (1316, 2), (248, 3)], max_sizes: 1)
  expect solved(job).bound.minimum() == 2 * 4_721_990_463 + 3 * 5
}

fn expect_same_answer(trimmed: Job, shorter: Job) {
  (actual, expected) = (solved(trimmed), solved(shorter))
  expect actual.plan.runs == expected.plan.runs
  expect actual.bound.minimum() == expected.bound.minimum()
}

test "a trim gives the same plan and minimum as typing shorter stocks" {
  set_time_limit(120s)
  var rng = random.new(6)
  for _ in 0..200 {
    listed = crowded_list_job(edit rng)
    for job in [listed.small.job(), listed.job()] {
      expect_same_answer(with_crushed_ends(job, rng.between(1, 100)), job)
    }
  }
}

test "a stock that the trim uses up changes neither the step nor the minimum" {
  stub = each(samples.unlimited(10, 1), samples.limited(10, 0, 500), samples.limited(3, 7, 1))
  job = samples.job_with([samples.unlimited(110, 10), stub], 2, [(30, 7)])
  shorter = samples.job_with([samples.unlimited(100, 10)], 2, [(30, 7)])
  expect_same_answer(samples.with_trim(job, 10).without_stubs(), shorter)
}

test "no plan that trims costs less than the minimum, even from the stubs" (
  listed: ListJob,
  trim: samples.UpTo40,
) {
  set_time_limit(120s)
  whole = listed.job()
  demands = whole.demands.filter(demand => trim + demand.length <= listed.small.stock)
  job = samples.with_trim(Job { ..whole, demands }, trim)
  expect model.least_cost(job.without_stubs()) == model.least_cost(job)
  _ = check_list_against_model(job.without_stubs())
}

test "a coil adds 1% at most, even if the order has far too many sizes to search" {
  set_time_limit(120s)
  short = samples.unlimited(3000_0000, 23)
  coil = each(samples.unlimited(100_000_0000, 700), samples.limited(100_000_0000, 700, 20))
  var rng = random.new(7)
  for _ in 0..50 {
    (most, max_sizes) = (rng.between(5, 200), rng.between(1, 8))
    demands = List.filled_by(750, item => ((800 - item) * 1_0000, rng.between(1, most)))
    without = samples.job_with([short], 1_5000, demands, SizeLimit(max_sizes))
    job = Job { ..without, stocks: [coil, short] }
    expect 100 * cost(job, solve(job, 0).plan.runs)
      <= 101 * cost(without, solve(without, 0).plan.runs)
  }
}

test "a small order gets the fractional plan's minimum beside a coil that it doesn't use" {
  set_time_limit(120s)
  (times, minimum) = each((1, 1179_8600), (10, 11_798_5300))
  stocks = [samples.unlimited(304_800_0000, 4500_0000), samples.unlimited(1219_2000, 9_0100)]
  demands = [(258_0000, 300), (89_3000, 400), (72_8000, 100), (42_0000, 900)]
  job = samples.job_with(stocks, 7938, demands.map(((length, count)) => (length, count * times)))
  expect solve(job, 30_000_000_000).bound.minimum() == minimum
}

// Counting how often each size appears can prove more, but that count is for the longest stock.
fn minimum_from_fractions(job: Job) -> i128 {
  proven = solved(job).bound
  if proven.measure is not :alone { return proven.minimum() }
  var budget = Budget(100_000_000)
  fractional = Fractional.solve(job, edit budget)
  by_points(job, points.in_full(job, fractional.values(job)), budget.left).minimum()
}

// A stock that holds nothing stands in for the coil, so that the step is the same.
test "no coil that's too dear to use lowers a small order's minimum" {
  set_time_limit(120s)
  var rng = random.new(8)
  for _ in 0..60 {
    demands = List.filled_by(rng.between(2, 5), item => {
      ((3000 - 540 * item - rng.below(540)) * 1000, rng.between(1, 5000))
    })

    short = samples.unlimited(rng.between(1000_0, 1500_0) * 1000, 9_0100)
    length = rng.between(10_000, 500_000) * 1_0000
    coil = Stock { length, price: length / 50, on_hand: if rng.below(2) == 0 { none } else { 3 } }
    job = samples.job_with([coil, short], 7938, demands, SizeLimit.of(rng.below(4)))
    without = Job { ..job, stocks: [short, Stock { ..coil, length: 1 }] }
    expect solved(job).bound.minimum() >= minimum_from_fractions(without)
  }
}

test "a coil that's used up doesn't blur the measure of a short stock" {
  stocks = [samples.limited(120_033_9616, 112_357_2404, 1), samples.unlimited(2, 1_1952)]
  job = samples.job_with(stocks, 1, [(2, 26), (1, 1_000_000_000)], max_sizes: 3)
  solution = solved(job)
  expect cost(job, solution.plan.runs) - solution.bound.minimum() < 1_1952
}
