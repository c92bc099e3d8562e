import ./model
import ./samples { SmallJob, job_of, textbook }

fn solved(job: Job) -> Solution { solve(job, 100_000_000) }

test "the true fewest lengths is between the minimum and the plan" (small: SmallJob) {
  set_time_limit(120s)
  job = small.job()
  solution = solved(job)
  expect solution.bound.minimum() <= model.fewest_lengths(job) <= lengths_used(solution.plan.runs)
}

test "a plan that wastes nothing is best" {
  expect solved(job_of(101, 1, [(50, 6)])).verdict() == :best
}

test "an empty order needs no stock" {
  solution = solved(job_of(100, 1, []))
  expect solution.plan.runs.is_empty() and solution.verdict() == :best
}

test "a plan for a machine that cuts one size at a time is always best" (small: SmallJob) {
  expect solved(SmallJob { ..small, max_sizes: 1 }.job()).verdict() == :best
}

test "with no work to spare there's still a plan, and it isn't called best" {
  hurried = solve(textbook(), 0)
  expect hurried.bound.minimum() == 416 and hurried.verdict() is :above_minimum(_)
  expect solved(textbook()).verdict() == :best
}
