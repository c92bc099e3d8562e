import ./draft { greedy_plan }
import ./plan { Plan, lengths_used }
import ./samples { ListJob, SmallJob, textbook }

fn rounded_plan(job: Job, steps: Int) -> List<Run> {
  var budget = Budget(steps)
  fractional = Fractional.solve(job, edit budget)
  whole_lengths(job, fractional, edit budget)
}

test "rounding finds the textbook's answer, which a greedy plan misses" {
  expect lengths_used(rounded_plan(textbook(), 1_000_000)) == 453
  expect lengths_used(greedy_plan(textbook())) > 453
}

test "a rounded plan passes the check wherever the budget runs out" (small: SmallJob, steps: u16) {
  job = small.job()
  expect Plan.check(job, rounded_plan(job, steps)) is not none
  expect Plan.check(textbook(), rounded_plan(textbook(), steps)) is not none
}

test "a rounded plan from a list passes the check wherever the budget runs out" (
  listed: ListJob,
  steps: u16,
) {
  job = listed.job()
  expect Plan.check(job, rounded_plan(job, Int(steps) * 4)) is not none
}
