import ./draft { greedy_plan }
import ./plan { Plan, lengths_used }
import ./samples { ListJob, SmallJob, job_of }

test "planning a few lengths again mends a greedy plan" {
  job = job_of(100, 0, [(51, 60), (27, 60), (26, 60), (23, 120)])
  var runs = greedy_plan(job), budget = Budget(100 * steps_per_round)
  expect lengths_used(runs) == 110
  lower_cost(job, edit runs, 90, edit budget)
  expect lengths_used(runs) == 90 and Plan.check(job, runs) is not none
  expect not budget.is_spent()
}

test "an improved plan stays valid, and never gets longer" (small: SmallJob) {
  job = small.job()
  var runs = greedy_plan(job), budget = Budget(3 * steps_per_round)
  lower_cost(job, edit runs, 0, edit budget)
  expect Plan.check(job, runs) is not none
  expect lengths_used(runs) <= lengths_used(greedy_plan(job))
}

test "an improved plan from a list stays within the counts, and never costs more" (
  listed: ListJob,
) {
  job = listed.job()
  var runs = greedy_plan(job), budget = Budget(3 * steps_per_round)
  lower_cost(job, edit runs, 0, edit budget)
  expect Plan.check(job, runs) is not none and cost(job, runs) <= cost(job, greedy_plan(job))
}
