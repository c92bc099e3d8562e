import ./draft { greedy_plan }
import ./model
import ./plan { Plan, cost }
import ./samples { ListJob, job_with, limited, run_of, unlimited }

fn economized(job: Job, take runs: List<Run>) -> List<Run> {
  economize(job, edit runs)
  runs
}

test "a run is split when the cheaper stock runs out" {
  job = job_with([unlimited(100, 10), limited(60, 0, 2)], 0, [(50, 5)])
  expect economized(job, [run_of(5, [(0, 1)])]) == [run_of(3, [(0, 1)]), run_of(2, [(0, 1)], 1)]
}

test "a length that one move frees is used by the next" {
  job = job_with([unlimited(100, 10), limited(90, 0, 1), limited(40, 0, 1)], 0, [(80, 1), (30, 1)])
  expect economized(job, [run_of(1, [(0, 1)]), run_of(1, [(1, 1)], 1)])
    == [run_of(1, [(0, 1)], 1), run_of(1, [(1, 1)], 2)]
}

test "no better length is left over, and the plan costs no more" (listed: ListJob) {
  job = listed.job()
  runs = economized(job, greedy_plan(job))
  expect Plan.check(job, runs) is not none and model.is_thrifty(job, runs)
  expect cost(job, runs) <= cost(job, greedy_plan(job))
}
