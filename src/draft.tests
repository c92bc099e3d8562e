import ./plan { Plan }
import ./samples { SmallJob, job_of, pattern_of }

test "the longest pieces go first" {
  expect greedy_plan(job_of(100, 0, [(60, 3), (50, 1), (20, 4)])) == [
    Run { pattern: pattern_of([(0, 1), (2, 2)]), times: 2 },
    Run { pattern: pattern_of([(0, 1)]), times: 1 },
    Run { pattern: pattern_of([(1, 1)]), times: 1 },
  ]
}

test "a greedy plan passes the check" (small: SmallJob) {
  job = small.job()
  expect Plan.check(job, greedy_plan(job)) is not none
}
