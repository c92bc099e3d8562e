import ./samples { job_of, job_with, limited, run_of, unlimited }

fn is_accepted(runs: [Run]) -> Bool {
  Plan.check(job_of(100, 1, [(40, 4), (10, 2)]), runs) is not none
}

test "a plan that makes exactly the order is accepted" {
  expect is_accepted([run_of(2, [(0, 2), (1, 1)])])
  expect is_accepted([run_of(4, [(0, 1)]), run_of(1, [(1, 2)])])
}

test "a missing piece, a spare piece and an overfull length are each refused" {
  expect not is_accepted([])
  expect not is_accepted([run_of(2, [(0, 2)]), run_of(1, [(1, 1)])])
  expect not is_accepted([run_of(2, [(0, 2)]), run_of(1, [(1, 3)])])
  expect not is_accepted([run_of(1, [(0, 2), (1, 2)]), run_of(1, [(0, 2)])])
}

fn with_leftovers() -> Job {
  job_with([unlimited(100, 10), limited(60, 3, 2)], 0, [(50, 5), (9, 4)])
}

test "runs of one stock and pattern are joined, and the longest comes first" {
  runs = [run_of(3, [(0, 1)]), run_of(2, [(1, 1)]), run_of(2, [(0, 1)], 1), run_of(2, [(1, 1)])]
  expect tidied(proof_only(with_leftovers()), runs)
    == [run_of(4, [(1, 1)]), run_of(3, [(0, 1)]), run_of(2, [(0, 1)], 1)]
}

test "a plan may take all that's on hand, and no more" {
  job = with_leftovers()
  runs = [run_of(2, [(0, 1)], 1), run_of(3, [(0, 1)])]
  expect Plan.check(job, runs + [run_of(1, [(1, 4)])]) is not none
  expect Plan.check(job, runs + [run_of(1, [(1, 4)], 1)]) is none
  expect cost(job, runs) == 36
}
