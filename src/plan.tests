import ./samples { job_of, pattern_of }

fn is_accepted(runs: [Run]) -> Bool {
  Plan.check(job_of(100, 1, [(40, 4), (10, 2)]), runs) is not none
}

fn run_of(times: Int, batches: [(Int, Int)]) -> Run { Run { pattern: pattern_of(batches), times } }

test "a plan that makes exactly the order is accepted" {
  expect is_accepted([run_of(2, [(0, 2), (1, 1)])])
  expect is_accepted([run_of(4, [(0, 1)]), run_of(1, [(1, 2)])])
}

test "a missing piece, a spare piece and an overfull length are each refused" {
  expect not is_accepted([])
  expect not is_accepted([run_of(2, [(0, 2)]), run_of(1, [(1, 1)])])
  expect not is_accepted([run_of(2, [(0, 2)]), run_of(1, [(1, 3)])])
  expect not is_accepted([run_of(1, [(0, 2), (1, 2)]), run_of(1, [(0, 2)])])
}

test "runs of one pattern are joined, and the longest comes first" {
  expect tidied([run_of(3, [(0, 1)]), run_of(2, [(1, 1)]), run_of(2, [(1, 1)])])
    == [run_of(4, [(1, 1)]), run_of(3, [(0, 1)])]
}
