import ./samples { job_of, textbook }

test "the last few pieces of a size count against the size limit" {
  job = job_of(100, 0, [(20, 6), (10, 11)], 1)
  expect by_tubing(job).minimum() == 3 and by_size_limit(job)?.minimum() == 4
  expect by_size_limit(textbook()) is none
}
