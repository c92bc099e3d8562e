import random
import ./bound { by_size_limit, by_tubing }
import ./model
import ./samples { FineJob, ListJob, SmallJob, job_of, job_with, limited, textbook, unlimited }

test "points prove more than the tubing does" {
  expect by_tubing(textbook()).minimum() == 416
  bound = by_points(textbook(), [2, 2, 1, 0], 1_000_000)
  expect bound.total == 1809 and bound.per_length == [4] and bound.minimum() == 453
}

test "the size limit raises the minimum" {
  demands = [(3, 1), (2, 1), (1, 1)]
  expect by_points(job_of(100, 0, demands), [1, 1, 1], 1_000_000).minimum() == 1
  expect by_points(job_of(100, 0, demands, 2), [1, 1, 1], 1_000_000).minimum() == 2
}

test "no points on any grid rule out a real plan" (small: SmallJob, values: [u8; 5], steps: u8) {
  job = small.job()
  points = List.filled_by(job.demands.size, item => Whole(values[item]))
  expect by_points(job, points, Int(steps) * 10).minimum() <= model.fewest_lengths(job)
}

// The proof says that a stock length holds no more. If it can't hold as much, the minimum is weak.
test "however fine the lengths, some pattern holds as many points as the bound says" (
  fine: FineJob,
  values: [u8; 5],
) {
  job = fine.job()
  points = List.filled_by(job.demands.size, item => Whole(values[item]))
  expect by_points(job, points, 1_000_000).per_length[0] == model.most_points(job, points)
}

test "the minimum allows for the counts on hand, and is rounded up to the step" {
  job = job_with([unlimited(100, 10), limited(60, 4, 2), limited(20, 0, 5)], 0, [(30, 9)])
  expect by_tubing(job).minimum() == 14

  // Points can see that the shortest stock holds nothing.
  bound = by_points(job, [1], 1_000_000)
  expect bound.per_length == [3, 2, 0] and bound.minimum() == 26
}

test "no argument rules out a real plan from a list" (listed: ListJob, values: [u8; 5], steps: u8) {
  set_time_limit(120s)
  job = listed.job()
  points = List.filled_by(job.demands.size, item => Whole(values[item]))
  simple = by_tubing(job).or_stronger(by_size_limit(job))
  expect simple.or_stronger(by_points(job, points, Int(steps) * 10)).minimum()
    <= model.least_cost(job)
}

test "each stock's limit is its best pattern's points, whether or not all patterns can be tried" (
  listed: ListJob,
  values: [u8; 5],
) {
  set_time_limit(120s)
  var rng = random.new(5)
  job = samples.magnified(listed.job(), each(1, 1_000_000_007), 1000, edit rng)
  points = List.filled_by(job.demands.size, item => Whole(values[item]))
  most = List.filled_by(job.stocks.size, stock => Whole(model.most_points(job, points, stock)))
  expect by_points(job, points, 1_000_000).per_length == most
  expect with_rounded_points(job, points, most.map(held => Whole(held + 9)), 0, 10_000).per_length
    == most
  expect by_trying_all(job, points, [], 0) is none
}
