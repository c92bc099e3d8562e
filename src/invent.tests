import random
import ./model
import ./pattern { lay_out }
import ./samples {
  SmallJob, UpTo40, crowded_fine_jobs, job_of, job_with, limited, pattern_of, unlimited,
}

fn invented(job: Job, values: [F64]) -> List<Pattern> {
  var budget = Budget(1_000_000_000)
  better_patterns(job, job.quantities(), values, [1.0], 1e-9, Ration.whole_budget(), edit budget)
    .map(cutting => cutting.pattern)
}

// A stock length is worth 64 points.
fn check_against_model(job: Job, points: [UpTo40]) {
  values = List.filled_by(job.demands.size, item => F64(points[item]) / 64.0)
  exists = model.most_points(job, points) > 64
  found = invented(job, values)
  expect found.is_empty() != exists
  for pattern in found {
    expect lay_out(job, 0, pattern) is not none
    expect pattern.sum(batch => batch.count * points[batch.item]) > 64
    expect pattern.all(batch => batch.count <= job.demands[batch.item].quantity)
  }
}

test "a better pattern is found exactly when there is one" (small: SmallJob, points: [UpTo40; 5]) {
  check_against_model(small.job(), points)
}

test "a better pattern is found even if it fits, or others miss, by a hair" {
  var rng = random.new(1)
  for job in crowded_fine_jobs(2000) {
    // As in a nearly solved plan, each piece is worth about its share of the stock.
    points = List.filled_by(job.demands.size, item => {
      UpTo40((64 * job.span(item) / job.capacity(0) + rng.between(-2, 2)).clamp(1, 40))
    })

    check_against_model(job, points)
  }
}

test "a pattern with too many sizes isn't offered" {
  demands = [(50, 1), (30, 1), (20, 1)]
  expect invented(job_of(100, 0, demands, 3), [0.5, 0.4, 0.3])
    == [pattern_of([(0, 1), (1, 1), (2, 1)])]
  expect invented(job_of(100, 0, demands, 2), [0.5, 0.4, 0.3]).is_empty()
}

test "an exact fit that a coarse search skips is still found" {
  job = job_of(100_000, 0, [(60_000, 1), (40_001, 1), (40_000, 1)])
  expect invented(job, [0.59, 0.43, 0.42]) == [pattern_of([(0, 1), (2, 1)])]
}

test "a pattern that only fits with the shorter of two nearly equal pieces is found" {
  job = job_of(100_000_000, 0, [(59_999_999, 1), (40_000_002, 1), (40_000_001, 1)])
  expect invented(job, [0.59, 0.43, 0.42]) == [pattern_of([(0, 1), (2, 1)])]
}

test "each stock that's open gets the patterns that beat its own charge" {
  job = job_with([unlimited(100, 9), limited(70, 0, 1), limited(60, 0, 1)], 0, [(80, 1), (30, 9)])
  var budget = Budget(1_000_000)
  expect better_patterns(
    job,
    [1, 9],
    [0.9, 0.3],
    [1.0, none, 0.5],
    1e-9,
    Ration.whole_budget(),
    edit budget,
  ) == [Cutting { stock: 2, pattern: pattern_of([(1, 2)]) }]
}

test "once the ration is spent, only the coarse search runs" {
  job = job_of(100_000, 0, [(60_000, 1), (40_001, 1), (40_000, 1)])
  (values, is_found) = each(([0.59, 0.43, 0.42], false), ([0.0, 0.6, 0.6], true))
  var budget = Budget(1_000_000)
  ration = budget.ration(10)
  budget.spend(100_000)
  expect better_patterns(job, [1, 1, 1], values, [1.0], 1e-9, ration, edit budget).is_empty()
    != is_found
}
