import tasks
import ./model
import ./plan { Plan }
import ./samples { ListJob, SmallJob, job_of, job_with, limited, pattern_of, run_of, unlimited }

test "the longest pieces go first" {
  expect greedy_plan(job_of(100, 0, [(60, 3), (50, 1), (20, 4)])) == [
    Run { stock: 0, pattern: pattern_of([(0, 1), (2, 2)]), times: 2 },
    Run { stock: 0, pattern: pattern_of([(0, 1)]), times: 1 },
    Run { stock: 0, pattern: pattern_of([(1, 1)]), times: 1 },
  ]
}

test "each length gets the longest wanted piece that fits, until none does" (small: SmallJob) {
  job = small.job()
  var wanted = job.quantities()
  for run in greedy_plan(job) {
    for _ in 0..run.times {
      var counts = List.filled(wanted.size, 0), pattern = List<Batch>()
      for item in 0..wanted.size {
        while wanted[item] > 0 and model.is_possible(job, 0, counts[..item] + [counts[item] + 1]) {
          counts[item] += 1
          wanted[item] -= 1
        }

        if counts[item] > 0 { pattern.push(Batch { item, count: counts[item] }) }
      }

      expect run.pattern == pattern
    }
  }
}

test "a greedy plan passes the check" (small: SmallJob) {
  job = small.job()
  expect Plan.check(job, greedy_plan(job)) is not none
}

test "a pattern that the machine can't cut is turned down, and there's still a plan" {
  job = job_of(100, 1, [(50, 2), (20, 2), (10, 2)], max_sizes: 2)
  too_long = pattern_of([(0, 2)])
  too_many_sizes = pattern_of([(0, 1), (1, 1), (2, 1)])
  var draft = Draft(job)
  expect draft.add(0, each(too_long, too_many_sizes), 1) == 0
  expect draft.finish_greedily() == greedy_plan(job)
}

test "only the wanted part of a pattern is added, for as long as all of it is wanted" {
  var draft = Draft(job_of(100, 1, [(50, 5), (20, 2)]))
  expect draft.add(0, pattern_of([(0, 1), (1, 1)]), 9) == 2 and draft.wanted == [3, 0]
  expect draft.add(0, pattern_of([(0, 1), (1, 1)]), 2) == 2 and draft.wanted == [1, 0]
}

test "a greedy plan for 200,000 sizes is quick" {
  job = job_of(200_000, 0, List.filled_by(200_000, item => (200_000 - item, 1)))
  expect tasks.isolated(tasks.Limits { cpu: :total(1s) }, () => greedy_plan(job).size) == 100_001
}

test "a stock is only added while it lasts" {
  var draft = Draft(job_with([unlimited(100, 10), limited(60, 0, 2)], 0, [(50, 5)]))
  expect draft.add(1, pattern_of([(0, 1)]), 9) == 2 and draft.taken == [0, 2]
  expect draft.add(1, pattern_of([(0, 1)]), 9) == 0 and draft.wanted == [3]
}

test "bargains go first, and then the cheapest room that holds the longest piece" {
  stocks = [unlimited(100, 20), unlimited(60, 6), limited(30, 0, 2), limited(10, 0, 5)]
  expect greedy_plan(job_with(stocks, 0, [(90, 1), (30, 6)]))
    == [run_of(2, [(1, 1)], 2), run_of(1, [(0, 1)], 0), run_of(2, [(1, 2)], 1)]
}

test "a greedy plan from a list passes the check" (listed: ListJob) {
  job = listed.job()
  expect Plan.check(job, greedy_plan(job)) is not none
}

test "a coil is passed over once the size limit would leave too much of it, unless it's free" {
  demands = [(50, 20), (25, 8)]
  coil = each(unlimited(1000, 90), limited(1000, 90, 2))
  expect greedy_plan(job_with([coil, unlimited(100, 10)], 0, demands, max_sizes: 1))
    == [run_of(1, [(0, 20)], 0), run_of(2, [(1, 4)], 1)]
  expect greedy_plan(job_with([limited(1000, 0, 2), unlimited(100, 10)], 0, demands, max_sizes: 1))
    == [run_of(1, [(0, 20)], 0), run_of(1, [(1, 8)], 0)]
}

test "a coil is quickly compared with 999 short stocks" {
  shorts = List.filled_by(999, at => unlimited(300_000 - at, 23))
  demands = List.filled_by(20_000, item => (25_000 - item, 1 + item % 30))
  job = job_with([unlimited(10_000_000, 700)] + shorts, 0, demands, max_sizes: 6)
  expect tasks.isolated(
    tasks.Limits { cpu: :total(200ms) },
    () => greedy_plan(job).all(run => run.stock > 0),
  )
}
