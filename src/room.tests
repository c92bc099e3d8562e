import ./samples { ListJob, job_with, limited, unlimited }

fn cost_of_room(total: Int) -> MixedNumber {
  job = job_with(
    [limited(200, 50, 9), unlimited(100, 10), limited(60, 3, 2), limited(10, 0, 1)],
    0,
    [],
  )
  least_cost(job, [200, 100, 60, 10], total)
}

test "the cheapest room goes first, and a dearer stock than an unlimited one is never reached" {
  expect cost_of_room(each(0, 1, 10)).rounded_up(1) == 0
  expect cost_of_room(40) == MixedNumber { whole: 1, remainder: 30, denominator: 60 }
  expect cost_of_room(130) == MixedNumber { whole: 6, denominator: 60 }
  expect cost_of_room(1135) == MixedNumber { whole: 106, remainder: 50, denominator: 100 }
}

test "a cost is rounded up to the step" {
  expect MixedNumber { whole: 6 }.rounded_up(3) == 6
  expect MixedNumber { whole: 6, remainder: 1, denominator: 9 }.rounded_up(3) == 9
}

test "the least cost is that of buying the cheapest room a unit at a time" (
  listed: ListJob,
  total: u8,
) {
  job = listed.job()
  var units = List<F64>()
  for stock in job.stocks {
    units.grow_by((stock.on_hand else total) * stock.length, F64(stock.price) / F64(stock.length))
  }

  cost = least_cost(job, job.stocks.map(stock => Whole(stock.length)), total)
  exact = F64(Int(cost.whole)) + F64(cost.remainder) / F64(cost.denominator)
  expect (exact - units.sorted_by(price => price)[..total].sum()).abs() < 1e-6
}
