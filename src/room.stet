// The least that stock lengths can cost if they have to hold a certain total. It takes the cheapest
// room first, within the counts on hand, using fractions of lengths.
import ./integers { Positive, Whole }
import ./job { Job }
import ./plan { Run, can_cut_all, cost_of, is_on_hand, price_of, taken_of }

// `whole + remainder / denominator`. With a single numerator, a cost mightn't fit in an i128.
pub data MixedNumber { whole: i128, remainder: Whole = 0, denominator: Positive = 1 }
  where whole >= 0, remainder < denominator

pub spec fn MixedNumber.numerator(self) -> Int { @whole * @denominator + @remainder }

pub fn MixedNumber.rounded_up(self, step: Positive) -> i128 {
  claim result % step == 0
  claim (result - step) * @denominator < @numerator() <= result * @denominator

  ceiling = @whole + @remainder.sign()
  (ceiling + step - 1) / step * step
}

// What the runs' lengths could hold, if one of each stock holds `per_length[stock]`.
pub spec fn room_in(runs: [Run], per_length: [Whole]) -> Int {
  runs.sum(run => run.times * (per_length.get(run.stock) else 0))
}

pub spec fn is_least_cost(job: Job, per_length: [Whole], total: Int, cost: MixedNumber) -> Bool {
  every runs: List<Run> {
    if can_cut_all(job, runs) and is_on_hand(job, runs) and room_in(runs, per_length) >= total {
      cost_of(job, runs) * cost.denominator >= cost.numerator()
    }
  }
}

pub fn least_cost(job: Job, per_length: [Whole], total: i128) -> MixedNumber {
  require per_length.size == job.stocks.size, total >= 0
  claim is_least_cost(job, per_length, total, result)
  claim if job.stocks is [only] {
    result.numerator() * per_length[0] == total * only.price * result.denominator
  }

  if total == 0 { return MixedNumber { whole: 0 } }
  for last in 0..job.stocks.size {
    if cost_ending_with(job, per_length, total, last) is some(cost) { return cost }
  }

  panic("an unlimited stock holds any piece")
}

// Returns none unless the total is reached while this stock is being taken.
fn cost_ending_with(job: Job, per_length: [Whole], total: i128, last: Size) -> MixedNumber? {
  require per_length.size == job.stocks.size, last < job.stocks.size
  claim if result is some(cost) { is_least_cost(job, per_length, total, cost) }
  claim if result is some(cost) and job.stocks is [only] {
    cost.denominator == per_length[0] and cost.numerator() == total * only.price
  }

  var rest = total, paid: i128 = 0
  for at, stock in job.stocks {
    invariant are_bargains_limited(job, per_length, last, at)
    invariant most_saved(job, per_length, last, at)
      == price_of(job, last) * (total - rest) - per_length[last] * paid

    if not is_taken_before(job, per_length, at, last) { continue }
    count = try stock.on_hand
    rest -= i128(count) * per_length[at]
    paid += i128(count) * stock.price
  }

  (stock, room) = (job.stocks[last], per_length[last])
  if rest <= 0 or room == 0 { return none }
  if stock.on_hand is some(count) and rest > i128(count) * room { return none }
  part = rest % room * stock.price
  cost = MixedNumber {
    whole: paid + rest / room * stock.price + part / room,
    remainder: Int(part % room),
    denominator: room,
  }

  prove every runs: List<Run> {
    if can_cut_all(job, runs) and is_on_hand(job, runs) and room_in(runs, per_length) >= total {
      cost_of(job, runs) * room >= cost.numerator()
    }
  } by {
    only_bargains_save(job, per_length, last, runs)
    savings_are_limited(job, per_length, last, runs, job.stocks.size)
  }

  cost
}

// Its room is cheaper than the other's, or it's as cheap and comes first in the list.
fn is_taken_before(job: Job, per_length: [Whole], stock: Size, other: Size) -> Bool {
  (i128(job.stocks[stock].price) * per_length[other], stock)
    < (i128(job.stocks[other].price) * per_length[stock], other)
}

// The proof prices all room at the last stock's rate. A plan can only pay less than that by taking
// *bargains*, and there are only so many of those. Savings are multiplied by `per_length[last]`, to
// keep them whole.
spec fn saving(job: Job, per_length: [Whole], last: Int, stock: Int) -> Int {
  claim result >= 0

  max(
    price_of(job, last) * (per_length.get(stock) else 0)
      - price_of(job, stock) * (per_length.get(last) else 0),
    0,
  )
}

// These three are about the first `stocks` stocks.
spec fn are_bargains_limited(job: Job, per_length: [Whole], last: Int, stocks: Int) -> Bool {
  every at, stock in job.stocks {
    if at < stocks and stock.on_hand is none { saving(job, per_length, last, at) == 0 }
  }
}

spec fn most_saved(job: Job, per_length: [Whole], last: Int, stocks: Int) -> Int {
  if not (1 <= stocks <= job.stocks.size) { return 0 }
  most_saved(job, per_length, last, stocks - 1)
    + (job.stocks[stocks - 1].on_hand else 0) * saving(job, per_length, last, stocks - 1)
}

spec fn saved_by(job: Job, per_length: [Whole], last: Int, runs: [Run], stocks: Int) -> Int {
  runs.sum(run => if run.stock < stocks {
    run.times * saving(job, per_length, last, run.stock)
  } else {
    0
  })
}

proof fn only_bargains_save(job: Job, per_length: [Whole], last: Int, runs: [Run]) {
  require can_cut_all(job, runs), 0 <= last < per_length.size
  claim cost_of(job, runs) * per_length[last]
      + saved_by(job, per_length, last, runs, job.stocks.size)
    >= price_of(job, last) * room_in(runs, per_length)

  if runs.last() is some(run) {
    only_bargains_save(job, per_length, last, runs[..runs.size - 1])
    prove run.times
        * (price_of(job, run.stock) * per_length[last] + saving(job, per_length, last, run.stock))
      >= run.times * (price_of(job, last) * (per_length.get(run.stock) else 0))
  }
}

proof fn savings_are_limited(job: Job, per_length: [Whole], last: Int, runs: [Run], stocks: Int) {
  require is_on_hand(job, runs), 0 <= stocks <= job.stocks.size
  require are_bargains_limited(job, per_length, last, stocks)
  claim saved_by(job, per_length, last, runs, stocks) <= most_saved(job, per_length, last, stocks)

  if stocks > 0 {
    savings_are_limited(job, per_length, last, runs, stocks - 1)
    next_stock_saves(job, per_length, last, runs, stocks - 1)
  }
}

proof fn next_stock_saves(job: Job, per_length: [Whole], last: Int, runs: [Run], stock: Int) {
  claim saved_by(job, per_length, last, runs, stock + 1)
    == saved_by(job, per_length, last, runs, stock)
      + taken_of(runs, stock) * saving(job, per_length, last, stock)

  if runs.size > 0 {
    next_stock_saves(job, per_length, last, runs[..runs.size - 1], stock)
  }
}
