// The least that stock lengths can cost if they have to hold a certain total. It takes the cheapest
// room first, within the counts on hand, using fractions of lengths.
import ./job { Job }
import ./knapsack { Whole }
import ./plan { Run, can_cut_all, cost_of, is_on_hand }

pub type Limit = Int where it >= 1

// `whole + remainder / denominator`. With a single numerator, a cost mightn't fit in an i128.
pub data MixedNumber { whole: i128, remainder: Whole = 0, denominator: Limit = 1 }
  where whole >= 0, remainder < denominator

pub spec fn MixedNumber.numerator(self) -> Int { @whole * @denominator + @remainder }

pub fn MixedNumber.rounded_up(self, step: Limit) -> i128 {
  claim result % step == 0
  claim (result - step) * @denominator < @numerator() <= result * @denominator

  ceiling = @whole + @remainder.sign()
  (ceiling + step - 1) / step * step
}

// What the runs' lengths could hold, if one of each stock holds `per_length[stock]`.
pub spec fn room_in(runs: [Run], per_length: [Whole]) -> Int {
  runs.sum(run => run.times * (per_length.get(run.stock) else 0))
}

pub spec fn is_least_cost(job: Job, per_length: [Whole], total: Int, cost: MixedNumber) -> Bool {
  every runs: List<Run> {
    if can_cut_all(job, runs) and is_on_hand(job, runs) and room_in(runs, per_length) >= total {
      cost_of(job, runs) * cost.denominator >= cost.numerator()
    }
  }
}

pub fn least_cost(job: Job, per_length: [Whole], total: i128) -> MixedNumber {
  require per_length.size == job.stocks.size, total >= 0
  claim is_least_cost(job, per_length, total, result)
  claim if job.stocks is [only] {
    result.numerator() * per_length[0] == total * only.price * result.denominator
  }

  if total == 0 { return MixedNumber { whole: 0 } }
  for last in 0..job.stocks.size {
    if cost_ending_with(job, per_length, total, last) is some(cost) { return cost }
  }

  panic("an unlimited stock holds any piece")
}

// Returns none unless the total is reached while this stock is being taken.
fn cost_ending_with(job: Job, per_length: [Whole], total: i128, last: Size) -> MixedNumber? {
  require per_length.size == job.stocks.size, last < job.stocks.size
  claim if result is some(cost) { is_least_cost(job, per_length, total, cost) }

  var rest = total, paid: i128 = 0
  for at, stock in job.stocks {
    if not is_taken_before(job, per_length, at, last) { continue }
    count = try stock.on_hand
    rest -= i128(count) * per_length[at]
    paid += i128(count) * stock.price
  }

  (stock, room) = (job.stocks[last], per_length[last])
  if rest <= 0 or room == 0 { return none }
  if stock.on_hand is some(count) and rest > i128(count) * room { return none }
  part = rest % room * stock.price
  MixedNumber {
    whole: paid + rest / room * stock.price + part / room,
    remainder: Int(part % room),
    denominator: room,
  }
}

// Its room is cheaper than the other's, or it's as cheap and comes first in the list.
fn is_taken_before(job: Job, per_length: [Whole], stock: Size, other: Size) -> Bool {
  (i128(job.stocks[stock].price) * per_length[other], stock)
    < (i128(job.stocks[other].price) * per_length[stock], other)
}
