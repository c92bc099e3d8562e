// Moves patterns to the cheapest stock that's left over and will hold them.
import ./job { Job, Stock }
import ./pattern { can_cut }
import ./plan { Run, cost_of, fills_exactly, lengths_by_stock, taken_of }

pub spec fn is_preferred(first: Stock, second: Stock) -> Bool {
  first.price < second.price or (first.price == second.price and first.length < second.length)
}

// None of this stock is left, or no pattern that it would hold is on a worse one.
spec fn is_put_to_use(job: Job, runs: [Run], stock: Int) -> Bool {
  if job.stocks.get(stock) is some(spare) {
    (spare.on_hand is some(count) and taken_of(runs, stock) >= count)
      or every run in runs { not belongs_on(job, run, stock) }
  }
}

spec fn belongs_on(job: Job, run: Run, stock: Int) -> Bool {
  can_cut(job, stock, run.pattern)
    and job.stocks.get(run.stock) is some(used)
    and is_preferred(job.stocks[stock], used)
}

// No length is taken while a cheaper one, or a shorter one at the same price, is left over and
// would hold its pieces.
pub spec fn is_thrifty(job: Job, runs: [Run]) -> Bool {
  every stock in 0..job.stocks.size { is_put_to_use(job, runs, stock) }
}

// A move only frees a stock that's worse than the one that it fills. So one pass, from the best
// stock to the worst, is enough.
pub fn economize(job: Job, edit runs: List<Run>) {
  proved require fills_exactly(job, runs)
  claim fills_exactly(job, runs) and is_thrifty(job, runs)
  claim cost_of(job, runs) <= cost_of(job, old runs)

  stocks = List.filled_by(job.stocks.size, stock => Size(stock))
  var taken = lengths_by_stock(job, runs)
  for stock in stocks.sorted_by(stock => (job.stocks[stock].price, job.stocks[stock].length)) {
    fill(job, stock, edit runs, edit taken)
  }
}

fn fill(job: Job, stock: Size, edit runs: List<Run>, edit taken: [Int]) {
  spare = job.stocks[stock]
  for at in 0..runs.size {
    if not spare.is_left(taken[stock]) { return }
    if not should_move(job, runs[at], stock) { continue }
    times = spare.available(taken[stock], runs[at].times)
    taken[runs[at].stock] -= times
    taken[stock] += times
    if times == runs[at].times {
      runs[at].stock = stock
    } else {
      runs.push(Run { stock, pattern: runs[at].pattern, times })
      runs[at].times -= times
    }
  }
}

fn should_move(job: Job, run: Run, stock: Size) -> Bool {
  (spare, used) = (job.stocks[stock], job.stocks[run.stock])
  (spare.price, spare.length) < (used.price, used.length)
    and run.pattern.sum(batch => batch.count * job.span(batch.item)) <= job.capacity(stock)
}
