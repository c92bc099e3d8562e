// Moves patterns to the cheapest stock that's left over and will hold them.
import ./job { Job, Stock }
import ./pattern { can_cut, piece_count, piece_length }
import ./plan { Run, cost_of, fills_exactly, lengths_by_stock, produced, taken_of }

pub spec fn is_preferred(first: Stock, second: Stock) -> Bool {
  first.price < second.price or (first.price == second.price and first.length < second.length)
}

// None of this stock is left, or no pattern that it would hold is on a worse one.
spec fn is_put_to_use(job: Job, runs: [Run], stock: Int) -> Bool {
  if job.stocks.get(stock) is some(spare) {
    (spare.on_hand is some(count) and taken_of(runs, stock) >= count)
      or every run in runs { not belongs_on(job, run, stock) }
  }
}

spec fn belongs_on(job: Job, run: Run, stock: Int) -> Bool {
  can_cut(job, stock, run.pattern)
    and job.stocks.get(run.stock) is some(used)
    and is_preferred(job.stocks[stock], used)
}

// No length is taken while a cheaper one, or a shorter one at the same price, is left over and
// would hold its pieces.
pub spec fn is_thrifty(job: Job, runs: [Run]) -> Bool {
  every stock in 0..job.stocks.size { is_put_to_use(job, runs, stock) }
}

// A move only frees a stock that's worse than the one that it fills. So one pass, from the best
// stock to the worst, is enough.
pub fn economize(job: Job, edit runs: List<Run>) {
  proved require fills_exactly(job, runs)
  claim fills_exactly(job, runs) and is_thrifty(job, runs)
  claim cost_of(job, runs) <= cost_of(job, old runs)

  stocks = List.filled_by(job.stocks.size, stock => Size(stock))
  var taken = lengths_by_stock(job, runs)
  best_first = stocks.sorted_by(stock => (job.stocks[stock].price, job.stocks[stock].length))
  for done, stock in best_first {
    invariant every earlier in best_first[..done] { is_put_to_use(job, runs, earlier) }

    fill(job, stock, edit runs, edit taken)
  }
}

spec fn is_tally(job: Job, runs: [Run], taken: [Int]) -> Bool {
  taken.size == job.stocks.size and every stock, count in taken { count == taken_of(runs, stock) }
}

// Each stock that's no worse than this one is still put to use, if it was.
spec fn keeps_better_stocks(job: Job, before: [Run], after: [Run], stock: Int) -> Bool {
  0 <= stock < job.stocks.size and every other in 0..job.stocks.size {
    if not is_preferred(job.stocks[stock], job.stocks[other])
        and is_put_to_use(job, before, other) {
      is_put_to_use(job, after, other)
    }
  }
}

fn fill(job: Job, stock: Size, edit runs: List<Run>, edit taken: [Int]) {
  proved require stock < job.stocks.size and fills_exactly(job, runs) and is_tally(job, runs, taken)
  claim fills_exactly(job, runs) and is_tally(job, runs, taken)
  claim cost_of(job, runs) <= cost_of(job, old runs)
  claim is_put_to_use(job, runs, stock) and keeps_better_stocks(job, old runs, runs, stock)

  spare = job.stocks[stock]
  var at = 0
  while at < runs.size and spare.is_left(taken[stock]) {
    invariant fills_exactly(job, runs) and is_tally(job, runs, taken)
    invariant 0 <= at <= runs.size
      and every earlier in 0..at { not belongs_on(job, runs[earlier], stock) }

    if should_move(job, runs[at], stock) {
      move(job, at, stock, edit runs, edit taken)
    } else {
      at += 1
    }
  }
}

// Moves as much of the run as the stock has room for.
fn move(job: Job, at: Size, stock: Size, edit runs: List<Run>, edit taken: [Int]) {
  proved require fills_exactly(job, runs) and is_tally(job, runs, taken)
  proved require at < runs.size
    and belongs_on(job, runs[at], stock)
    and job.stocks[stock].is_left(taken[stock])
  claim fills_exactly(job, runs) and is_tally(job, runs, taken)
  claim cost_of(job, runs) <= cost_of(job, old runs)
  claim keeps_better_stocks(job, old runs, runs, stock)
  claim runs.size >= (old runs).size
    and every earlier in 0..at { runs[earlier] == (old runs)[earlier] }

  run = copy runs[at]
  from = run.stock
  times = job.stocks[stock].available(taken[stock], run.times)
  taken[from] -= times
  taken[stock] += times
  if times == run.times {
    runs[at] = Run { ..run, stock }
  } else {
    runs[at] = Run { ..run, times: run.times - times }
    runs.push(Run { ..run, stock, times })
  }

  prove every item: Int { produced(runs, item) == produced(old runs, item) }
  prove every other: Int {
    taken_of(runs, other)
      == taken_of(old runs, other)
        + (if other == stock { times } else { 0 })
        - (if other == from { times } else { 0 })
  }

  prove cost_of(job, runs)
    == cost_of(job, old runs) - times * (job.stocks[from].price - job.stocks[stock].price)
}

fn should_move(job: Job, run: Run, stock: Size) -> Bool {
  proved require stock < job.stocks.size and can_cut(job, run.stock, run.pattern)
  claim result == belongs_on(job, run, stock)

  (spare, used) = (job.stocks[stock], job.stocks[run.stock])
  if (spare.price, spare.length) >= (used.price, used.length) { return false }
  var span = 0
  for done, batch in run.pattern {
    invariant span
      == piece_length(job, run.pattern[..done])
        + piece_count(run.pattern[..done]) * job.machine.kerf

    span += batch.count * job.span(batch.item)
  }

  span <= job.capacity(stock)
}
