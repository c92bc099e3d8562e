// A plan in whole stock lengths. Any search may propose one, and only `Plan.check` can accept it.
import ./job { Job, is_plain }
import ./pattern { Batch, Pattern, can_cut, lay_out, stubs_give_no_piece }

pub type Times = Int where it >= 1

// Some lengths of one stock that are all cut the same way.
pub data Run { stock: Size, pattern: Pattern, times: Times }

pub spec fn count_in(pattern: [Batch], item: Int) -> Int {
  pattern.sum(batch => if batch.item == item { batch.count } else { 0 })
}

pub spec fn produced(runs: [Run], item: Int) -> Int {
  runs.sum(run => run.times * count_in(run.pattern, item))
}

pub spec fn taken_of(runs: [Run], stock: Int) -> Int {
  runs.sum(run => if run.stock == stock { run.times } else { 0 })
}

pub spec fn can_cut_all(job: Job, runs: [Run]) -> Bool {
  every run in runs { can_cut(job, run.stock, run.pattern) }
}

pub spec fn is_on_hand(job: Job, runs: [Run]) -> Bool {
  every at, stock in job.stocks {
    if stock.on_hand is some(count) { taken_of(runs, at) <= count }
  }
}

// Any way at all to fill the order from these stocks, even one that makes spare pieces.
pub spec fn fills(job: Job, runs: [Run]) -> Bool {
  can_cut_all(job, runs)
    and is_on_hand(job, runs)
    and every item, demand in job.demands { produced(runs, item) >= demand.quantity }
}

// The machine can cut these runs from what's on hand, and they make exactly what was ordered.
pub spec fn fills_exactly(job: Job, runs: [Run]) -> Bool {
  can_cut_all(job, runs)
    and is_on_hand(job, runs)
    and every item, demand in job.demands { produced(runs, item) == demand.quantity }
}

pub spec fn stock_taken(runs: [Run]) -> Int { runs.sum(run => run.times) }

pub fn lengths_used(runs: [Run]) -> Int {
  claim result == stock_taken(runs)

  runs.sum(run => Int(run.times))
}

pub spec fn price_of(job: Job, stock: Int) -> Int { job.stocks.get(stock)?.price else 0 }

pub spec fn cost_of(job: Job, runs: [Run]) -> Int {
  runs.sum(run => run.times * price_of(job, run.stock))
}

pub proof fn plain_cost_is_lengths(job: Job, runs: [Run]) {
  require is_plain(job.stocks), can_cut_all(job, runs)
  claim cost_of(job, runs) == stock_taken(runs)
}

pub proof fn cost_is_in_steps(job: Job, runs: [Run], step: Int) {
  require step >= 1, every stock in job.stocks { stock.price % step == 0 }
  claim cost_of(job, runs) == step * runs.sum(run => run.times * (price_of(job, run.stock) / step))

  if runs.last() is some(last) { cost_is_in_steps(job, runs[..runs.size - 1], step) }
}

// So a minimum that's proved without the stubs holds for the whole list.
pub proof fn no_plan_needs_stubs(job: Job, runs: [Run]) {
  require fills(job, runs)
  claim fills(job.without_stubs(), runs)
  claim cost_of(job.without_stubs(), runs) == cost_of(job, runs)

  prove every run in runs { can_cut(job.without_stubs(), run.stock, run.pattern) } by {
    stubs_give_no_piece(job, run.stock, run.pattern)
  }
}

pub fn cost(job: Job, runs: [Run]) -> i128 {
  claim result == cost_of(job, runs)

  runs.sum(run => i128(run.times) * job.stocks[run.stock].price)
}

// How many lengths the runs take of each stock.
pub fn lengths_by_stock(job: Job, runs: [Run]) -> List<Int> {
  claim result.size == job.stocks.size
  claim every stock, count in result { count == taken_of(runs, stock) }

  var taken = List.filled(job.stocks.size, 0)
  for run in runs { taken[run.stock] += run.times }
  taken
}

// One way to cut one stock.
pub data Cutting { stock: Size, pattern: Pattern }

// Joins the runs that have the same stock and pattern, and puts the longest run first.
pub fn tidied(job: ProofOnly<Job>, runs: [Run]) -> List<Run> {
  claim every item: Int { produced(result, item) == produced(runs, item) }
  claim every stock: Int { taken_of(result, stock) == taken_of(runs, stock) }
  claim stock_taken(result) == stock_taken(runs) and cost_of(job, result) == cost_of(job, runs)
  claim every run in result {
    runs.any(given => given.stock == run.stock and given.pattern == run.pattern)
  }

  var totals = Map<Cutting, Int>()
  for done, run in runs {
    invariant every cutting, _ in totals {
      runs.any(given => given.stock == cutting.stock and given.pattern == cutting.pattern)
    }

    invariant totals.values().sum() == stock_taken(runs[..done])
    invariant every item: Int {
      produced_in_all(totals, item) == produced(runs[..done], item)
    }

    invariant every stock: Int { taken_in_all(totals, stock) == taken_of(runs[..done], stock) }
    invariant cost_in_all(job, totals) == cost_of(job, runs[..done])

    add_run(job, edit totals, run)
  }

  joined = totals.map((cutting, times) => {
    Run { stock: cutting.stock, pattern: cutting.pattern, times }
  })

  joined.sorted_by(run => -run.times)
}

spec fn produced_in_all(totals: Map<Cutting, Int>, item: Int) -> Int {
  totals.entry_list().sum(entry => entry.value * count_in(entry.key.pattern, item))
}

spec fn taken_in_all(totals: Map<Cutting, Int>, stock: Int) -> Int {
  totals.entry_list().sum(entry => if entry.key.stock == stock { entry.value } else { 0 })
}

spec fn cost_in_all(job: Job, totals: Map<Cutting, Int>) -> Int {
  totals.entry_list().sum(entry => entry.value * price_of(job, entry.key.stock))
}

fn add_run(job: ProofOnly<Job>, edit totals: Map<Cutting, Int>, run: Run) {
  claim every stock: Int {
    taken_in_all(totals, stock)
      == taken_in_all(old totals, stock) + if run.stock == stock { run.times } else { 0 }
  }

  claim cost_in_all(job, totals)
    == cost_in_all(job, old totals) + run.times * price_of(job, run.stock)
  claim every item: Int {
    produced_in_all(totals, item)
      == produced_in_all(old totals, item) + run.times * count_in(run.pattern, item)
  }

  totals.get_or_insert(Cutting { stock: run.stock, pattern: run.pattern }, 0) += run.times
}

pub type Plan { pub readonly job: Job, pub readonly runs: List<Run> }
  claim every run in @runs { can_cut(@job, run.stock, run.pattern) }
  claim every item, demand in @job.demands { produced(@runs, item) == demand.quantity }
  claim is_on_hand(@job, @runs)

pub fn Plan.check(job: Job, runs: [Run]) -> Plan? {
  claim (result is not none) == fills_exactly(job, runs)
  claim if result is some(plan) { plan.job == job and plan.runs == runs }

  var made = List.filled(job.demands.size, 0)
  for done, run in runs {
    invariant every earlier in runs[..done] { can_cut(job, earlier.stock, earlier.pattern) }
    invariant every item, count in made { count == produced(runs[..done], item) }

    _ = try lay_out(job, run.stock, run.pattern)
    add_pieces(edit made, run)
  }

  if made != job.quantities() { return none }
  for stock, taken in lengths_by_stock(job, runs) {
    if job.stocks[stock].on_hand is some(count) and taken > count { return none }
  }

  Plan { job, runs }
}

fn add_pieces(edit made: [Int], run: Run) {
  claim every item, count in made {
    count == (old made)[item] + run.times * count_in(run.pattern, item)
  }

  for batch in run.pattern { made[batch.item] += run.times * batch.count }
}
