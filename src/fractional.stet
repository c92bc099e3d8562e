// The plan that would be best if a pattern could be cut a fractional number of times. It's found by
// Gilmore and Gomory's column generation: solve with the patterns that are known, which gives each
// piece a value, invent patterns that are worth more than they cost, and repeat.
import ./budget { Budget, Ration }
import ./draft { Draft }
import ./invent { better_patterns }
import ./job { Job, Stock, longest_stock, longest_unlimited }
import ./pattern { Batch, wanted_part }
import ./plan { Cutting }
import ./simplex { Basis, Column }

// `spares` are the known patterns that aren't in use.
pub type Fractional {
  pub readonly basis: Basis,
  prices: List<F64>,
  least_gain: F64,  // a smaller gain than this may be rounding error
  // Whether each stock has a length left, and is long enough for some piece.
  is_open: List<Bool>,
  spares: List<Cutting> = [],
}

// Solving keeps a float for every pair of rows, so this is 800 MB.
const max_pairs = 100_000_000

// Solving takes about a pivot for each row at the least.
pub fn Fractional.is_affordable(job: Job, steps: Int) -> Bool {
  claim if result { job.demands.size * job.demands.size <= max_pairs }

  rows = row_count(job)
  rows * rows <= max_pairs and rows <= steps / pivot_steps(rows)
}

fn row_count(job: Job) -> Size {
  job.demands.size + job.stocks.count(stock => limit_of(job, stock) is not none)
}

fn pivot_steps(rows: Size) -> Int { 200 + rows * rows / 3 }

fn is_of_use(job: Job, stock: Stock) -> Bool {
  stock.is_left(0)
    and job.demands.last() is some(shortest)
    and shortest.length <= job.machine.after_trim(stock.length)
}

// A stock that's of no use needs no row.
fn limit_of(job: Job, stock: Stock) -> Int? {
  if is_of_use(job, stock) { stock.on_hand } else { none }
}

// A minimum may rest on this plan, so its searches aren't rationed.
pub fn Fractional.solve(job: Job, edit budget: Budget) -> Fractional {
  proved require Fractional.is_affordable(job, budget.left)

  Fractional.solve_at(job, job.relative_prices(), Ration.whole_budget(), edit budget)
}

// Solves it as if the stocks had these prices.
pub fn Fractional.solve_at(
  job: Job,
  take prices: List<F64>,
  ration: Ration,
  edit budget: Budget,
) -> Fractional {
  proved require Fractional.is_affordable(job, budget.left)

  alone = List.filled_by(job.demands.size, item => {
    stock = job.cheapest_alone(item)
    Column {
      stock,
      pattern: [Batch { item, count: job.most_per_length(stock, item) }],
      cost: prices[stock],
    }
  })

  var fractional = Fractional {
    basis: Basis(alone, job.quantities(), job.stocks.map(stock => limit_of(job, stock))),
    prices,
    least_gain: least_gain(job),
    is_open: job.stocks.map(stock => is_of_use(job, stock)),
  }

  fractional.optimize(job, job.quantities(), ration, edit budget)
  fractional
}

// The minimum has to be right to a step, so finely divided prices need smaller gains to be noticed.
// Rounding error limits that, and grows with the rows.
fn least_gain(job: Job) -> F64 {
  rows = F64(row_count(job))
  min(1e-9, max(1e-5 / job.dearest_in_steps(), 1e-16 * rows * rows))
}

// A piece's value, by item.
pub fn Fractional.values(self, job: Job) -> [F64] { @basis.values[..job.demands.size] }

// What the whole order costs, in lengths of the dearest stock.
pub fn Fractional.cost(self, job: Job) -> F64 {
  var total = 0.0
  for item, demand in job.demands { total += F64(demand.quantity) * @basis.values[item] }
  for at, stock in job.stocks {
    if stock.on_hand is some(count) { total -= F64(count) * @basis.premium(at) }
  }

  total
}

// So little of a length may only be there to break a tie.
const sliver = 1e-5

// The stock of each pattern that's in use.
pub fn Fractional.stocks_in_use(self) -> List<Size> {
  var used = List<Size>()
  for position, column in @basis.columns {
    if column.role is :cut and @basis.amounts[position] > sliver and column.stock is some(stock) {
      used.push(stock)
    }
  }

  used
}

// Improves the plan until no better pattern turns up, or the budget is spent. Once the ration is
// spent, it only makes coarse searches for patterns.
pub fn Fractional.optimize(
  edit self,
  job: Job,
  wanted: [Int],
  ration: Ration,
  edit budget: Budget,
) {
  while not budget.is_spent() {
    budget.spend(pivot_steps(@basis.values.size) + @spares.sum(spare => 4 + 2 * spare.pattern.size))
    budget.spend(4 * (@prices.size - 1))
    if @most_useful(job) is some(column) {
      replaced = @basis.bring_in(column) else return
      @keep_as_spare(replaced, wanted)
      continue
    }

    @basis.refine_values()
    charges =
      List.filled_by(@prices.size, stock => if @is_open[stock] { @charge(stock) } else { none })
    invented = better_patterns(job, wanted, @values(job), charges, @least_gain, ration, edit budget)
    if not invented.any(cutting => @is_worth_using(cutting)) { return }
    @forget_poor_spares()
    @spares.append(invented)
  }
}

fn Fractional.keep_as_spare(edit self, column: Column, wanted: [Int]) {
  if column.role is :cut and column.stock is some(stock) and @is_open[stock] {
    @spares.push(Cutting { stock, pattern: wanted_part(column.pattern, wanted) })
  }
}

// Takes whole lengths of the pattern at `position` out of the plan, once they've been added to the
// draft.
pub fn Fractional.settle(edit self, position: Size, times: Int, draft: Draft) {
  wanted = draft.wanted
  stock = @basis.columns[position].stock else panic("only a cut is settled")
  @basis.remove_from_demands(position, times)
  @is_open[stock] = draft.has_left(stock)
  @spares.retain(spare => @is_open[spare.stock])
  for edit spare in @spares { spare.pattern = wanted_part(spare.pattern, wanted) }

  // This surplus would give back part of a length that's gone, so make it cost more than it's
  // worth.
  if @basis.columns[position].role is :surplus and draft.job.stocks[stock].on_hand is not none {
    @basis.set_cost(position, 1.0 + most_worth(draft.job, stock))
  }

  // A pattern that's in use may now have more of a size than is wanted. Starting afresh would be
  // slow, so charge more for it than those pieces could cost elsewhere, and let pivots replace it.
  for at in 0..@basis.columns.size {
    column = @basis.columns[at]
    penalty = column.pattern.sum(batch => {
      if 0 < wanted[batch.item] < batch.count { batch.count / wanted[batch.item] } else { 0 }
    })

    if column.role is :cut and penalty > 0 and column.stock is some(used) {
      @keep_as_spare(column, wanted)
      @basis.set_cost(at, @prices[used] + F64(penalty))
    }
  }

  @basis.refine_values()
}

// All that a length of this stock holds could be cut from fewer unlimited lengths than this, since
// any two of those can be more than half full, or else have one size each.
fn most_worth(job: Job, stock: Size) -> F64 {
  unlimited = job.machine.after_trim(longest_unlimited(job.stocks)) + job.machine.kerf
  F64(job.size_limit() + 2 * job.capacity(stock).ceil_div(unlimited))
}

// What a pattern has to be worth to be cut from this stock.
fn Fractional.charge(self, stock: Size) -> F64 { @prices[stock] + @basis.premium(stock) }

fn Fractional.charges(self) -> List<F64> { List.filled_by(@prices.size, stock => @charge(stock)) }

fn Fractional.is_worth_using(self, cutting: Cutting) -> Bool {
  @basis.value_of(cutting.pattern) > @charge(cutting.stock) + @least_gain
}

// Takes out the known column that saves the most, if any saves something.
fn Fractional.most_useful(edit self, job: Job) -> Column? {
  for item, value in @values(job) {
    if value >= 0.0 { continue }
    count = job.most_per_length(longest_stock, item)
    if -value * F64(count) > @least_gain { return Column.surplus([Batch { item, count }]) }
  }

  for stock in 0..@prices.size {
    if -@basis.premium(stock) > @least_gain { return Column.unused(stock) }
  }

  best = try @best_spare()
  if not @is_worth_using(@spares[best]) { return none }
  Cutting { stock, pattern } = @spares.swap_remove(best)
  Column { stock, pattern, cost: @prices[stock] }
}

// Much of the search's time goes here, and this loop is quicker than `find_max_by`.
fn Fractional.best_spare(self) -> Size? {
  charges = @charges()
  var best: Size? = none, highest = 0.0
  for at, spare in @spares {
    gain = @basis.value_of(spare.pattern) - charges[spare.stock]
    if gain > highest { (best, highest) = (at, gain) }
  }

  best
}

// Every pivot reads every spare, and one that's forgotten can be invented again.
fn Fractional.forget_poor_spares(edit self) {
  keep = 50 + 2 * @basis.values.size
  if @spares.size <= 2 * keep { return }
  charges = @charges()
  @spares.sort_by(spare => {
    // Subtracting the charge can round two small values to the same loss.
    value = @basis.value_of(spare.pattern)
    (charges[spare.stock] - value, -value)
  })

  @spares.truncate(keep)
}
