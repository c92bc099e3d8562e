// The plan that would be best if a pattern could be cut a fractional number of times. It's found by
// Gilmore and Gomory's column generation: solve with the patterns that are known, which gives each
// piece a value, invent patterns that are worth more than they cost, and repeat.
import ./budget { Budget }
import ./invent { better_patterns, least_gain }
import ./job { Job }
import ./pattern { Batch, Pattern, trimmed }
import ./simplex { Basis, Column }

// `spares` are the known patterns that aren't in use.
pub type Fractional { pub readonly basis: Basis, spares: List<Pattern> }

// Solving keeps a float for every pair of sizes, so this is 800 MB.
const max_pairs = 100_000_000

// Solving takes about a pivot for each size at the least.
pub fn Fractional.is_affordable(job: Job, steps: Int) -> Bool {
  claim if result { job.demands.size * job.demands.size <= max_pairs }

  sizes = job.demands.size
  sizes * sizes <= max_pairs and sizes <= steps / pivot_steps(job)
}

fn pivot_steps(job: Job) -> Int { 200 + job.demands.size * job.demands.size / 3 }

pub fn Fractional.solve(job: Job, edit budget: Budget) -> Fractional {
  proved require Fractional.is_affordable(job, budget.left)

  counts = List.filled_by(job.demands.size, item => job.most_per_length(0, item))
  var fractional = Fractional { basis: Basis(counts, job.quantities()), spares: [] }
  fractional.optimize(job, job.quantities(), edit budget)
  fractional
}

// How many stock lengths the wanted pieces take.
pub fn Fractional.lengths(self, wanted: [Int]) -> F64 {
  var total = 0.0
  for item, count in wanted { total += F64(count) * @basis.values[item] }
  total
}

// Improves the plan until no better pattern turns up, or the budget is spent.
pub fn Fractional.optimize(edit self, job: Job, wanted: [Int], edit budget: Budget) {
  while not budget.is_spent() {
    budget.spend(pivot_steps(job) + @spares.sum(pattern => 4 + 2 * pattern.size))
    if @most_useful(job) is some(column) {
      replaced = @basis.bring_in(column) else return
      if replaced.role is :cut { @spares.push(trimmed(replaced.pattern, wanted)) }
      continue
    }

    @basis.refine_values()
    invented = better_patterns(job, wanted, @basis.values, edit budget)
    if not invented.any(pattern => @is_worth_using(pattern)) { return }
    @forget_poor_spares()
    @spares.append(invented)
  }
}

// Takes whole lengths of the pattern at `position` out of the plan, which leaves `wanted` to be
// cut.
pub fn Fractional.settle(edit self, position: Size, times: Int, wanted: [Int]) {
  @basis.remove_from_demands(position, times)
  @spares = @spares.map(pattern => trimmed(pattern, wanted))

  // A pattern that's in use may now have more of a size than is wanted. Starting afresh would be
  // slow, so charge more for it than those pieces could cost elsewhere, and let pivots replace it.
  for at in 0..@basis.columns.size {
    column = @basis.columns[at]
    penalty = column.pattern.sum(batch => {
      if 0 < wanted[batch.item] < batch.count { batch.count / wanted[batch.item] } else { 0 }
    })

    if column.role is :cut and penalty > 0 {
      @spares.push(trimmed(column.pattern, wanted))
      @basis.set_cost(at, 1.0 + F64(penalty))
    }
  }

  @basis.refine_values()
}

fn Fractional.is_worth_using(self, pattern: [Batch]) -> Bool {
  @basis.value_of(pattern) > 1.0 + least_gain
}

// Takes out the known column that saves the most, if any saves something.
fn Fractional.most_useful(edit self, job: Job) -> Column? {
  for item, value in @basis.values {
    if value >= 0.0 { continue }
    count = job.most_per_length(0, item)
    if -value * F64(count) > least_gain { return Column.surplus([Batch { item, count }]) }
  }

  best = try @spares.find_max_by(pattern => @basis.value_of(pattern))
  if @is_worth_using(@spares[best]) { Column { pattern: @spares.swap_remove(best) } } else { none }
}

// Every pivot reads every spare, and one that's forgotten can be invented again.
fn Fractional.forget_poor_spares(edit self) {
  keep = 50 + 2 * @basis.values.size
  if @spares.size <= 2 * keep { return }
  @spares.sort_by(pattern => -@basis.value_of(pattern))
  @spares.truncate(keep)
}
