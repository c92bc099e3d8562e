// Looks for a shorter plan by taking a handful of stock lengths out and planning their pieces
// again.
import random
import ./budget { Budget }
import ./fractional { Fractional }
import ./job { Demand, Job }
import ./pattern { Batch }
import ./plan { Run, lengths_used, tidied }
import ./rounding

// Every round is charged this much extra, so that a small job, which soon has nothing new to try,
// doesn't keep the planner waiting.
const steps_per_round = 2_000_000

// Stops at the minimum, or when the budget is spent. The plan never gets longer.
pub fn shorten(job: Job, edit runs: List<Run>, minimum: Int, edit budget: Budget) {
  var rng = random.new(1), current = copy runs
  while lengths_used(runs) > minimum and not budget.is_spent() {
    budget.spend(steps_per_round + 500 * current.size)
    (kept, taken) = split(job, current, edit rng)
    replacement = replanned(job, taken, edit budget)

    // A tie is worth going on from, since it gathers the scrap in fewer lengths. But it also tends
    // to add patterns, so the operator only gets it once it has saved a length.
    if lengths_used(replacement) <= lengths_used(taken) { current = tidied(kept + replacement) }
    if lengths_used(current) < lengths_used(runs) { runs = copy current }
  }
}

// Returns the lengths to keep, and those to plan again: some with much scrap, and some at random.
fn split(job: Job, runs: [Run], edit rng: random.Rng) -> (List<Run>, List<Run>) {
  var left = runs.map(run => Int(run.times))
  unused =
    runs.map(run => job.capacity() - run.pattern.sum(batch => batch.count * job.span(batch.item)))
  for pick in 0..rng.between(6, 60) {
    weights = List.filled_by(runs.size, at => {
      if left[at] == 0 { 0.0 } else if pick % 2 == 0 { F64(unused[at]).powi(2) } else { 1.0 }
    })

    if rng.weighted(weights) is some(at) { left[at] -= 1 }
  }

  var kept = List<Run>(), taken = List<Run>()
  for at, run in runs {
    if left[at] > 0 { kept.push(Run { ..run, times: left[at] }) }
    if left[at] < run.times { taken.push(Run { ..run, times: run.times - left[at] }) }
  }

  (kept, taken)
}

// Solves a job that has just the pieces of these runs.
fn replanned(job: Job, runs: [Run], edit budget: Budget) -> List<Run> {
  var quantities = Map<Size, Int>()
  for run in runs {
    for batch in run.pattern {
      quantities.get_or_insert(batch.item, 0) += run.times * batch.count
    }
  }

  items = quantities.keys().sorted()
  demands = items.map(item => Demand { ..job.demands[item], quantity: quantities[item] })
  smaller = Job { machine: job.machine, demands }
  fractional = Fractional.solve(smaller, edit budget)
  rounding.whole_lengths(smaller, fractional, edit budget).map(run => {
    Run { ..run, pattern: run.pattern.map(batch => Batch { ..batch, item: items[batch.item] }) }
  })
}
