// Looks for a cheaper plan by taking a handful of stock lengths out and planning their pieces
// again.
import random
import ./budget { Budget }
import ./fractional { Fractional }
import ./job { Demand, Job, OnHand, Stock, Stocks, is_rising }
import ./pattern { Batch, can_cut, piece_count, piece_length }
import ./plan {
  Run, can_cut_all, count_in, fills_exactly, is_on_hand, lengths_by_stock, cost, cost_of, produced,
  taken_of, tidied,
}
import ./rounding
import ./thrift { economize }

// Every round is charged this much extra, so that a small job, which soon has nothing new to try,
// doesn't keep the planner waiting.
const steps_per_round = 2_000_000

// Stops at the minimum, or when the budget is spent.
pub fn lower_cost(job: Job, edit runs: List<Run>, minimum: i128, edit budget: Budget) {
  proved require fills_exactly(job, runs)
  claim fills_exactly(job, runs) and cost_of(job, runs) <= cost_of(job, old runs)

  var rng = random.new(1), current = copy runs
  while cost(job, runs) > minimum and not budget.is_spent() {
    invariant fills_exactly(job, runs) and fills_exactly(job, current)
    invariant cost_of(job, runs) <= cost_of(job, old runs)

    budget.spend(steps_per_round + 500 * current.size)
    (kept, taken) = split(job, current, edit rng)
    replacement = replanned(job, taken, kept, edit rng, edit budget)

    // A tie is worth going on from, since it gathers the scrap in fewer lengths. But it also tends
    // to add patterns, so the operator only gets it once it has saved something.
    if cost(job, replacement) <= cost(job, taken) {
      current = tidied(proof_only(job), kept + replacement)
    }

    if cost(job, current) < cost(job, runs) { runs = copy current }
  }
}

// Returns the lengths to keep, and those to plan again: some with much scrap, and some at random.
fn split(job: Job, runs: [Run], edit rng: random.Rng) -> (List<Run>, List<Run>) {
  proved require can_cut_all(job, runs)
  claim can_cut_all(job, result.0 + result.1)
  claim every item: Int {
    produced(result.0, item) + produced(result.1, item) == produced(runs, item)
  }

  claim every stock: Int {
    taken_of(result.0, stock) + taken_of(result.1, stock) == taken_of(runs, stock)
  }

  var left = runs.map(run => Int(run.times))
  unused = runs.map(
    run => job.capacity(run.stock) - run.pattern.sum(batch => batch.count * job.span(batch.item))
  )
  for pick in 0..rng.between(6, 60) {
    invariant left.size == runs.size and every at, count in left { 0 <= count <= runs[at].times }

    weights = List.filled_by(runs.size, at => {
      if left[at] == 0 { 0.0 } else if pick % 2 == 0 { F64(unused[at]).powi(2) } else { 1.0 }
    })

    // A weight of 0 is never picked, but `weighted` doesn't claim so.
    if rng.weighted(weights) is some(at) and left[at] > 0 { left[at] -= 1 }
  }

  var kept = List<Run>(), taken = List<Run>()
  for at, run in runs {
    invariant every item: Int {
      produced(kept, item) + produced(taken, item) == produced(runs[..at], item)
    }

    invariant every stock: Int {
      taken_of(kept, stock) + taken_of(taken, stock) == taken_of(runs[..at], stock)
    }

    if left[at] > 0 { kept.push(Run { ..run, times: left[at] }) }
    if left[at] < run.times { taken.push(Run { ..run, times: run.times - left[at] }) }
  }

  (kept, taken)
}

// Solves a job that has just the pieces of these runs, and the stock that the `kept` ones leave. If
// they have too many sizes for that, it returns them as they are.
fn replanned(
  job: Job,
  runs: [Run],
  kept: [Run],
  edit rng: random.Rng,
  edit budget: Budget,
) -> List<Run> {
  proved require can_cut_all(job, runs), is_on_hand(job, kept + runs)
  claim can_cut_all(job, result) and is_on_hand(job, kept + result)
  claim every item in 0..job.demands.size { produced(result, item) == produced(runs, item) }

  quantities = pieces_made(runs)
  items = quantities.keys().sorted()
  demands = items.map(item => Demand { ..job.demands[item], quantity: quantities[item] })

  // allow(slow-guard): it only reads the sizes of a few stock lengths, which are about to be solved.
  smaller = Job { machine: job.machine, stocks: left_after(job, kept), demands }
  budget.spend(200 * demands.size)
  if not Fractional.is_affordable(smaller, budget.left) { return runs }

  prove is_part_of(smaller, job, items)

  // No minimum rests on this fractional plan, so it gets no more than a turn of its rounding.
  ration = budget.ration(1 + demands.size)
  fractional = Fractional.solve_at(smaller, varied_prices(smaller, edit rng), ration, edit budget)

  // A short plan is taken out whole every time, so it has to be rounded in different ways.
  opening = if kept.is_empty() { any_pattern(fractional, edit rng) } else { none }
  var planned = rounding.whole_lengths(smaller, fractional, edit budget, opening)
  economize(smaller, edit planned)
  renumbered = renumbered_runs(proof_only(smaller), proof_only(job), planned, items)

  // Taking the two kinds of item apart keeps the proof quick.
  prove every item in items { produced(renumbered, item) == produced(runs, item) }
  prove every item: Size { items.has(item) or produced(runs, item) == 0 }
  renumbered
}

// The cheapest whole lengths may be of a stock that fractions would never use. Moving the prices
// in half of the rounds gives each stock its turn.
fn varied_prices(job: Job, edit rng: random.Rng) -> List<F64> {
  var prices = job.relative_prices()
  if prices.size == 1 or rng.below(2) == 0 { return prices }
  spread = rng.float().powi(2)
  for edit price in prices { price *= 1.0 - spread * rng.float() }
  prices
}

fn left_after(job: Job, runs: [Run]) -> Stocks {
  claim result.size == job.stocks.size and every at, stock in job.stocks {
    result[at].length == stock.length
      and if stock.on_hand is some(count) {
        result[at].on_hand is some(left) and left == count - taken_of(runs, at)
      }
  }

  taken = lengths_by_stock(job, runs)
  List.filled_by(taken.size, at => {
    Stock {
      ..job.stocks[at],
      on_hand: job.stocks[at].on_hand.map(count => OnHand(count - taken[at])),
    }
  })
}

// The position of one of the plan's patterns, at random.
fn any_pattern(fractional: Fractional, edit rng: random.Rng) -> Size? {
  rng.weighted(fractional.basis.columns.map(column => if column.role is :cut { 1.0 } else { 0.0 }))
}

// How many pieces the runs make of each item that they have.
fn pieces_made(runs: [Run]) -> Map<Size, Int> {
  claim every item: Size { (result.get(item) else 0) == produced(runs, item) }

  var made = Map<Size, Int>()
  for done, run in runs {
    invariant every item: Size { (made.get(item) else 0) == produced(runs[..done], item) }

    for at, batch in run.pattern {
      invariant every item: Size {
        (made.get(item) else 0)
          == produced(runs[..done], item) + run.times * count_in(run.pattern[..at], item)
      }

      made.get_or_insert(batch.item, 0) += run.times * batch.count
    }
  }

  made
}

// The smaller job has the same machine and stock lengths, and its sizes are these `items` of the
// whole job.
spec fn is_part_of(smaller: Job, job: Job, items: [Size]) -> Bool {
  smaller.machine == job.machine
    and smaller.stocks.size == job.stocks.size
    and (every at, stock in job.stocks { smaller.stocks[at].length == stock.length })
    and items.size == smaller.demands.size
    and is_rising(items)
    and every at, item in items {
      item < job.demands.size and smaller.demands[at].length == job.demands[item].length
    }
}

fn renumbered_runs(
  smaller: ProofOnly<Job>,
  job: ProofOnly<Job>,
  runs: [Run],
  items: [Size],
) -> List<Run> {
  proved require is_part_of(smaller, job, items), can_cut_all(smaller, runs)
  claim can_cut_all(job, result)
  claim every stock: Int { taken_of(result, stock) == taken_of(runs, stock) }
  claim every at, item in items { produced(result, item) == produced(runs, at) }
  claim every item: Size { items.has(item) or produced(result, item) == 0 }

  var renumbered = List<Run>()
  for done, run in runs {
    invariant can_cut_all(job, renumbered)
    invariant every stock: Int { taken_of(renumbered, stock) == taken_of(runs[..done], stock) }

    pattern = run.pattern.map(batch => Batch { ..batch, item: items[batch.item] })
    proof renumbering_keeps_pieces(smaller, job, items, run.pattern, pattern)
    prove can_cut(job, run.stock, pattern)
    renumbered.push(Run { ..run, pattern })
  }

  renumbered
}

proof fn renumbering_keeps_pieces(
  smaller: Job,
  job: Job,
  items: [Size],
  before: [Batch],
  after: [Batch],
) {
  require is_part_of(smaller, job, items), before.size == after.size
  require every at, batch in before {
    batch.item < items.size
      and after[at].item == items[batch.item]
      and after[at].count == batch.count
  }

  claim piece_count(after) == piece_count(before)
    and piece_length(job, after) == piece_length(smaller, before)
  claim every at, item in items { count_in(after, item) == count_in(before, at) }
  claim every item: Size { items.has(item) or count_in(after, item) == 0 }

  if before.size > 0 {
    renumbering_keeps_pieces(
      smaller,
      job,
      items,
      before[..before.size - 1],
      after[..after.size - 1],
    )
  }
}
