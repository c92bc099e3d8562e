// The true answers for tiny jobs, found by trying everything. This calls none of the program's
// code.
import ./job { Job }
import ./plan { Run }

// Whether one length of the stock can give `counts[item]` pieces of each item.
pub fn is_possible(job: Job, stock: Size, counts: [Int]) -> Bool {
  if job.machine.max_sizes is some(most) and counts.count(count => count > 0) > most {
    return false
  }

  var position = Int(job.machine.trim)
  for item, count in counts {
    for _ in 0..count {
      position += job.demands[item].length
      if position > job.stocks[stock].length { return false }
      position += job.machine.kerf
    }
  }

  true
}

// Every way to cut one stock length into pieces that were ordered, including not cutting it at all.
pub fn all_patterns(job: Job, stock: Size = 0) -> List<List<Int>> {
  var patterns: List<List<Int>> = [[]]
  for demand in job.demands {
    var longer = List<List<Int>>()
    for counts in patterns {
      for count in 0..=demand.quantity { longer.push(counts + [count]) }
    }

    patterns = longer.filter(counts => is_possible(job, stock, counts))
  }

  patterns
}

// The most points that any pattern on this stock has, with `points[item]` for each piece.
pub fn most_points(job: Job, points: [Int], stock: Size = 0) -> Int {
  totals = all_patterns(job, stock).map(counts => {
    List.filled_by(counts.size, item => counts[item] * points[item]).sum()
  })

  totals.max() else panic("the empty pattern fits")
}

pub fn fewest_lengths(job: Job) -> Int {
  var known = Map<List<Int>, Int>()
  fewest_for(job.demands.map(demand => Int(demand.quantity)), all_patterns(job), edit known)
}

fn fewest_for(wanted: List<Int>, patterns: [List<Int>], edit known: Map<List<Int>, Int>) -> Int {
  first = wanted.find_where(count => count > 0) else return 0
  if known.get(wanted) is some(answer) { return answer }
  var fewest = wanted.sum()
  for counts in patterns {
    if counts[first] == 0 { continue }
    rest = List.filled_by(wanted.size, item => max(wanted[item] - counts[item], 0))
    fewest = min(fewest, 1 + fewest_for(rest, patterns, edit known))
  }

  known[wanted] = fewest
  fewest
}

// The cost of the cheapest plan that stays within the list.
pub fn least_cost(job: Job) -> Int {
  var known = Map<List<Int>, Int>()
  patterns = List.filled_by(job.stocks.size, stock => all_patterns(job, stock))
  wanted = job.demands.map(demand => Int(demand.quantity))
  least_for(job, wanted, List.filled(job.stocks.size, 0), patterns, edit known)
}

// `taken` only counts the limited stocks.
fn least_for(
  job: Job,
  wanted: List<Int>,
  taken: List<Int>,
  patterns: [List<List<Int>>],
  edit known: Map<List<Int>, Int>,
) -> Int {
  first = wanted.find_where(count => count > 0) else return 0
  if known.get(wanted + taken) is some(answer) { return answer }
  var least = Int.max_value()
  for at, stock in job.stocks {
    if stock.on_hand == taken[at] { continue }
    var then_taken = copy taken
    if stock.on_hand is not none { then_taken[at] += 1 }
    for counts in patterns[at] {
      if counts[first] == 0 { continue }
      rest = List.filled_by(wanted.size, item => max(wanted[item] - counts[item], 0))
      least = min(least, stock.price + least_for(job, rest, then_taken, patterns, edit known))
    }
  }

  known[wanted + taken] = least
  least
}

// The least cost if a pattern could be cut a fractional number of times, rounded up to the step.
// That's the most that the order can be worth, less a premium for each length on hand, when no
// pattern is worth more than its stock's price and premium. This finds it by the textbook simplex
// method over every pattern, with Bland's rule, in exact fractions.
pub fn fractional_minimum(job: Job) -> Int {
  limited =
    List.filled_by(job.stocks.size, at => at).filter(at => job.stocks[at].on_hand is not none)
  items = job.demands.size + limited.size
  var tableau = List<List<i128>>(), denominator: i128 = 1, step = 0
  for at, stock in job.stocks {
    step = step.gcd(stock.price)
    premiums = limited.map(other => if other == at { -1 } else { 0 })
    for counts in all_patterns(job, at) {
      tableau.push((counts + premiums + [Int(stock.price)]).map(cell => i128(cell)))
    }
  }

  goal = tableau.size
  on_hand = job.stocks.filter_map(stock => stock.on_hand.map(count => i128(count)))
  tableau.push(job.demands.map(demand => -i128(demand.quantity)) + on_hand + [0])
  var column_names = List.filled_by(items, item => item)
  var row_names = List.filled_by(goal, row => items + row)
  loop {
    gaining = List.filled_by(items, item => item).filter(item => tableau[goal][item] < 0)
    column = gaining.min_by(item => column_names[item]) else break
    var tightest: Int? = none
    for row in 0..goal {
      if tableau[row][column] <= 0 { continue }
      if tightest is some(best) {
        excess =
          tableau[row][items] * tableau[best][column] - tableau[best][items] * tableau[row][column]
        if (excess, row_names[row]) > (0, row_names[best]) { continue }
      }

      tightest = row
    }

    row = tightest else panic("every size is in some pattern")
    pivot(edit tableau, edit denominator, row, column)
    swap(edit column_names[column], edit row_names[row])
  }

  Int(-(-tableau[goal][items]).floor_div(denominator * step) * step)
}

// Every cell is a numerator over `denominator`, and the divisions here leave no remainder.
fn pivot(edit tableau: [List<i128>], edit denominator: i128, row: Int, column: Int) {
  leaving = copy tableau[row]
  for edit cells in tableau {
    factor = cells[column]
    for at in 0..cells.size {
      cells[at] = (cells[at] * leaving[column] - factor * leaving[at]) / denominator
    }

    cells[column] = -factor
  }

  tableau[row] = leaving
  tableau[row][column] = denominator
  denominator = leaving[column]
}

// Each size has to appear on enough lengths, and a length has only so many sizes.
pub fn size_limit_minimum(job: Job) -> Int {
  limit = job.machine.max_sizes else return 0
  patterns = all_patterns(job)
  var appearances = 0
  for item, demand in job.demands {
    appearances += Int(demand.quantity).ceil_div(patterns.map(counts => counts[item]).max() else 1)
  }

  appearances.ceil_div(limit)
}

// No length is taken if a cheaper one, or a shorter one at the same price, is left over and would
// hold those pieces.
pub fn is_thrifty(job: Job, runs: [Run]) -> Bool {
  for run in runs {
    var counts = List.filled(job.demands.size, 0)
    for batch in run.pattern { counts[batch.item] = batch.count }
    used = job.stocks[run.stock]
    for at, stock in job.stocks {
      taken = runs.sum(other => if other.stock == at { Int(other.times) } else { 0 })
      is_better =
        stock.price < used.price or (stock.price == used.price and stock.length < used.length)
      if is_better and stock.on_hand != taken and is_possible(job, at, counts) { return false }
    }
  }

  true
}
