// What the summary and the instructions have to say about a plan. report.stet is proved to print
// just this. Every figure here is worked out from the order and the patterns, with none of the
// report's code.
import ./job { Goal, Job }
import ./numerals { length_numeral, percent_numeral }
import ./pattern { Batch, length_of, piece_count, piece_length, stock_length }
import ./plan { Run, cost_of, count_in, fills_exactly, price_of, produced, stock_taken, taken_of }

// The trim, and what's left of the rest once each piece has had a cut.
pub spec fn scrap_in(job: Job, run: Run) -> Int {
  job.machine.trim + max(
    stock_length(job, run.stock)
      - job.machine.trim
      - piece_length(job, run.pattern)
      - piece_count(run.pattern) * job.machine.kerf,
    0,
  )
}

pub spec fn total_scrap(job: Job, runs: [Run]) -> Int {
  runs.sum(run => run.times * scrap_in(job, run))
}

pub spec fn tubing_taken(job: Job, runs: [Run]) -> Int {
  runs.sum(run => run.times * stock_length(job, run.stock))
}

pub spec fn ordered_length(job: Job) -> Int {
  job.demands.sum(demand => demand.quantity * demand.length)
}

pub spec fn counted(count: Int, noun: [u8]) -> [u8] {
  decimal_with_commas(count) + " " + noun + if count == 1 { "" } else { "s" }
}

pub spec fn summary(job: Job, goal: Goal, runs: [Run], minimum: Int) -> [u8] {
  job_lines(job, goal) + plan_line(runs) + match goal {
    :fewest_lengths => tubing_lines(job, runs) + minimum_lines(stock_taken(runs), minimum)
    :least_cost =>
      take_lines(job, runs) + tubing_lines(job, runs) + cost_lines(cost_of(job, runs), minimum)
  }
}

pub spec fn job_lines(job: Job, goal: Goal) -> [u8] {
  pieces = job.demands.sum(demand => demand.quantity)
  limit: [u8] = if job.machine.max_sizes is some(most) {
    "at most " + counted(most, "size")
  } else {
    "any number of sizes"
  }

  stock: [u8] = match goal {
    :fewest_lengths => "stock length " + length_numeral(stock_length(job, 0)) + ", "
    :least_cost => ""
  }

  trim: [u8] = if job.machine.trim > 0 {
    length_numeral(job.machine.trim) + " trimmed per length, "
  } else {
    ""
  }

  "Order:    "
    + counted(pieces, "piece")
    + " in "
    + counted(job.demands.size, "size")
    + "\n"
    + "Machine:  "
    + stock
    + trim
    + length_numeral(job.machine.kerf)
    + " lost per cut, "
    + limit
    + " per pattern\n"
}

pub spec fn plan_line(runs: [Run]) -> [u8] {
  "Plan:     "
    + counted(stock_taken(runs), "stock length")
    + " in "
    + counted(runs.size, "pattern")
    + "\n"
}

pub spec fn take_lines(job: Job, runs: [Run]) -> [u8] {
  range_list(0, job.stocks.size).flat_map(stock => take_line(job, stock, taken_of(runs, stock)))
}

pub spec fn take_line(job: Job, stock: Int, taken: Int) -> [u8] {
  if taken == 0 { return [] }
  leaving: [u8] = if job.stocks.get(stock) is some(listed) and listed.on_hand is some(count) {
    ", leaving " + decimal_with_commas(count - taken)
  } else {
    ""
  }

  "Take:     " + decimal_with_commas(taken) + stock_name(job, stock) + leaving + "\n"
}

pub spec fn stock_name(job: Job, stock: Int) -> [u8] {
  " of " + length_numeral(stock_length(job, stock)) + " at " + length_numeral(price_of(job, stock))
}

pub spec fn tubing_lines(job: Job, runs: [Run]) -> [u8] {
  total = tubing_taken(job, runs)
  scrap = total_scrap(job, runs)
  "Tubing:   "
    + length_numeral(ordered_length(job))
    + " in pieces + "
    + length_numeral(total - ordered_length(job) - scrap)
    + " in cuts + "
    + length_numeral(scrap)
    + " scrap = "
    + length_numeral(total)
    + "\n"
    + "Scrap:    "
    + percent_numeral(scrap, total)
    + "\n"
}

pub spec fn minimum_lines(taken: Int, minimum: Int) -> [u8] {
  verdict: [u8] = if taken == minimum {
    "Best. No plan can use fewer stock lengths."
  } else {
    counted(taken - minimum, "stock length") + " above the minimum. A plan with fewer may exist."
  }

  "Minimum:  " + counted(minimum, "stock length") + "\nVerdict:  " + verdict + "\n"
}

pub spec fn cost_lines(cost: Int, minimum: Int) -> [u8] {
  verdict: [u8] = if cost == minimum {
    "Best. No plan can cost less."
  } else {
    length_numeral(cost - minimum) + " above the minimum. A cheaper plan may exist."
  }

  "Cost:     "
    + length_numeral(cost)
    + "\nMinimum:  "
    + length_numeral(minimum)
    + "\nVerdict:  "
    + verdict
    + "\n"
}

// Each pattern is numbered from 1, and has an empty line above it.
pub spec fn all_instructions(job: Job, goal: Goal, runs: [Run]) -> [u8] {
  last = runs.last() else return []
  all_instructions(job, goal, runs[..runs.size - 1])
    + "\n"
    + instructions(job, goal, runs.size, last)
}

pub spec fn instructions(job: Job, goal: Goal, number: Int, run: Run) -> [u8] {
  stock: [u8] = if goal is :least_cost { stock_name(job, run.stock) } else { "" }
  trim: [u8] = if job.machine.trim > 0 {
    ", trim " + length_numeral(job.machine.trim) + " off each"
  } else {
    ""
  }

  "Pattern "
    + signed_decimal(number)
    + ": take "
    + counted(run.times, "stock length")
    + stock
    + trim
    + ", and from each cut\n"
    + cut_list(job, run.pattern)
    + layout_lines(job, run)
}

pub spec fn cut_list(job: Job, pattern: [Batch]) -> [u8] {
  count_width = pattern.map(batch => decimal(batch.count).size).max() else 0
  size_width = pattern.map(batch => length_numeral(length_of(job, batch.item)).size).max() else 0
  pattern.flat_map(batch => cut_line(job, batch, count_width, size_width))
}

pub spec fn cut_line(job: Job, batch: Batch, count_width: Int, size_width: Int) -> [u8] {
  "  "
    + decimal(batch.count).pad_start(count_width, ' ')
    + "  x  "
    + length_numeral(length_of(job, batch.item)).pad_start(size_width, ' ')
    + "\n"
}

pub spec fn layout_lines(job: Job, run: Run) -> [u8] {
  (pattern, stock, kerf) = (run.pattern, stock_length(job, run.stock), job.machine.kerf)
  in_pieces = piece_length(job, pattern)
  scrap = scrap_in(job, run)
  after_last_piece = stock - job.machine.trim - in_pieces - (piece_count(pattern) - 1) * kerf
  cuts = piece_count(pattern) - if after_last_piece == 0 { 1 } else { 0 }
  remark: [u8] = if after_last_piece == 0 {
    "  The last piece ends with the stock, so it needs no cut.\n"
  } else if after_last_piece < kerf {
    "  The last cut runs off the end, so it takes only " + length_numeral(after_last_piece) + ".\n"
  } else {
    ""
  }

  "  "
    + length_numeral(in_pieces)
    + " in pieces + "
    + length_numeral(stock - in_pieces - scrap)
    + " in "
    + counted(cuts, "cut")
    + " + "
    + length_numeral(scrap)
    + " scrap = "
    + length_numeral(stock)
    + "\n"
    + remark
}

// Adding up the pieces by pattern gives the same length as adding them up by size.
pub proof fn pieces_are_the_order(job: Job, runs: [Run]) {
  require fills_exactly(job, runs)
  claim runs.sum(run => run.times * piece_length(job, run.pattern)) == ordered_length(job)

  first_items_are_ordered(job, runs, job.demands.size)
}

spec fn length_below(job: Job, pattern: [Batch], items: Int) -> Int {
  pattern.sum(batch => if batch.item < items {
    batch.count * length_of(job, batch.item)
  } else {
    0
  })
}

spec fn total_below(job: Job, runs: [Run], items: Int) -> Int {
  runs.sum(run => run.times * length_below(job, run.pattern, items))
}

proof fn first_items_are_ordered(job: Job, runs: [Run], items: Int) {
  require fills_exactly(job, runs), 0 <= items <= job.demands.size
  claim total_below(job, runs, items)
    == job.demands[..items].sum(demand => demand.quantity * demand.length)

  if items > 0 {
    first_items_are_ordered(job, runs, items - 1)
    next_item_in_runs(job, runs, items - 1)
  }
}

proof fn next_item_in_runs(job: Job, runs: [Run], item: Int) {
  claim total_below(job, runs, item + 1)
    == total_below(job, runs, item) + produced(runs, item) * length_of(job, item)

  if runs.last() is some(last) {
    next_item_in_runs(job, runs[..runs.size - 1], item)
    next_item_in_pattern(job, last.pattern, item)
  }
}

proof fn next_item_in_pattern(job: Job, pattern: [Batch], item: Int) {
  claim length_below(job, pattern, item + 1)
    == length_below(job, pattern, item) + count_in(pattern, item) * length_of(job, item)
}
