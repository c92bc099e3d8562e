// What the summary and the instructions have to say about a plan. report.stet is proved to print
// just this. Every figure here is worked out from the order and the patterns, with none of the
// report's code.
import ./job { Job }
import ./numerals { length_numeral, percent_numeral }
import ./pattern { Batch, length_of, piece_count, piece_length }
import ./plan { Run, count_in, fills_exactly, produced, stock_taken }

// What's left of a stock length once each piece has had a cut.
pub spec fn scrap_in(job: Job, pattern: [Batch]) -> Int {
  max(
    job.stocks[0].length - piece_length(job, pattern) - piece_count(pattern) * job.machine.kerf,
    0,
  )
}

pub spec fn total_scrap(job: Job, runs: [Run]) -> Int {
  runs.sum(run => run.times * scrap_in(job, run.pattern))
}

pub spec fn ordered_length(job: Job) -> Int {
  job.demands.sum(demand => demand.quantity * demand.length)
}

pub spec fn counted(count: Int, noun: [u8]) -> [u8] {
  decimal_with_commas(count) + " " + noun + if count == 1 { "" } else { "s" }
}

pub spec fn summary(job: Job, runs: [Run], minimum: Int) -> [u8] {
  job_lines(job) + plan_lines(job, runs) + minimum_lines(stock_taken(runs), minimum)
}

pub spec fn job_lines(job: Job) -> [u8] {
  pieces = job.demands.sum(demand => demand.quantity)
  limit: [u8] = if job.machine.max_sizes is some(most) {
    "at most " + counted(most, "size")
  } else {
    "any number of sizes"
  }

  "Order:    "
    + counted(pieces, "piece")
    + " in "
    + counted(job.demands.size, "size")
    + "\n"
    + "Machine:  stock length "
    + length_numeral(job.stocks[0].length)
    + ", "
    + length_numeral(job.machine.kerf)
    + " lost per cut, "
    + limit
    + " per pattern\n"
}

pub spec fn plan_lines(job: Job, runs: [Run]) -> [u8] {
  total = stock_taken(runs) * job.stocks[0].length
  scrap = total_scrap(job, runs)
  "Plan:     "
    + counted(stock_taken(runs), "stock length")
    + " in "
    + counted(runs.size, "pattern")
    + "\n"
    + "Tubing:   "
    + length_numeral(ordered_length(job))
    + " in pieces + "
    + length_numeral(total - ordered_length(job) - scrap)
    + " in cuts + "
    + length_numeral(scrap)
    + " scrap = "
    + length_numeral(total)
    + "\n"
    + "Scrap:    "
    + percent_numeral(scrap, total)
    + "\n"
}

pub spec fn minimum_lines(taken: Int, minimum: Int) -> [u8] {
  verdict: [u8] = if taken == minimum {
    "Best. No plan can use fewer stock lengths."
  } else {
    counted(taken - minimum, "stock length") + " above the minimum. A plan with fewer may exist."
  }

  "Minimum:  " + counted(minimum, "stock length") + "\nVerdict:  " + verdict + "\n"
}

// Each pattern is numbered from 1, and has an empty line above it.
pub spec fn all_instructions(job: Job, runs: [Run]) -> [u8] {
  last = runs.last() else return []
  all_instructions(job, runs[..runs.size - 1]) + "\n" + instructions(job, runs.size, last)
}

pub spec fn instructions(job: Job, number: Int, run: Run) -> [u8] {
  "Pattern "
    + signed_decimal(number)
    + ": take "
    + counted(run.times, "stock length")
    + ", and from each cut\n"
    + cut_list(job, run.pattern)
    + layout_lines(job, run.pattern)
}

pub spec fn cut_list(job: Job, pattern: [Batch]) -> [u8] {
  count_width = pattern.map(batch => decimal(batch.count).size).max() else 0
  size_width = pattern.map(batch => length_numeral(length_of(job, batch.item)).size).max() else 0
  pattern.flat_map(batch => cut_line(job, batch, count_width, size_width))
}

pub spec fn cut_line(job: Job, batch: Batch, count_width: Int, size_width: Int) -> [u8] {
  "  "
    + decimal(batch.count).pad_start(count_width, ' ')
    + "  x  "
    + length_numeral(length_of(job, batch.item)).pad_start(size_width, ' ')
    + "\n"
}

pub spec fn layout_lines(job: Job, pattern: [Batch]) -> [u8] {
  (stock, kerf) = (job.stocks[0].length, job.machine.kerf)
  in_pieces = piece_length(job, pattern)
  scrap = scrap_in(job, pattern)
  after_last_piece = stock - in_pieces - (piece_count(pattern) - 1) * kerf
  cuts = piece_count(pattern) - if after_last_piece == 0 { 1 } else { 0 }
  remark: [u8] = if after_last_piece == 0 {
    "  The last piece ends with the stock, so it needs no cut.\n"
  } else if after_last_piece < kerf {
    "  The last cut runs off the end, so it takes only " + length_numeral(after_last_piece) + ".\n"
  } else {
    ""
  }

  "  "
    + length_numeral(in_pieces)
    + " in pieces + "
    + length_numeral(stock - in_pieces - scrap)
    + " in "
    + counted(cuts, "cut")
    + " + "
    + length_numeral(scrap)
    + " scrap = "
    + length_numeral(stock)
    + "\n"
    + remark
}

// Adding up the pieces by pattern gives the same length as adding them up by size.
pub proof fn pieces_are_the_order(job: Job, runs: [Run]) {
  require fills_exactly(job, runs)
  claim runs.sum(run => run.times * piece_length(job, run.pattern)) == ordered_length(job)

  first_items_are_ordered(job, runs, job.demands.size)
}

spec fn length_below(job: Job, pattern: [Batch], items: Int) -> Int {
  pattern.sum(batch => if batch.item < items {
    batch.count * length_of(job, batch.item)
  } else {
    0
  })
}

spec fn total_below(job: Job, runs: [Run], items: Int) -> Int {
  runs.sum(run => run.times * length_below(job, run.pattern, items))
}

proof fn first_items_are_ordered(job: Job, runs: [Run], items: Int) {
  require fills_exactly(job, runs), 0 <= items <= job.demands.size
  claim total_below(job, runs, items)
    == job.demands[..items].sum(demand => demand.quantity * demand.length)

  if items > 0 {
    first_items_are_ordered(job, runs, items - 1)
    next_item_in_runs(job, runs, items - 1)
  }
}

proof fn next_item_in_runs(job: Job, runs: [Run], item: Int) {
  claim total_below(job, runs, item + 1)
    == total_below(job, runs, item) + produced(runs, item) * length_of(job, item)

  if runs.last() is some(last) {
    next_item_in_runs(job, runs[..runs.size - 1], item)
    next_item_in_pattern(job, last.pattern, item)
  }
}

proof fn next_item_in_pattern(job: Job, pattern: [Batch], item: Int) {
  claim length_below(job, pattern, item + 1)
    == length_below(job, pattern, item) + count_in(pattern, item) * length_of(job, item)
}
