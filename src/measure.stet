// The argument behind every minimum. Give the pieces some worth. If no length of each stock can
// hold more than a certain worth, then a plan has to pay for enough lengths to hold the order's
// worth.
import ./integers { Whole }
import ./job { Job, longest_stock }
import ./pattern { Batch, can_cut, length_of, piece_count, piece_length }
import ./plan { Run, can_cut_all, count_in, fills, produced }
import ./room { room_in }

// What pieces are worth.
pub type Measure =
  | tubing               // the tubing that they take up, with a cut each
  | alone                // the lengths of the longest stock that their size would take by itself
  | points(List<Whole>)  // so many points each, by item, and none for more than were ordered

pub spec fn worth(job: Job, measure: Measure, item: Int, count: Int) -> Int {
  match measure {
    :tubing => count * (length_of(job, item) + job.machine.kerf)
    :alone => count.ceil_div(most_that_fit(job, item))
    :points(points) =>
      min(count, job.demands.get(item)?.quantity else 0) * (points.get(item) else 0)
  }
}

pub spec fn most_that_fit(job: Job, item: Int) -> Int {
  claim result >= 1

  if 0 <= item < job.demands.size {
    job.capacity(longest_stock) / (length_of(job, item) + job.machine.kerf)
  } else {
    1
  }
}

pub spec fn pattern_worth(job: Job, measure: Measure, pattern: [Batch]) -> Int {
  pattern.sum(batch => worth(job, measure, batch.item, batch.count))
}

// The worth of all that's ordered of the first `items` items.
pub spec fn order_worth(job: Job, measure: Measure, items: Int) -> Int {
  if not (1 <= items <= job.demands.size) { return 0 }
  order_worth(job, measure, items - 1)
    + worth(job, measure, items - 1, job.demands[items - 1].quantity)
}

pub spec fn holds_at_most(job: Job, measure: Measure, limits: [Whole]) -> Bool {
  limits.size == job.stocks.size and first_hold_at_most(job, measure, limits)
}

// No length of the first `limits.size` stocks holds more than its limit.
pub spec fn first_hold_at_most(job: Job, measure: Measure, limits: [Whole]) -> Bool {
  every stock, limit in limits {
    every pattern: List<Batch> {
      if can_cut(job, stock, pattern) { pattern_worth(job, measure, pattern) <= limit }
    }
  }
}

pub proof fn plan_holds_the_order(job: Job, measure: Measure, limits: [Whole], runs: [Run]) {
  require holds_at_most(job, measure, limits), fills(job, runs)
  claim order_worth(job, measure, job.demands.size) <= room_in(runs, limits)

  items_are_covered(job, measure, runs, job.demands.size)
  runs_are_limited(job, measure, limits, runs)
}

pub proof fn tubing_is_limited(job: Job) {
  claim every stock in 0..job.stocks.size {
    every pattern: List<Batch> {
      if can_cut(job, stock, pattern) {
        pattern_worth(job, :tubing, pattern) <= job.capacity(stock) <= job.capacity(longest_stock)
      }
    }
  }

  prove every pattern: List<Batch> {
    pattern_worth(job, :tubing, pattern)
      == piece_length(job, pattern) + piece_count(pattern) * job.machine.kerf
  } by {
    tubing_is_pieces_and_cuts(job, pattern)
  }
}

pub proof fn tubing_adds_up(job: Job, items: Int) {
  require 0 <= items <= job.demands.size
  claim order_worth(job, :tubing, items)
    == job.demands[..items].sum(demand => demand.quantity * (demand.length + job.machine.kerf))

  if items > 0 { tubing_adds_up(job, items - 1) }
}

proof fn tubing_is_pieces_and_cuts(job: Job, pattern: [Batch]) {
  claim pattern_worth(job, :tubing, pattern)
    == piece_length(job, pattern) + piece_count(pattern) * job.machine.kerf
}

// No batch would take more than one stock length by itself.
pub proof fn each_batch_is_worth_one(job: Job, pattern: [Batch]) {
  require every batch in pattern { batch.item < job.demands.size }
  require pattern_worth(job, :tubing, pattern) <= job.capacity(longest_stock)
  claim pattern_worth(job, :tubing, pattern) >= 0
  claim pattern_worth(job, :alone, pattern) <= pattern.size

  if pattern.last() is some(last) { each_batch_is_worth_one(job, pattern[..pattern.size - 1]) }
}

// Any measure will do if a count of 0 is worth 0, and it satisfies the next two lemmas.
proof fn more_is_worth_more(job: Job, measure: Measure, item: Int, few: Int, many: Int) {
  require 0 <= few <= many
  claim worth(job, measure, item, few) <= worth(job, measure, item, many)
}

proof fn joining_adds_no_worth(
  job: Job,
  measure: Measure,
  item: Int,
  pile: Int,
  times: Int,
  count: Int,
) {
  require pile >= 0, times >= 1, count >= 0
  claim worth(job, measure, item, pile + times * count)
    <= worth(job, measure, item, pile) + times * worth(job, measure, item, count)

  rounding_once_is_no_more(pile, times, count, most_that_fit(job, item))
}

proof fn rounding_once_is_no_more(pile: Int, times: Int, count: Int, most: Int) {
  require times >= 1, most >= 1
  claim (pile + times * count).ceil_div(most) <= pile.ceil_div(most) + times * count.ceil_div(most)

  prove times * count <= times * count.ceil_div(most) * most
}

// The worth of a pattern's batches of the items `from..to`.
spec fn share(job: Job, measure: Measure, pattern: [Batch], from: Int, to: Int) -> Int {
  pattern.sum(batch => if from <= batch.item < to {
    worth(job, measure, batch.item, batch.count)
  } else {
    0
  })
}

spec fn total_share(job: Job, measure: Measure, runs: [Run], from: Int, to: Int) -> Int {
  runs.sum(run => run.times * share(job, measure, run.pattern, from, to))
}

proof fn pattern_covers_item(job: Job, measure: Measure, pattern: [Batch], item: Int) {
  claim count_in(pattern, item) >= 0
  claim worth(job, measure, item, count_in(pattern, item))
    <= share(job, measure, pattern, item, item + 1)

  if pattern.last() is some(last) {
    rest = pattern[..pattern.size - 1]
    pattern_covers_item(job, measure, rest, item)
    joining_adds_no_worth(job, measure, item, count_in(rest, item), 1, last.count)
  }
}

proof fn runs_cover_item(job: Job, measure: Measure, runs: [Run], item: Int) {
  claim produced(runs, item) >= 0
  claim worth(job, measure, item, produced(runs, item))
    <= total_share(job, measure, runs, item, item + 1)

  if runs.last() is some(last) {
    rest = runs[..runs.size - 1]
    runs_cover_item(job, measure, rest, item)
    pattern_covers_item(job, measure, last.pattern, item)
    joining_adds_no_worth(
      job,
      measure,
      item,
      produced(rest, item),
      last.times,
      count_in(last.pattern, item),
    )
  }
}

proof fn shares_add_up(job: Job, measure: Measure, pattern: [Batch], item: Int) {
  require item >= 0
  claim share(job, measure, pattern, 0, item + 1)
    == share(job, measure, pattern, 0, item) + share(job, measure, pattern, item, item + 1)
}

proof fn total_shares_add_up(job: Job, measure: Measure, runs: [Run], item: Int) {
  require item >= 0
  claim total_share(job, measure, runs, 0, item + 1)
    == total_share(job, measure, runs, 0, item) + total_share(job, measure, runs, item, item + 1)

  if runs.last() is some(last) {
    total_shares_add_up(job, measure, runs[..runs.size - 1], item)
    shares_add_up(job, measure, last.pattern, item)
  }
}

proof fn items_are_covered(job: Job, measure: Measure, runs: [Run], items: Int) {
  require fills(job, runs), 0 <= items <= job.demands.size
  claim order_worth(job, measure, items) <= total_share(job, measure, runs, 0, items)

  if items > 0 {
    item = items - 1
    items_are_covered(job, measure, runs, item)
    more_is_worth_more(job, measure, item, job.demands[item].quantity, produced(runs, item))
    runs_cover_item(job, measure, runs, item)
    total_shares_add_up(job, measure, runs, item)
  }
}

proof fn runs_are_limited(job: Job, measure: Measure, limits: [Whole], runs: [Run]) {
  require holds_at_most(job, measure, limits), can_cut_all(job, runs)
  claim total_share(job, measure, runs, 0, job.demands.size) <= room_in(runs, limits)

  if runs.last() is some(last) {
    runs_are_limited(job, measure, limits, runs[..runs.size - 1])
  }
}
