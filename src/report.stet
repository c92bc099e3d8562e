// The text that the planner and the operator read.
import ./argument { explain }
import ./job { Goal, Job, is_plain }
import ./numerals { length_numeral, length_text, percent_text }
import ./pattern { Batch, Layout, adds_up, lay_out, length_of, piece_length }
import ./plan {
  Plan, Run, cost, cost_of, lengths_by_stock, lengths_used, plain_cost_is_lengths, stock_taken,
}
import ./printed { ordered_length, pieces_are_the_order, scrap_in, total_scrap, tubing_taken }
import ./solution { Solution, Verdict }

pub fn render(solution: Solution, goal: Goal) -> Text {
  proved require if goal is :fewest_lengths { is_plain(solution.plan.job.stocks) }
  spec job = solution.plan.job
  spec runs = solution.plan.runs
  claim result
    == printed.summary(job, goal, runs, solution.bound.minimum())
      + printed.all_instructions(job, goal, runs)
      + if runs.is_empty() { "" } else { "\n" + explain(solution.bound, goal) }

  var text = summary(solution, goal) + all_instructions(solution.plan, goal)
  if not solution.plan.runs.is_empty() { text.add("\n" + explain(solution.bound, goal)) }
  text
}

fn summary(solution: Solution, goal: Goal) -> Text {
  proved require if goal is :fewest_lengths { is_plain(solution.plan.job.stocks) }
  claim result
    == printed.summary(solution.plan.job, goal, solution.plan.runs, solution.bound.minimum())

  plan = solution.plan
  describe_job(plan.job, goal) + describe_plan(plan) + match goal {
    :fewest_lengths => describe_tubing(plan) + describe_minimum(solution)
    :least_cost => describe_stocks(plan) + describe_tubing(plan) + describe_cost(solution)
  }
}

fn describe_job(job: Job, goal: Goal) -> Text {
  claim result == printed.job_lines(job, goal)

  machine = job.machine
  limit = if machine.max_sizes is some(most) {
    "at most {most.with_noun("size")}"
  } else {
    "any number of sizes"
  }

  stock = if goal is :fewest_lengths {
    "stock length {length_text(job.stocks[0].length)}, "
  } else {
    ""
  }

  trim = if machine.trim > 0 { "{length_text(machine.trim)} trimmed per length, " } else { "" }
  "Order:    {job.quantities().sum().with_noun("piece")} in {job.demands.size.with_noun("size")}\n"
    + "Machine:  {stock}{trim}{length_text(machine.kerf)} lost per cut, {limit} per pattern\n"
}

fn describe_plan(plan: Plan) -> Text {
  claim result == printed.plan_line(plan.runs)

  lengths = lengths_used(plan.runs)
  "Plan:     {lengths.with_noun("stock length")} in {plan.runs.size.with_noun("pattern")}\n"
}

fn describe_stocks(plan: Plan) -> Text {
  claim result == printed.take_lines(plan.job, plan.runs)

  var text = ""
  for stock, taken in lengths_by_stock(plan.job, plan.runs) {
    text.add(take_line(plan.job, stock, taken))
  }

  text
}

fn take_line(job: Job, stock: Size, taken: Int) -> Text {
  claim result == printed.take_line(job, stock, taken)

  if taken == 0 { return "" }
  leaving = if job.stocks[stock].on_hand is some(count) {
    ", leaving {(count - taken).with_commas()}"
  } else {
    ""
  }

  "Take:     {taken.with_commas()}{stock_name(job, stock)}{leaving}\n"
}

fn stock_name(job: Job, stock: Size) -> Text {
  claim result == printed.stock_name(job, stock)

  " of {length_text(job.stocks[stock].length)} at {length_text(job.stocks[stock].price)}"
}

fn describe_tubing(plan: Plan) -> Text {
  claim result == printed.tubing_lines(plan.job, plan.runs)

  Tubing { in_pieces, in_cuts, scrap } = tubing_of(plan)
  total = in_pieces + in_cuts + scrap
  "Tubing:   {length_text(in_pieces)} in pieces + {length_text(in_cuts)} in cuts + "
    + "{length_text(scrap)} scrap = {length_text(total)}\n"
    + "Scrap:    {percent_text(scrap, total)}\n"
}

// Where all of a plan's tubing goes.
data Tubing { in_pieces: i128, in_cuts: i128, scrap: i128 }

fn tubing_of(plan: Plan) -> Tubing {
  claim result.in_pieces == ordered_length(plan.job)
    and result.scrap == total_scrap(plan.job, plan.runs)
  claim result.in_pieces + result.in_cuts + result.scrap == tubing_taken(plan.job, plan.runs)
  claim result.scrap >= stock_taken(plan.runs) * plan.job.machine.trim

  var in_pieces: i128 = 0, in_cuts: i128 = 0, scrap: i128 = 0
  for done, run in plan.runs {
    invariant in_pieces
      == plan.runs[..done].sum(earlier => earlier.times * piece_length(plan.job, earlier.pattern))
    invariant in_pieces + in_cuts + scrap == tubing_taken(plan.job, plan.runs[..done])

    layout = layout_of(plan.job, run)
    in_pieces += i128(run.times) * layout.in_pieces
    in_cuts += i128(run.times) * layout.in_cuts
    scrap += i128(run.times) * layout.scrap
  }

  proof pieces_are_the_order(plan.job, plan.runs)
  Tubing { in_pieces, in_cuts, scrap }
}

fn describe_minimum(solution: Solution) -> Text {
  proved require is_plain(solution.plan.job.stocks)
  claim result == printed.minimum_lines(stock_taken(solution.plan.runs), solution.bound.minimum())

  proof plain_cost_is_lengths(solution.plan.job, solution.plan.runs)
  "Minimum:  {Int(solution.bound.minimum()).with_noun("stock length")}\n"
    + "Verdict:  {verdict_text(solution.verdict())}\n"
}

fn verdict_text(verdict: Verdict) -> Text {
  match verdict {
    :best => "Best. No plan can use fewer stock lengths."
    :above_minimum(gap) =>
      "{Int(gap).with_noun("stock length")} above the minimum. A plan with fewer may exist."
  }
}

fn describe_cost(solution: Solution) -> Text {
  claim result
    == printed.cost_lines(cost_of(solution.plan.job, solution.plan.runs), solution.bound.minimum())

  verdict: Text = match solution.verdict() {
    :best => "Best. No plan can cost less."
    :above_minimum(gap) => "{length_text(gap)} above the minimum. A cheaper plan may exist."
  }

  "Cost:     {length_text(cost(solution.plan.job, solution.plan.runs))}\n"
    + "Minimum:  {length_text(solution.bound.minimum())}\n"
    + "Verdict:  {verdict}\n"
}

fn all_instructions(plan: Plan, goal: Goal) -> Text {
  claim result == printed.all_instructions(plan.job, goal, plan.runs)

  var text = ""
  for index, run in plan.runs {
    text.add("\n" + instructions(plan.job, goal, index + 1, run))
  }

  text
}

fn instructions(job: Job, goal: Goal, number: Int, run: Run) -> Text {
  claim result == printed.instructions(job, goal, number, run)

  stock = if goal is :least_cost { stock_name(job, run.stock) } else { "" }
  trim = if job.machine.trim > 0 { ", trim {length_text(job.machine.trim)} off each" } else { "" }
  "Pattern {number}: take {run.times.with_noun("stock length")}{stock}{trim}, and from each cut\n"
    + cut_list(job, run.pattern)
    + describe_layout(job, run)
}

// This lines up its own columns, since nothing is proved about `unicode.format_table`.
fn cut_list(job: Job, pattern: [Batch]) -> Text {
  claim result == printed.cut_list(job, pattern)

  counts = pattern.map(batch => "{batch.count}")
  sizes = pattern.map(batch => length_text(job.demands[batch.item].length))
  count_width = counts.map(count => count.size).max() else 0
  size_width = sizes.map(size => size.size).max() else 0
  prove counts.map(count => count.size) == pattern.map(batch => decimal(batch.count).size)
  prove sizes.map(size => size.size)
    == pattern.map(batch => length_numeral(length_of(job, batch.item)).size)
  var text = ""
  for at in 0..pattern.size {
    invariant text
      == pattern[..at].flat_map(batch => printed.cut_line(job, batch, count_width, size_width))

    text.add("  {counts[at].pad_start(count_width)}  x  {sizes[at].pad_start(size_width)}\n")
  }

  text
}

fn describe_layout(job: Job, run: Run) -> Text {
  claim result == printed.layout_lines(job, run)

  layout = layout_of(job, run)
  var text = "  {length_text(layout.in_pieces)} in pieces + "
  text.add("{length_text(layout.in_cuts)} in {layout.cuts.with_noun("cut")} + ")
  text.add("{length_text(layout.scrap)} scrap = {length_text(job.stocks[run.stock].length)}\n")
  if layout.last_cut == 0 and layout.scrap == job.machine.trim {
    text.add("  The last piece ends with the stock, so it needs no cut.\n")
  } else if layout.last_cut < job.machine.kerf {
    text.add("  The last cut runs off the end, so it takes only {length_text(layout.last_cut)}.\n")
  }

  text
}

fn layout_of(job: Job, run: Run) -> Layout {
  claim adds_up(job, run.stock, run.pattern, result) and result.scrap == scrap_in(job, run)

  lay_out(job, run.stock, run.pattern) else panic("a plan's patterns can all be cut")
}
