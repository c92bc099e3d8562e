// The text that the planner and the operator read.
import unicode
import ./bound { Bound, demand_worth }
import ./job { Job }
import ./knapsack { Whole }
import ./numerals { length_numeral, length_text, percent_text }
import ./pattern { Batch, Layout, adds_up, lay_out, length_of, piece_length }
import ./plan { Plan, Run, lengths_used, stock_taken }
import ./printed { ordered_length, pieces_are_the_order, scrap_in, total_scrap }
import ./room { MixedNumber }
import ./solution { Solution, Verdict }

pub fn render(solution: Solution) -> Text {
  spec job = solution.plan.job
  spec runs = solution.plan.runs
  claim result
    == printed.summary(job, runs, solution.bound.minimum())
      + printed.all_instructions(job, runs)
      + if runs.is_empty() { "" } else { "\n" + explain(solution.bound) }

  var text = summary(solution) + all_instructions(solution.plan)
  if not solution.plan.runs.is_empty() { text.add("\n" + explain(solution.bound)) }
  text
}

fn summary(solution: Solution) -> Text {
  claim result == printed.summary(solution.plan.job, solution.plan.runs, solution.bound.minimum())

  describe_job(solution.plan.job) + describe_plan(solution.plan) + describe_minimum(solution)
}

fn describe_job(job: Job) -> Text {
  claim result == printed.job_lines(job)

  machine = job.machine
  limit = if machine.max_sizes is some(most) {
    "at most {most.with_noun("size")}"
  } else {
    "any number of sizes"
  }

  "Order:    {job.quantities().sum().with_noun("piece")} in {job.demands.size.with_noun("size")}\n"
    + "Machine:  stock length {length_text(job.stocks[0].length)}, "
    + "{length_text(machine.kerf)} lost per cut, {limit} per pattern\n"
}

fn describe_plan(plan: Plan) -> Text {
  claim result == printed.plan_lines(plan.job, plan.runs)

  Tubing { in_pieces, in_cuts, scrap } = tubing_of(plan)
  lengths = lengths_used(plan.runs)
  total = i128(lengths) * plan.job.stocks[0].length
  "Plan:     {lengths.with_noun("stock length")} in {plan.runs.size.with_noun("pattern")}\n"
    + "Tubing:   {length_text(in_pieces)} in pieces + {length_text(in_cuts)} in cuts + "
    + "{length_text(scrap)} scrap = {length_text(total)}\n"
    + "Scrap:    {percent_text(scrap, total)}\n"
}

// Where all of a plan's tubing goes.
data Tubing { in_pieces: i128, in_cuts: i128, scrap: i128 }

fn tubing_of(plan: Plan) -> Tubing {
  claim result.in_pieces == ordered_length(plan.job)
    and result.scrap == total_scrap(plan.job, plan.runs)
  claim result.in_pieces + result.in_cuts + result.scrap
    == stock_taken(plan.runs) * plan.job.stocks[0].length

  var in_pieces: i128 = 0, in_cuts: i128 = 0, scrap: i128 = 0
  for done, run in plan.runs {
    invariant in_pieces
      == plan.runs[..done].sum(earlier => earlier.times * piece_length(plan.job, earlier.pattern))
    invariant in_pieces + in_cuts + scrap
      == stock_taken(plan.runs[..done]) * plan.job.stocks[0].length

    layout = layout_of(plan.job, run)
    in_pieces += i128(run.times) * layout.in_pieces
    in_cuts += i128(run.times) * layout.in_cuts
    scrap += i128(run.times) * layout.scrap
  }

  proof pieces_are_the_order(plan.job, plan.runs)
  Tubing { in_pieces, in_cuts, scrap }
}

fn describe_minimum(solution: Solution) -> Text {
  claim result == printed.minimum_lines(stock_taken(solution.plan.runs), solution.bound.minimum())

  "Minimum:  {Int(solution.bound.minimum()).with_noun("stock length")}\n"
    + "Verdict:  {verdict_text(solution.verdict())}\n"
}

fn verdict_text(verdict: Verdict) -> Text {
  match verdict {
    :best => "Best. No plan can use fewer stock lengths."
    :above_minimum(gap) =>
      "{Int(gap).with_noun("stock length")} above the minimum. A plan with fewer may exist."
  }
}

fn all_instructions(plan: Plan) -> Text {
  claim result == printed.all_instructions(plan.job, plan.runs)

  var text = ""
  for index, run in plan.runs { text.add("\n" + instructions(plan.job, index + 1, run)) }

  text
}

fn instructions(job: Job, number: Int, run: Run) -> Text {
  claim result == printed.instructions(job, number, run)

  "Pattern {number}: take {run.times.with_noun("stock length")}, and from each cut\n"
    + cut_list(job, run.pattern)
    + describe_layout(job, run)
}

// This lines up its own columns, since nothing is proved about `unicode.format_table`.
fn cut_list(job: Job, pattern: [Batch]) -> Text {
  claim result == printed.cut_list(job, pattern)

  counts = pattern.map(batch => "{batch.count}")
  sizes = pattern.map(batch => length_text(job.demands[batch.item].length))
  count_width = counts.map(count => count.size).max() else 0
  size_width = sizes.map(size => size.size).max() else 0
  prove counts.map(count => count.size) == pattern.map(batch => decimal(batch.count).size)
  prove sizes.map(size => size.size)
    == pattern.map(batch => length_numeral(length_of(job, batch.item)).size)
  var text = ""
  for at in 0..pattern.size {
    invariant text
      == pattern[..at].flat_map(batch => printed.cut_line(job, batch, count_width, size_width))

    text.add("  {counts[at].pad_start(count_width)}  x  {sizes[at].pad_start(size_width)}\n")
  }

  text
}

fn describe_layout(job: Job, run: Run) -> Text {
  claim result == printed.layout_lines(job, run.pattern)

  layout = layout_of(job, run)
  var text = "  {length_text(layout.in_pieces)} in pieces + "
  text.add("{length_text(layout.in_cuts)} in {layout.cuts.with_noun("cut")} + ")
  text.add("{length_text(layout.scrap)} scrap = {length_text(job.stocks[0].length)}\n")
  if layout.last_cut + layout.scrap == 0 {
    text.add("  The last piece ends with the stock, so it needs no cut.\n")
  } else if layout.last_cut < job.machine.kerf {
    text.add("  The last cut runs off the end, so it takes only {length_text(layout.last_cut)}.\n")
  }

  text
}

fn explain(bound: Bound) -> Text {
  argument = match bound.measure {
    :tubing => explain_tubing(bound)
    :alone => explain_size_limit(bound)
    :points(points) => explain_points(bound, points)
  }

  "Why no plan can use fewer than {Int(bound.minimum()).with_noun("stock length")}\n{argument}"
    + "  So every plan takes at least {mixed_number_text(bound.cost)}.\n"
}

fn explain_tubing(bound: Bound) -> Text {
  "  With a cut each, the pieces take up {length_text(bound.total)}.\n"
    + "  A stock length has room for {length_text(bound.per_length[0])} of that, "
    + "since its last piece needs no cut.\n"
}

fn explain_size_limit(bound: Bound) -> Text {
  job = bound.job
  var rows: List<List<Text>> = [["", "Size", "Ordered", "Most that fit", "Appearances"]]
  for item, demand in job.demands {
    most = job.capacity(0) / job.span(item)
    appearances = demand_worth(job, bound.measure, item)
    rows.push(["", length_text(demand.length), "{demand.quantity}", "{most}", "{appearances}"])
  }

  "  Each size has to appear on enough stock lengths to hold all of its pieces.\n"
    + unicode.format_table(rows, [:left, :right, :right, :right, :right])
    + "  That makes {bound.total} in all, "
    + "and the machine allows {bound.per_length[0]} on a stock length.\n"
}

fn explain_points(bound: Bound, points: [Whole]) -> Text {
  var rows: List<List<Text>> = [["", "Size", "Ordered", "Points each", "Points in all"]]
  for item, demand in bound.job.demands {
    in_all = demand_worth(bound.job, bound.measure, item)
    rows.push(["", length_text(demand.length), "{demand.quantity}", "{points[item]}", "{in_all}"])
  }

  "  Give each ordered piece these points, from the fractional plan. Spare pieces get none.\n"
    + unicode.format_table(rows, [:left, :right, :right, :right, :right])
    + "  That makes {bound.total} in all, "
    + "and however a stock length is cut, it holds at most {bound.per_length[0]}.\n"
}

fn layout_of(job: Job, run: Run) -> Layout {
  claim adds_up(job, run.stock, run.pattern, result) and result.scrap == scrap_in(job, run.pattern)

  lay_out(job, run.stock, run.pattern) else panic("a plan's patterns can all be cut")
}

// A fraction in its lowest terms, with its whole part first, as in "452 + 1/4".
fn mixed_number_text(number: MixedNumber) -> Text {
  MixedNumber { whole, remainder, denominator } = number
  if remainder == 0 { return "{whole}" }
  common = remainder.gcd(denominator)
  fraction = "{remainder / common}/{denominator / common}"
  if whole == 0 { fraction } else { "{whole} + {fraction}" }
}
