// The part of the report that explains the minimum, with the figures that are needed to check it.
import unicode
import ./bound { Bound, demand_worth }
import ./integers { Whole }
import ./job { Goal, Job, longest_stock, price_step }
import ./numerals { length_text }
import ./room { MixedNumber }

pub fn explain(bound: Bound, goal: Goal) -> Text {
  argument = match bound.measure {
    :tubing => explain_tubing(bound, goal)
    :alone => explain_trim(bound.job) + explain_size_limit(bound, goal)
    :points(points) => explain_trim(bound.job) + explain_points(bound, goal, points)
  }

  match goal {
    :fewest_lengths =>
      "Why no plan can use fewer than {Int(bound.minimum()).with_noun("stock length")}\n{argument}"
        + "  So every plan takes at least {mixed_number_text(bound.cost, 1)}.\n"
    :least_cost => "Why no plan can cost less than {length_text(bound.minimum())}\n{argument}"
      + "  So every plan costs at least {mixed_number_text(bound.cost, 10_000)}, "
      + "in steps of {length_text(price_step(bound.job.stocks))}.\n"
  }
}

fn explain_tubing(bound: Bound, goal: Goal) -> Text {
  trimmed = if bound.job.machine.trim > 0 { "trimmed " } else { "" }
  "  With a cut each, the pieces take up {length_text(bound.total)}.\n" + match goal {
    :fewest_lengths =>
      "  A {trimmed}stock length has room for {length_text(bound.per_length[0])} of that, "
        + "since its last piece needs no cut.\n"
    :least_cost =>
      "  Each stock has room for its {trimmed}length and one cut. Take the cheapest room first.\n"
  }
}

fn explain_trim(job: Job) -> Text {
  if job.machine.trim == 0 { return "" }
  "  Pieces have to fit in what's left of a length once {length_text(job.machine.trim)} is trimmed off.\n"
}

fn explain_size_limit(bound: Bound, goal: Goal) -> Text {
  job = bound.job
  var rows: List<List<Text>> = [["", "Size", "Ordered", "Most that fit", "Appearances"]]
  for item, demand in job.demands {
    most = job.capacity(longest_stock) / job.span(item)
    appearances = demand_worth(job, bound.measure, item)
    rows.push(["", length_text(demand.length), "{demand.quantity}", "{most}", "{appearances}"])
  }

  before_trim = if job.machine.trim > 0 { " before its trim" } else { "" }
  "  Each size has to appear on enough stock lengths to hold all of its pieces.\n"
    + table_text(rows)
    + "  That makes {bound.total} in all, "
    + "and the machine allows {bound.per_length[0]} on a stock length.\n"
    + match goal {
      :fewest_lengths => ""
      :least_cost => "  That's even if every length were {length_text(job.stocks[longest_stock].length)} long{before_trim}. "
        + "Take the cheapest lengths first.\n"
    }
}

fn explain_points(bound: Bound, goal: Goal, points: [Whole]) -> Text {
  var rows: List<List<Text>> = [["", "Size", "Ordered", "Points each", "Points in all"]]
  for item, demand in bound.job.demands {
    in_all = demand_worth(bound.job, bound.measure, item)
    rows.push(["", length_text(demand.length), "{demand.quantity}", "{points[item]}", "{in_all}"])
  }

  "  Give each ordered piece these points, from the fractional plan. Spare pieces get none.\n"
    + table_text(rows)
    + "  That makes {bound.total} in all, and however a stock length is cut, it holds at most "
    + match goal {
      :fewest_lengths => "{bound.per_length[0]}.\n"
      :least_cost => "this many.\n{points_by_stock(bound)}  Take the cheapest points first.\n"
    }
}

fn points_by_stock(bound: Bound) -> Text {
  var rows: List<List<Text>> = [["", "Stock", "Price", "On hand", "Most points"]]
  for at, stock in bound.job.stocks {
    on_hand: Text = if stock.on_hand is some(count) { "{count}" } else { "no limit" }
    rows.push([
      "",
      length_text(stock.length),
      length_text(stock.price),
      on_hand,
      "{bound.per_length[at]}",
    ])
  }

  table_text(rows)
}

fn table_text(rows: [List<Text>]) -> Text {
  unicode.format_table(rows, [:left, :right, :right, :right, :right])
}

// The number divided by `unit`, in its lowest terms and with its whole part first, as in "452 +
// 1/4".
fn mixed_number_text(number: MixedNumber, unit: Int) -> Text {
  whole = number.whole / unit
  numerator = number.whole % unit * number.denominator + number.remainder
  if numerator == 0 { return "{whole}" }
  denominator = i128(number.denominator) * unit
  common = gcd(numerator, denominator)
  fraction = "{numerator / common}/{denominator / common}"
  if whole == 0 { fraction } else { "{whole} + {fraction}" }
}

// The library's is only for Ints.
fn gcd(first: i128, second: i128) -> i128 {
  if second == 0 { first } else { gcd(second, first % second) }
}
