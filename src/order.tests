import csv
import random
import ./job { plain_stock }
import ./samples { UpTo3, limited, unlimited }

const machine = Machine { kerf: 0 }

fn demands_in(text: Str) -> List<(Int, Int)> {
  parse(text, machine, plain_stock(1000_0000)).demands
    .map(demand => (Int(demand.length), Int(demand.quantity)))
}

test "lines of one length are added up, and the longest comes first" {
  expect demands_in("length,quantity\n12.5,3\n1000,1\n12.50,4\n") == [(1000_0000, 1), (12_5000, 7)]
}

test "a spreadsheet's export is read" {
  text = "\u{feff}Part, Quantity ,LENGTH\r\n\"door, left\", 3 , 0.0625\r\n,,\r\n"
  expect demands_in(text) == [(625, 3)]
}

test "a size that nobody wants is left out, even if it wouldn't fit" {
  expect demands_in("length,quantity\n2000,0\n").is_empty()
}

test "a line with a quantity of 0 is skipped, whatever its length" {
  expect demands_in("length,quantity\n5,1\n{each("", "0", "n/a")},0\n") == [(5_0000, 1)]
}

test "a blank line is skipped, wherever it is and however many cells it has" {
  blank = each("", "  ", ",", ",,", " , ,\t")
  expect demands_in("{blank}\nlength,quantity\n{blank}\n5,1\n{blank}\n") == [(5_0000, 1)]
}

test "ignored columns may share a name, but the length and the quantity may not" {
  expect demands_in("note,length,quantity,note\na,5,1,b\n") == [(5_0000, 1)]
  expect demands_in("length,quantity,{each("Length", " quantity")}\n5,1,6\n") fails BadLine {
    line: 1,
    problem: :repeated_column,
  }
}

test "a bad line is refused with its number" {
  (line, problem) = each(
    ("5", Problem.wrong_cell_count),
    ("12,5,30", Problem.wrong_cell_count),
    ("0,1", Problem.bad_length),
    ("-5,1", Problem.bad_length),
    ("5mm,1", Problem.bad_length),
    ("1.00001,1", Problem.bad_length),
    ("1000.0001,1", Problem.too_long),
    ("5,", Problem.bad_quantity),
    ("5,1.5", Problem.bad_quantity),
    ("5,-1", Problem.bad_quantity),
    ("5,1000000000", Problem.too_many),
    ("5,9223372036854775807", Problem.too_many),
  )
  expect demands_in("length,quantity\n5,1\n{line}\n") fails BadLine(bad)
    and bad == BadLine { line: 3, problem }
}

test "an order needs its header" {
  expect demands_in(each("", "120,5\n", "length;quantity\n")) fails BadLine {
    line: 1,
    problem: :missing_column,
  }
}

// With only a few lengths, an order often repeats one, and in another spelling.
table Spelling | text: Str   | ticks: Int {
  whole        | "12"        | 12_0000
  padded       | " 012.000 " | 12_0000
  half         | "12.5"      | 12_5000
  quoted_half  | "\"12.50\"" | 12_5000
  shortest     | ".0001"     | 1
  longest      | "1000"      | 1000_0000
}

table Remark     | text: Str {
  empty          | ""
  number         | "7"
  with_comma     | "\"door, left\""
  like_a_line    | "\"5,5,5,5\""
  inch_mark      | "1/2\" loom"
  ends_in_inches | "1/2\""
  spaced_ditto   | " \""
  quoted_inches  | "\"1/2\"\", black\""
}

type Line = blank(UpTo3) | pieces(Spelling, UpTo3, Remark)

data Sheet { lines: List<Line>, layout: u8, has_bom: Bool, is_from_windows: Bool }

// Puts the four columns in an order that `layout` picks.
fn Sheet.row(self, take cells: List<Text>) -> Text {
  var rng = random.new(@layout)
  rng.shuffle(edit cells)
  cells.join(",") + if @is_from_windows { "\r\n" } else { "\n" }
}

fn Sheet.text(self) -> Text {
  var text: Text = if @has_bom { "\u{feff}" } else { "" }
  text += @row(["Length", " QUANTITY", "total length", "quantity in stock"])
  for line in @lines {
    text += match line {
      :blank(commas) => " ,".repeat(commas) + "\n"
      :pieces(length, quantity, remark) => @row([length.text, "{quantity}", remark.text, "9"])
    }
  }

  text
}

test "a sheet gives the pieces on its lines, in whatever order they come" (sheet: Sheet) {
  totals = [1000_0000, 12_5000, 12_0000, 1].map(ticks => {
    (
      ticks,
      sheet.lines.sum(line => if line is :pieces(length, quantity, _) and length.ticks == ticks {
        Int(quantity)
      } else {
        0
      }),
    )
  })

  expected = totals.filter(((_, total)) => total > 0)
  expect demands_in(sheet.text()) == expected
  expect demands_in(Sheet { ..sheet, lines: sheet.lines.reversed() }.text()) == expected
}

test "a bad line's number counts blank lines" (sheet: Sheet) {
  text = sheet.text()
  expect demands_in(text + sheet.row(["5", "two", "", ""])) fails BadLine(bad)
    and bad == BadLine { line: text.count("\n") + 1, problem: :bad_quantity }
}

test "no later line can close a quote, and the first bad line is named" (
  above: Sheet,
  below: List<Line>,
  column: UpTo3,
) {
  var bad: List<Text> = each(["5", "1", "", ""], ["5", "0", "", ""], ["", "", "", ""])
  bad[column] = each("\"", "\"rush", "\"1/2\"\"")
  text = above.text()
  rest = Sheet { ..above, lines: below }.text() + above.row(bad)
  expect demands_in(text + above.row(bad) + rest) fails csv.ParseError(error)
    and error == csv.ParseError { line: text.count("\n") + 1, kind: :unclosed_quote }
}

test "a bad line is named before a later quote that isn't closed" {
  expect demands_in("length,quantity\n5,two\n\",1\n") fails BadLine {
    line: 2,
    problem: :bad_quantity,
  }
}

test "a piece has to fit an unlimited stock" {
  stocks: Stocks = [limited(9_0000, 0, 5), unlimited(7_0000, 2), unlimited(3_0000, 1)]
  expect parse("length,quantity\n7,1\n7.0001,1\n", machine, stocks) fails BadLine {
    line: 3,
    problem: :too_long,
  }
}

test "a piece has to fit what the trim leaves" {
  (trim, line) = each((2_0000, 3), (2_0001, 2), (9_0000, 2), (10_0000, 2))
  text = "length,quantity\n7,1\n7.0001,1\n"
  expect parse(text, Machine { kerf: 1_0000, trim }, plain_stock(9_0000)) fails BadLine(bad)
    and bad == BadLine { line, problem: :too_long }
}

test "a total is refused in any column, wherever its line is" (
  above: Sheet,
  below: List<Line>,
  column: UpTo3,
) {
  var total: List<Text> = ["5", "1", "", ""]
  total[column] = each("total", " TOTAL\t", "\" toTal \"")
  text = above.text()
  expect demands_in(text + above.row(total) + Sheet { ..above, lines: below }.text()) fails BadLine(
    bad
  ) and bad == BadLine { line: text.count("\n") + 1, problem: :total }
}

test "a total is refused as one, whatever else is wrong with its line" {
  line = each("Total,,8", "Total,650,", "Total,5000,8", "Total,5,-1", "Total,0", "Total,3,472.5,8")
  expect demands_in("part,length,quantity\n{line}\n") fails BadLine { line: 2, problem: :total }
}

test "a total whose label isn't just the word total is an ordinary line" {
  label = each("", "Total:", "Totals", "Subtotal", "Grand total", " \"total\"")
  expect demands_in("part,length,quantity\n{label},650,8\n") == [(650_0000, 8)]
}
