import csv
import ./samples { limited, unlimited }

const header = "length,price,on_hand\n"

test "the longest stock comes first, and then the cheapest" {
  expect parse("{header}610,0,2\n1000,10.5,\n1000,1e1, \n100000000,1000000,1000000000\n") == [
    limited(100_000_000_0000, 1_000_000_0000, 1_000_000_000),
    unlimited(1000_0000, 10_0000),
    unlimited(1000_0000, 10_5000),
    limited(610_0000, 0, 2),
  ]
}

test "lines of one length and price add up, and a blank makes them unlimited" {
  lines = ["5,1,2\n", "5.0,1.00,3\n", "7,2,4\n", "7,2,\n"]
  expect parse(header + each(lines.join(""), lines.reversed().join("")))
    == [unlimited(7_0000, 2_0000), limited(5_0000, 1_0000, 5)]
}

test "a spreadsheet's export is read" {
  text = "\u{feff},,\r\nWhere, On_Hand ,PRICE,Length\r\n\"bay 1, top\",,\"2\", 5\r\n\r\n"
  expect parse(text) == [unlimited(5_0000, 2_0000)]
}

test "a line with 0 on hand is skipped, whatever its length and price" {
  expect parse("{header}5,1,\n{each("9,0.01", ",", "n/a,-1")},0\n") == [unlimited(5_0000, 1_0000)]
}

test "the first bad line is refused with its number" {
  (line, problem) = each(
    ("5,1", Problem.wrong_cell_count),
    ("5,1,5,0", Problem.wrong_cell_count),
    ("0,1,1", Problem.bad_length),
    (",1,1", Problem.bad_length),
    ("100000000.0001,1,1", Problem.bad_length),
    ("5,,1", Problem.bad_price),
    ("5,-1,1", Problem.bad_price),
    ("5,0.00001,1", Problem.bad_price),
    ("5,1000000.0001,1", Problem.bad_price),
    ("5,1,1.0", Problem.bad_count),
    ("5,1,-1", Problem.bad_count),
    ("6,1,1000000001", Problem.bad_count),
    ("5,0,", Problem.free_unlimited),
    ("5,1,1000000000", Problem.too_many_lengths),
  )
  expect parse("{header}5,1,1\n\n{line}\n\",1,\n") fails BadLine(bad)
    and bad == BadLine { line: 4, problem }
}

test "counts that add up to too many are refused, wherever a blank comes" {
  var lines: List<Text> = ["5,1,1000000000\n", "5,1,1\n"]
  lines.insert(each(0..3), "5,1,\n")
  expect parse(header + lines.join("")) fails BadLine { problem: :too_many_lengths, .. }
}

test "a list needs each of its columns once" {
  expect parse(each("", "length,price\n5,1\n")) fails BadLine { line: 1, problem: :missing_column }
  expect parse("length,price,on_hand,Price\n") fails BadLine { line: 1, problem: :repeated_column }
}

test "a quote has to close on its own line" {
  expect parse("{header}5,1,\"\n6,1,\"\n") fails csv.ParseError { line: 2, kind: :unclosed_quote }
}

test "some stock has to be unlimited" {
  expect parse(header + each("", "5,1,9\n")) fails NothingUnlimited {}
}

test "there may be 1,000 stocks, on any number of lines" {
  lines = List.filled_by(1000, at => "{at + 1},1,\n").join("")
  expect parse("{header}{lines}{lines}5,2,0\n").size == 1000
  expect parse("{header}{lines}5,2,1\n") fails BadLine { line: 1002, problem: :too_many_stocks }
}

test "a total is refused as one, whatever else is on its line" {
  line =
    each("9,2,3,Total", "9,2,,\" total\"", "TOTAL,2,3,", "9,2,total,", ",,3,total", "total,9,0")
  expect parse("length,price,on_hand,total\n5,1,,\n{line}\n") fails BadLine {
    line: 3,
    problem: :total,
  }
}

test "a total with 0 on hand is skipped, and a longer label isn't a total" {
  expect parse("length,price,on_hand,total\n5,1,,total loom\n9,2,0,Total\n")
    == [unlimited(5_0000, 1_0000)]
}
