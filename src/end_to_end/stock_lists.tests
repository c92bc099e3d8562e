// Planning from a list of stocks, and refusing a bad one.
import server/scenarios { CommandResult }
import ../main { run_main, run_with_list, saved_report }

with scenarios

test "mixing lengths can be cheapest" {
  list = "length,price,on_hand\n1000,10,\n600,6,\n"
  outcome = run_with_list(list, "length,quantity\n499,4\n590,1\n")
  expect outcome.stdout.contains("Take:     2 of 1000 at 10\nTake:     1 of 600 at 6\n")
  expect outcome == saved_report("mixed_lengths")
}

test "free leftovers are taken, as far as they go" {
  list = "length,price,on_hand\n1000,10,\n610,0,2\n150,0,5\n"
  outcome = run_with_list(list, "length,quantity\n300,7\n", "--kerf 2 --max-sizes 2")
  expect outcome.stdout.contains("Take:     2 of 610 at 0, leaving 0\n")
  expect outcome == saved_report("free_leftovers")
}

test "the shortest free leftover that holds the pieces is taken" {
  list = "length,price,on_hand\n1000,10,\n900,0,1\n410,0,3\n700,0,1\n390,0,4\n"
  outcome = run_with_list(list, "length,quantity\n400,1\n")
  expect outcome.stdout.contains("Take:     1 of 410 at 0, leaving 2\n")
  expect outcome == saved_report("shortest_leftover")
}

test "a list keeps to the machine's limit on sizes" {
  list = "length,price,on_hand\n1000,10,\n500,6,\n520,5,1\n"
  outcome = run_with_list(list, "length,quantity\n498,4\n240,2\n", "--kerf 2 --max-sizes 1")
  expect outcome.stdout.contains("  2  x  498\n  996 in pieces")
  expect outcome.stdout.contains("  2  x  240\n  480 in pieces")
  expect outcome == saved_report("list_with_size_limit")
}

test "a plan that can't reach the minimum says how far above it is" {
  list = "length,price,on_hand\n1000,10.01,\n610,3,2\n"
  outcome = run_with_list(list, "length,quantity\n400,5\n", "--kerf 2 --trim 10")
  expect outcome.stdout.contains("Verdict:  2 above the minimum.")
  expect outcome == saved_report("above_the_minimum")
}

test "an empty order costs 0, and has no argument" {
  list = "length,price,on_hand\n1000,10,\n"
  outcome = run_with_list(list, "length,quantity\n")
  expect outcome.stdout.contains("Cost:     0\n")
  expect not outcome.stdout.contains("Why no plan")
  expect outcome == saved_report("empty_order_with_list")
}

test "a spreadsheet's list is read, and its lines are added up" {
  list = "Where, On_Hand ,PRICE,Length\r\nshelf,1,4.25,1000\r\n\"supplier, north\",,12.75,1000\r\n\r\nsold out,0,0.01,5000\r\nfloor,2,4.25,1000.0\r\n"
  outcome = run_with_list(list, "length,quantity\n332,12\n", "--kerf 1.5")
  expect outcome.stdout.contains("Take:     3 of 1000 at 4.25, leaving 0\n")
  expect outcome == saved_report("spreadsheet_list")
}

test "a piece that only a limited stock would hold refuses the order" {
  list = "length,price,on_hand\n1000,10,\n1500,0,3\n"
  expect run_with_list(list, "length,quantity\n400,2\n1200,1\n") == CommandResult {
    exit_code: 1,
    stderr: "cutplan: line 3: the piece is longer than every unlimited stock\n",
  }
}

test "a bad list exits with 1, before the order is judged" {
  (lines, message) = each(
    ("1000,10,\n600,0,2\n800,0,\n", "line 4: an unlimited stock can't be free"),
    ("1000,10,\n\",0,2\n", "a quote isn't closed, on line 3"),
    ("1000,10,5\n", "at least one stock needs a blank on_hand, for no limit"),
  )
  order = each("length,quantity\n400,2\n", "no header\n")
  expect run_with_list("length,price,on_hand\n{lines}", order)
    == CommandResult { exit_code: 1, stderr: "cutplan: stock list: {message}\n" }
}

test "a bad list exits with 1, even if the order's file is missing" {
  list = "length,price,on_hand\n1000,10,5\n"
  outcome = run_main("missing.csv --stock-list stock.csv --kerf 2", [("stock.csv", list)])
  expect outcome == CommandResult {
    exit_code: 1,
    stderr: "cutplan: stock list: at least one stock needs a blank on_hand, for no limit\n",
  }
}

test "a bad header's message names the columns of its own file" {
  (list, order) = ("length,price,on_hand\n1000,10,\n", "length,quantity\n400,2\n")
  expect run_with_list(order, order).stderr.contains("needs the columns length, price and on_hand")
  expect run_with_list(list, list).stderr.contains("needs the columns length and quantity")
}
