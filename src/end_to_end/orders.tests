// Planning an order from one stock length, and refusing a bad one.
import server/scenarios { CommandResult }
import ../main { run_main, run_order, saved_report }

with scenarios

test "a spreadsheet's lines are added up, and points prove more than the tubing does" {
  order = "\u{feff}Length, QUANTITY ,part\n4e2,3,Grand total\n400.00000,4,loom\nn/a,0,spare"
  outcome = run_main("order.csv --stock 1000 --kerf 2", [("order.csv", order)])
  expect outcome.stdout.contains("Order:    7 pieces in 1 size\n")
  expect outcome.stdout.contains("Give each ordered piece these points")
  expect outcome == saved_report("points_argument")
}

test "the machine's limit on sizes can prove the minimum" {
  outcome = run_order("length,quantity\n100,1\n260,9\n", "--stock 1000 --kerf 2 --max-sizes 1")
  expect outcome.stdout.contains("Each size has to appear on enough stock lengths")
  expect outcome == saved_report("size_limit_argument")
}

test "part names needn't be UTF-8" {
  latin1 = concat(["part,length,quantity\narn", [0xe9], "s,40,2\n"])
  outcome = run_main("latin1.csv --stock 100 --kerf 1", [("latin1.csv", latin1)])
  expect outcome.stdout.contains("2 pieces in 1 size\n")
}

test "a mistake in the order exits with 1" {
  expect run_main("order.csv --stock 400 --kerf 1") == CommandResult {
    exit_code: 1,
    stderr: "cutplan: line 2: the piece is longer than the stock\n",
  }

  // A decimal comma mustn't be read as 5 pieces of 12.
  split = run_order("length,quantity\n12,5,30\n", "--stock 400 --kerf 1")
  expect split.exit_code == 1 and split.stdout == "" and split.stderr.contains("line 2")
}

test "a refusal names the line, and a rule that the line does break" {
  (line, message) = each(
    ("5,99999999999999999999,a", "the quantity has to be a whole number from 0 to 1000000000"),
    ("5,\"1,200\",a", "the quantity has to be a whole number from 0 to 1000000000, with no commas"),
    ("99999999999999999999,1,a", "the length has to be a number from 0.0001 to 100000000"),
    ("\"12,5\",1,a", "the length has to be a number from 0.0001 to 100000000, with no commas"),
  )
  outcome = run_order("length,quantity,part\n{line}\n", "--stock 400 --kerf 1")
  expect outcome.exit_code == 1 and outcome.stdout == ""
  expect outcome.stderr.starts_with("cutplan: line 2: {message}")
}
