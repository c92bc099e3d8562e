// Quotes and inch marks in an order.
import server/scenarios { CommandResult }
import ../main { run_order, saved_report }

with scenarios

test "an inch mark is an ordinary character" {
  order = "part,length,quantity\n1/2\" loom,400,2\n1/2\" loom,190,1\n"
  outcome = run_order(order, "--stock 1000 --kerf 2")
  expect outcome.stdout.contains("Order:    3 pieces in 2 sizes\n")
  expect outcome == saved_report("inch_marks")
}

test "a cell is quoted only if a quote is its very first character" {
  order = "length,quantity,part\n\"300\",1,\"1/2\"\" loom, black\"\n300, 2, \"\n300, 3, \"\n"
  outcome = run_order(order, "--stock 1000 --kerf 2")
  expect outcome.stdout.contains("Order:    6 pieces in 1 size\n")
  expect outcome == saved_report("quoted_cells")
}

test "an order that isn't CSV is refused in plain words" {
  outcome = run_order("length,quantity,part\n5,1,\"door\n", "--stock 400 --kerf 1")
  expect outcome
    == CommandResult { exit_code: 1, stderr: "cutplan: a quote isn't closed, on line 2\n" }
}

test "a quote that isn't closed on its own line refuses the order" {
  (order, line) = each(
    ("part,length,quantity\nloom,400,2\n\",300,3\n\",200,4\n", 3),
    ("length,quantity,part\r\n400,2,loom\r\n\r\n300,0,\"\r\n200,4,\"\r\n", 4),
    ("length,quantity,remark\n400,2,\"rush\nfor Monday\"\n", 2),
    ("length,quantity,\"part\n400,2,loom 1/2\"\n300,3,loom\n", 1),
  )
  expect run_order(order, "--stock 1000 --kerf 2")
    == CommandResult { exit_code: 1, stderr: "cutplan: a quote isn't closed, on line {line}\n" }
}

test "an order with inch marks is refused for what's really wrong with it" {
  (order, message) = each(
    ("part,length,quantity\nloom,12\",2\n", "line 2: the length has to be a number"),
    (
      "part,length,quantity,color\n1/2\" loom,400,2,black\n\",300,3,\"\n\",200,4,red\n",
      "line 3: the line has a different number of cells",
    ),
  )
  outcome = run_order(order, "--stock 1000 --kerf 2")
  expect outcome.exit_code == 1 and outcome.stdout == ""
  expect outcome.stderr.starts_with("cutplan: {message}")
}
