// A spreadsheet's total, in either file.
import server/scenarios { CommandResult }
import ../main { run_order, run_with_list, saved_report }

with scenarios

const remove_the_total = "the line is marked as a total, so remove the total from the file"

test "a total refuses the order" {
  (order, line) = each(
    ("part,length,quantity\na,400,3\nb,250,5\nTotal,650,8\n", 4),
    ("length,quantity,part\r\n400,3,a\r\n400,3,\"total\"\r\n250,x,b\r\n", 3),
    ("part,length,quantity\na,400,3\nTotal,0\n", 3),
  )
  expect run_order(order, "--stock 3000 --kerf 1.5")
    == CommandResult { exit_code: 1, stderr: "cutplan: line {line}: {remove_the_total}\n" }
}

test "a total refuses the stock list" {
  list = "where,length,price,on_hand\nnorth,3000,23,\nrack,1400,0,5\nrack,950,0,7\n"
  expect run_with_list("{list} TOTAL ,5350,23,12\n", "length,quantity\n1300,50\n", "--kerf 1.5")
    == CommandResult { exit_code: 1, stderr: "cutplan: stock list: line 5: {remove_the_total}\n" }
}

test "a column or a part may have total in its name, and a total of 0 is skipped" {
  order = "part,length,quantity,Total\ntotal loom,400,3,1200\nTotal,650,0,0\nb,250,5,1250\n"
  outcome = run_order(order, "--stock 3000 --kerf 1.5")
  expect outcome.stdout.contains("Order:    8 pieces in 2 sizes\n")
  expect outcome == saved_report("not_a_total")
}
