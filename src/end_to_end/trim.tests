// Trimming the front of each length.
import server/scenarios { CommandResult }
import ../main { run_order, run_with_list, saved_report }

with scenarios

test "each length is trimmed, and the trim is scrap" {
  order = "length,quantity\n300,6\n"
  outcome = run_order(order, "--stock 1000 --kerf 2 --trim 10")
  expect outcome.stdout.contains("trim 10 off each")
  expect outcome.stdout.contains("900 in pieces + 6 in 3 cuts + 94 scrap = 1000\n")
  expect outcome == saved_report("trim_is_scrap")
}

test "pieces that would share a whole length may not share a trimmed one" {
  order = "length,quantity\n495,2\n"
  outcome = run_order(order, "--stock 1000 --kerf 2 --trim 10")
  expect outcome.stdout.contains("Plan:     2 stock lengths")
  expect outcome == saved_report("trim_parts_pieces")
}

test "a trimmed length's last cut may be missing or short" {
  order = "length,quantity\n494,4\n989,1\n"
  outcome = run_order(order, "--stock 1000 --kerf 2 --max-sizes 2 --trim 10")
  expect outcome.stdout.contains("The last piece ends with the stock")
  expect outcome.stdout.contains("The last cut runs off the end, so it takes only 1.")
  expect outcome == saved_report("trim_and_last_cut")
}

test "a trim of 0 isn't mentioned" {
  list = "length,price,on_hand\n1000,10,\n"
  order = "length,quantity\n499,2\n"
  outcome = run_with_list(list, order, "--kerf 2 --trim 0")
  expect not outcome.stdout.contains("trim")
  expect outcome == saved_report("trim_of_zero")
}

test "each stock on a list is trimmed, and named by its full length" {
  list = "length,price,on_hand\n1000,10,\n600,6,\n"
  order = "length,quantity\n490,4\n580,1\n"
  outcome = run_with_list(list, order, "--kerf 2 --max-sizes 2 --trim 10")
  expect outcome.stdout.contains("of 1000 at 10, trim 10 off each")
  expect outcome.stdout.contains("of 600 at 6, trim 10 off each")
  expect outcome == saved_report("trimmed_list")
}

test "a leftover has to hold its pieces after the trim" {
  list = "length,price,on_hand\n1000,10,\n700,0,1\n410,0,3\n"
  order = "length,quantity\n400,1\n"
  outcome = run_with_list(list, order, "--kerf 1.5 --trim 12.5")
  expect outcome.stdout.contains("Take:     1 of 700 at 0")
  expect outcome == saved_report("trimmed_leftover")
}

test "a piece that only an untrimmed length would hold refuses the order" {
  options = "--kerf 2 --trim {each("10.0001", "1000", "100000000")}"
  order = "length,quantity\n990,1\n"
  expect run_order(order, "--stock 1000 {options}") == CommandResult {
    exit_code: 1,
    stderr: "cutplan: line 2: the piece is longer than the stock, after the trim\n",
  }

  expect run_with_list("length,price,on_hand\n1000,10,\n2500,0,3\n", order, options)
    == CommandResult {
      exit_code: 1,
      stderr: "cutplan: line 2: the piece is longer than every unlimited stock, after the trim\n",
    }
}

test "a piece may fill what the trim leaves of an unlimited stock, but not a hair more" {
  list = "length,price,on_hand\n1000,10,\n2500,0,3\n"
  outcome = run_with_list(list, "length,quantity\n990,1\n990.0001,1\n", "--kerf 2 --trim 10")
  expect outcome == CommandResult {
    exit_code: 1,
    stderr: "cutplan: line 3: the piece is longer than every unlimited stock, after the trim\n",
  }
}

test "stocks that the trim uses up are as if they weren't listed" {
  (list, order) = ("length,price,on_hand\n1000,10,\n", "length,quantity\n300,7\n")
  outcome = run_with_list("{list}10,0.01,\n4,0,900\n", order, "--kerf 2 --trim 10")
  expect outcome.stdout.contains("Cost:     30\nMinimum:  30\n")
  expect outcome == run_with_list(list, order, "--kerf 2 --trim 10")
}

test "a stock that the trim uses up doesn't count toward the step" {
  list = "length,price,on_hand\n1000,10,\n10,0.01,5\n"
  order = "length,quantity\n300,6\n"
  outcome = run_with_list(list, order, "--kerf 2 --trim 10")
  expect outcome.stdout.contains("in steps of 10.\n")
  expect outcome == saved_report("trim_and_step")
}

test "an empty order is planned even if the trim uses up every stock" {
  options = "--kerf {each(0, 2)} --max-sizes 1 --trim {each(1000, 100_000_000)}"
  order = "length,quantity\n"
  plain = run_order(order, "--stock 1000 {options}")
  listed = run_with_list("length,price,on_hand\n1000,10,\n5,0,3\n", order, options)
  for outcome in [plain, listed] {
    expect outcome.exit_code == 0 and outcome.stdout.contains("0 scrap = 0\nScrap:    none\n")
  }
}

test "a piece that nobody wants needn't fit what the trim leaves" {
  outcome = run_order(",\nlength,quantity\n400,0\n", "--stock 1000 --kerf 2 --trim 1000")
  expect outcome.stdout.contains("Plan:     0 stock lengths")
  expect outcome == saved_report("empty_order_all_trimmed")
}
