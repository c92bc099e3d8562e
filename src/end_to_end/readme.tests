// The examples in README.md.
import server/scenarios { CommandResult }
import ../main { run_main, run_with_list }

with scenarios

const example_order: [u8] = embed "../../examples/door-harness.csv"
const example_list: [u8] = embed "../../examples/stock.csv"
const example_report: [u8] = embed "../../examples/door-harness.txt"

test "the README's example" {
  arguments = "door-harness.csv --stock 3000 --kerf 1.5 --max-sizes 2"
  expect run_main(arguments, [("door-harness.csv", example_order)])
    == CommandResult { stdout: example_report.utf8_lossy() }
}

test "the README's example of a list" {
  outcome =
    run_with_list(example_list.utf8_lossy(), example_order.utf8_lossy(), "--kerf 1.5 --max-sizes 2")
  expect outcome.stdout.contains("Plan:     484 stock lengths in 7 patterns\n")
  expect outcome.stdout.contains("Cost:     9140\nMinimum:  9138.5\n")
}
