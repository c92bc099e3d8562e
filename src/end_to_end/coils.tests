// Very long stocks, which hold many pieces each.
import server/scenarios
import ../main { run_order, run_with_list, saved_report }

with scenarios

test "a coil is taken where it's cheapest" {
  list = "length,price,on_hand\n3000,23,\n100000,700,\n"
  order = "length,quantity\n2498.5,80\n"
  outcome = run_with_list(list, order, "--kerf 1.5 --max-sizes 6")
  expect outcome.stdout.contains("Take:     2 of 100000 at 700\n")
  expect outcome == saved_report("cheap_coil")
}

test "short lengths take the pieces that would leave a coil nearly empty" {
  list = "length,price,on_hand\n3000,23,\n100000,700,\n"
  outcome = run_with_list(list, "length,quantity\n2498.5,40\n998.5,6\n", "--kerf 1.5 --max-sizes 1")
  expect outcome.stdout.contains("Take:     1 of 100000 at 700\nTake:     2 of 3000 at 23\n")
  expect outcome == saved_report("coil_and_short_lengths")
}

test "a coil that's too dear is left alone" {
  list = "length,price,on_hand\n1219.2,9.01,\n304800,4500,\n"
  order = "length,quantity\n304.2,8\n"
  outcome = run_with_list(list, order, "--kerf 0.7938")
  expect not outcome.stdout.contains("of 304800")
  expect outcome == saved_report("dear_coil")
}

test "a finely measured kerf is used exactly as it was typed" {
  order = "length,quantity\n761.21,400\n"
  outcome = run_order(order, "--stock 152400 --kerf 0.7938 --max-sizes 5")
  expect outcome.stdout.contains("  200  x  761.21\n")
  expect outcome.stdout.contains("so it takes only 0.0338.")
  expect outcome == saved_report("fine_kerf")
}
