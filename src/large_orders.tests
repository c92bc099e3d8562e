// Reading, solving and reporting together, called without main so that they can be given limits.
import tasks
import ./job { Machine, SizeLimit, plain_stock }
import ./order
import ./report
import ./solution

// The effort only limits the search, so all the rest has to be quick however many sizes there are.
test "with little effort, an order of 100,000 sizes takes little time and memory" {
  set_time_limit(120s)
  (stock, max_sizes) = each((230_000, 0), (230_000, 3), (5_000_000, 100), (100_000_000, 2000))
  machine = Machine { kerf: 1, max_sizes: SizeLimit.of(max_sizes) }
  var text = "length,quantity\n"
  for line in 0..100_000 { text.add("{1000 + line * 7919 % 100_000},{1 + line % 2}\n") }

  output = tasks.isolated(tasks.Limits { cpu: :total(2s), memory: 256 << 20 }, () => {
    report.render(
      solution.solve(order.parse(text, machine, plain_stock(stock * 10_000)), 100_000_000),
      :fewest_lengths,
    )
  })

  expect output.starts_with("Order:    150,000 pieces in 100,000 sizes\n")
}
