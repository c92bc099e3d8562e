import ./samples { job_of, pattern_of }

expect mixed_number_text(MixedNumber { whole: 2, remainder: 2, denominator: 8 }) == "2 + 1/4"
expect mixed_number_text(MixedNumber { whole: 2, denominator: 8 }) == "2"
expect mixed_number_text(MixedNumber { whole: 0, remainder: 6, denominator: 8 }) == "3/4"
expect not verdict_text(:above_minimum(1)).lower_ascii().contains("best")

fn instructions_for(stock: Int) -> Text {
  job = job_of(stock, 2_0000, [(400_0000, 3), (12_5000, 30)])
  instructions(job, 1, Run { stock: 0, pattern: pattern_of([(0, 1), (1, 10)]), times: 3 })
}

test "the operator is told what to cut, and what's left" {
  expect instructions_for(600_0000) == """
    Pattern 1: take 3 stock lengths, and from each cut
       1  x   400
      10  x  12.5
      525 in pieces + 22 in 11 cuts + 53 scrap = 600

    """
}

test "the operator is told when the last cut is short or missing" {
  expect instructions_for(545_5000).lines().last_items(2) == [
    "  525 in pieces + 20.5 in 11 cuts + 0 scrap = 545.5",
    "  The last cut runs off the end, so it takes only 0.5.",
  ]
  expect instructions_for(545_0000).lines().last_items(2) == [
    "  525 in pieces + 20 in 10 cuts + 0 scrap = 545",
    "  The last piece ends with the stock, so it needs no cut.",
  ]
}
