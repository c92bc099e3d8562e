import ./samples { job_of, job_with, limited, pattern_of, unlimited, with_trim }

expect not verdict_text(:above_minimum(1)).lower_ascii().contains("best")

fn instructions_for(stock: Int, trim: Int = 0) -> Text {
  job = with_trim(job_of(stock, 2_0000, [(400_0000, 3), (12_5000, 30)]), trim)
  instructions(job, :fewest_lengths, 1, Run {
    stock: 0,
    pattern: pattern_of([(0, 1), (1, 10)]),
    times: 3,
  })
}

test "the operator is told what to cut, and what's left" {
  expect instructions_for(600_0000) == """
    Pattern 1: take 3 stock lengths, and from each cut
       1  x   400
      10  x  12.5
      525 in pieces + 22 in 11 cuts + 53 scrap = 600

    """
}

test "the operator is told when the last cut is short or missing" {
  expect instructions_for(545_5000).lines().last_items(2) == [
    "  525 in pieces + 20.5 in 11 cuts + 0 scrap = 545.5",
    "  The last cut runs off the end, so it takes only 0.5.",
  ]
  expect instructions_for(545_0000).lines().last_items(2) == [
    "  525 in pieces + 20 in 10 cuts + 0 scrap = 545",
    "  The last piece ends with the stock, so it needs no cut.",
  ]
}

test "the operator is told to trim, and the trim is in the scrap" {
  expect instructions_for(557_5000, trim: 12_5000) == """
    Pattern 1: take 3 stock lengths, trim 12.5 off each, and from each cut
       1  x   400
      10  x  12.5
      525 in pieces + 20 in 10 cuts + 12.5 scrap = 557.5
      The last piece ends with the stock, so it needs no cut.

    """
}

test "a plan that isn't best says how much more it costs" {
  job = job_with([unlimited(100_0000, 2_5000), limited(10_0000, 0, 1)], 0, [(60_0000, 3)])
  expect describe_cost(solution.solve(job, 0))
    == "Cost:     7.5\nMinimum:  5\nVerdict:  2.5 above the minimum. A cheaper plan may exist.\n"
}

test "large counts have commas, and prices don't" {
  job = job_with([unlimited(9_0000, 1), limited(5_0000, 1234_5000, 5000)], 0, [])
  expect take_line(job, 1, 1200) == "Take:     1,200 of 5 at 1234.5, leaving 3,800\n"
}
