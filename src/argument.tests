import ./point_bound { by_points }
import ./samples { job_with, limited, unlimited, with_trim }

fn text_of(whole: Int, remainder: Int, denominator: Int, unit: Int = 1) -> Text {
  mixed_number_text(MixedNumber { whole, remainder, denominator }, unit)
}

expect text_of(2, 2, 8) == "2 + 1/4"
expect text_of(2, 0, 8) == "2" and text_of(0, 6, 8) == "3/4"
expect text_of(2_5000, 0, 8, 10_000) == "2 + 1/2" and text_of(3333, 1, 3, 10_000) == "1/3"

test "points come with what each stock can hold" {
  job = job_with([unlimited(100_0000, 10_0000), limited(60_0000, 2_5000, 2)], 0, [(30_0000, 9)])
  expect explain(by_points(job, [1], 1_000_000), :least_cost) == """
    Why no plan can cost less than 22.5
      Give each ordered piece these points, from the fractional plan. Spare pieces get none.
      Size  Ordered  Points each  Points in all
        30        9            1              9
      That makes 9 in all, and however a stock length is cut, it holds at most this many.
      Stock  Price   On hand  Most points
        100     10  no limit            3
         60    2.5         2            2
      Take the cheapest points first.
      So every plan costs at least 21 + 2/3, in steps of 2.5.

    """
}

fn trimmed_job() -> Job {
  stocks = [unlimited(100_0000, 10_0000), limited(60_0000, 2_5000, 2)]
  with_trim(job_with(stocks, 0, [(30_0000, 9)], max_sizes: 1), 12_5000)
}

test "points are counted on the trimmed lengths, which are named in full" {
  expect explain(by_points(trimmed_job(), [1], 1_000_000), :least_cost) == """
    Why no plan can cost less than 40
      Pieces have to fit in what's left of a length once 12.5 is trimmed off.
      Give each ordered piece these points, from the fractional plan. Spare pieces get none.
      Size  Ordered  Points each  Points in all
        30        9            1              9
      That makes 9 in all, and however a stock length is cut, it holds at most this many.
      Stock  Price   On hand  Most points
        100     10  no limit            2
         60    2.5         2            1
      Take the cheapest points first.
      So every plan costs at least 40, in steps of 2.5.

    """
}

test "a size's appearances are counted on the trimmed lengths, which are named in full" {
  by_sizes = bound.by_size_limit(trimmed_job()) else panic("the machine has a limit")
  expect explain(by_sizes, :least_cost) == """
    Why no plan can cost less than 35
      Pieces have to fit in what's left of a length once 12.5 is trimmed off.
      Each size has to appear on enough stock lengths to hold all of its pieces.
      Size  Ordered  Most that fit  Appearances
        30        9              2            5
      That makes 5 in all, and the machine allows 1 on a stock length.
      That's even if every length were 100 long before its trim. Take the cheapest lengths first.
      So every plan costs at least 35, in steps of 2.5.

    """
}
