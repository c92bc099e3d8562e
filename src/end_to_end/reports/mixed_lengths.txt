Order:    5 pieces in 2 sizes
Machine:  2 lost per cut, any number of sizes per pattern
Plan:     3 stock lengths in 2 patterns
Take:     2 of 1000 at 10
Take:     1 of 600 at 6
Tubing:   2586 in pieces + 6 in cuts + 8 scrap = 2600
Scrap:    0.31%
Cost:     26
Minimum:  26
Verdict:  Best. No plan can cost less.

Pattern 1: take 2 stock lengths of 1000 at 10, and from each cut
  2  x  499
  998 in pieces + 2 in 1 cut + 0 scrap = 1000
  The last piece ends with the stock, so it needs no cut.

Pattern 2: take 1 stock length of 600 at 6, and from each cut
  1  x  590
  590 in pieces + 2 in 1 cut + 8 scrap = 600

Why no plan can cost less than 26
  With a cut each, the pieces take up 2596.
  Each stock has room for its length and one cut. Take the cheapest room first.
  So every plan costs at least 25 + 263/301, in steps of 2.
