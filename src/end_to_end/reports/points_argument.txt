Order:    7 pieces in 1 size
Machine:  stock length 1000, 2 lost per cut, any number of sizes per pattern
Plan:     4 stock lengths in 2 patterns
Tubing:   2800 in pieces + 14 in cuts + 1186 scrap = 4000
Scrap:    29.65%
Minimum:  4 stock lengths
Verdict:  Best. No plan can use fewer stock lengths.

Pattern 1: take 3 stock lengths, and from each cut
  2  x  400
  800 in pieces + 4 in 2 cuts + 196 scrap = 1000

Pattern 2: take 1 stock length, and from each cut
  1  x  400
  400 in pieces + 2 in 1 cut + 598 scrap = 1000

Why no plan can use fewer than 4 stock lengths
  Give each ordered piece these points, from the fractional plan. Spare pieces get none.
  Size  Ordered  Points each  Points in all
   400        7            1              7
  That makes 7 in all, and however a stock length is cut, it holds at most 2.
  So every plan takes at least 3 + 1/2.
