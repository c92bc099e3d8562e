Order:    3 pieces in 2 sizes
Machine:  stock length 1000, 2 lost per cut, any number of sizes per pattern
Plan:     1 stock length in 1 pattern
Tubing:   990 in pieces + 6 in cuts + 4 scrap = 1000
Scrap:    0.40%
Minimum:  1 stock length
Verdict:  Best. No plan can use fewer stock lengths.

Pattern 1: take 1 stock length, and from each cut
  2  x  400
  1  x  190
  990 in pieces + 6 in 3 cuts + 4 scrap = 1000

Why no plan can use fewer than 1 stock length
  With a cut each, the pieces take up 996.
  A stock length has room for 1002 of that, since its last piece needs no cut.
  So every plan takes at least 166/167.
