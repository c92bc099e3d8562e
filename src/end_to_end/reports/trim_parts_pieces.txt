Order:    2 pieces in 1 size
Machine:  stock length 1000, 10 trimmed per length, 2 lost per cut, any number of sizes per pattern
Plan:     2 stock lengths in 1 pattern
Tubing:   990 in pieces + 4 in cuts + 1006 scrap = 2000
Scrap:    50.30%
Minimum:  2 stock lengths
Verdict:  Best. No plan can use fewer stock lengths.

Pattern 1: take 2 stock lengths, trim 10 off each, and from each cut
  1  x  495
  495 in pieces + 2 in 1 cut + 503 scrap = 1000

Why no plan can use fewer than 2 stock lengths
  With a cut each, the pieces take up 994.
  A trimmed stock length has room for 992 of that, since its last piece needs no cut.
  So every plan takes at least 1 + 1/496.
