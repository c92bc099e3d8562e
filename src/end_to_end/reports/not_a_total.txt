Order:    8 pieces in 2 sizes
Machine:  stock length 3000, 1.5 lost per cut, any number of sizes per pattern
Plan:     1 stock length in 1 pattern
Tubing:   2450 in pieces + 12 in cuts + 538 scrap = 3000
Scrap:    17.93%
Minimum:  1 stock length
Verdict:  Best. No plan can use fewer stock lengths.

Pattern 1: take 1 stock length, and from each cut
  3  x  400
  5  x  250
  2450 in pieces + 12 in 8 cuts + 538 scrap = 3000

Why no plan can use fewer than 1 stock length
  With a cut each, the pieces take up 2462.
  A stock length has room for 3001.5 of that, since its last piece needs no cut.
  So every plan takes at least 4924/6003.
