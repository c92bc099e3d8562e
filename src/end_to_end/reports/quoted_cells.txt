Order:    6 pieces in 1 size
Machine:  stock length 1000, 2 lost per cut, any number of sizes per pattern
Plan:     2 stock lengths in 1 pattern
Tubing:   1800 in pieces + 12 in cuts + 188 scrap = 2000
Scrap:    9.40%
Minimum:  2 stock lengths
Verdict:  Best. No plan can use fewer stock lengths.

Pattern 1: take 2 stock lengths, and from each cut
  3  x  300
  900 in pieces + 6 in 3 cuts + 94 scrap = 1000

Why no plan can use fewer than 2 stock lengths
  With a cut each, the pieces take up 1812.
  A stock length has room for 1002 of that, since its last piece needs no cut.
  So every plan takes at least 1 + 135/167.
