Order:    400 pieces in 1 size
Machine:  stock length 152400, 0.7938 lost per cut, at most 5 sizes per pattern
Plan:     2 stock lengths in 1 pattern
Tubing:   304484 in pieces + 316 in cuts + 0 scrap = 304800
Scrap:    none
Minimum:  2 stock lengths
Verdict:  Best. No plan can use fewer stock lengths.

Pattern 1: take 2 stock lengths, and from each cut
  200  x  761.21
  152242 in pieces + 158 in 200 cuts + 0 scrap = 152400
  The last cut runs off the end, so it takes only 0.0338.

Why no plan can use fewer than 2 stock lengths
  With a cut each, the pieces take up 304801.52.
  A stock length has room for 152400.7938 of that, since its last piece needs no cut.
  So every plan takes at least 1 + 762003631/762003969.
