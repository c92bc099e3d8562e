Order:    10 pieces in 2 sizes
Machine:  stock length 1000, 2 lost per cut, at most 1 size per pattern
Plan:     4 stock lengths in 2 patterns
Tubing:   2440 in pieces + 20 in cuts + 1540 scrap = 4000
Scrap:    38.50%
Minimum:  4 stock lengths
Verdict:  Best. No plan can use fewer stock lengths.

Pattern 1: take 3 stock lengths, and from each cut
  3  x  260
  780 in pieces + 6 in 3 cuts + 214 scrap = 1000

Pattern 2: take 1 stock length, and from each cut
  1  x  100
  100 in pieces + 2 in 1 cut + 898 scrap = 1000

Why no plan can use fewer than 4 stock lengths
  Each size has to appear on enough stock lengths to hold all of its pieces.
  Size  Ordered  Most that fit  Appearances
   260        9              3            3
   100        1              9            1
  That makes 4 in all, and the machine allows 1 on a stock length.
  So every plan takes at least 4.
