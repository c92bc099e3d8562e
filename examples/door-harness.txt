Order:    2,303 pieces in 4 sizes
Machine:  stock length 3000, 1.5 lost per cut, at most 2 sizes per pattern
Plan:     453 stock lengths in 6 patterns
Tubing:   1292760 in pieces + 3454.5 in cuts + 62785.5 scrap = 1359000
Scrap:    4.62%
Minimum:  453 stock lengths
Verdict:  Best. No plan can use fewer stock lengths.

Pattern 1: take 198 stock lengths, and from each cut
  1  x  1080
  2  x   930
  2940 in pieces + 4.5 in 3 cuts + 55.5 scrap = 3000

Pattern 2: take 171 stock lengths, and from each cut
  2  x   1080
  7  x  112.5
  2947.5 in pieces + 13.5 in 9 cuts + 39 scrap = 3000

Pattern 3: take 48 stock lengths, and from each cut
  2  x  1350
  2700 in pieces + 3 in 2 cuts + 297 scrap = 3000

Pattern 4: take 34 stock lengths, and from each cut
  2  x  1080
  2160 in pieces + 3 in 2 cuts + 837 scrap = 3000

Pattern 5: take 1 stock length, and from each cut
  2  x   1080
  3  x  112.5
  2497.5 in pieces + 7.5 in 5 cuts + 495 scrap = 3000

Pattern 6: take 1 stock length, and from each cut
  1  x  1080
  1080 in pieces + 1.5 in 1 cut + 1918.5 scrap = 3000

Why no plan can use fewer than 453 stock lengths
  Give each ordered piece these points, from the fractional plan. Spare pieces get none.
   Size  Ordered  Points each  Points in all
   1350       96            2            192
   1080      611            2           1222
    930      396            1            396
  112.5     1200            0              0
  That makes 1810 in all, and however a stock length is cut, it holds at most 4.
  So every plan takes at least 452 + 1/2.
