Order:    5 pieces in 1 size
Machine:  10 trimmed per length, 2 lost per cut, any number of sizes per pattern
Plan:     3 stock lengths in 2 patterns
Take:     2 of 1000 at 10.01
Take:     1 of 610 at 3, leaving 1
Tubing:   2000 in pieces + 10 in cuts + 600 scrap = 2610
Scrap:    22.99%
Cost:     23.02
Minimum:  21.02
Verdict:  2 above the minimum. A cheaper plan may exist.

Pattern 1: take 2 stock lengths of 1000 at 10.01, trim 10 off each, and from each cut
  2  x  400
  800 in pieces + 4 in 2 cuts + 196 scrap = 1000

Pattern 2: take 1 stock length of 610 at 3, trim 10 off each, and from each cut
  1  x  400
  400 in pieces + 2 in 1 cut + 208 scrap = 610

Why no plan can cost less than 21.02
  Pieces have to fit in what's left of a length once 10 is trimmed off.
  Give each ordered piece these points, from the fractional plan. Spare pieces get none.
  Size  Ordered  Points each  Points in all
   400        5            1              5
  That makes 5 in all, and however a stock length is cut, it holds at most this many.
  Stock  Price   On hand  Most points
   1000  10.01  no limit            2
    610      3         2            1
  Take the cheapest points first.
  So every plan costs at least 21 + 3/200, in steps of 0.01.
