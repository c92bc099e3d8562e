Order:    46 pieces in 2 sizes
Machine:  1.5 lost per cut, at most 1 size per pattern
Plan:     3 stock lengths in 2 patterns
Take:     1 of 100000 at 700
Take:     2 of 3000 at 23
Tubing:   105931 in pieces + 69 in cuts + 0 scrap = 106000
Scrap:    none
Cost:     746
Minimum:  746
Verdict:  Best. No plan can cost less.

Pattern 1: take 2 stock lengths of 3000 at 23, and from each cut
  3  x  998.5
  2995.5 in pieces + 4.5 in 3 cuts + 0 scrap = 3000

Pattern 2: take 1 stock length of 100000 at 700, and from each cut
  40  x  2498.5
  99940 in pieces + 60 in 40 cuts + 0 scrap = 100000

Why no plan can cost less than 746
  Give each ordered piece these points, from the fractional plan. Spare pieces get none.
    Size  Ordered  Points each  Points in all
  2498.5       40          105           4200
   998.5        6           46            276
  That makes 4476 in all, and however a stock length is cut, it holds at most this many.
   Stock  Price   On hand  Most points
  100000    700  no limit         4200
    3000     23  no limit          138
  Take the cheapest points first.
  So every plan costs at least 746, in steps of 1.
