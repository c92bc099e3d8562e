Order:    5 pieces in 2 sizes
Machine:  stock length 1000, 10 trimmed per length, 2 lost per cut, at most 2 sizes per pattern
Plan:     3 stock lengths in 2 patterns
Tubing:   2965 in pieces + 5 in cuts + 30 scrap = 3000
Scrap:    1.00%
Minimum:  3 stock lengths
Verdict:  Best. No plan can use fewer stock lengths.

Pattern 1: take 2 stock lengths, trim 10 off each, and from each cut
  2  x  494
  988 in pieces + 2 in 1 cut + 10 scrap = 1000
  The last piece ends with the stock, so it needs no cut.

Pattern 2: take 1 stock length, trim 10 off each, and from each cut
  1  x  989
  989 in pieces + 1 in 1 cut + 10 scrap = 1000
  The last cut runs off the end, so it takes only 1.

Why no plan can use fewer than 3 stock lengths
  With a cut each, the pieces take up 2975.
  A trimmed stock length has room for 992 of that, since its last piece needs no cut.
  So every plan takes at least 2 + 991/992.
