Order:    5 pieces in 2 sizes
Machine:  10 trimmed per length, 2 lost per cut, at most 2 sizes per pattern
Plan:     3 stock lengths in 2 patterns
Take:     2 of 1000 at 10
Take:     1 of 600 at 6
Tubing:   2540 in pieces + 10 in cuts + 50 scrap = 2600
Scrap:    1.92%
Cost:     26
Minimum:  26
Verdict:  Best. No plan can cost less.

Pattern 1: take 2 stock lengths of 1000 at 10, trim 10 off each, and from each cut
  2  x  490
  980 in pieces + 4 in 2 cuts + 16 scrap = 1000

Pattern 2: take 1 stock length of 600 at 6, trim 10 off each, and from each cut
  1  x  580
  580 in pieces + 2 in 1 cut + 18 scrap = 600

Why no plan can cost less than 26
  With a cut each, the pieces take up 2550.
  Each stock has room for its trimmed length and one cut. Take the cheapest room first.
  So every plan costs at least 25 + 175/248, in steps of 2.
