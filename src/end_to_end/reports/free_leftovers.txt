Order:    7 pieces in 1 size
Machine:  2 lost per cut, at most 2 sizes per pattern
Plan:     3 stock lengths in 2 patterns
Take:     1 of 1000 at 10
Take:     2 of 610 at 0, leaving 0
Tubing:   2100 in pieces + 14 in cuts + 106 scrap = 2220
Scrap:    4.77%
Cost:     10
Minimum:  10
Verdict:  Best. No plan can cost less.

Pattern 1: take 2 stock lengths of 610 at 0, and from each cut
  2  x  300
  600 in pieces + 4 in 2 cuts + 6 scrap = 610

Pattern 2: take 1 stock length of 1000 at 10, and from each cut
  3  x  300
  900 in pieces + 6 in 3 cuts + 94 scrap = 1000

Why no plan can cost less than 10
  With a cut each, the pieces take up 2114.
  Each stock has room for its length and one cut. Take the cheapest room first.
  So every plan costs at least 1 + 149/501, in steps of 10.
