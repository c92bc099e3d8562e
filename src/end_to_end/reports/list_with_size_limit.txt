Order:    6 pieces in 2 sizes
Machine:  2 lost per cut, at most 1 size per pattern
Plan:     3 stock lengths in 2 patterns
Take:     2 of 1000 at 10
Take:     1 of 520 at 5, leaving 0
Tubing:   2472 in pieces + 12 in cuts + 36 scrap = 2520
Scrap:    1.43%
Cost:     25
Minimum:  25
Verdict:  Best. No plan can cost less.

Pattern 1: take 2 stock lengths of 1000 at 10, and from each cut
  2  x  498
  996 in pieces + 4 in 2 cuts + 0 scrap = 1000

Pattern 2: take 1 stock length of 520 at 5, and from each cut
  2  x  240
  480 in pieces + 4 in 2 cuts + 36 scrap = 520

Why no plan can cost less than 25
  With a cut each, the pieces take up 2484.
  Each stock has room for its length and one cut. Take the cheapest room first.
  So every plan costs at least 24 + 97/167, in steps of 1.
