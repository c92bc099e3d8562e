Order:    12 pieces in 1 size
Machine:  1.5 lost per cut, any number of sizes per pattern
Plan:     4 stock lengths in 2 patterns
Take:     3 of 1000 at 4.25, leaving 0
Take:     1 of 1000 at 12.75
Tubing:   3984 in pieces + 16 in cuts + 0 scrap = 4000
Scrap:    none
Cost:     25.5
Minimum:  25.5
Verdict:  Best. No plan can cost less.

Pattern 1: take 3 stock lengths of 1000 at 4.25, and from each cut
  3  x  332
  996 in pieces + 4 in 3 cuts + 0 scrap = 1000
  The last cut runs off the end, so it takes only 1.

Pattern 2: take 1 stock length of 1000 at 12.75, and from each cut
  3  x  332
  996 in pieces + 4 in 3 cuts + 0 scrap = 1000
  The last cut runs off the end, so it takes only 1.

Why no plan can cost less than 25.5
  With a cut each, the pieces take up 4002.
  Each stock has room for its length and one cut. Take the cheapest room first.
  So every plan costs at least 25 + 1799/4006, in steps of 4.25.
