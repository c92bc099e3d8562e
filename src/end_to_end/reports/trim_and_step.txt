Order:    6 pieces in 1 size
Machine:  10 trimmed per length, 2 lost per cut, any number of sizes per pattern
Plan:     2 stock lengths in 1 pattern
Take:     2 of 1000 at 10
Tubing:   1800 in pieces + 12 in cuts + 188 scrap = 2000
Scrap:    9.40%
Cost:     20
Minimum:  20
Verdict:  Best. No plan can cost less.

Pattern 1: take 2 stock lengths of 1000 at 10, trim 10 off each, and from each cut
  3  x  300
  900 in pieces + 6 in 3 cuts + 94 scrap = 1000

Why no plan can cost less than 20
  With a cut each, the pieces take up 1812.
  Each stock has room for its trimmed length and one cut. Take the cheapest room first.
  So every plan costs at least 18 + 33/124, in steps of 10.
