Order:    1 piece in 1 size
Machine:  12.5 trimmed per length, 1.5 lost per cut, any number of sizes per pattern
Plan:     1 stock length in 1 pattern
Take:     1 of 700 at 0, leaving 0
Tubing:   400 in pieces + 1.5 in cuts + 298.5 scrap = 700
Scrap:    42.64%
Cost:     0
Minimum:  0
Verdict:  Best. No plan can cost less.

Pattern 1: take 1 stock length of 700 at 0, trim 12.5 off each, and from each cut
  1  x  400
  400 in pieces + 1.5 in 1 cut + 298.5 scrap = 700

Why no plan can cost less than 0
  With a cut each, the pieces take up 401.5.
  Each stock has room for its trimmed length and one cut. Take the cheapest room first.
  So every plan costs at least 0, in steps of 10.
