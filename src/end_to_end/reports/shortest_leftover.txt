Order:    1 piece in 1 size
Machine:  2 lost per cut, any number of sizes per pattern
Plan:     1 stock length in 1 pattern
Take:     1 of 410 at 0, leaving 2
Tubing:   400 in pieces + 2 in cuts + 8 scrap = 410
Scrap:    1.95%
Cost:     0
Minimum:  0
Verdict:  Best. No plan can cost less.

Pattern 1: take 1 stock length of 410 at 0, and from each cut
  1  x  400
  400 in pieces + 2 in 1 cut + 8 scrap = 410

Why no plan can cost less than 0
  With a cut each, the pieces take up 402.
  Each stock has room for its length and one cut. Take the cheapest room first.
  So every plan costs at least 0, in steps of 10.
