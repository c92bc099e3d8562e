Order:    2 pieces in 1 size
Machine:  2 lost per cut, any number of sizes per pattern
Plan:     1 stock length in 1 pattern
Take:     1 of 1000 at 10
Tubing:   998 in pieces + 2 in cuts + 0 scrap = 1000
Scrap:    none
Cost:     10
Minimum:  10
Verdict:  Best. No plan can cost less.

Pattern 1: take 1 stock length of 1000 at 10, and from each cut
  2  x  499
  998 in pieces + 2 in 1 cut + 0 scrap = 1000
  The last piece ends with the stock, so it needs no cut.

Why no plan can cost less than 10
  With a cut each, the pieces take up 1002.
  Each stock has room for its length and one cut. Take the cheapest room first.
  So every plan costs at least 10, in steps of 10.
