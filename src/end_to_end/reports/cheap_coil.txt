Order:    80 pieces in 1 size
Machine:  1.5 lost per cut, at most 6 sizes per pattern
Plan:     2 stock lengths in 1 pattern
Take:     2 of 100000 at 700
Tubing:   199880 in pieces + 120 in cuts + 0 scrap = 200000
Scrap:    none
Cost:     1400
Minimum:  1400
Verdict:  Best. No plan can cost less.

Pattern 1: take 2 stock lengths of 100000 at 700, and from each cut
  40  x  2498.5
  99940 in pieces + 60 in 40 cuts + 0 scrap = 100000

Why no plan can cost less than 1400
  With a cut each, the pieces take up 200000.
  Each stock has room for its length and one cut. Take the cheapest room first.
  So every plan costs at least 1399 + 195803/200003, in steps of 1.
