Order:    8 pieces in 1 size
Machine:  0.7938 lost per cut, any number of sizes per pattern
Plan:     2 stock lengths in 1 pattern
Take:     2 of 1219.2 at 9.01
Tubing:   2433.6 in pieces + 4.8 in cuts + 0 scrap = 2438.4
Scrap:    none
Cost:     18.02
Minimum:  18.02
Verdict:  Best. No plan can cost less.

Pattern 1: take 2 stock lengths of 1219.2 at 9.01, and from each cut
  4  x  304.2
  1216.8 in pieces + 2.4 in 4 cuts + 0 scrap = 1219.2
  The last cut runs off the end, so it takes only 0.0186.

Why no plan can cost less than 18.02
  With a cut each, the pieces take up 2439.9504.
  Each stock has room for its length and one cut. Take the cheapest room first.
  So every plan costs at least 18 + 1002696/50833075, in steps of 0.01.
