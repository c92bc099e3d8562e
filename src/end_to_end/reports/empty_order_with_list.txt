Order:    0 pieces in 0 sizes
Machine:  2 lost per cut, any number of sizes per pattern
Plan:     0 stock lengths in 0 patterns
Tubing:   0 in pieces + 0 in cuts + 0 scrap = 0
Scrap:    none
Cost:     0
Minimum:  0
Verdict:  Best. No plan can cost less.
