Order:    0 pieces in 0 sizes
Machine:  stock length 1000, 1000 trimmed per length, 2 lost per cut, any number of sizes per pattern
Plan:     0 stock lengths in 0 patterns
Tubing:   0 in pieces + 0 in cuts + 0 scrap = 0
Scrap:    none
Minimum:  0 stock lengths
Verdict:  Best. No plan can use fewer stock lengths.
