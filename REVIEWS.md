# Reviews

## 2027-01-08, at 40588de
Two bugs, both with a list that has a long coil beside short lengths. No run crashed, or broke one of the eight rules in NOTES.md.

### Bug 1: listing a coil can make the plan far dearer
    { echo length,quantity; seq 50 5 795 | sed 's/$/,20/'; } > order.csv
    printf 'length,price,on_hand\n3000,23,\n100000,700,\n' > stock.csv
    tmp/main order.csv --stock-list stock.csv --kerf 1.5 --max-sizes 6

- **Right answer:** a cost of about 9752 or less. Without the coil's line, the program finds 424 lengths of 3000 in 4 s, which cost 9752 with 0.03% scrap. That plan is still within this list, and the program is to aim for the least cost.
- **What it did:** it took 25 coils, which cost **17500** with **49.12%** scrap, against a minimum of 9728. `--effort 120` gives the same cost after 113 s. `--effort 400` gets 9739, after 264 s. The verdict does give the gap, but only says that a cheaper plan may exist.
- With `seq 50 5 1295` and a coil of `500000,3500,` it costs 60162, and 25829 without the coil.
- Of 24 random orders with the first list and 4 to 8 sizes per pattern, the coil made six dearer, by 9% to 39%. Those were five of the six with 100 sizes, one with 80, and none with 40 or 60. README.md only warns about "hundreds of different sizes".

### Bug 2 (minor): a coil that isn't used puts a small order's minimum below the fractional optimum
    printf 'length,quantity\n258,300\n89.3,400\n72.8,100\n42,900\n' > order.csv
    printf 'length,price,on_hand\n1219.2,9.01,\n304800,4500,\n' > stock.csv
    tmp/main order.csv --stock-list stock.csv --kerf 0.7938

- **Right answer:** a minimum of at least 1179.86. The stock list's ticket says that on small orders it's at least the exact fractional optimum. README.md only excepts "hundreds of thousands of pieces, or many sizes", and this has 1,700 pieces in 4 sizes. To check it, give the sizes 473, 164, 134 and 78 points, which makes 291,100. Trying every pattern shows that 1219.2 holds at most 2,223. The coil holds at most 557,087, so its points are dearer. Even fractions therefore cost at least 291,100 × 9.01 / 2,223, which is over 1179.852.
- **What it did:** "Minimum:  1179.78", with `--effort 300` too. That's true, but too low. With ten times the quantities, it's 11796.91 in place of 11798.53.
- At the ends of the ranges the loss is large. With `--kerf 0.0001 --max-sizes 3`, the lines `0.0001,1000000000` and `0.0002,26`, and the stocks `0.0002,1.1952,` and `120033.9616,112357.2404,1`, the minimum is 318697084.9028. The plan costs 477989433.794, and fractions can save next to nothing, since the coil is full and a short length holds one piece.

### For the owner to decide
These all follow today's rules, but could hurt.
- **Should a free leftover be spent freely?** With five free coils of 50000 and `--max-sizes 1`, one piece each of 100, 200 and 300 takes three coils. That's called best, with 99.60% scrap, since only the cost counts and what's left of a length is never cut again.
- **Should a file have to end with a line break?** One that's cut short in its last line can be read without warning. `200,12`, cut from `200,1200`, orders 12 pieces. In a list, `1400,5,`, cut from `1400,5,12`, makes that stock unlimited, and my plan took 50 of it.
- **Does anyone write 1,200 as `1.200`?** That's refused as a quantity, but as a length it's read as 1.2.
- **A decimal comma can get through if the line also lacks its last cell.** Under `length,quantity,note`, the line `12,5,100` orders 5 pieces of 12.
- **A lone CR between two ditto marks still hides a line,** as was settled. Under `part,length,quantity`, `",100,5` CR `",200,7` orders only the 7 pieces.

### What I tried
- 11,200 random orders across the whole ranges at `--effort 1`, and 2,200 with a plant's lengths and coils at `--effort 3`, with and without lists, trims and size limits. The audits in test/ passed each summary and its instructions. I ran about 40 of the widest gaps again at the default effort.
- 400 small orders with and without a dear coil, and 63 of 40 to 250 sizes with and without a cheap one.
- The trim: an exact fit, a miss by 0.0001, a last cut that runs off the end, stocks that it uses up, an empty order and odd values. On 87 orders it gave the same plan and minimum as shorter stocks with both files' lines reversed.
- Byte-order marks, CR LF, bytes that aren't UTF-8, an order pasted twice, a list through a link or a pipe, the report piped back in, a full disk and closed streams.
- 16 larger runs, with up to 1,000,000 sizes and 1,000 stocks. At the default effort of 30, the slowest took 78 s, and the largest used about 310 MB.

## 2027-01-08, second review, at b5a5d70
One bug, with plain `--stock`. It may be related to bug 1 above, but it needs no list. No run crashed.

### Bug 3: with a finely measured kerf, 50 sizes take a quarter more coils than they need
The coil is 500 feet and the blade is 1/32 inch, both in millimetres. The order has 4,575 pieces, from 33.7 to 862.5.

    { echo length,quantity; seq 50 | awk '{ print ($1*$1*37 % 8803 + 300) / 10 "," $1*53 % 194 + 1 }'; } > order.csv
    tmp/main order.csv --stock 152400 --kerf 0.7938 --max-sizes 5

- **Right answer:** 12 lengths, which is the minimum. With the wider `--kerf 0.8`, the program finds 12 in 3 s, and any pattern that fits with wider cuts fits with narrower ones.
- **What it did:** it took **15** lengths, with **20.89%** scrap, after 28 s. `--effort 60` also gives 15, and `--effort 120` gives 13. The verdict does give the gap, but only says that a plan with fewer may exist. README.md's orders of up to 150 sizes are at most 2 lengths above the minimum, and it only warns about "hundreds of different sizes".
- A stricter machine does better too: `--max-sizes 4` gives 13 at once.
- With `seq 80`, `% 19` in place of `% 194`, and `--stock 15000`, it takes 27 lengths. Either `--kerf 0.8` or `--max-sizes 4` gives 23.
- I made 48 such orders, of 50 to 80 sizes, in which both the tubing and the size limit are tight. On 17, a kerf of 0.7938 took 1 to 5 more lengths than 0.8. It's rarer by chance: 4 of 200 random orders were 2 or 3 lengths above a minimum that can be reached.

### For the owner to decide
Both follow today's rules, but could hurt.
- **Can an order have a spreadsheet's total row?** If that sums both columns, and the sum of the lengths fits the stock, it's cut as pieces. Under `part,length,quantity`, the lines `a,400,3`, `b,250,5` and `Total,650,8` get 8 extra pieces of 650, in a plan that's called best.
- **Can one file hold two kinds of tubing?** README.md says that an order is for one kind, but nothing warns of a second. `1/2" loom,400,1` and `3/4" loom,400,1` are cut from the same length.

### What I tried
Only the first of these found anything. I compared the summaries' figures, and only audited the instructions of the two plans above that have a kerf of 0.8.
- About 400 orders of 15 to 100 sizes, with a `--stock` of 6000 to 500000 and 2 to 20 sizes per pattern.
- 2,000 lists with orders of 2 to 7 sizes, some with a trim, and some whose only unlimited stock costs 1,000,000. No minimum was below the exact fractional optimum, which I worked out with a separate solver.
- 400 orders built from a known plan, of which 300 just fit a rack of leftovers. Every plan was at least as good as the known one. On the other 100, a trimmed list of one stock did exactly as well as `--stock`.
- 48 racks of 200 to 990 different leftovers. None cost more than with just its first 100.
- 240 orders of up to 10 sizes, with cheap coils beside short lengths. Where a plan was over 1% above its minimum, limiting the coils by hand saved 0.7% at most.
- 36 finely measured orders with lists, and up to 32 sizes per pattern or no limit. The slowest took 55 s, and the largest used 204 MB.
- Odd, repeated, misspelled and huge options, odd file names, swapped files, both files from one pipe, semicolons, tabs, no-break spaces and NULs. Each was read rightly, or refused with a message.
