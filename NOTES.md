# Notes

## Open questions about the spec
- **Does any editor in use end a line with a CR alone?** We assume not: a line ends at LF or CR LF. A lone CR refuses the order, except inside a quoted cell, where it's an ordinary character. So if two ditto marks had only a lone CR between their lines, those would be read as one line.

## Rules that always hold
1. On every stock length, the pieces, the cuts and the scrap add up to exactly that length.
2. I get every piece that I ordered, and no others.
3. No pattern has more different sizes than my machine allows.
4. No plan at all can fill my order with fewer lengths than the proven minimum.
5. A plan is called best only when it reaches the proven minimum.
6. If I get a plan, it cuts the pieces on every line of my file. No line is ever taken as part of another.

## Other rules
- The last piece of a length needs no whole cut. A piece may end exactly where the stock ends, and if less than a cut's width is left after it, the last cut takes just that. A machine that needs a tail to grip should be given a shorter stock length, and the scrap figures then leave the tails out.
- A plan cuts no spare pieces. Tubing that isn't needed is left whole and counted as scrap.
- Lines of the same length are one size.
- "Best" is only about the number of stock lengths. The number of patterns isn't minimized.
- The same order and options always give the same plan, in whatever order the lines come.
- Patterns are listed with the most used first, and their sizes with the longest first.
- A line with a quantity of 0 is skipped, whatever its length. So is one with every cell blank, even above the header. An order with no pieces takes no stock.
- Any other line that can't be read refuses the whole order. So does any line that isn't blank and has more or fewer cells than the header, as a decimal comma would give it.
- Column names may be in any case, and spaces around a name or a number don't matter. Other columns may share a name, but a second `length` or `quantity` is refused.
- So that the arithmetic stays exact, a length is at most 100,000,000, and a size has at most 1,000,000,000 pieces. A length that needs more than four decimal places is refused, never rounded.
- A length may have trailing zeros or an exponent, as in 12.50000 or 1e3. A quantity may have no point, so that 1.000 is never read as 1. Neither may have commas.
