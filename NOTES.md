# Notes

## Open questions about the spec
- **Does the last piece of a length need a whole cut?** We assume not. A piece may end exactly where the stock ends, and if less than a cut's width is left after it, the last cut takes just that. A machine that needs a tail to grip should be given a shorter stock length, and the scrap figures then leave the tails out.
- **May a plan cut more pieces than were ordered?** We assume not: tubing that isn't needed is left whole and counted as scrap. The minimum holds for plans that cut spare pieces too.
- **Are two order lines of the same length one size?** We assume so, since the machine can't tell them apart.
- **Are orders ever typed by hand, with `"` as an inch mark or a ditto?** We assume that they come from a spreadsheet, and read them as strict CSV. So a bare `1/2" tube` refuses the order, even in an ignored column. Worse, a cell that starts with `"` runs on to the next one, so two dittos join their lines into one, and the pieces on all but one of those lines are left out with no warning. Refusing line breaks inside cells would catch that, but would refuse a spreadsheet's two-line remarks too.

## Rules that always hold
1. On every stock length, the pieces, the cuts and the scrap add up to exactly that length.
2. I get every piece that I ordered, and no others.
3. No pattern has more different sizes than my machine allows.
4. No plan at all can fill my order with fewer lengths than the proven minimum.
5. A plan is called best only when it reaches the proven minimum.

## Other rules
- "Best" is only about the number of stock lengths. The number of patterns isn't minimized.
- The same order and options always give the same plan, in whatever order the lines come.
- Patterns are listed with the most used first, and their sizes with the longest first.
- A line with a quantity of 0 is skipped, whatever its length. So is one with every cell blank, even above the header. An order with no pieces takes no stock.
- Any other line that can't be read refuses the whole order. So does any line that isn't blank and has more or fewer cells than the header, as a decimal comma would give it.
- Column names may be in any case, and spaces around a name or a number don't matter. Other columns may share a name, but a second `length` or `quantity` is refused.
- So that the arithmetic stays exact, a length is at most 100,000,000, and a size has at most 1,000,000,000 pieces. A length that needs more than four decimal places is refused, never rounded.
- A length may have trailing zeros or an exponent, as in 12.50000 or 1e3. A quantity may have no point, so that 1.000 is never read as 1. Neither may have commas.
