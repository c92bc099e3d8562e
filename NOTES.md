# Notes

## Open questions about the spec
None.

## Rules that always hold
1. On every stock length, the pieces, the cuts and the scrap add up to exactly that stock's own length.
2. I get every piece that I ordered, and no others.
3. No pattern has more different sizes than my machine allows.
4. No plan at all can fill my order with fewer lengths than the proven minimum. With a stock list, no plan that stays within the list can cost less than it.
5. A plan is called best only when it reaches the proven minimum.
6. If I get a plan, it cuts the pieces on every line of my file. No line is ever taken as part of another.
7. A plan never takes more of a stock than I have on hand, and its "Take" lines and cost are exactly what its patterns use.
8. Every length that a plan takes is trimmed once, and no piece comes from the trimmed end.
9. No line that's marked as a total is ever cut as pieces or taken as stock.
10. Every pattern fits with the kerf exactly as I typed it.

## Other rules
- The last piece of a length needs no whole cut. A piece may end exactly where the stock ends, and if less than a cut's width is left after it, the last cut takes just that. A machine that needs a tail to grip should be given a shorter stock length, and the scrap figures then leave the tails out.
- A piece that's longer than what the trim leaves of every unlimited stock refuses the order, which exits with 1. That's so even if the trim uses those stocks up, and an empty order then still gets its report.
- A plan with no scrap says "Scrap: none", with `--stock` or a list.
- A plan cuts no spare pieces. Tubing that isn't needed is left whole and counted as scrap.
- Lines of the same length are one size.
- "Best" is only about the number of stock lengths, or with a stock list, the cost. The number of patterns isn't minimized, and nor is the number of free leftovers that are taken.
- A plan never takes a length if a cheaper one, or a shorter one at the same price, is left over and would hold those pieces.
- The same order, stock list and options always give the same plan, in whatever order either file's lines come.
- Patterns are listed with the most used first, and their sizes with the longest first.
- A line with a quantity of 0 is skipped, whatever its length. So is one with every cell blank, even above the header. An order with no pieces takes no stock.
- Any other line that can't be read refuses the whole order. So does any line that isn't blank and has more or fewer cells than the header, as a decimal comma would give it.
- A line that's marked as a total is refused as one, even if its numbers are bad or it has the wrong number of cells. Only a fault in its quotes, or a lone CR, is named first. The spaces that are ignored around `total` are those around a column's name, so a no-break space makes it another label.
- A line ends at LF or CR LF. A lone CR refuses the file, except inside a quoted cell, where it's an ordinary character.
- Column names may be in any case, and spaces around a name or a number don't matter. Other columns may share a name, but a second `length` or `quantity` is refused.
- So that the arithmetic stays exact, a length is at most 100,000,000, and a size has at most 1,000,000,000 pieces. A length that needs more than four decimal places is refused, never rounded.
- A length may have trailing zeros or an exponent, as in 12.50000 or 1e3. A quantity may have no point, so that 1.000 is never read as 1. Neither may have commas.
- A stock list's line with 0 on hand is skipped, whatever its length and price, so its price doesn't count toward the step.
- The stock list has to be a file, and not `-`. It's judged before the order is even read, so a bad list exits with 1 although the order's file is missing.
- Counts of one stock that add up to more than 1,000,000,000 refuse the list at the line that passes the limit, even if another line makes that stock unlimited.
- A list with too many stocks is refused at the line that brings the 1,001st. One with no unlimited stock is refused with no line number.
- The counts on a "Take" line have commas, like the summary's other counts. Prices and costs have none, like lengths.
