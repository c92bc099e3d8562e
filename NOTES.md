# Notes

## Rules that always hold
1. On every length that a plan takes, the pieces, the cuts and the scrap add up to exactly that stock's own length, with the kerf exactly as I typed it. The length is trimmed once, and no piece comes from the trimmed end.
2. I get the pieces on every line of my order, and no others. No line is ever taken as part of another, and none that's marked as a total is ever cut as pieces or taken as stock.
3. No pattern has more different sizes than my machine allows.
4. A plan never takes more of a stock than I have on hand, and its "Take" lines and cost are exactly what its patterns use.
5. No plan can fill my order with fewer lengths than the proven minimum or, within my stock list, for less than it. A plan is called best only when it reaches that minimum.

## Other rules
These are the rules that neither SPEC.md nor README.md gives.

### The plan and its report
- If less than a cut's width is left after the last piece of a length, the last cut takes just that.
- Tubing that isn't needed is left whole and counted as scrap.
- A machine that needs a tail to grip should be given a shorter stock length, and the scrap figures then leave the tails out.
- An order with no pieces takes no stock, and gets its report even if the trim uses up every stock.
- The same order, stock list and options always give the same plan.
- A pattern's sizes are listed with the longest first.
- A plan with no scrap says "Scrap: none".
- The counts on a "Take" line have commas, like the summary's other counts. Prices and costs have none, like lengths.

### Lines and columns, in both files
- Column names may be in any case, and spaces around a name or a number don't matter. Ignored columns may share a name, but a second column with a name that's needed is refused.
- A line with every cell blank is skipped, even above the header. A line with a quantity of 0, or 0 on hand, is skipped whatever its length and price, so its price doesn't count toward the step.
- A line that isn't blank refuses the file if it has more or fewer cells than the header, as a decimal comma would give it.
- A lone CR refuses the file, except inside a quoted cell, where it's an ordinary character.
- A line that's marked as a total is refused as one, even if its numbers are bad or it has the wrong number of cells. Only a fault in its quotes, or a lone CR, is named first. The spaces that are ignored around `total` are those around a column's name, so a no-break space makes it another label.

### Numbers
- An order's lines of the same length are one size.
- So that the arithmetic stays exact, a length is at most 100,000,000, and a size has at most 1,000,000,000 pieces. A length that needs more than four decimal places is refused, never rounded.
- A length may have trailing zeros or an exponent, as in 12.50000 or 1e3. A quantity may have no point, so that 1.000 is never read as 1. Neither may have commas.

### The stock list
- It has to be a file, and not `-`. It's judged before the order is even read, so a bad list exits with 1 although the order's file is missing.
- A list with too many stocks, or too many lengths of one, is refused at the line that passes the limit. That's so even if another line makes that stock unlimited. A list with no unlimited stock is refused with no line number.
