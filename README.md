# cutplan

cutplan is a command for a plant that cuts long tubing into many short pieces. You give it the pieces that you need, and it tells the operator how to cut them with little waste. It also proves how few lengths of tubing any plan could use, so that you can see how good its own plan is.

## Words that it uses
- An **order** lists the pieces that you need. Each different length in it is a **size**.
- A **stock length** is one uncut length of tubing, and a **stock** is a supply of those, all alike. A **coil** is a stock that's far longer than usual, and a **leftover** is a length that remains from earlier work.
- The **kerf** is the tubing that one cut destroys. The **trim** is what you cut off the front of each stock length before you use it. **Scrap** is the trim, and whatever is left after the pieces and their cuts.
- A **pattern** is one way to cut a stock length, such as one piece of 1080 and two of 930. A **plan** says how many stock lengths to cut by each pattern.
- The **minimum** is a number of stock lengths, or a cost, that no plan can go below.

## Planning an order
Write the order as a CSV file, for one kind of tubing. This is examples/door-harness.csv:

    part,length,quantity
    main trunk,1350,96
    mirror branch,1080,611
    lock branch,930,396
    splice cover,112.5,1200

From the top of this project, build the program and run it. Here each stock length is 3000 long, the kerf is 1.5, and the machine can cut two different sizes from one length.

    stet build -o tmp/cutplan
    tmp/cutplan examples/door-harness.csv --stock 3000 --kerf 1.5 --max-sizes 2

[The report](examples/door-harness.txt) begins with a summary. This plan is called best because it reaches the minimum. Otherwise, the verdict would say how far above the minimum it is.

    Order:    2,303 pieces in 4 sizes
    Machine:  stock length 3000, 1.5 lost per cut, at most 2 sizes per pattern
    Plan:     453 stock lengths in 6 patterns
    Tubing:   1292760 in pieces + 3454.5 in cuts + 62785.5 scrap = 1359000
    Scrap:    4.62%
    Minimum:  453 stock lengths
    Verdict:  Best. No plan can use fewer stock lengths.

The operator's instructions come next, with the most used pattern first.

    Pattern 1: take 198 stock lengths, and from each cut
      1  x  1080
      2  x   930
      2940 in pieces + 4.5 in 3 cuts + 55.5 scrap = 3000

The report ends with an **argument** for the minimum, which you can check by hand. This one gives each piece some points. The order has 1810 points and no stock length can hold more than 4, so 452 lengths aren't enough.

### Options
| Option | Meaning |
|-|-|
| `--stock LENGTH` | The length of the stock |
| `--stock-list FILE` | A list of stocks, in place of `--stock` |
| `--kerf LENGTH` | The waste per cut |
| `--trim LENGTH` | The trim, including its own cut, from 0 to 100,000,000. It's 0 by default |
| `--max-sizes N` | The most different sizes in a pattern. There's no limit by default |
| `--effort N` | How long to search a hard order, very roughly in seconds. It's 30 by default |

Give every length in the same unit, with up to four decimal places. Give each stock at its full length, before the trim, which is how the report names it. To read the order from standard input, write `-` for its file.

The exit code is 0 for a plan, whether or not it's best, 1 for a mistake in either file, 2 for a wrong option or a file that can't be read, and 3 if output was lost.

### Choosing among several stocks
With a list of stocks, the program aims for the least cost. examples/stock.csv has two stocks that you can buy without limit, and two of free leftovers:

    length,price,on_hand
    3000,21.5,
    2200,16,
    1400,0,12
    950,0,30

This command plans the same order from that list:

    tmp/cutplan examples/door-harness.csv --stock-list examples/stock.csv --kerf 1.5 --max-sizes 2

The summary then ends with what to take, and what it costs:

    Take:     376 of 3000 at 21.5
    Take:     66 of 2200 at 16
    Take:     12 of 1400 at 0, leaving 0
    Take:     30 of 950 at 0, leaving 0
    Tubing:   1292760 in pieces + 3454.5 in cuts + 22285.5 scrap = 1318500
    Scrap:    1.69%
    Cost:     9140
    Minimum:  9138.5
    Verdict:  1.5 above the minimum. A cheaper plan may exist.

The argument gives a total, and how much of it a length of each stock can hold. To check it, buy that total as cheaply as you can, within the counts on hand and using fractions of lengths. Then round up to the **step**, which is the largest number that divides every price.

## What's proved
The compiler proves these for every input.
- **The files are read as written.** Each is accepted exactly when it follows the rules. A line ends only at LF or CR LF, and none is taken as part of another. No line that's marked as a total is cut as pieces or taken as stock.
- **You get every piece that you ordered, and no others.**
- **Every pattern can be cut.** It has no more sizes than the machine allows, and fits what the trim leaves, with the kerf exactly as you typed it. Every length is trimmed once, even a leftover, and the trim counts as scrap and not as a cut.
- **A pattern's pieces, cuts and scrap add up to exactly its stock's length,** and the scrap is never negative.
- **The stocks are just those on your list,** and a plan never takes more than is on hand. Only stocks that the trim would use up are left out.
- **No length is taken while a cheaper one, or a shorter one at the same price, is left and would hold its pieces.** Several short lengths may still hold them for less.
- **No plan can beat the minimum** with these stocks, this machine and this trim, even one with spare pieces. This assumes that each length is cut by one pattern, and isn't fed in again for more sizes.
- **The minimum is at least what counting the tubing gives,** and another argument is only printed if it gives more.
- **A plan is called best exactly when it reaches the minimum.**
- **The search never makes its first plan worse,** and running out of effort still gives a whole plan that keeps all of these rules.
- **The printed summary and instructions match the plan,** as src/printed.stet spells out. No length or price is rounded, and the scrap percentage is right to the nearest hundredth.
- **A run that exits with 0 has printed the whole report, or the help.** If writing either fails, it exits with 3. Once a good order has been read, the code is 0 or 3.

The proofs don't rule out a crash, running out of memory, or a search that never ends. They start from the options and the files' text as those were read, and take lines and numbers to be what Stet's library says they are.

## What's only tested
Nothing in this list is proved. [The last section](#measured-figures) says which orders the tests use.
- Tests measure **how close a plan comes to the minimum,** and check that the first plan cuts the longest pieces first.
- Tests measure **how high the minimum is.** With several stocks, that includes whether the count of the tubing is as high as taking the cheapest room first makes it.
- Tests check **the argument's text,** from "Why no plan can" on. Only the minimum that it explains is proved.
- Tests check **the command line:** reading the options and the files, the help, the messages, their line numbers and the other exit codes.
- Tests also check time and memory, that a trim does as well as typing shorter stocks, that the order of either file's lines doesn't matter, and that the most used patterns come first.

## Rules for the files
Both files are CSV, with a header that names the columns. Extra columns are ignored. One bad line refuses the whole file, and the first is named. [NOTES.md](NOTES.md) has the finer points, and src/cell_rules.stet, src/order_rules.stet and src/stock_list_rules.stet have the exact rules.

**The order** needs the columns `length` and `quantity`. Each piece has to fit what the trim leaves of `--stock`, or of some unlimited stock, even if a leftover would hold it. A line with a quantity of 0 is skipped.

**The stock list** needs the columns `length`, `price` and `on_hand`, and may have 1,000 stocks.
- The price is for one length, from 0 to 1,000,000. A blank `on_hand` means no limit, and a line with 0 there is skipped.
- Lines with the same length and price are one stock. Their counts add up, to 1,000,000,000 at most, and a blank makes it unlimited.
- Some stock has to be unlimited, and no unlimited line may be free.
- A stock that's no longer than the trim is left out, so it doesn't count in an argument or toward the step.

**Quotes** work the same way in both files.
- A cell is quoted only if its very first character is `"`. In any other cell, even one that starts with a space, `"` is an ordinary character. So `1/2" loom` is a good part name, and `12"` is a bad length.
- A quoted cell may hold commas, and `""` in it is one quote. No text may follow its closing quote.
- A quote has to close on the line where it opens, even in the header, an extra column or a line that would be skipped. A line ends at LF or CR LF, so a spreadsheet's two-line remark refuses the file.

**A total** refuses either file, unless its line is skipped. A line below the header is marked as a total if any cell, quoted or not, is just `total`, in any case and with any spaces around it. A column may be named `total`, and `total loom` is a good part name.

## What to watch for
Some mistakes in a file go unnoticed.
- A total with another label, such as `Grand total`, or with none, is read as an ordinary line.
- A last line needs no line break, so a file that's cut short may be read. `200,12`, cut from `200,1200`, orders 12 pieces, and a stock that loses its count becomes unlimited.
- Nothing notices two kinds of tubing in one order, `1.200` meant as a length of 1,200, or a decimal comma on a line that's a cell short.
- A ditto mark never means "as above". At the start of a cell it opens a quote, and the next one on that line closes it, which leaves the line with too few cells. A lone CR doesn't end a line, so one between two ditto marks can hide some pieces.

A plan may not be what you'd expect.
- The last piece may end right where the stock does, with no room for a cut or a tail to grip.
- A free leftover is spent freely, so a coil that's worth keeping needs a price.
- "Best" is only about the number of lengths, or with a list, the cost. Another plan may have less scrap or fewer patterns, or use fewer free leftovers.
- Another stock or a narrower kerf can make a plan worse. With several hundred sizes, or little effort, the search may not finish, and may miss most of what a coil could save.

The minimum is always true, but it may be out of reach.
- More effort may close a gap, but for some orders no plan can. When the step is much less than a price, even the cheapest plan is seldom called best.
- Too little effort can lower the minimum. So can very finely divided lengths, if the order has many sizes or hundreds of thousands of pieces, since the points may then be rounded.
- Even a coil that isn't used can lower it. The coil's price counts toward the step, and how often each size has to appear is counted on the longest stock.
- With finely divided lengths, an argument may give a coil more points than it really holds. That can lower the minimum if a fraction of the coil would be worth using, or very nearly so, or if there are dozens of sizes.

## How it works
1. It makes a first plan by cutting the longest pieces first (src/draft.stet). It finds a first minimum by counting the tubing, or how often each size has to appear (src/bound.stet). If the two meet, there's no search.
2. It solves a **fractional plan**, in which a pattern may be cut a fraction of a time (src/fractional.stet). That gives each piece a value, from which it invents better patterns (src/invent.stet). This search uses floats, and only ever proposes.
3. It turns the values into points, and finds in whole numbers the most that one length can hold. It keeps that argument if it gives a higher minimum (src/minimum.stet).
4. It rounds the plan to whole lengths (src/rounding.stet), and plans a few at a time again until it reaches the minimum or the effort is spent (src/improve.stet).
5. It moves each pattern to the cheapest stock that's left and will hold it (src/thrift.stet).

`--stock` is planned as a list of one unlimited stock, whose cost is the number of lengths. With hundreds of sizes, the fractional plan may need a higher `--effort` to finish. With thousands it's skipped unless you raise that, and above 10,000 it always is. Each limited stock counts as one more size here.

To check a change, run `stet prove --thorough` and then `stet test --thorough --scripts`.

## Measured figures
These figures were measured on the made-up orders that are named here. They aren't promises, and your order may do worse.

### Larger orders, at the default effort
- Of the 105 orders in test/quality.py, which have 12 to 150 sizes, 93 get a best plan. The rest are 1 or 2 lengths above the minimum.
- slow/drawn_coils.py draws 24 orders of 60 to 150 sizes, with 3 to 8 per pattern. On those, listing `100000,700,` beside `3000,23,` adds 1% at most, and can save 9% or more. Those 24 plans are within 2% of their minimums, but one of 48 other such orders cost 4853 against 4727, which is 2.7%. test/quality_coil.py checks four orders.
- slow/drawn_coils.py also draws 24 orders of 40 to 80 sizes, with 4 to 7 per pattern, on coils where both the tubing and the size limit are tight. On those, a kerf of 0.7938 takes at most one more length than 0.8. test/quality_kerf.py checks four orders.
- test/quality_list.py has 20 orders of 40 sizes, each with three unlimited stocks and 100 different leftovers, which are free in half of the orders. Each took under 20 seconds. The plans are this far above the minimum, in lengths of the dearest stock:

| Sizes per pattern | Orders | On average | At worst |
|-|-:|-:|-:|
| Any number | 5 | 0.11 | 0.29 |
| At most 4 | 5 | 0.04 | 0.09 |
| At most 2 | 5 | 0.12 | 0.19 |
| One | 5 | 0.50 | 0.94 |

### The orders in src/solution.tests
Most of these are tiny, so that their true answers can be found by trying every plan.
- With one stock, the minimum equals the best fractional plan, rounded up, or the count of how often each size must appear if that's higher. That includes patterns that fit, or miss, by a ten-thousandth.
- With a list, the minimum is at least the best fractional plan's cost, even with prices near 1,000,000 that differ by a ten-thousandth. A list of one stock gives the same plan and minimum as `--stock`.
- Each plan is within one length of the fewest, or one of the dearest lengths of the cheapest. Of 500 orders that the first plan gets wrong, 499 get the fewest. Of 300 whose stocks are close rivals, 297 get the cheapest.
- On 400 orders, half of them with lists, a trim gives the same plan and minimum as typing shorter stocks.
- On 60 small orders, an unused coil leaves the minimum at least as high as the fractional plan gives without it, at the same step. On 50 orders of 750 sizes that get no search, a coil adds 1% at most.

### Reports, time and memory
- test/audit.py works out every figure of the report again for over 500 orders, which include the ends of the ranges and one of 20,000 sizes. test/audit_list.py does the same for over 500 lists, one of them with 1,000 stocks. Between them they audit over 350 with a trim.
- With little effort, the orders of 100,000 sizes in src/large_orders.tests take under 2 seconds' worth of steps, and 256 MB.
