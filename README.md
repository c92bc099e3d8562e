# cutplan

Plans how to cut stock lengths of tubing into ordered pieces, and proves, in exact fractions, how few lengths any plan could use. Given [a list of stocks](#a-list-of-stocks), it aims for the least cost, and proves how little any plan could cost.

    stet build -o tmp/cutplan
    tmp/cutplan examples/door-harness.csv --stock 3000 --kerf 1.5 --max-sizes 2

The order is CSV with the columns `length` and `quantity`, for one kind of tubing. Other columns are ignored, and `-` reads it from standard input.

    part,length,quantity
    main trunk,1350,96
    mirror branch,1080,611
    lock branch,930,396
    splice cover,112.5,1200

It prints a summary, the operator's instructions and the argument for the minimum ([in full](examples/door-harness.txt)):

    Order:    2,303 pieces in 4 sizes
    Machine:  stock length 3000, 1.5 lost per cut, at most 2 sizes per pattern
    Plan:     453 stock lengths in 6 patterns
    Tubing:   1292760 in pieces + 3454.5 in cuts + 62785.5 scrap = 1359000
    Scrap:    4.62%
    Minimum:  453 stock lengths
    Verdict:  Best. No plan can use fewer stock lengths.

    Pattern 1: take 198 stock lengths, and from each cut
      1  x  1080
      2  x   930
      2940 in pieces + 4.5 in 3 cuts + 55.5 scrap = 3000

    ...

    Why no plan can use fewer than 453 stock lengths
      Give each ordered piece these points, from the fractional plan. Spare pieces get none.
       Size  Ordered  Points each  Points in all
       1350       96            2            192
       1080      611            2           1222
        930      396            1            396
      112.5     1200            0              0
      That makes 1810 in all, and however a stock length is cut, it holds at most 4.
      So every plan takes at least 452 + 1/2.

| Option | Meaning |
|-|-|
| `--stock LENGTH` | The stock length |
| `--stock-list FILE` | A list of stocks, in place of `--stock` |
| `--kerf LENGTH` | The waste per cut |
| `--trim LENGTH` | How much to [cut off the front](#trimming) of each stock length, including that cut. It's 0 by default |
| `--max-sizes N` | The most different sizes that the machine allows in a pattern. There's no limit by default |
| `--effort N` | How long to search a hard order, very roughly in seconds. It's 30 by default |

Give every length in the same unit, with up to four decimal places. The exit code is 0 for a plan, whether or not it's best, 1 for a mistake in the order or the stock list, 2 for a wrong option or a file that can't be read, and 3 if output was lost.

## A list of stocks
    tmp/cutplan examples/door-harness.csv --stock-list examples/stock.csv --kerf 1.5 --max-sizes 2

The list is CSV, with the order's rules for lines, quotes, headers and lengths.

    length,price,on_hand
    3000,21.5,
    2200,16,
    1400,0,12
    950,0,30

- `price` is for one length, from 0 to 1,000,000. `on_hand` is blank for no limit, and a line with 0 there is skipped.
- Lines with the same length and price are one stock. Their counts add up, to 1,000,000,000 at most, and a blank makes it unlimited. There may be 1,000 stocks.
- Some stock has to be unlimited, and no unlimited line may be free. A piece that's longer than every unlimited stock refuses the order, even if a leftover would hold it.

The summary then says what to take, and what it costs:

    Order:    2,303 pieces in 4 sizes
    Machine:  1.5 lost per cut, at most 2 sizes per pattern
    Plan:     484 stock lengths in 7 patterns
    Take:     376 of 3000 at 21.5
    Take:     66 of 2200 at 16
    Take:     12 of 1400 at 0, leaving 0
    Take:     30 of 950 at 0, leaving 0
    Tubing:   1292760 in pieces + 3454.5 in cuts + 22285.5 scrap = 1318500
    Scrap:    1.69%
    Cost:     9140
    Minimum:  9138.5
    Verdict:  1.5 above the minimum. A cheaper plan may exist.

Each argument for the minimum gives a total, and how much of it a length of each stock can hold. To check one, buy that total from the stocks that hold it most cheaply, within the counts on hand and using fractions of lengths. Then round up to the *step*, which is the largest number that divides every price. When the step is much less than a price, even the cheapest plan is seldom called best, since whole lengths can't reach the minimum.

test/quality_list.py has 20 made-up orders of 40 sizes, each with three unlimited stocks and 100 different leftovers, which are free in half of them. At the default effort, which took under 20 seconds each, their plans are this far above the minimum, in lengths of the dearest stock:

| Sizes per pattern | Orders | On average | At worst |
|-|-:|-:|-:|
| Any number | 5 | 0.11 | 0.29 |
| At most 4 | 5 | 0.04 | 0.09 |
| At most 2 | 5 | 0.12 | 0.19 |
| One | 5 | 0.50 | 0.94 |

## Coils
These figures are for made-up orders at the default effort. They're tested, and not proved.
- With 60 to 150 sizes and 3 to 8 per pattern, listing `100000,700,` beside `3000,23,` adds 1% at most, and can save 9% or more. The plan is within 2% of its minimum.
- With 40 to 80 sizes and 4 to 7 per pattern, on coils where both the tubing and the size limit are tight, a kerf of 0.7938 takes one more length than 0.8 at most. The kerf is never rounded in a plan.
- A coil that isn't used leaves a small order's minimum at least as high as its fractional plan gives without the coil, at the same step.

Some limits remain.
- Another stock or a narrower kerf can still make a plan worse. With several hundred sizes, or little effort, the search may not finish, and the plan may then miss most of what a coil could save.
- A coil's price counts toward the step, and how often each size has to appear is counted on the longest stock. So even a coil that isn't used can lower a minimum that came from either.
- With finely divided lengths, an argument may give a coil more points than it can really hold. The minimum is still true. But it can be below the fractional optimum if fractions would use the coil, or very nearly would, or if there are dozens of sizes.

## Trimming
    tmp/cutplan examples/door-harness.csv --stock 3000 --kerf 1.5 --max-sizes 2 --trim 25

Every length that's taken, leftovers too, first loses exactly the trim, which may be from 0 to 100,000,000. It all counts as scrap, and adds nothing to the cuts. Give each stock at its full length, which is how the report names it:

    Pattern 1: take 198 stock lengths, trim 25 off each, and from each cut
      1  x  1080
      2  x   930
      2940 in pieces + 4.5 in 3 cuts + 55.5 scrap = 3000

- The minimum and the verdict are about plans that trim.
- A piece has to fit what the trim leaves of `--stock`, or of some unlimited stock, or the order is refused.
- A listed stock that's no longer than the trim is left out, so it doesn't count in an argument or toward the step.

## Quotes in an order
- A cell is quoted only if its very first character is `"`. In any other cell, even one that starts with a space, `"` is an ordinary character. So `1/2" loom` is a good part name, and `12"` is a bad length.
- A quoted cell may hold commas, and `""` in it is one quote. Text after its closing quote refuses the order.
- A quoted cell has to close on the line where it opens, or the whole order is refused. That holds in every column, in the header, and on lines that would otherwise be skipped. A line ends at LF or CR LF.
- If several lines are bad, the first is named.

The limit is that no cell can have two lines, so a spreadsheet's two-line remark refuses the order. Nor does a ditto mark ever mean "as above". At the start of a cell it opens a quote, and a second one on that line closes it. All between them is then one cell, so the line is refused for having too few.

## Totals
In either file, a line below the header is *marked as a total* if any cell, quoted or not, is just `total`, in any case, ignoring spaces around it. It refuses the file, unless it's skipped for a quantity of 0, or 0 on hand. A column may be named `total`, and `total loom` is a good part name.

The limit is that a total with any other label, such as `Grand total`, or with none, is read as an ordinary line.

## What to watch for
- A free leftover is spent freely, so a coil that's worth keeping needs a price.
- A last line needs no line break, so a file that's cut short may be read. `200,12`, cut from `200,1200`, orders 12 pieces.
- Nothing notices two kinds of tubing in one order, `1.200` meant as a length of 1,200, or a decimal comma on a line that's a cell short.

## How it works
1. It solves a fractional plan, which gives each piece a value (src/fractional.stet). It invents patterns that are worth more than a stock length costs (src/invent.stet), and repeats. This search uses floats, and only ever proposes.
2. It turns the values into exact fractions, and finds in whole numbers the most that one length can hold. The least that enough lengths to hold the order's worth can cost is the minimum (src/bound.stet and src/room.stet). Where a coil would blur the measure of shorter stocks, it gets a rougher limit of its own (src/ceiling.stet). If counting the tubing, or how often each size has to appear, proves as much, it prints that simpler argument.
3. It rounds the plan to whole lengths one pattern at a time (src/rounding.stet), and then plans a few lengths at a time again until it reaches the minimum or the effort is spent (src/improve.stet). The finer searches for patterns are rationed here, so that a few of them can't use up the effort.
4. It moves each pattern to the cheapest stock that's left over and will hold it (src/thrift.stet).

`--stock` is planned as a list of one unlimited stock, whose cost is the number of lengths.

The search is skipped if cutting the longest pieces first already reaches the minimum. With hundreds of different sizes, the fractional plan may need a higher `--effort` to finish. With thousands it's skipped unless you raise that, and above 10,000 it always is. Each limited stock counts as one more size here.

Of the 105 made-up orders in test/quality.py, which have 12 to 150 sizes, 93 get a best plan, and the rest are 1 or 2 lengths above the minimum. More effort may close a gap, but for some orders no plan can reach the minimum.

## What's proved
- **You get every piece that you ordered, and no others.** For each size, the printed instructions cut as many pieces as the order's lines add up to.
- **An order or a list is accepted exactly when it follows the rules,** which src/ordered.stet and src/listed.stet give in full.
- **No line is ever taken as part of another.** Each line's cells come from that line alone, by the rules for quotes above. A CR with no LF after it doesn't end a line.
- **No line that's marked as a total is ever cut as pieces or taken as stock.**
- **The stocks are just those on your list,** with their lines added up. Only stocks that are no longer than the trim are left out, and no plan could use those.
- **A plan never takes more of a stock than is on hand.**
- **No length is taken while a cheaper one, or a shorter one at the same price, is left over and would hold its pieces.** This compares one length with one other. Several short lengths may still hold those pieces for less.
- **Every pattern fits its own stock, with the kerf exactly as you typed it, and has no more sizes than the machine allows.** The last piece may end right where the stock does, with no room for a cut or a tail to grip.
- **Every length is trimmed once, and no piece comes from the trimmed end.** A pattern's pieces and cuts fit in what the trim leaves, and its scrap is the trim and whatever remains after them.
- **A pattern's pieces, cuts and scrap add up to exactly its own stock's length,** and the scrap is never negative.
- **No plan can beat the minimum.** With `--stock`, none uses fewer lengths, and with a list, none that stays within it costs less. That covers every plan for this machine and this trim, even one with spare pieces. It assumes that each length is cut by one pattern, and that what's left isn't fed in again for more sizes.
- **A plan is called best exactly when it reaches the minimum.** That's only about the number of lengths, or with a list, the cost. Another plan may have less scrap or fewer patterns, or use fewer free leftovers.
- **The printed summary and instructions match the plan.** The totals, the "Take" lines and the "Cost" are just what the patterns use, and the "Minimum" and the "Verdict" are as above. No length or price is rounded, and the scrap percentage is right to the nearest hundredth. src/printed.stet gives the exact text.
- **A run that exits with 0 has printed the whole report, or the help.** If writing either fails, the exit code is 3. Once a good order has been read, the code is 0 or 3.
- **Running out of effort still gives a whole plan,** which keeps all of these rules.
- **The search never makes its first plan worse.** The final plan takes no more lengths, or with a list, costs no more. That the first plan cuts the longest pieces first is only tested. Nothing is proved about how close either comes to the minimum, and adding a stock to a list can make the plan dearer.
- **The minimum is at least what counting the tubing gives,** and another argument is only printed if it gives more. With several stocks, it's only tested that this count is as high as taking the cheapest room first makes it.

The proofs are about runs that finish. They don't rule out a crash, running out of memory, or a search that never ends. They start from the options and the files' text as those were read. Reading them is only tested, and so is which line a refusal names. What counts as a line or a number is as Stet's library defines it.

## What's only tested
- **How high the minimum is.** On tiny orders it has to equal the higher of the exact fractional optimum, rounded up, and the count of how often each size must appear. That includes orders whose patterns fit, or miss, by a ten-thousandth. With too little effort it can be lower, though it's still true. If the lengths are very finely divided, the points may be rounded, which matters once an order has hundreds of thousands of pieces, or many sizes.
- **How high a list's minimum is.** On tiny orders it has to be at least the exact fractional optimum, even with prices near 1,000,000 that differ by a ten-thousandth. A list of one stock has to give the same plan and minimum as `--stock`.
- **How cheap a list's plan is.** On tiny orders it has to be within one of the dearest lengths of the cheapest plan. Of 300 whose stocks are close rivals, 297 get the cheapest. test/quality_list.py puts limits just above the figures for 20 larger ones.
- **How short the plan is.** On tiny orders it has to be within one length of the fewest, which is found by trying every plan. Of 500 tiny orders that a greedy plan gets wrong, 499 get the fewest. test/quality.py checks the figures above for 105 larger ones.
- **The figures for coils.** slow/drawn_coils.py checks the first two on 24 orders each, and test/quality_coil.py and test/quality_kerf.py on four each. The third is checked on 60 small orders. A coil also has to add 1% at most to 50 orders of 750 sizes that get no search at all.
- **That a trim does as well as typing shorter stocks.** On 400 tiny orders, half of them with lists, it has to give the same plan and minimum.
- **The printed argument,** from "Why no plan can" on. The minimum that it explains is proved, but its text isn't. test/audit.py works out each of its figures again, and the plan's sums, for over 500 orders, which include the ends of the ranges and one of 20,000 sizes. test/audit_list.py does the same for over 500 lists, one of them with 1,000 stocks. Between them they also audit over 350 with a trim.
- **The command line and the mistakes that it reports:** reading the options and the named files, the help's text, the messages, their line numbers and the other exit codes.
- **Time and memory.** With little effort, orders of 100,000 sizes have to take under 2 seconds' worth of steps, and 256 MB.
- **That the order of either file's lines doesn't matter,** and that patterns are listed with the most used first.
