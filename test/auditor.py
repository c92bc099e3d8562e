"""Audits what the built program prints, using only the job and the printed text. It shares nothing
with the program, and works every figure out again in exact fractions."""
import math
import re
from collections import Counter
from dataclasses import dataclass
from fractions import Fraction
from typing import NamedTuple

from jobs import run


class Stock(NamedTuple):
    length: Fraction
    price: Fraction


class ExactJob:
    """A job in fractions. A --stock is one unlimited stock at a price of 1, so that a plan's cost is
    its number of lengths. Stocks that the trim uses up are left out."""

    def __init__(self, job):
        self.has_list = job.stock_list is not None
        self.kerf, self.trim, self.max_sizes = Fraction(job.kerf), Fraction(job.trim or 0), job.max_sizes
        self.order = {}
        for size, quantity in job.lines:
            self.order[Fraction(size)] = self.order.get(Fraction(size), 0) + quantity
        offered = job.stock_list if self.has_list else {(job.stock, 1): None}
        self.on_hand = {Stock(Fraction(length), Fraction(price)): count
                        for (length, price), count in offered.items() if Fraction(length) > self.trim}
        self.stocks = list(self.on_hand)

    def room(self, stock):
        """What a length has for its pieces, if each comes with a cut. The last one needs none."""
        return stock.length - self.trim + self.kerf


@dataclass(frozen=True)
class Report:
    """With --stock, the cost and the minimum are numbers of lengths."""
    cost: Fraction
    minimum: Fraction
    argument: str

    @property
    def gap(self):
        return self.cost - self.minimum

    @property
    def argument_kind(self):
        if "Points each" in self.argument:
            return "points"
        return "sizes" if "Appearances" in self.argument else "tubing"


def audit(job):
    """Runs the job, and audits all of its report."""
    report = audit_plan(job)
    check_argument(report, ExactJob(job))
    return report


def audit_plan(job):
    """Runs the job, and audits all but the argument, which is slow to check on a large order."""
    output, exact = run(job), ExactJob(job)
    summary, *patterns, argument = output.split("\n\n")
    lengths = check_instructions(summary, patterns, exact)
    cost = check_stocks(summary, patterns, exact) if exact.has_list else lengths
    [minimum] = numbers("Minimum:#" if exact.has_list else "Minimum:# stock", summary)
    assert ("Best" in summary) == ("best" in output.lower()) == (cost == minimum)
    if cost != minimum:
        assert numbers("Verdict:# above" if exact.has_list else "Verdict:# stock", summary) == [cost - minimum]
    return Report(cost, minimum, argument)


def audit_trimmed(trimmed, shorter):
    """A trim has to do just as well as typing shorter stocks. Returns the trimmed job's report."""
    report, expected = audit(trimmed), audit(shorter)
    expect((report.argument_kind, report.gap), (expected.argument_kind, expected.gap))
    return report


def expect(actual, expected):
    assert actual == expected, f"expected {expected}, but got {actual}"


def numbers(template, text):
    """The numbers at each # of the template."""
    match = re.search(re.escape(template).replace(r"\#", r" *([\d,]+(?:\.\d+)?)"), text)
    assert match, f"no {template!r} in {text[:500]!r}"
    return [Fraction(number.replace(",", "")) for number in match.groups()]


def check_trim(template, text, trim):
    if trim:
        assert numbers(template, text) == [trim]
    else:
        assert "trim" not in text


def batches_in(pattern):
    return [(int(count), Fraction(size)) for count, size in re.findall(r"(\d+) +x +(\S+)", pattern)]


def stock_of(pattern, job):
    if job.has_list:
        return Stock(*numbers("of # at #, ", pattern))
    [only] = job.stocks
    return only


def check_instructions(summary, patterns, job):
    """Checks each pattern, and the summary's totals. Returns the number of lengths."""
    made, lengths, tubing, totals = Counter(), 0, 0, Counter()
    for pattern in patterns:
        [times] = numbers("take # stock", pattern)
        stock, batches = stock_of(pattern, job), batches_in(pattern)
        in_pieces, in_cuts, cuts = numbers("# in pieces + # in # cut", pattern)
        scrap, whole = numbers("+ # scrap = #", pattern)
        pieces = sum(count for count, _ in batches)
        left = stock.length - job.trim - in_pieces - (pieces - 1) * job.kerf
        assert job.max_sizes is None or len(batches) <= job.max_sizes
        assert in_pieces == sum(count * size for count, size in batches)
        assert in_pieces + in_cuts + scrap == whole == stock.length
        assert left >= 0 and scrap == job.trim + max(left - job.kerf, 0) and cuts == pieces - (left == 0)
        check_trim(", trim # off each, and from each cut", pattern, job.trim)
        for count, size in batches:
            made[size] += times * count
        lengths += times
        tubing += times * stock.length
        totals.update(pieces=times * in_pieces, cuts=times * in_cuts, scrap=times * scrap)

    assert dict(made) == job.order
    check_trim("# trimmed per length, ", summary, job.trim)
    assert numbers("Order:# piece", summary) == [sum(job.order.values())]
    assert numbers("Plan:# stock", summary) == [lengths]
    assert numbers("# in pieces + # in cuts + # scrap = #", summary) == [
        totals["pieces"], totals["cuts"], totals["scrap"], tubing]
    if totals["scrap"]:
        [percent] = numbers("Scrap:#%", summary)
        assert abs(percent - 100 * totals["scrap"] / tubing) <= Fraction(1, 200)
    else:
        assert "Scrap:    none\n" in summary
    return lengths


def check_stocks(summary, patterns, job):
    """Checks the "Take" lines and the cost, and that no better stock is left over. Returns the cost."""
    taken, shortest = Counter(), {}
    for pattern in patterns:
        [times] = numbers("take # stock", pattern)
        stock = stock_of(pattern, job)
        needs = job.trim + sum(count * (size + job.kerf) for count, size in batches_in(pattern)) - job.kerf
        taken[stock] += times
        shortest[stock] = min(shortest.get(stock, stock.length), needs)

    lines = re.findall("^Take:.*", summary, re.MULTILINE)
    for line, stock in zip(lines, sorted(taken, key=lambda stock: (-stock.length, stock.price)), strict=True):
        assert numbers("# of # at #", line) == [taken[stock], stock.length, stock.price]
        if job.on_hand[stock] is None:
            assert "leaving" not in line
        else:
            assert numbers("leaving #", line) == [job.on_hand[stock] - taken[stock]]

    for spare, count in job.on_hand.items():
        if count != taken[spare]:
            assert not any((spare.price, spare.length) < (used.price, used.length) and needs <= spare.length
                           for used, needs in shortest.items())

    cost = sum(times * stock.price for stock, times in taken.items())
    assert numbers("Cost:#", summary) == [cost]
    return cost


def check_argument(report, job):
    """Each kind of argument gives a total, and how much of it a length of each stock holds."""
    argument = report.argument
    check = {"tubing": check_tubing, "sizes": check_appearances, "points": check_points}[report.argument_kind]
    total, holds = check(argument, job)
    fraction = cheapest_room(job, total, holds)
    step = Fraction(math.gcd(*(int(stock.price * 10_000) for stock in job.stocks)), 10_000)
    assert report.minimum == math.ceil(fraction / step) * step
    if job.has_list:
        assert numbers("less than #", argument) == [report.minimum]
        assert numbers(f"at least {fraction_text(fraction)}, in steps of #.\n", argument) == [step]
    else:
        assert numbers("fewer than # stock", argument) == [report.minimum]
        assert argument.endswith(f"at least {fraction_text(fraction)}.\n")

    # The tubing is the argument whenever it proves as much.
    assert (report.argument_kind == "tubing") == (cheapest_room(job, *by_tubing(job)) > report.minimum - step)


def by_tubing(job):
    total = sum(quantity * (size + job.kerf) for size, quantity in job.order.items())
    return total, {stock: job.room(stock) for stock in job.stocks}


def check_tubing(argument, job):
    total, holds = by_tubing(job)
    assert not table_rows(argument)
    assert numbers("take up #", argument) == [total]
    if not job.has_list:
        assert numbers("room for #", argument) == list(holds.values())
    return total, holds


def check_appearances(argument, job):
    check_trim("once # is trimmed off", argument, job.trim)
    longest = max(job.stocks)
    fit = {size: job.room(longest) // (size + job.kerf) for size in job.order}
    appearances = {size: -(-quantity // fit[size]) for size, quantity in job.order.items()}
    assert table_rows(argument) == [
        [size, job.order[size], fit[size], appearances[size]] for size in sorted(job.order, reverse=True)]
    total = sum(appearances.values())
    assert numbers("makes # in all, and the machine allows #", argument) == [total, job.max_sizes]
    if job.has_list:
        assert numbers("were # long", argument) == [longest.length]
    return total, dict.fromkeys(job.stocks, job.max_sizes)


def check_points(argument, job):
    check_trim("once # is trimmed off", argument, job.trim)
    rows = table_rows(argument)
    size_rows, stock_rows = rows[:len(job.order)], rows[len(job.order):]
    points = {size: int(each) for size, _, each, _ in size_rows}
    in_all = {size: quantity * points[size] for size, quantity in job.order.items()}
    assert size_rows == [
        [size, job.order[size], points[size], in_all[size]] for size in sorted(job.order, reverse=True)]
    total = sum(in_all.values())
    assert numbers("makes # in all", argument) == [total]
    holds = {stock: most_points(job, points, stock) for stock in job.stocks}
    if job.has_list:
        assert sorted(stock_rows) == sorted(
            [stock.length, stock.price, count or 0, holds[stock]] for stock, count in job.on_hand.items())
    else:
        assert not stock_rows and numbers("at most #", argument) == list(holds.values())
    return total, holds


def table_rows(argument):
    """The rows of numbers in an argument's tables, with 0 for "no limit"."""
    rows = re.findall(r"^[ \d.]+$", argument.replace("no limit", "0"), re.MULTILINE)
    return [list(map(Fraction, row.split())) for row in rows]


def most_points(job, points, stock):
    """The most points that one stock length can hold."""
    room = int(job.room(stock) * 10_000)
    best = {(0, 0): 0}
    for size, quantity in job.order.items():
        span = int((size + job.kerf) * 10_000)
        for (used, sizes), held in list(best.items()):
            if sizes == job.max_sizes:
                continue
            for count in range(1, min(quantity, (room - used) // span) + 1):
                key = (used + count * span, sizes + 1 if job.max_sizes else 0)
                best[key] = max(best.get(key, 0), held + count * points[size])
    return max(best.values())


def cheapest_room(job, total, holds):
    """The least that enough lengths to hold the total can cost, in fractions of lengths."""
    cost = 0
    for stock in sorted(filter(holds.get, job.stocks), key=lambda stock: stock.price / holds[stock]):
        lengths = min(Fraction(total) / holds[stock], job.on_hand[stock] or math.inf)
        cost += lengths * stock.price
        total -= lengths * holds[stock]
    assert total == 0
    return cost


def fraction_text(fraction):
    whole, rest = divmod(fraction, 1)
    return " + ".join(str(part) for part in (whole, rest) if part) or "0"
