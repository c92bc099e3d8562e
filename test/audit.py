#!/usr/bin/env python3
"""Runs the built program on orders of a real size, and audits what it prints, using only the order
and the printed text."""
import math
import os
import random
import re
import subprocess
from collections import Counter
from decimal import Decimal
from fractions import Fraction


def numbers(template, text):
    """The numbers at each # of the template."""
    match = re.search(re.escape(template).replace(r"\#", r" *([\d,]+(?:\.\d+)?)"), text)
    assert match, f"no {template!r} in {text[:500]!r}"
    return [Fraction(number.replace(",", "")) for number in match.groups()]


def audit_instructions(summary, patterns, order, stock, kerf, max_sizes):
    made, lengths, totals = Counter(), 0, [0, 0, 0]
    for pattern in patterns:
        [times] = numbers("take # stock", pattern)
        batches = [(int(n), Fraction(size)) for n, size in re.findall(r"(\d+) +x +(\S+)", pattern)]
        in_pieces, in_cuts, cuts = numbers("# in pieces + # in # cut", pattern)
        scrap, whole = numbers("+ # scrap = #", pattern)
        pieces = sum(count for count, _ in batches)
        left = stock - in_pieces - (pieces - 1) * kerf
        assert max_sizes is None or len(batches) <= max_sizes
        assert in_pieces == sum(count * size for count, size in batches)
        assert in_pieces + in_cuts + scrap == whole == stock
        assert left >= 0 and scrap == max(left - kerf, 0) and cuts == pieces - (left == 0)
        for count, size in batches:
            made[size] += times * count
        lengths += times
        totals = [total + times * part for total, part in zip(totals, (in_pieces, in_cuts, scrap))]

    assert dict(made) == order
    assert numbers("Plan:# stock", summary) == [lengths]
    assert numbers("# in pieces + # in cuts + # scrap = #", summary) == totals + [lengths * stock]
    return lengths


def most_points(order, points, stock, kerf, max_sizes):
    """The most points that one stock length can hold."""
    room = int((stock + kerf) * 10_000)
    best = {(0, 0): 0}
    for size, quantity in order.items():
        span = int((size + kerf) * 10_000)
        for (used, sizes), held in list(best.items()):
            if sizes == max_sizes:
                continue
            for count in range(1, min(quantity, (room - used) // span) + 1):
                key = (used + count * span, sizes + 1 if max_sizes else 0)
                best[key] = max(best.get(key, 0), held + count * points[size])
    return max(best.values())


def audit_proof(proof, order, stock, kerf, max_sizes):
    """Works the printed argument out again, and returns its kind and its fraction."""
    if "Points each" in proof:
        rows = re.findall(r"^ +([\d.]+) +\d+ +(\d+) +\d+$", proof, re.MULTILINE)
        points = {Fraction(size): int(each) for size, each in rows}
        total = sum(quantity * points[size] for size, quantity in order.items())
        most = most_points(order, points, stock, kerf, max_sizes)
        assert numbers("makes # in all", proof) + numbers("at most #", proof) == [total, most]
        return "points", Fraction(total, most)
    if "Appearances" in proof:
        total = sum(-(-n // ((stock + kerf) // (size + kerf))) for size, n in order.items())
        assert numbers("makes # in all, and the machine allows #", proof) == [total, max_sizes]
        return "sizes", Fraction(total, max_sizes)
    total = sum(quantity * (size + kerf) for size, quantity in order.items())
    assert numbers("take up #", proof) + numbers("room for #", proof) == [total, stock + kerf]
    return "tubing", total / (stock + kerf)


def audit(lines, stock, kerf, max_sizes, *options):
    """Returns the kind of proof, and how far the plan is above the minimum."""
    command = [os.environ["PROGRAM"], "-", "--stock", stock, "--kerf", kerf, *options]
    if max_sizes:
        command += ["--max-sizes", str(max_sizes)]
    text = "length,quantity\n" + "".join(f"{size},{quantity}\n" for size, quantity in lines)
    output = subprocess.check_output(command, input=text, text=True)
    summary, *patterns, proof = output.split("\n\n")

    job = ({Fraction(size): n for size, n in lines}, Fraction(stock), Fraction(kerf), max_sizes)
    lengths = audit_instructions(summary, patterns, *job)
    kind, fraction = audit_proof(proof, *job)
    assert sum(map(Fraction, re.search(r"at least (.*)\.", proof)[1].split(" + "))) == fraction
    minimum = math.ceil(fraction)
    assert numbers("Minimum:# stock", summary) == [minimum]
    assert ("best" in output.lower()) == (lengths == minimum)
    assert lengths == minimum or numbers("Verdict:# stock", summary) == [lengths - minimum]
    return kind, lengths - minimum


def random_order(count, steps, step, most):
    rng = random.Random(count)
    return [(n * Decimal(step), rng.randint(1, most)) for n in rng.sample(steps, count)]


def expect(actual, expected):
    assert actual == expected, f"expected {expected}, but got {actual}"


def main():
    week = random_order(40, range(6, 160), "5", 2000)
    expect(audit(week, "1220", "0.5", 1), ("sizes", 0))
    expect(audit(week, "1220", "0.5", 3), ("points", 0))
    expect(audit(week, "1220", "0.5", None), ("points", 0))
    expect(audit(week, "50000", "2", 4), ("tubing", 0))

    # The ends of the ranges.
    largest = [(size, 10**9) for size in ("100000000", "45000000", "36000000", "31000000")]
    expect(audit(largest, "100000000", "0.0001", 2), ("points", 0))
    expect(audit(largest, "100000000", "100000000", None), ("points", 0))
    expect(audit([("0.0001", 10**9)], "100000000", "0", None), ("tubing", 0))

    # Far too many sizes for a fractional plan. It takes over 600,000 lengths.
    _, gap = audit(random_order(20_000, range(2000, 150_000), "0.01", 500), "6000", "1", 4, "--effort", "1")
    assert gap < 100, gap


if __name__ == "__main__":
    main()
