#!/usr/bin/env python3
"""Runs the built program on orders of a real size, and audits what it prints, using only the order
and the printed text."""
import math
import os
import random
import re
import subprocess
from collections import Counter
from decimal import Decimal
from fractions import Fraction


def numbers(template, text):
    """The numbers at each # of the template."""
    match = re.search(re.escape(template).replace(r"\#", r" *([\d,]+(?:\.\d+)?)"), text)
    assert match, f"no {template!r} in {text[:500]!r}"
    return [Fraction(number.replace(",", "")) for number in match.groups()]


def audit_trim(template, text, trim):
    if trim:
        assert numbers(template, text) == [trim]
    else:
        assert "trim" not in text


def audit_instructions(summary, patterns, order, stocks, kerf, max_sizes, trim):
    """`stocks` has the length that each pattern is cut from."""
    made, lengths, tubing, totals = Counter(), 0, 0, [0, 0, 0]
    for pattern, stock in zip(patterns, stocks, strict=True):
        [times] = numbers("take # stock", pattern)
        batches = [(int(n), Fraction(size)) for n, size in re.findall(r"(\d+) +x +(\S+)", pattern)]
        in_pieces, in_cuts, cuts = numbers("# in pieces + # in # cut", pattern)
        scrap, whole = numbers("+ # scrap = #", pattern)
        pieces = sum(count for count, _ in batches)
        left = stock - trim - in_pieces - (pieces - 1) * kerf
        assert max_sizes is None or len(batches) <= max_sizes
        assert in_pieces == sum(count * size for count, size in batches)
        assert in_pieces + in_cuts + scrap == whole == stock
        assert left >= 0 and scrap == trim + max(left - kerf, 0) and cuts == pieces - (left == 0)
        audit_trim(", trim # off each, and from each cut", pattern, trim)
        for count, size in batches:
            made[size] += times * count
        lengths += times
        tubing += times * stock
        totals = [total + times * part for total, part in zip(totals, (in_pieces, in_cuts, scrap))]

    assert dict(made) == order
    audit_trim("# trimmed per length, ", summary, trim)
    assert numbers("Order:# piece", summary) == [sum(order.values())]
    assert numbers("Plan:# stock", summary) == [lengths]
    assert numbers("# in pieces + # in cuts + # scrap = #", summary) == totals + [tubing]
    if totals[2]:
        [percent] = numbers("Scrap:#%", summary)
        assert abs(percent - 100 * totals[2] / tubing) <= Fraction(1, 200)
    else:
        assert "Scrap:    none\n" in summary
    return lengths


def most_points(order, points, stock, kerf, max_sizes):
    """The most points that one stock length can hold."""
    room = int((stock + kerf) * 10_000)
    best = {(0, 0): 0}
    for size, quantity in order.items():
        span = int((size + kerf) * 10_000)
        for (used, sizes), held in list(best.items()):
            if sizes == max_sizes:
                continue
            for count in range(1, min(quantity, (room - used) // span) + 1):
                key = (used + count * span, sizes + 1 if max_sizes else 0)
                best[key] = max(best.get(key, 0), held + count * points[size])
    return max(best.values())


def audit_proof(proof, order, full_length, kerf, max_sizes, trim):
    """Works the printed argument out again, and returns its kind and its fraction."""
    rows = [list(map(Fraction, row.split())) for row in re.findall(r"^[ \d.]+$", proof, re.MULTILINE)]
    demands = sorted(order.items(), reverse=True)
    stock = full_length - trim
    if rows:
        audit_trim("once # is trimmed off", proof, trim)
    if "Points each" in proof:
        points = {size: int(each) for size, _, each, _ in rows}
        assert rows == [[size, n, points[size], n * points[size]] for size, n in demands]
        total = sum(row[3] for row in rows)
        most = most_points(order, points, stock, kerf, max_sizes)
        assert numbers("makes # in all", proof) + numbers("at most #", proof) == [total, most]
        return "points", Fraction(total, most)
    if "Appearances" in proof:
        fit = {size: (stock + kerf) // (size + kerf) for size in order}
        assert rows == [[size, n, fit[size], -(-n // fit[size])] for size, n in demands]
        total = sum(row[3] for row in rows)
        assert numbers("makes # in all, and the machine allows #", proof) == [total, max_sizes]
        return "sizes", Fraction(total, max_sizes)
    total = sum(quantity * (size + kerf) for size, quantity in order.items())
    assert numbers("take up #", proof) + numbers("room for #", proof) == [total, stock + kerf]
    return "tubing", total / (stock + kerf)


def fraction_text(fraction):
    whole, rest = divmod(fraction, 1)
    return " + ".join(str(part) for part in (whole, rest) if part)


def audit_plan(lines, stock, kerf, max_sizes, *options, trim=0):
    """Audits all but the argument. Returns that, the job, the minimum and the gap above it."""
    command = [os.environ["PROGRAM"], "-", "--stock", stock, "--kerf", kerf, *options]
    if max_sizes:
        command += ["--max-sizes", str(max_sizes)]
    if trim:
        command += ["--trim", str(trim)]
    text = "length,quantity\n" + "".join(f"{size},{quantity}\n" for size, quantity in lines)
    output = subprocess.check_output(command, input=text, text=True)
    summary, *patterns, proof = output.split("\n\n")

    order = Counter()
    for size, quantity in lines:
        order[Fraction(size)] += quantity
    job = (dict(order), Fraction(stock), Fraction(kerf), max_sizes, Fraction(trim))
    lengths = audit_instructions(summary, patterns, job[0], [job[1]] * len(patterns), *job[2:])
    [minimum] = numbers("Minimum:# stock", summary)
    assert ("best" in output.lower()) == (lengths == minimum)
    assert lengths == minimum or numbers("Verdict:# stock", summary) == [lengths - minimum]
    return proof, job, minimum, int(lengths - minimum)


def audit(*arguments, trim=0):
    """Returns the kind of proof, and how far the plan is above the minimum."""
    proof, job, minimum, gap = audit_plan(*arguments, trim=trim)
    kind, fraction = audit_proof(proof, *job)
    assert proof.endswith(f"at least {fraction_text(fraction)}.\n")
    assert numbers("fewer than # stock", proof) == [minimum] == [math.ceil(fraction)]
    return kind, gap


def random_order(count, steps, step, most):
    rng = random.Random(count)
    return [(n * Decimal(step), rng.randint(1, most)) for n in rng.sample(steps, count)]


def small_order(seed):
    """An order, whose lengths may repeat, and a machine for it."""
    rng = random.Random(seed)
    step = Decimal(rng.choice(["0.0001", "0.025", "0.5", "1", "1000"]))
    stock = rng.randint(10, 60)
    longest = rng.choice([stock, stock // 2])
    most = rng.choice([3, 30, 100_000])
    lines = [(rng.randint(1, longest) * step, rng.randint(1, most)) for _ in range(rng.randint(1, 7))]
    return lines, str(stock * step), str(rng.randint(0, 3) * step), rng.choice([None, 1, 2, 3])


def audit_trimmed(seed):
    """A trim has to do just as well as typing a shorter stock. Returns the kind of proof."""
    lines, stock, *machine = small_order(seed)
    trim = Decimal(["0.0001", "12.5", "99000000"][seed % 3])
    kind, gap = audit(lines, str(Decimal(stock) + trim), *machine, trim=trim)
    expect((kind, gap), audit(lines, stock, *machine))
    return kind


def fine_order(seed):
    """An order whose patterns fit, or miss, by a few ten-thousandths."""
    rng = random.Random(seed)

    def about(steps):
        return steps * 1000 + rng.randint(0, 3) * Decimal("0.0001")

    stock = rng.randint(10, 40)
    lines = [(about(rng.randint(2, stock // 2)), rng.randint(1, 3000)) for _ in range(5)]
    return lines, str(about(stock)), str(about(0)), rng.choice([None, 2, 3]), "--effort", "1"


def expect(actual, expected):
    assert actual == expected, f"expected {expected}, but got {actual}"


def main():
    kinds = Counter(audit(*small_order(seed))[0] for seed in range(500))
    assert min(kinds[kind] for kind in ("tubing", "sizes", "points")) >= 20, kinds

    kinds = Counter(map(audit_trimmed, range(150)))
    assert min(kinds[kind] for kind in ("tubing", "sizes", "points")) >= 5, kinds

    fine = [audit(*fine_order(seed)) for seed in range(50)]
    assert sum(kind == "points" for kind, _ in fine) >= 40 and max(gap for _, gap in fine) <= 1, fine

    # These need 4 lengths, but neither fractions nor the size limit can show it.
    expect(audit([(5, 3), (4, 3), (1, 6)], "11", "0", 2), ("tubing", 1))

    week = random_order(40, range(6, 160), "5", 2000)
    expect(audit(week, "1220", "0.5", 1), ("sizes", 0))
    expect(audit(week, "1220", "0.5", 3), ("points", 0))
    expect(audit(week, "1220", "0.5", None), ("points", 0))
    expect(audit(week, "50000", "2", 4), ("tubing", 0))

    # The ends of the ranges.
    largest = [(size, 10**9) for size in ("100000000", "45000000", "36000000", "31000000")]
    expect(audit(largest, "100000000", "0.0001", 2), ("points", 0))
    expect(audit(largest, "100000000", "100000000", None), ("points", 0))
    expect(audit([("0.0001", 10**9)], "100000000", "0", None), ("tubing", 0))
    expect(audit([("0.0001", 10**9)], "100000000", "100000000", None, trim="99999999.9999"), ("tubing", 0))

    # Far too many sizes for a fractional plan. It takes over 600,000 lengths.
    _, gap = audit(random_order(20_000, range(2000, 150_000), "0.01", 500), "6000", "1", 4, "--effort", "1")
    assert gap < 100, gap


if __name__ == "__main__":
    main()
