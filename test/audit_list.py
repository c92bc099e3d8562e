#!/usr/bin/env python3
"""Runs the built program on stock lists, and audits what it prints, using only the two files and the
printed text. A list here maps each (length, price) to its count, or to None for no limit."""
import math
import os
import random
import re
import subprocess
import tempfile
from collections import Counter
from concurrent.futures import ThreadPoolExecutor
from decimal import Decimal
from fractions import Fraction

from audit import audit_instructions, audit_trim, expect, fraction_text, most_points, numbers, random_order


def run(lines, stocks, kerf, max_sizes, *options, trim=0):
    with tempfile.NamedTemporaryFile("w") as file:
        file.write("length,price,on_hand\n")
        file.writelines(f"{length},{price},{count or ''}\n" for (length, price), count in stocks.items())
        file.flush()
        command = [os.environ["PROGRAM"], "-", "--stock-list", file.name, "--kerf", kerf, *options]
        if max_sizes:
            command += ["--max-sizes", str(max_sizes)]
        if trim:
            command += ["--trim", str(trim)]
        text = "length,quantity\n" + "".join(f"{size},{quantity}\n" for size, quantity in lines)
        return subprocess.check_output(command, input=text, text=True)


def audit_stocks(summary, patterns, stocks, kerf, trim):
    """Checks the "Take" lines, and that no better stock is left over. Returns the cost."""
    taken, shortest = Counter(), {}
    for pattern in patterns:
        times, length, price = numbers("take # stock", pattern) + numbers("of # at #, ", pattern)
        needs = sum(int(n) * (Fraction(size) + kerf) for n, size in re.findall(r"(\d+) +x +(\S+)", pattern))
        taken[length, price] += times
        shortest[length, price] = min(shortest.get((length, price), length), trim + needs - kerf)

    lines = re.findall("^Take:.*", summary, re.MULTILINE)
    for line, stock in zip(lines, sorted(taken, key=lambda stock: (-stock[0], stock[1])), strict=True):
        assert numbers("# of # at #", line) == [taken[stock], *stock]
        if stocks[stock] is None:
            assert "leaving" not in line
        else:
            assert numbers("leaving #", line) == [stocks[stock] - taken[stock]]

    for (length, price), count in stocks.items():
        if count != taken[length, price]:
            assert not any((price, length) < used[::-1] and needs <= length for used, needs in shortest.items())
    return sum(times * price for (_, price), times in taken.items())


def audit_plan(lines, stocks, kerf, max_sizes, *options, trim=0):
    """Audits all but the argument. Returns that, the job, the minimum and the cost."""
    summary, *patterns, proof = run(lines, stocks, kerf, max_sizes, *options, trim=trim).split("\n\n")
    order = Counter()
    for size, quantity in lines:
        order[Fraction(size)] += quantity
    kerf, trim = Fraction(kerf), Fraction(trim)
    stocks = {(Fraction(length), Fraction(price)): count for (length, price), count in stocks.items()
              if Fraction(length) > trim}
    lengths = [numbers("of # at", pattern)[0] for pattern in patterns]
    audit_instructions(summary, patterns, dict(order), lengths, kerf, max_sizes, trim)
    cost = audit_stocks(summary, patterns, stocks, kerf, trim)
    [minimum] = numbers("Minimum:#", summary)
    assert numbers("Cost:#", summary) == [cost]
    assert ("Best" in summary) == (cost == minimum)
    assert cost == minimum or numbers("Verdict:# above", summary) == [cost - minimum]
    return proof, (dict(order), stocks, kerf, max_sizes, trim), minimum, cost


def cheapest_room(total, stocks, holds):
    cost = 0
    for stock in sorted(filter(holds.get, stocks), key=lambda stock: stock[1] / holds[stock]):
        lengths = min(Fraction(total) / holds[stock], stocks[stock] or math.inf)
        cost += lengths * stock[1]
        total -= lengths * holds[stock]
    assert total == 0
    return cost


def by_tubing(order, stocks, kerf, _, trim):
    total = sum(quantity * (size + kerf) for size, quantity in order.items())
    return total, {stock: stock[0] - trim + kerf for stock in stocks}


def audit_proof(proof, order, stocks, kerf, max_sizes, trim):
    """Works the printed argument out again. Returns its kind, its total and what each stock holds."""
    rows = re.findall(r"^[ \d.]+$", proof.replace("no limit", "0"), re.MULTILINE)
    rows = [list(map(Fraction, row.split())) for row in rows]
    demands = sorted(order.items(), reverse=True)
    if rows:
        audit_trim("once # is trimmed off", proof, trim)
    if "Points each" in proof:
        points = {size: int(each) for size, _, each, _ in rows[:len(order)]}
        assert rows[:len(order)] == [[size, n, points[size], n * points[size]] for size, n in demands]
        holds = {stock: most_points(order, points, stock[0] - trim, kerf, max_sizes) for stock in stocks}
        assert sorted(rows[len(order):]) == sorted([*stock, stocks[stock] or 0, holds[stock]] for stock in stocks)
        total = sum(n * points[size] for size, n in demands)
        assert numbers("makes # in all", proof) == [total]
        return "points", total, holds
    if "Appearances" in proof:
        longest = max(stocks)[0]
        fit = {size: (longest - trim + kerf) // (size + kerf) for size in order}
        assert rows == [[size, n, fit[size], -(-n // fit[size])] for size, n in demands]
        total = sum(row[3] for row in rows)
        assert numbers("makes # in all, and the machine allows #", proof) == [total, max_sizes]
        assert numbers("were # long", proof) == [longest]
        return "sizes", total, dict.fromkeys(stocks, max_sizes)
    total, holds = by_tubing(order, stocks, kerf, max_sizes, trim)
    assert numbers("take up #", proof) == [total]
    return "tubing", total, holds


def audit(*arguments, trim=0):
    """Returns the kind of proof, and how far the plan is above the minimum."""
    proof, job, minimum, cost = audit_plan(*arguments, trim=trim)
    stocks = job[1]
    step = Fraction(math.gcd(*(int(price * 10_000) for _, price in stocks)), 10_000)
    kind, total, holds = audit_proof(proof, *job)
    fraction = cheapest_room(total, stocks, holds)
    assert numbers(f"at least {fraction_text(fraction) or 0}, in steps of #.\n", proof) == [step]
    assert numbers("less than #", proof) == [minimum] == [math.ceil(fraction / step) * step]
    total, holds = by_tubing(*job)
    assert (kind == "tubing") == (cheapest_room(total, stocks, holds) > minimum - step)
    return kind, cost - minimum


def small_job(seed):
    rng = random.Random(seed)
    unit = Decimal(rng.choice(["0.0001", "0.5", "1", "1000"]))
    cent = Decimal(rng.choice(["0.0001", "0.25", "1", "1000"]))
    longest, most = rng.randint(10, 60), rng.choice([3, 30, 100_000])
    stocks = {}
    for _ in range(rng.randint(0, 6)):
        length, count = rng.randint(3, 70), rng.choice([None, 1, 2, most])
        price = rng.randint(length, 2 * length) if count is None else rng.choice([0, rng.randint(1, 2 * length)])
        stocks[length * unit, price * cent] = count
    stocks[longest * unit, rng.randint(longest, 2 * longest) * cent] = None
    lines = [(rng.randint(1, longest) * unit, rng.randint(1, most)) for _ in range(rng.randint(1, 6))]
    return lines, stocks, str(rng.randint(0, 3) * unit), rng.choice([None, 1, 2, 3]), "--effort", "1"


def audit_trimmed(seed):
    """A trim has to do just as well as typing shorter stocks, and leaving out any that it uses up.
    Returns the kind of proof."""
    lines, stocks, *rest = small_job(seed)
    trim = Decimal(["0.0002", "12.5", "99000000"][seed % 3])
    rack = {(length + trim, price): count for (length, price), count in stocks.items()}
    kind, gap = audit(lines, rack | {(trim, "0.0001"): None, (trim / 2, 0): 1000}, *rest, trim=trim)
    expect((kind, gap), audit(lines, stocks, *rest))
    return kind


def shuffled(items, rng):
    return rng.sample(list(items), len(items))


def main():
    with ThreadPoolExecutor(4) as pool:
        kinds = Counter(pool.map(lambda seed: audit(*small_job(seed))[0], range(500)))
    assert min(kinds[kind] for kind in ("tubing", "sizes", "points")) >= 5, kinds

    with ThreadPoolExecutor(4) as pool:
        expect(set(pool.map(audit_trimmed, range(200))), {"tubing", "sizes", "points"})

    rng = random.Random(1)
    for seed in range(30):
        lines, stocks, *rest = small_job(seed)
        assert run(lines, stocks, *rest) == run(shuffled(lines, rng), dict(shuffled(stocks.items(), rng)), *rest)

    # The ends of the ranges.
    largest = [(size, 10**9) for size in ("100000000", "45000000", "36000000", "31000000")]
    stocks = {("100000000", "1000000"): None, ("99999999.9999", "0.0001"): 10**9, ("0.0001", "0"): 10**9}
    expect(audit(largest, stocks, "0.0001", 2, "--effort", "1")[0], "points")
    expect(audit(largest, stocks, "100000000", None, "--effort", "1")[0], "points")
    stocks = {("0.0003", "1000000"): None, ("100000000", "0"): 1}
    audit_plan([("0.0002", 10**9), ("0.0001", 10**9)], stocks, "0", 1, "--effort", "1")

    # The most stocks, with far too many sizes for a fractional plan.
    stocks = {(6000 - 5 * n, n % 7): 1 + n % 3 for n in range(1, 1000)} | {(6000, 12): None}
    lines = random_order(20_000, range(2000, 150_000), "0.01", 500)
    for trim in (0, "12.5"):
        _, gap = audit(lines, stocks, "1", 4, "--effort", "1", trim=trim)
        assert gap < 100 * 12, gap


if __name__ == "__main__":
    main()
