#!/usr/bin/env python3
"""Audits the built program's reports for orders that are cut from a --stock-list."""
import random
from collections import Counter
from concurrent.futures import ThreadPoolExecutor
from dataclasses import replace
from decimal import Decimal

from auditor import audit, audit_plan, audit_trimmed, expect
from jobs import LARGEST_ORDER, Job, random_order, run


def small_job(seed):
    rng = random.Random(seed)
    unit = Decimal(rng.choice(["0.0001", "0.5", "1", "1000"]))
    cent = Decimal(rng.choice(["0.0001", "0.25", "1", "1000"]))
    longest, most = rng.randint(10, 60), rng.choice([3, 30, 100_000])
    stocks = {}
    for _ in range(rng.randint(0, 6)):
        length, count = rng.randint(3, 70), rng.choice([None, 1, 2, most])
        price = rng.randint(length, 2 * length) if count is None else rng.choice([0, rng.randint(1, 2 * length)])
        stocks[length * unit, price * cent] = count
    stocks[longest * unit, rng.randint(longest, 2 * longest) * cent] = None
    lines = [(rng.randint(1, longest) * unit, rng.randint(1, most)) for _ in range(rng.randint(1, 6))]
    kerf, max_sizes = rng.randint(0, 3) * unit, rng.choice([None, 1, 2, 3])
    return Job(lines, stock_list=stocks, kerf=kerf, max_sizes=max_sizes, effort=1)


def trimmed_job(seed):
    """The small job with longer stocks, and a trim that takes the difference off again. It has two
    more stocks, which the trim uses up."""
    job, trim = small_job(seed), Decimal(["0.0002", "12.5", "99000000"][seed % 3])
    longer = {(length + trim, price): count for (length, price), count in job.stock_list.items()}
    return replace(job, stock_list=longer | {(trim, "0.0001"): None, (trim / 2, 0): 1000}, trim=trim)


def shuffled(items, rng):
    return rng.sample(list(items), len(items))


def main():
    with ThreadPoolExecutor(4) as pool:
        kinds = Counter(report.argument_kind for report in pool.map(audit, map(small_job, range(500))))
        assert min(kinds[kind] for kind in ("tubing", "sizes", "points")) >= 5, kinds

        reports = pool.map(lambda seed: audit_trimmed(trimmed_job(seed), small_job(seed)), range(200))
        expect({report.argument_kind for report in reports}, {"tubing", "sizes", "points"})

    rng = random.Random(1)
    for job in map(small_job, range(30)):
        lines, stocks = shuffled(job.lines, rng), dict(shuffled(job.stock_list.items(), rng))
        assert run(job) == run(replace(job, lines=lines, stock_list=stocks))

    # The ends of the ranges.
    stocks = {("100000000", "1000000"): None, ("99999999.9999", "0.0001"): 10**9, ("0.0001", "0"): 10**9}
    for kerf, max_sizes in [("0.0001", 2), ("100000000", None)]:
        report = audit(Job(LARGEST_ORDER, stock_list=stocks, kerf=kerf, max_sizes=max_sizes, effort=1))
        expect(report.argument_kind, "points")
    stocks = {("0.0003", "1000000"): None, ("100000000", "0"): 1}
    audit_plan(Job([("0.0002", 10**9), ("0.0001", 10**9)], stock_list=stocks, kerf=0, max_sizes=1, effort=1))

    # The most stocks, with far too many sizes for a fractional plan.
    stocks = {(6000 - 5 * n, n % 7): 1 + n % 3 for n in range(1, 1000)} | {(6000, 12): None}
    lines = random_order(20_000, range(2000, 150_000), "0.01", 500)
    for trim in (None, "12.5"):
        gap = audit(Job(lines, stock_list=stocks, kerf=1, max_sizes=4, trim=trim, effort=1)).gap
        assert gap < 100 * 12, gap


if __name__ == "__main__":
    main()
