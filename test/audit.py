#!/usr/bin/env python3
"""Audits the built program's reports for orders that are cut from one --stock."""
import random
from collections import Counter
from dataclasses import replace
from decimal import Decimal

from auditor import audit, audit_trimmed, expect
from jobs import LARGEST_ORDER, Job, random_order


def small_job(seed):
    """An order, whose lengths may repeat, and a machine for it."""
    rng = random.Random(seed)
    step = Decimal(rng.choice(["0.0001", "0.025", "0.5", "1", "1000"]))
    stock = rng.randint(10, 60)
    longest = rng.choice([stock, stock // 2])
    most = rng.choice([3, 30, 100_000])
    lines = [(rng.randint(1, longest) * step, rng.randint(1, most)) for _ in range(rng.randint(1, 7))]
    return Job(lines, stock=stock * step, kerf=rng.randint(0, 3) * step, max_sizes=rng.choice([None, 1, 2, 3]))


def fine_job(seed):
    """An order whose patterns fit, or miss, by a few ten-thousandths."""
    rng = random.Random(seed)

    def about(steps):
        return steps * 1000 + rng.randint(0, 3) * Decimal("0.0001")

    stock = rng.randint(10, 40)
    lines = [(about(rng.randint(2, stock // 2)), rng.randint(1, 3000)) for _ in range(5)]
    return Job(lines, stock=about(stock), kerf=about(0), max_sizes=rng.choice([None, 2, 3]), effort=1)


def trimmed_job(seed):
    """The small job with a longer stock, and a trim that takes the difference off again."""
    job, trim = small_job(seed), Decimal(["0.0001", "12.5", "99000000"][seed % 3])
    return replace(job, stock=job.stock + trim, trim=trim)


def check(job, argument_kind, gap=0):
    report = audit(job)
    expect((report.argument_kind, report.gap), (argument_kind, gap))


def main():
    kinds = Counter(audit(small_job(seed)).argument_kind for seed in range(500))
    assert min(kinds[kind] for kind in ("tubing", "sizes", "points")) >= 20, kinds

    kinds = Counter(audit_trimmed(trimmed_job(seed), small_job(seed)).argument_kind for seed in range(150))
    assert min(kinds[kind] for kind in ("tubing", "sizes", "points")) >= 5, kinds

    fine = [audit(fine_job(seed)) for seed in range(50)]
    kinds, gaps = Counter(report.argument_kind for report in fine), [report.gap for report in fine]
    assert kinds["points"] >= 40 and max(gaps) <= 1, (kinds, gaps)

    # These need 4 lengths, but neither fractions nor the size limit can show it.
    check(Job([(5, 3), (4, 3), (1, 6)], stock=11, kerf=0, max_sizes=2), "tubing", gap=1)

    week = random_order(40, range(6, 160), "5", 2000)
    check(Job(week, stock=1220, kerf="0.5", max_sizes=1), "sizes")
    check(Job(week, stock=1220, kerf="0.5", max_sizes=3), "points")
    check(Job(week, stock=1220, kerf="0.5"), "points")
    check(Job(week, stock=50_000, kerf=2, max_sizes=4), "tubing")

    # The ends of the ranges.
    check(Job(LARGEST_ORDER, stock=10**8, kerf="0.0001", max_sizes=2), "points")
    check(Job(LARGEST_ORDER, stock=10**8, kerf=10**8), "points")
    check(Job([("0.0001", 10**9)], stock=10**8, kerf=0), "tubing")
    check(Job([("0.0001", 10**9)], stock=10**8, kerf=10**8, trim="99999999.9999"), "tubing")

    # Far too many sizes for a fractional plan. It takes over 600,000 lengths.
    lines = random_order(20_000, range(2000, 150_000), "0.01", 500)
    gap = audit(Job(lines, stock=6000, kerf=1, max_sizes=4, effort=1)).gap
    assert gap < 100, gap


if __name__ == "__main__":
    main()
