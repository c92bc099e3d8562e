#!/usr/bin/env python3
"""Checks that listing a long coil beside short lengths adds 1% at most to the cost of the built
program's plan, on a few made-up orders. README.md gives the figures, so change it along with them."""
import random
from concurrent.futures import ThreadPoolExecutor
from decimal import Decimal

from auditor import audit_plan
from jobs import Job

SHORT = {(3000, 23): None}
COIL = {(100_000, 700): None}


def check_even_sizes(longest, coil, most):
    lines = [(size, 20) for size in range(50, longest + 1, 5)]
    cost = audit_plan(Job(lines, stock_list=SHORT | coil, kerf="1.5", max_sizes=6)).cost
    assert cost <= most, f"sizes up to {longest} cost {cost}, and should cost {most} or less"


def check_drawn_order(seed):
    """The coil may add 1% at most. Where it could save something, the plan has to be near the minimum,
    so leaving the coil alone won't do."""
    rng = random.Random(seed)
    step, longest = Decimal(rng.choice(["0.1", "1", "5"])), rng.choice([800, 1500])
    steps = rng.sample(range(int(50 / step), int(longest / step) + 1), rng.randint(60, 150))
    most, max_sizes = rng.choice([20, 40, 200]), rng.randint(3, 8)
    lines = [(n * step, rng.randint(1, most)) for n in steps]
    without = audit_plan(Job(lines, stock_list=SHORT, kerf="1.5", max_sizes=max_sizes))
    report = audit_plan(Job(lines, stock_list=SHORT | COIL, kerf="1.5", max_sizes=max_sizes))
    found = f"order {seed} costs {report.cost}, or {without.cost} without the coil, and its minimum is {report.minimum}"
    assert 100 * report.cost <= min(101 * without.cost, 102 * report.minimum), found


def main():
    with ThreadPoolExecutor(4) as pool:
        checks = [
            pool.submit(check_even_sizes, 795, COIL, 9752),
            pool.submit(check_even_sizes, 1295, {(500_000, 3500): None}, 25_829),
            *(pool.submit(check_drawn_order, seed) for seed in (1, 2)),
        ]
    for check in checks:
        check.result()


if __name__ == "__main__":
    main()
