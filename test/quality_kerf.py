#!/usr/bin/env python3
"""Checks that a finely measured kerf takes the built program at most one more coil than a wider,
round one, on a few made-up orders. README.md gives the figures, so change it along with them."""
import random
from concurrent.futures import ThreadPoolExecutor
from decimal import Decimal

from auditor import audit_plan, expect
from jobs import Job


def lengths_taken(lines, stock, kerf, max_sizes):
    return audit_plan(Job(lines, stock=stock, kerf=kerf, max_sizes=max_sizes)).cost


def check_known_order(sizes, most, stock, fewest):
    lines = [(Decimal(37 * i * i % 8803 + 300) / 10, 53 * i % most + 1) for i in range(1, sizes + 1)]
    expect(lengths_taken(lines, stock, "0.7938", 5), fewest)


def check_drawn_order(seed):
    """Both the tubing and the size limit are tight: the pieces fill 1.1 to 1.5 times as many lengths as
    the limit alone needs."""
    rng = random.Random(seed)
    most, max_sizes = rng.choice([20, 200]), rng.randint(4, 7)
    lines = [(Decimal(n) / 10, rng.randint(1, most)) for n in rng.sample(range(300, 9100), rng.randint(40, 80))]
    tubing = sum(float(size) * quantity for size, quantity in lines)
    stock = round(tubing / (rng.uniform(1.1, 1.5) * len(lines) / max_sizes))
    fine, wide = (lengths_taken(lines, stock, kerf, max_sizes) for kerf in ("0.7938", "0.8"))
    assert fine <= wide + 1, f"order {seed} takes {fine} lengths, or {wide} with the wider kerf"


def main():
    with ThreadPoolExecutor(4) as pool:
        checks = [
            pool.submit(check_known_order, 50, 194, 152_400, 12),
            pool.submit(check_known_order, 80, 19, 15_000, 23),
            *(pool.submit(check_drawn_order, seed) for seed in (5, 7)),
        ]
    for check in checks:
        check.result()


if __name__ == "__main__":
    main()
