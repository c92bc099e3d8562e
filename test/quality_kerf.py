#!/usr/bin/env python3
"""Checks that a finely measured kerf takes the built program no more coils than a wider, round one.
README.md gives the figures, so change it along with them."""
from concurrent.futures import ThreadPoolExecutor
from decimal import Decimal

from audit import audit_plan, expect


def lengths_taken(lines, stock, kerf, max_sizes):
    *_, minimum, gap = audit_plan(lines, str(stock), kerf, max_sizes)
    return minimum + gap


def check_known_order(sizes, most, stock, fewest):
    lines = [(Decimal(37 * i * i % 8803 + 300) / 10, 53 * i % most + 1) for i in range(1, sizes + 1)]
    expect(lengths_taken(lines, stock, "0.7938", 5), fewest)


def main():
    with ThreadPoolExecutor(4) as pool:
        checks = [
            pool.submit(check_known_order, 50, 194, 152_400, 12),
            pool.submit(check_known_order, 80, 19, 15_000, 23),
        ]
    for check in checks:
        check.result()


if __name__ == "__main__":
    main()
