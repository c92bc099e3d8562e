#!/usr/bin/env python3
"""Checks that listing a long coil beside short lengths doesn't make the built program's plan dearer.
README.md gives the figures, so change it along with them."""
from concurrent.futures import ThreadPoolExecutor

from audit_list import audit_plan

SHORT = {(3000, 23): None}
COIL = {(100_000, 700): None}


def check_even_sizes(longest, coil, most):
    lines = [(size, 20) for size in range(50, longest + 1, 5)]
    *_, cost = audit_plan(lines, SHORT | coil, "1.5", 6)
    assert cost <= most, f"sizes up to {longest} cost {cost}, and should cost {most} or less"


def main():
    with ThreadPoolExecutor(4) as pool:
        checks = [
            pool.submit(check_even_sizes, 795, COIL, 9752),
            pool.submit(check_even_sizes, 1295, {(500_000, 3500): None}, 25_829),
        ]
    for check in checks:
        check.result()


if __name__ == "__main__":
    main()
