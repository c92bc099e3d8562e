#!/usr/bin/env python3
"""Checks how close the built program's plans come to their minimums, on 105 made-up orders. A
weaker minimum or a longer plan widens a gap. The effort counts steps and not time, so the figures
don't depend on the machine's speed. README.md gives them, so change it along with them."""
import itertools
import random
from collections import Counter
from concurrent.futures import ThreadPoolExecutor
from decimal import Decimal

from audit import audit_plan

SIZE_COUNTS = [12, 20, 30, 50, 75, 100, 150]
SIZE_LIMITS = [None, 2, 4]

# The stock, the kerf, the shortest and longest piece, the step between lengths, and the most pieces
# of a size.
SHOPS = [
    ("3000", "1.5", 50, 1500, "5", 2000),
    ("1220", "0.5", 30, 800, "1", 300),
    ("6000", "3", 1200, 3000, "1", 20),
    ("1000", "0", 100, 700, "1", 5),
    ("2500", "0.8", 25, 600, "0.5", 100),
]


def orders():
    for seed, (count, limit, shop) in enumerate(itertools.product(SIZE_COUNTS, SIZE_LIMITS, SHOPS)):
        stock, kerf, shortest, longest, step, most = shop
        step, rng = Decimal(step), random.Random(seed)
        steps = rng.sample(range(int(shortest / step), int(longest / step) + 1), count)
        yield [(n * step, rng.randint(1, most)) for n in steps], stock, kerf, limit


def main():
    with ThreadPoolExecutor(4) as pool:
        gaps = list(pool.map(lambda order: audit_plan(*order)[3], orders()))
    found = f"orders by gap: {sorted(Counter(gaps).items())}"
    assert len(gaps) == 105 and gaps.count(0) >= 93 and max(gaps) <= 2 and sum(gaps) <= 13, found


if __name__ == "__main__":
    main()
