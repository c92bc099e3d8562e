#!/usr/bin/env python3
"""Checks how close the built program's plans come to their minimums, on 105 made-up orders. A
weaker minimum or a longer plan widens a gap. The effort counts steps and not time, so the figures
don't depend on the machine's speed. README.md gives them, so change it along with them."""
import itertools
import random
from collections import Counter
from concurrent.futures import ThreadPoolExecutor

from auditor import audit_plan
from jobs import SHOPS, Job

SIZE_COUNTS = [12, 20, 30, 50, 75, 100, 150]
SIZE_LIMITS = [None, 2, 4]


def jobs():
    for seed, (count, limit, shop) in enumerate(itertools.product(SIZE_COUNTS, SIZE_LIMITS, SHOPS)):
        rng = random.Random(seed)
        lines = shop.draw_lines(shop.draw_sizes(count, rng), rng)
        yield Job(lines, stock=shop.stock, kerf=shop.kerf, max_sizes=limit)


def main():
    with ThreadPoolExecutor(4) as pool:
        gaps = [int(report.gap) for report in pool.map(audit_plan, jobs())]
    found = f"orders by gap: {sorted(Counter(gaps).items())}"
    assert len(gaps) == 105 and gaps.count(0) >= 93 and max(gaps) <= 2 and sum(gaps) <= 13, found


if __name__ == "__main__":
    main()
