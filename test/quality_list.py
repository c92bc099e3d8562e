#!/usr/bin/env python3
"""Checks how close the built program's plans come to their minimums, on 20 made-up orders of 40 sizes
with three unlimited stocks and 100 different leftovers. README.md gives the figures, so change it
along with them."""
import itertools
import random
from concurrent.futures import ThreadPoolExecutor
from decimal import Decimal
from fractions import Fraction

from auditor import audit_plan
from jobs import SHOPS, Job

SIZE_LIMITS = [1, None, 2, 4]


def jobs():
    """The leftovers are free in every other job."""
    for seed, (limit, shop) in enumerate(itertools.product(SIZE_LIMITS, SHOPS)):
        stock, rng = shop.stock, random.Random(seed)
        sizes = shop.draw_sizes(40, rng)

        def price(length, low, high):
            return Decimal(round(length * rng.uniform(low, high))) / 100

        stocks = {(length, price(length, 0.95, 1.05)): None for length in (stock, stock * 4 // 5, stock * 3 // 5)}
        for length in rng.sample(range(stock // 10, stock * 9 // 10), 100):
            stocks[length, 0 if seed % 2 else price(length, 0.3, 0.9)] = rng.randint(1, 3)
        yield Job(shop.draw_lines(sizes, rng), stock_list=stocks, kerf=shop.kerf, max_sizes=limit)


def gap(job):
    """How far the plan is above the minimum, in lengths of the dearest stock."""
    dearest = max(Fraction(price) for _, price in job.stock_list)
    return float(audit_plan(job).gap / dearest)


def main():
    with ThreadPoolExecutor(4) as pool:
        gaps = list(pool.map(gap, jobs()))
    one_size, others = gaps[:len(SHOPS)], gaps[len(SHOPS):]
    assert len(gaps) == 20 and max(one_size) < 1 and max(others) < 0.3 and sum(others) / 15 < 0.1, gaps


if __name__ == "__main__":
    main()
