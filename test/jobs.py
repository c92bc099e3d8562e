"""What the scripts ask of the built program, and how they run it."""
import os
import random
import subprocess
import tempfile
from dataclasses import dataclass
from decimal import Decimal
from typing import NamedTuple

Number = str | int | Decimal


@dataclass(frozen=True)
class Job:
    """One run, with its numbers as they're typed. It has either a `stock` or a `stock_list`."""
    lines: list[tuple[Number, int]]  # each line's length and quantity
    kerf: Number
    stock: Number | None = None
    stock_list: dict | None = None  # each (length, price) has a count, or None for no limit
    max_sizes: int | None = None
    trim: Number | None = None
    effort: int | None = None


def run(job):
    """Returns the report that the program prints."""
    options = {"--stock": job.stock, "--kerf": job.kerf, "--max-sizes": job.max_sizes,
               "--trim": job.trim, "--effort": job.effort}
    command = [os.environ["PROGRAM"], "-"]
    for name, value in options.items():
        if value is not None:
            command += [name, str(value)]
    order = "length,quantity\n" + "".join(f"{size},{quantity}\n" for size, quantity in job.lines)
    if job.stock_list is None:
        return subprocess.check_output(command, input=order, text=True)

    with tempfile.NamedTemporaryFile("w") as file:
        file.write("length,price,on_hand\n")
        file.writelines(f"{length},{price},{count or ''}\n" for (length, price), count in job.stock_list.items())
        file.flush()
        return subprocess.check_output([*command, "--stock-list", file.name], input=order, text=True)


class Shop(NamedTuple):
    """A kind of order to make up. Its lengths are multiples of `step`."""
    stock: int
    kerf: str
    shortest: int
    longest: int
    step: str
    most_pieces: int

    def draw_sizes(self, count, rng):
        step = Decimal(self.step)
        return [n * step for n in rng.sample(range(int(self.shortest / step), int(self.longest / step) + 1), count)]

    def draw_lines(self, sizes, rng):
        return [(size, rng.randint(1, self.most_pieces)) for size in sizes]


SHOPS = [
    Shop(3000, "1.5", 50, 1500, "5", 2000),
    Shop(1220, "0.5", 30, 800, "1", 300),
    Shop(6000, "3", 1200, 3000, "1", 20),
    Shop(1000, "0", 100, 700, "1", 5),
    Shop(2500, "0.8", 25, 600, "0.5", 100),
]

# The ends of the ranges, for both lengths and quantities.
LARGEST_ORDER = [(size, 10**9) for size in ("100000000", "45000000", "36000000", "31000000")]


def random_order(count, steps, step, most):
    rng = random.Random(count)
    return [(n * Decimal(step), rng.randint(1, most)) for n in rng.sample(steps, count)]
