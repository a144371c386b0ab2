#!/usr/bin/env python3
"""Checks that thirty products are well sequenced where cleaning is a small part of the cost, or none."""
import sys

sys.dont_write_bytecode = True
from audit import audit, cells
from harness import copy_drinks, grid, run, write_line


def totals(folder, hourly_cost):
    """Returns the audited plan's lateness, its changeover minutes and its holding cost."""
    report = run(folder, hourly_cost)
    audit(folder, hourly_cost, None, report)
    shown = dict(map(cells, report.split("TOTALS\n")[1].splitlines()))
    names = "late unit-weeks", "changeover minutes", "holding cost"
    return [float(shown[name].replace(",", "")) for name in names]


def changeover(a, b):
    if a == b:
        return 0
    return 10 if b == (a + 7) % 30 else 10 + (7 * a * a + 13 * b * b + 31 * a * b) % 47 * 5


# Each batch is made in its own week, so only the order is left. The best one needs 3,770 minutes.
names, weeks = [f"p{i}" for i in range(30)], [f"W{i + 1}" for i in range(13)]
products = [[name, 12000, 10000, 8, 0.5, 0] for name in names]
demand = grid(names, weeks, lambda *_: 10000)
times = grid(names, names, lambda a, b: changeover(names.index(a), names.index(b)))
write_line("dear", products, dict.fromkeys(weeks, 7200), demand, times)
lateness, minutes, holding = totals("dear", 50)
assert lateness == 0 and holding == 0 and minutes <= 5500, (lateness, minutes, holding)

# With ample time and free cleaning, drinks holds the least stock that whole batches allow.
copy_drinks("free", 7200)
lateness, minutes, holding = totals("free", 0)
assert lateness == 0 and holding == 2716.60 and minutes <= 7715, (lateness, minutes, holding)
