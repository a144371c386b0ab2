#!/usr/bin/env python3
"""Runs the built program on thirty products, and on the largest numbers, and audits its plans."""
import random
import sys

sys.dont_write_bytecode = True
from harness import (
    EXAMPLES, add_unordered_product, copy_drinks, grid, plan, read_rows, write_line, write_table
)


def write_extremes(folder, seed):
    """Writes a year in which every number is at one end of its range, or else is ordinary."""
    pick, most = random.Random(seed).choice, 10**9
    names, weeks = [f"p{i}" for i in range(30)], [f"W{i}" for i in range(52)]
    choices = ["0.01", 900, most], [1, 250, most], [1, 4, most], [0, "0.000001", most], [0, most]
    products = [[name, *map(pick, choices)] for name in names]
    minutes = {week: pick([0, 2400, 10080]) for week in weeks}
    demand = grid(names, weeks, lambda *_: pick([0, 700, most]))
    times = grid(names, names, lambda a, b: 0 if a == b else pick([0, 30, 10080]))
    write_line(folder, products, minutes, demand, times)


plan(f"{EXAMPLES}/small", 120)

# The example's peak weeks are overloaded, but there's time for it all. The cheapest plan that much
# longer searches have found costs about 20,800.
lateness, cost = plan(f"{EXAMPLES}/drinks", 150)
assert lateness == 0 and cost < 22_000, (lateness, float(cost))

# A product that nobody has ordered makes little difference, whatever it would cost to hold. Even an
# ordinary one changes the search's random choices, and then the plan costs about 22,050.
copy_drinks("unordered")
add_unordered_product("unordered", "syrup", batch_size=50_000, holding_cost=5, changeover=45)
lateness, cost = plan("unordered", 150)
assert lateness == 0 and cost < 22_100, (lateness, float(cost))

# Nor does a planner's 9999 for "never", from milk and oat drinks to sodas, teas and juices.
copy_drinks("never")
header, *rows = read_rows("never", "changeovers")
for row in rows:
    for at, to in enumerate(header):
        if row[0].startswith(("milk", "oat")) and to.startswith(("soda", "tea", "juice")):
            row[at] = 9999
write_table("never", "changeovers", header, rows)
lateness, cost = plan("never", 150)
assert lateness == 0 and cost < 22_000, (lateness, float(cost))

# With a third less time, there isn't enough.
copy_drinks("short", 1600)
for set_up_for in None, "milk-whole":
    lateness, _ = plan("short", 150, "--effort", "1000", set_up_for=set_up_for)
    assert lateness > 0

for seed, hourly_cost in enumerate([0, 150, 10**9]):
    write_extremes("extremes", seed)
    plan("extremes", hourly_cost, "--effort", "200")
