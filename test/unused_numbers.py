#!/usr/bin/env python3
"""Checks that a number which a good plan has no use for can't spoil the plan, however large it is.

Each line is planned, and then changed in a way that leaves that plan possible at the same cost. So
the plan for the changed line should be as good. Two searches of one line can differ by a tenth,
either way, so it's the average that's held to a close limit.
"""
import random
import shutil
import statistics
import sys

sys.dont_write_bytecode = True
from audit import audit, printed_runs
from harness import add_unordered_product, grid, plan, read_rows, run, write_line, write_table

EFFORT = "--effort", "2000"


def draw_line(folder, rng):
    """Writes a line with time to spare, and three families of four products."""
    names, weeks = [f"p{i}" for i in range(12)], [f"W{i}" for i in range(8)]
    choices = [600, 900, 1500], [100, 250, 500], [4, 8, 26], [0.02, 0.04, 0.06], [0]
    products = [[name, *map(rng.choice, choices)] for name in names]
    minutes = dict.fromkeys(weeks, rng.choice([4800, 10080]))
    demand = grid(names, weeks, lambda *_: rng.randint(200, 2000))
    family = {name: at // 4 for at, name in enumerate(names)}

    def time(a, b):
        return 0 if a == b else rng.choice([10, 25] if family[a] == family[b] else [45, 90, 180])

    write_line(folder, products, minutes, demand, grid(names, names, time))


def add_dear_product(folder, rng, _sequence):
    batch_size, holding_cost = rng.choice([(50_000, 5), (250, 10**4), (10**9, 10**9)])
    add_unordered_product(folder, "dear", batch_size, holding_cost, changeover=45)


def add_messy_product(folder, _rng, _sequence):
    add_unordered_product(folder, "messy", 250, 0.02, changeover=10080)


def forbid_unused_changeovers(folder, rng, sequence):
    """Gives a huge time to about half of the long changeovers that the sequence doesn't have."""
    used, never = set(zip(sequence, sequence[1:])), rng.choice([4000, 9999])
    header, *rows = read_rows(folder, "changeovers")
    for row in rows:
        for at in range(1, len(row)):
            if int(row[at]) >= 90 and (row[0], header[at]) not in used and rng.random() < 0.5:
                row[at] = never
    write_table(folder, "changeovers", header, rows)


cost_ratios = {add_dear_product: [], add_messy_product: [], forbid_unused_changeovers: []}
for seed in range(40):
    rng = random.Random(seed)
    draw_line("line", rng)
    hourly_cost = [0, 30, 150, 600][seed % 4]
    report = run("line", hourly_cost, *EFFORT)
    lateness, cost = audit("line", hourly_cost, None, report)
    sequence = [listed.product for listed in printed_runs(report)]

    for change, ratios in cost_ratios.items():
        shutil.copytree("line", "changed", dirs_exist_ok=True)
        change("changed", rng, sequence)
        new_lateness, new_cost = plan("changed", hourly_cost, *EFFORT)
        assert new_lateness <= lateness, (seed, change.__name__, new_lateness)
        ratios.append(float(new_cost / cost))

spoiled = [
    f"{change.__name__} multiplies the cost by {statistics.mean(ratios):.2f} on average, "
    f"and by up to {max(ratios):.2f}"
    for change, ratios in cost_ratios.items()
    if statistics.mean(ratios) > 1.02 or max(ratios) > 1.15
]
assert not spoiled, "\n".join(spoiled)
