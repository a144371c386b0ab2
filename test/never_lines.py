#!/usr/bin/env python3
"""Checks that a line with ample time is on time, however few of its changeovers are allowed.

Each line is drawn around a plan that's on time: a weekly round of the families, from the one that
it's set up for. Opening stock lasts two weeks at most, and a week's demand is three batches or more.
So a family that isn't due yet can be passed through, with a batch that's made early.
"""
import random
import sys

sys.dont_write_bytecode = True
from harness import grid, plan, write_line


def draw_line(folder, rng):
    """Returns the products' names, which aren't listed in the order of the round."""
    count = rng.randint(3, 10)
    family = {f"f{at}-{i}": at for at in range(count) for i in range(rng.randint(1, 3))}
    names, weeks = rng.sample(list(family), len(family)), [f"W{i}" for i in range(rng.randint(3, 6))]
    stocked_weeks = [rng.randint(0, 2) for _ in range(count)]
    products, demand = [], {}
    for name in names:
        batch_size = rng.choice([100, 250, 500])
        ordered = [rng.randint(3 * batch_size, 5 * batch_size) for _ in weeks]
        stock = sum(ordered[: stocked_weeks[family[name]]])
        products.append([name, 1500, batch_size, rng.choice([4, 26]), rng.choice([0.02, 0.5]), stock])
        demand[name] = dict(zip(weeks, ordered))

    never, other_ways = rng.choice([5000, 9999]), rng.choice([0, 0, 0.05])

    def time(a, b):
        is_allowed = (family[b] - family[a]) % count <= 1 or rng.random() < other_ways
        return 0 if a == b else rng.randint(5, 90) if is_allowed else never

    write_line(folder, products, dict.fromkeys(weeks, 7200), demand, grid(names, names, time))
    return names


# Seed 1755 is late unless a search goes back to its least late plan. So was 2006, when a detour took
# the only batch of a run in the next week's round.
late = []
for seed in *range(200), 1755, 2006:
    rng = random.Random(seed)
    set_up_for = rng.choice([None, *draw_line("line", rng)])
    lateness, _ = plan("line", [0, 50, 150, 500][seed % 4], "--effort", "1000", set_up_for=set_up_for)
    if lateness:
        late.append(seed)

assert not late, f"{len(late)} lines are late, with the seeds {late}"
