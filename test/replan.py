#!/usr/bin/env python3
"""Plans a line, makes some of its runs firm, and audits the plan that's made around them."""
import resource
import sys
from pathlib import Path

sys.dont_write_bytecode = True
from audit import audit, printed_runs
from harness import (
    DRINKS_WEEKS, EXAMPLES, copy_drinks, grid, plan, run, run_for_csv, write_firm, write_line
)


def make_firm(folder, report, weeks):
    write_firm(folder, [listed for listed in printed_runs(report) if listed.week in weeks])


def processor_time():
    """Unlike the clock, this doesn't count the time that other programs take."""
    return resource.getrusage(resource.RUSAGE_CHILDREN).ru_utime


copy_drinks("line")
report = run("line", 150, set_up_for="milk-whole")
first_time = processor_time()
_, first_cost = audit("line", 150, "milk-whole", report)

# The first two weeks leave the next six with only just enough time. If the search came out late
# and had to start again with free cleaning, it would take over twice as long.
make_firm("line", report, ["W02", "W03"])
lateness, cost = plan("line", 150, set_up_for="milk-whole", freeze_through="W03")
assert lateness == 0 and cost * 100 <= first_cost * 105, (lateness, float(cost), float(first_cost))
assert processor_time() - first_time < 1.7 * first_time, (first_time, processor_time())

# --csv-through prints just the file that was copied from the report.
printed = run_for_csv(f"{EXAMPLES}/drinks", report, "W03", 150, set_up_for="milk-whole")
assert printed == Path("line/firm.csv").read_bytes() and printed.count(b"\n") == 1 + 33

# With every run firm and every week frozen, the plan is the first one.
make_firm("line", report, DRINKS_WEEKS)
assert plan("line", 150, set_up_for="milk-whole", freeze_through="W14") == (0, first_cost)

# Unless their weeks are frozen, the runs may be put in a better order.
lateness, cost = plan("line", 150, "--effort", "500", set_up_for="milk-whole")
assert lateness == 0 and cost <= first_cost, (lateness, float(cost))

# A year of thirty products, with the most batches that a row may have in most of their weeks.
most, names, weeks = 10**9, [f"p{i}" for i in range(30)], [f"W{i}" for i in range(52)]
products = [[name, most, 1 + at % 3, most, most, 0] for at, name in enumerate(names)]
demand = grid(names, weeks, lambda *_: most)
times = grid(names, names, lambda a, b: 0 if a == b else 30)
write_line("year", products, dict.fromkeys(weeks, 10080), demand, times)
rows = [[w, n, most] for i, w in enumerate(weeks) for j, n in enumerate(names) if (i + j) % 4]
write_firm("year", rows)
report = run("year", most, "--effort", "200", freeze_through="W3")
audit("year", most, None, report, "W3")
run_for_csv("year", report, "W25", most, "--effort", "200", freeze_through="W3")
