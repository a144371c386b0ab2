#!/usr/bin/env python3
"""Checks that dear cleaning makes nothing late on a line that only just has the time."""
import os
import shutil
import sys

sys.dont_write_bytecode = True
from harness import plan, write_table

EXAMPLES = os.path.join(os.path.dirname(os.path.abspath(__file__)), "..", "examples")

# With free cleaning this line is on time, whether it starts clean or set up for milk.
shutil.copytree(f"{EXAMPLES}/drinks", "line")
weeks = [[f"W{i:02}", 1380 if i == 7 else 2300] for i in range(2, 15)]
write_table("line", "weeks", ["week", "minutes"], weeks)

# Cost still counts. At this price, the plan for free cleaning would come to about 106,000.
lateness, cost = plan("line", 1000)
assert lateness == 0 and cost < 92_000, (lateness, float(cost))

lateness, _ = plan("line", 1000, set_up_for="milk-whole")
assert lateness == 0, lateness
