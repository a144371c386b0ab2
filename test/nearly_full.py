#!/usr/bin/env python3
"""Checks that dear cleaning makes nothing late on a line that only just has the time."""
import sys

sys.dont_write_bytecode = True
from harness import copy_drinks, plan

# With free cleaning this line is on time, whether it starts clean or set up for milk.
copy_drinks("line", 2300, W07=1380)

# Cost still counts. At this price, the plan for free cleaning would come to about 106,000.
lateness, cost = plan("line", 1000)
assert lateness == 0 and cost < 92_000, (lateness, float(cost))

lateness, _ = plan("line", 1000, set_up_for="milk-whole")
assert lateness == 0, lateness
