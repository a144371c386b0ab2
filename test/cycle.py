#!/usr/bin/env python3
"""Checks that drinks is on time when its families may only run in one cycle.

These are a few of the cases that were late. slow/every_cycle.py tries every setup.
"""
import sys

sys.dont_write_bytecode = True
from harness import plan, write_drinks_cycle

write_drinks_cycle("line")
for hourly_cost, set_up_for in (150, "soda-cola"), (0, "soda-cola"), (150, "oat-plain"):
    lateness, _ = plan("line", hourly_cost, set_up_for=set_up_for)
    assert lateness == 0, (hourly_cost, set_up_for, lateness)
