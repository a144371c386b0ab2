#!/usr/bin/env python3
"""Checks that test/cycle.py's line is on time from every setup, at each of four costs.

It takes some minutes, so run it by hand: stet build && PROGRAM=tmp/main slow/every_cycle.py
"""
import os
import sys
import tempfile

sys.dont_write_bytecode = True
sys.path.insert(0, os.path.join(os.path.dirname(os.path.abspath(__file__)), "..", "test"))
from harness import plan, read_rows, write_drinks_cycle

late = []
with tempfile.TemporaryDirectory() as scratch:
    folder = f"{scratch}/line"
    write_drinks_cycle(folder)
    for set_up_for in None, *read_rows(folder, "changeovers")[0][1:]:
        for hourly_cost in 0, 50, 150, 500:
            lateness, _ = plan(folder, hourly_cost, set_up_for=set_up_for)
            if lateness:
                late.append((set_up_for, hourly_cost, lateness))

assert not late, late
