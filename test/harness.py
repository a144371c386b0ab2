"""Writes a planner's files, and runs the built program on them."""
import os
import subprocess

from audit import audit


def write_table(folder, name, header, rows):
    os.makedirs(folder, exist_ok=True)
    with open(f"{folder}/{name}.csv", "w") as file:
        file.writelines(",".join(map(str, row)) + "\n" for row in [header, *rows])


def run(folder, hourly_cost, *options, set_up_for=None):
    """Returns what the program prints."""
    command = [os.environ["PROGRAM"], folder, "--changeover-cost", str(hourly_cost), *options]
    if set_up_for:
        command += ["--set-up-for", set_up_for]
    return subprocess.check_output(command, text=True)


def plan(folder, hourly_cost, *options, set_up_for=None):
    """Returns the audited plan's lateness and its cost."""
    report = run(folder, hourly_cost, *options, set_up_for=set_up_for)
    return audit(folder, hourly_cost, set_up_for, report)
