#!/usr/bin/env python3
"""Audits the built program's plans for many small lines, whose odd numbers often meet at a limit."""
import random
import subprocess
import sys

sys.dont_write_bytecode = True
from audit import audit, firm_minutes, firm_refusal
from harness import command, grid, read_rows, run, run_for_csv, write_firm, write_line, write_weeks


def draw_line(folder, rng):
    """Returns the products' names. Neither they nor the weeks are in alphabetical order."""
    names = rng.sample(["cola", "lime", "iced tea", "milk"], rng.randint(1, 4))
    weeks = [f"W{(49 + i) % 52 + 1}" for i in range(rng.randint(1, 6))]
    products = []
    for name in names:
        life = rng.randint(1, len(weeks) + 1)
        speed, holding = rng.randint(500, 4000) / 100, rng.choice([0, 0.005, 0.5, 2])
        opening, left = max(rng.randint(-15, 30), 0), rng.choice(["", *range(life + 1)])
        products.append([name, speed, rng.randint(1, 12), life, holding, opening, left])
    minutes = {week: max(rng.randint(-10, 100), 0) * len(names) for week in weeks}

    rows, columns = rng.sample(names, len(names)), rng.sample(weeks, len(weeks))
    demand = grid(rows, columns, lambda *_: max(rng.randint(-4, 12), 0) or "")
    times = grid(names, rows, lambda a, b: "" if a == b else rng.randint(0, 60))
    write_line(folder, products, minutes, demand, times)
    return names


def draw_firm(folder, rng, names):
    """Writes a few firm rows, in any order. Returns a week to freeze through, or None."""
    weeks = [row[0] for row in read_rows(folder, "weeks")[1:]]
    pairs = [(week, name) for week in weeks for name in names]
    chosen = rng.sample(pairs, min(rng.randint(0, 5), len(pairs)))
    write_firm(folder, [[*pair, rng.choice([0, 1, 1, 2, 3])] for pair in chosen])
    return rng.choice([None, rng.choice(weeks)])


def tighten_firm_weeks(folder, rng, set_up_for):
    """Leaves each week that has firm runs with little more time than they need by themselves."""
    needed = firm_minutes(folder, set_up_for)
    rows = read_rows(folder, "weeks")[1:]
    spare = [rng.choice([0, 1, 2, rng.randint(0, 60)]) for _ in rows]
    minutes = {w: needed[w] + more if needed[w] else had for (w, had), more in zip(rows, spare)}
    write_weeks(folder, minutes)


def damaged_copies(report):
    """Yields the report with each line left out, each line repeated and each digit changed."""
    lines = report.splitlines(keepends=True)
    for at in range(len(lines)):
        yield "".join(lines[:at] + lines[at + 1 :])
        yield "".join(lines[: at + 1] + lines[at:])
    for at, char in enumerate(report):
        if char.isdigit():
            yield f"{report[:at]}{(int(char) + 1) % 10}{report[at + 1:]}"


def expect_damage_is_noticed(hourly_cost, set_up_for, report, freeze_through):
    for damaged in damaged_copies(report):
        try:
            audit("line", hourly_cost, set_up_for, damaged, freeze_through)
        except (AssertionError, KeyError, ValueError):  # The last two are for what it can't read.
            continue
        sys.exit(f"the audit passed this damaged report:\n{damaged}")


# The lines have to bring out each of these, and the first report to show one tests the audit itself.
unseen = {
    "No runs.",
    "None.",
    "not in this plan",
    "; ",
    "can't ship from",
    "can't ship after",
    "at its average demand",
    "can't be made by then",
    "no week has that many",
    "no time to change over",
    "   yes\n",
    "    no\n",
    "don't fit",
    "would partly expire",
}

# The first 500 lines have no firm.csv, and in the last 1,000 the firm runs nearly fill their weeks.
for seed in range(3000):
    rng = random.Random(seed)
    names = draw_line("line", rng)
    set_up_for = rng.choice([None, *names])
    hourly_cost = rng.choice([0, 25, 100])
    freeze_through = draw_firm("line", rng, names) if seed >= 500 else None
    if seed >= 2000:
        tighten_firm_weeks("line", rng, set_up_for)
    options = {"set_up_for": set_up_for, "freeze_through": freeze_through}
    last_week = rng.choice(read_rows("line", "weeks")[1:])[0]
    if seed >= 500 and (reason := firm_refusal("line", set_up_for)):
        for csv_option in [], ["--csv-through", last_week]:
            words = command("line", hourly_cost, *csv_option, **options)
            refused = subprocess.run(words, capture_output=True, text=True)
            outcome = refused.returncode, refused.stdout, refused.stderr
            assert outcome == (2, "", f"run-planner: firm.csv: {reason}\n"), (seed, outcome)
        unseen -= {phrase for phrase in unseen if phrase in reason}
        continue

    report = run("line", hourly_cost, "--effort", "50", **options)
    try:
        audit("line", hourly_cost, set_up_for, report, freeze_through)
        run_for_csv("line", report, last_week, hourly_cost, "--effort", "50", **options)
    except AssertionError:
        print(f"seed {seed}:\n{report}", file=sys.stderr)
        raise

    if shown := {phrase for phrase in unseen if phrase in report}:
        unseen -= shown
        expect_damage_is_noticed(hourly_cost, set_up_for, report, freeze_through)

assert not unseen, unseen
