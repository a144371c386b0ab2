"""Checks a printed plan against the CSV files, from the spec's words and without the program's code."""
import csv
import math
import re
from collections import Counter, deque
from fractions import Fraction


def read_table(folder, name):
    with open(f"{folder}/{name}.csv", newline="") as file:
        reader = csv.DictReader(file)
        return {row[reader.fieldnames[0]]: row for row in reader}


def section(report, title):
    """Returns the cells of each row under a title, including the header."""
    block = next(block for block in report.split("\n\n") if block.startswith(title))
    lines = [line for line in block.splitlines()[1:] if not line.startswith("Warning:")]
    return [re.split(" {2,}", line.replace(",", "")) for line in lines]


def opening_life(product):
    return int(product.get("opening_weeks_left") or product["shelf_life_weeks"])


def audit_runs(report, products, weeks, changeovers, set_up_for):
    """Returns the units made for each product and week, and the minutes of changeover."""
    made, used, cleaning, previous = Counter(), Counter(), 0, set_up_for
    runs = section(report, "RUN LIST")[1:]
    order = [list(weeks).index(run[0]) for run in runs]
    assert order == sorted(order)
    for week, name, *numbers in runs:
        batches, units, changeover, start, end = map(int, numbers)
        product = products[name]
        assert batches >= 1 and units == batches * int(product["batch_size"])
        assert changeover == (0 if previous in (None, name) else int(changeovers[previous][name]))
        assert start == used[week] + changeover
        assert end == start + math.ceil(units * 60 / Fraction(product["units_per_hour"]))
        assert end <= int(weeks[week]["minutes"])
        assert (name, week) not in made, f"{name} has two runs in {week}"
        made[name, week] = units
        used[week], previous = end, name
        cleaning += changeover
    return made, cleaning


def ship(product, weeks, demand, made):
    """Ships dated lots against dated orders. Returns each week's stock, and the late shipments."""
    name, life = product["product"], int(product["shelf_life_weeks"])
    closing = int(product["opening_stock"])
    lots, orders, stock, late = deque(), deque(), [], {}
    if opening_life(product) > 0:
        lots.append([closing, opening_life(product), "opening"])
    for at, week in enumerate(weeks):
        lots.append([made[name, week], at + life, "run"])
        orders.append([demand[week], week])
        opening, shipped = closing, 0
        while lots and orders:
            units = min(lots[0][0], orders[0][0])
            shipped += units
            if units and orders[0][1] != week:
                late.setdefault(orders[0][1], Counter())[f"in {week}"] += units
            for queue in lots, orders:
                queue[0][0] -= units
                if queue[0][0] == 0:
                    queue.popleft()
        while lots and lots[0][1] == at + 1:
            units, _, source = lots.popleft()
            assert units == 0 or source == "opening", f"{name} expires after {week}"
        closing = opening + made[name, week] - shipped
        overdue = sum(units for units, _ in orders)
        stock.append([opening, made[name, week], shipped, closing, demand[week], overdue])

    assert sum(lot[0] for lot in lots if lot[2] == "run") < int(product["batch_size"])
    for units, due in orders:
        if units:
            late.setdefault(due, Counter())["not in this plan"] += units
    return stock, late


def audit(folder, hourly_cost, set_up_for, report):
    """Returns the plan's lateness and its cost."""
    products, weeks, demand, changeovers = (
        read_table(folder, name) for name in ("products", "weeks", "demand", "changeovers")
    )
    made, cleaning = audit_runs(report, products, weeks, changeovers, set_up_for)
    stock_rows, late_rows, holding, lateness = [], [], 0, 0
    for name, product in products.items():
        ordered = {week: int(demand[name][week] or 0) for week in weeks}
        stock, late = ship(product, weeks, ordered, made)
        stock_rows += [[name, week, *map(str, row)] for week, row in zip(weeks, stock)]
        holding += Fraction(product["holding_cost"]) * sum(row[3] for row in stock)
        lateness += sum(row[5] for row in stock)
        for due, parts in late.items():
            ships = "; ".join(f"{units} {when}" for when, units in parts.items())
            late_rows.append([due, name, str(ordered[due]), str(sum(parts.values())), ships])

    assert section(report, "PROJECTED STOCK")[1:] == stock_rows
    assert sorted(section(report, "LATE DEMAND")[1:]) == sorted(late_rows)
    totals = {label: Fraction(value) for label, value in section(report, "TOTALS")}
    assert totals["late unit-weeks"] == lateness
    for label, exact in ("changeover", Fraction(hourly_cost * cleaning, 60)), ("holding", holding):
        assert abs(totals[f"{label} cost"] - exact) <= Fraction(1, 200)
    assert totals["total cost"] == totals["changeover cost"] + totals["holding cost"]
    return lateness, totals["total cost"]
