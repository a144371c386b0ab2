"""Checks a printed plan against the CSV files, from the spec's words and without the program's code."""
import csv
import math
import os
import re
from collections import Counter, deque, namedtuple
from fractions import Fraction
from itertools import permutations, zip_longest

PrintedRun = namedtuple("PrintedRun", "week product batches")
Run = namedtuple("Run", "week product batches units changeover start end")


class Expired(AssertionError):
    def __init__(self, product, made_in):
        super().__init__(f"the {product} that's made in {made_in} expires")
        self.made_in = made_in


def read_table(folder, name):
    with open(f"{folder}/{name}.csv", newline="") as file:
        reader = csv.DictReader(file)
        return {row[reader.fieldnames[0]]: row for row in reader}


def read_firm(folder):
    """Returns the batches for each week and product, in row order, or None if there's no file."""
    if not os.path.exists(f"{folder}/firm.csv"):
        return None
    with open(f"{folder}/firm.csv", newline="") as file:
        return {(row["week"], row["product"]): int(row["batches"]) for row in csv.DictReader(file)}


def cells(line):
    return re.split(" {2,}", line)


def printed_runs(report):
    """Returns the rows of the run list that the report begins with."""
    rows = map(cells, report.split("\n\n")[0].split("\n")[2:])
    return [PrintedRun(week, name, int(count.replace(",", ""))) for week, name, count, *_ in rows]


def row(*values):
    """Returns the cells that a table should show for these values."""
    return [f"{value:,}" if isinstance(value, int) else value for value in values]


def expect_section(block, title, rows, warnings=()):
    expected = [[title], *rows, *([f"Warning: {warning}"] for warning in warnings)]
    for printed, wanted in zip_longest(map(cells, block.split("\n")), expected):
        assert printed == wanted, f"{title} has {printed} in place of {wanted}"


def opening_life(product):
    return int(product.get("opening_weeks_left") or product["shelf_life_weeks"])


def filling_minutes(product, units):
    return math.ceil(units * 60 / Fraction(product["units_per_hour"]))


def audit_runs(block, products, weeks, changeovers, set_up_for, firm):
    """Takes only each run's week, product and batches on trust. Returns the runs."""
    runs, used, previous = [], Counter(), set_up_for
    for week, name, batches in printed_runs(block):
        units = batches * int(products[name]["batch_size"])
        changeover = 0 if previous in (None, name) else int(changeovers[previous][name])
        start = used[week] + changeover
        end = start + filling_minutes(products[name], units)
        assert batches >= 1 and end <= int(weeks[week]["minutes"])
        runs.append(Run(week, name, batches, units, changeover, start, end))
        used[week], previous = end, name

    order = [list(weeks).index(run.week) for run in runs]
    assert order == sorted(order)
    assert len({(run.week, run.product) for run in runs}) == len(runs), "two runs in a week"
    rows = [list(Run._fields), *(row(*run) for run in runs)] if runs else [["No runs."]]
    if runs and firm is not None:
        marks = ["yes" if (run.week, run.product) in firm else "no" for run in runs]
        rows = [[*shown, mark] for shown, mark in zip(rows, ["firm", *marks])]
    expect_section(block, "RUN LIST (times are line minutes from the start of the week)", rows)
    return runs


def audit_firm(runs, firm, frozen_weeks):
    made = {(run.week, run.product): run.batches for run in runs}
    assert all(made.get(key, 0) == batches for key, batches in firm.items()), "a firm row changed"
    for week in frozen_weeks:
        wanted = [name for (at, name), batches in firm.items() if at == week and batches]
        assert [run.product for run in runs if run.week == week] == wanted, f"{week} changed"


def audit_order(runs, weeks, changeovers, set_up_for, frozen_weeks):
    """Moves each run to each other place in its week. No order that fits may take less cleaning."""
    times = {(a, b): int(changeovers[a][b] or 0) for a in changeovers for b in changeovers}
    orders = {run.week: [] for run in runs}
    room = {name: int(week["minutes"]) for name, week in weeks.items()}
    for run in runs:
        orders[run.week].append(run.product)
        room[run.week] -= run.end - run.start

    def cleaning(previous, order):
        return sum(times.get(pair, 0) for pair in zip([previous, *order], order))

    previous, busy = set_up_for, list(orders)
    for week, later in zip_longest(busy, busy[1:]):
        order, following = orders[week], orders.get(later, [])
        least = cleaning(previous, order + following)
        for at, to in permutations(range(len(order)), 2) if week not in frozen_weeks else ():
            moved = order[:at] + order[at + 1 :]
            moved.insert(to, order[at])
            own, after = cleaning(previous, moved), cleaning(moved[-1], following)
            fits = own <= room[week] and after <= room.get(later, 0)
            assert not fits or own + after >= least, f"{order[at]} has a better place in {week}"
        previous = order[-1]


def audit_line_time(block, weeks, runs):
    rows = ["week runs filling changeover idle available".split()]
    for name, week in weeks.items():
        own, available = [run for run in runs if run.week == name], int(week["minutes"])
        filling = sum(run.end - run.start for run in own)
        cleaning = sum(run.changeover for run in own)
        idle = available - (own[-1].end if own else 0)
        rows.append(row(name, len(own), filling, cleaning, idle, available))
    expect_section(block, "LINE TIME (minutes)", rows)


def ship(product, weeks, demand, made):
    """Ships dated lots against dated orders.

    Returns each week's stock, the late shipments, and the lots that are left in date at the end.
    """
    name, life = product["product"], int(product["shelf_life_weeks"])
    closing = int(product["opening_stock"])
    lots, orders, stock, late = deque(), deque(), [], {}
    if opening_life(product) > 0:
        lots.append([closing, opening_life(product), "opening"])
    for at, week in enumerate(weeks):
        lots.append([made[name, week], at + life, "run"])
        orders.append([demand[week], week])
        opening, shipped = closing, 0
        while lots and orders:
            units = min(lots[0][0], orders[0][0])
            shipped += units
            if units and orders[0][1] != week:
                late.setdefault(orders[0][1], Counter())[f"in {week}"] += units
            for queue in lots, orders:
                queue[0][0] -= units
                if queue[0][0] == 0:
                    queue.popleft()
        while lots and lots[0][1] == at + 1:
            units, _, source = lots.popleft()
            if units and source == "run":
                raise Expired(name, made_in=list(weeks)[at + 1 - life])
        closing = opening + made[name, week] - shipped
        overdue = sum(units for units, _ in orders)
        stock.append([opening, made[name, week], shipped, closing, demand[week], overdue])

    left = [lot for lot in lots if lot[0]]
    for units, due in orders:
        if units:
            late.setdefault(due, Counter())["not in this plan"] += units
    return stock, late, left


def audit_added_runs(product, weeks, demand, made, firm):
    """Ships again with a batch fewer in each run that isn't firm, which has to be later."""
    name, size = product["product"], int(product["batch_size"])

    def lateness(units):
        return sum(numbers[5] for numbers in ship(product, weeks, demand, units)[0])

    own = Counter({(name, week): made[name, week] for week in weeks})
    for week in weeks:
        if own[name, week] and (week, name) not in firm:
            fewer = own - Counter({(name, week): size})
            assert lateness(fewer) > lateness(own), f"{name} has a spare batch in {week}"


def stock_warnings(product, weeks, demand):
    life = opening_life(product)
    unsold = int(product["opening_stock"]) - sum(demand[week] for week in weeks[:life])
    if life <= len(weeks) and unsold > 0:
        when = f"from {weeks[life]} on" if life < len(weeks) else f"after {weeks[-1]}"
        yield (
            f"the stock of {product['product']} includes {unsold:,} that can't ship {when}, "
            "because the opening stock has expired."
        )


def leftover_warnings(product, weeks, demand, lots):
    """Goes on selling each lot that's left at the average demand, oldest first, until it expires."""
    average, sold = Fraction(sum(demand.values()), len(weeks)), 0
    for units, expiry, source in lots:
        unsold = max(math.ceil(sold + units - average * (expiry - len(weeks))), 0)
        sold += units - unsold
        if unsold > 0 and source == "run":
            made_in = weeks[expiry - int(product["shelf_life_weeks"])]
            yield (
                f"the plan ends with {units:,} of {product['product']} made in {made_in}, "
                f"and at its average demand {unsold:,} would expire."
            )


def batch_warnings(product, weeks, demand, longest_week):
    """Makes each batch in the week that first needs it, and sees whether it sells out in date."""
    size, life = int(product["batch_size"]), int(product["shelf_life_weeks"])
    opening, uncovered = int(product["opening_stock"]), []
    for at, week in enumerate(weeks):
        covered = min(opening, demand[week]) if at < opening_life(product) else 0
        opening -= covered
        uncovered.append(demand[week] - covered)

    batch, left = f"a batch of {product['product']}", 0
    for at, week in enumerate(weeks):
        is_made, left = uncovered[at] > left, (left - uncovered[at]) % size
        if is_made and at + life <= len(weeks) and left > sum(uncovered[at + 1 : at + life]):
            yield (
                f"{batch} that's needed in {week} can't be made by then, "
                "because part of it would expire before it ships."
            )

    minutes = filling_minutes(product, size)
    if any(uncovered) and minutes > longest_week:
        yield f"{batch} takes {minutes:,} minute{'s' * (minutes != 1)}, and no week has that many."


def firm_warnings(products, weeks, changeovers, firm, frozen_count, late_weeks):
    """Tries each week's firm runs after every other product, to see whether any leaves the time."""
    calendar = list(weeks)
    for at, week in enumerate(calendar):
        names = [name for (when, name), batches in firm.items() if when == week and batches]
        if not names or at - 1 < frozen_count or not late_weeks.intersection(calendar[:at]):
            continue
        units = {name: firm[week, name] * int(products[name]["batch_size"]) for name in names}
        filling = sum(filling_minutes(products[name], units[name]) for name in names)
        needed = [
            filling + sum(int(changeovers[a][b]) for a, b in zip([other, *names], names))
            for other in products
            if other != names[0]
        ]
        if needed and all(minutes > int(weeks[week]["minutes"]) for minutes in needed):
            yield (
                f"the firm runs in {week} leave no time to change over, "
                "which may hold up earlier orders."
            )


def audit_totals(block, runs, lateness, hourly_cost, holding):
    """Returns the total cost."""
    cleaning = sum(run.changeover for run in runs)
    exact = Fraction(hourly_cost) * cleaning / 60, holding
    cents = [math.floor(cost * 100 + Fraction(1, 2)) for cost in exact]
    money = [f"{amount // 100:,}.{amount % 100:02}" for amount in [*cents, sum(cents)]]
    counts = ("runs", len(runs)), ("late unit-weeks", lateness), ("changeover minutes", cleaning)
    costs = zip(["changeover cost", "holding cost", "total cost"], money)
    expect_section(block, "TOTALS", [row(*total) for total in [*counts, *costs]])
    return Fraction(sum(cents), 100)


def firm_minutes(folder, set_up_for):
    """Returns the time that each week's firm runs need in row order, if nothing else is made."""
    products, weeks, changeovers = (
        read_table(folder, name) for name in ("products", "weeks", "changeovers")
    )
    firm, needed, previous = read_firm(folder), Counter(), set_up_for
    for week in weeks:
        for name in (name for (at, name), batches in firm.items() if at == week and batches):
            units = firm[week, name] * int(products[name]["batch_size"])
            needed[week] += 0 if previous in (None, name) else int(changeovers[previous][name])
            needed[week] += filling_minutes(products[name], units)
            previous = name
    return needed


def firm_refusal(folder, set_up_for):
    """Returns what the program should say against the firm runs, or None if they get a plan."""
    products, weeks, demand = (read_table(folder, name) for name in ("products", "weeks", "demand"))
    for week, needed in firm_minutes(folder, set_up_for).items():
        if needed > int(weeks[week]["minutes"]):
            return (
                f'the firm runs in "{week}" don\'t fit in the order of their rows: '
                f"minutes needed {needed}, available {weeks[week]['minutes']}"
            )

    made = Counter()
    for (week, name), batches in read_firm(folder).items():
        made[name, week] = batches * int(products[name]["batch_size"])
    for name, product in products.items():
        try:
            ship(product, weeks, {week: int(demand[name][week] or 0) for week in weeks}, made)
        except Expired as expired:
            return f'the firm run of "{name}" in "{expired.made_in}" would partly expire before it ships'
    return None


def next_firm(folder, report, last_week):
    """Returns what --csv-through should print in place of this report, if no name needs quotes."""
    calendar = list(read_table(folder, "weeks"))
    first_weeks = calendar[: calendar.index(last_week) + 1]
    runs = [run for run in printed_runs(report) if run.week in first_weeks]
    rows = {(run.week, run.product): run.batches for run in runs}
    for key, batches in (read_firm(folder) or {}).items():
        assert rows.setdefault(key, batches) == batches, "a firm row changed"
    lines = [f"{week},{name},{batches}\n" for (week, name), batches in rows.items()]
    return "".join(["week,product,batches\n", *lines])


def alerts(report):
    """Returns what --csv-through should say on standard error in place of this report."""
    told = []
    for block in report.split("\n\n"):
        is_late_list = block.startswith("LATE DEMAND\n") and block != "LATE DEMAND\nNone."
        told += [line for line in block.split("\n") if is_late_list or line.startswith("Warning: ")]
    return "".join(f"{line}\n" for line in told)


def audit(folder, hourly_cost, set_up_for, report, freeze_through=None):
    """Checks every line of the report. Returns the plan's lateness and its cost."""
    products, weeks, demand, changeovers = (
        read_table(folder, name) for name in ("products", "weeks", "demand", "changeovers")
    )
    run_list, line_time, projected, late_list, totals = report.removesuffix("\n").split("\n\n")
    firm = read_firm(folder)
    runs = audit_runs(run_list, products, weeks, changeovers, set_up_for, firm)
    frozen_count = list(weeks).index(freeze_through) + 1 if freeze_through else 0
    audit_firm(runs, firm or {}, list(weeks)[:frozen_count])
    audit_order(runs, weeks, changeovers, set_up_for, list(weeks)[:frozen_count])
    audit_line_time(line_time, weeks, runs)

    made = Counter({(run.product, run.week): run.units for run in runs})
    calendar, longest_week = list(weeks), max(int(week["minutes"]) for week in weeks.values())
    stock_rows, late_rows, holding, lateness = [], [], 0, 0
    expired, leftovers, unmakeable = [], [], []
    for name, product in products.items():
        ordered = {week: int(demand[name][week] or 0) for week in weeks}
        stock, late, left = ship(product, weeks, ordered, made)
        audit_added_runs(product, weeks, ordered, made, firm or {})
        from_runs = sum(units for units, _, source in left if source == "run")
        assert firm or from_runs < int(product["batch_size"])
        stock_rows += [row(name, week, *numbers) for week, numbers in zip(weeks, stock)]
        holding += Fraction(product["holding_cost"]) * sum(numbers[3] for numbers in stock)
        lateness += sum(numbers[5] for numbers in stock)
        for due, parts in late.items():
            ships = "; ".join(f"{units:,} {when}" for when, units in parts.items())
            late_rows.append(row(due, name, ordered[due], sum(parts.values()), ships))
        expired += stock_warnings(product, calendar, ordered)
        leftovers += leftover_warnings(product, calendar, ordered, left)
        unmakeable += batch_warnings(product, calendar, ordered, longest_week)

    header = "product week opening made shipped closing demand overdue".split()
    expect_section(projected, "PROJECTED STOCK (units)", [header, *stock_rows], expired + leftovers)
    late_rows.sort(key=lambda late_row: calendar.index(late_row[0]))
    header = "due product ordered late ships".split() if late_rows else ["None."]
    late_weeks = {late_row[0] for late_row in late_rows}
    blocking = firm_warnings(products, weeks, changeovers, firm or {}, frozen_count, late_weeks)
    expect_section(late_list, "LATE DEMAND", [header, *late_rows], [*unmakeable, *blocking])
    return lateness, audit_totals(totals, runs, lateness, hourly_cost, holding)
