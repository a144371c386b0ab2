"""Writes a planner's files, and runs the built program on them."""
import os
import shutil
import subprocess

from audit import alerts, audit, next_firm

EXAMPLES = os.path.join(os.path.dirname(os.path.abspath(__file__)), "..", "examples")
DRINKS_WEEKS = [f"W{i:02}" for i in range(2, 15)]
PRODUCT_COLUMNS = (
    "product units_per_hour batch_size shelf_life_weeks holding_cost opening_stock opening_weeks_left"
).split()


def read_rows(folder, name):
    with open(f"{folder}/{name}.csv") as file:
        return [line.rstrip("\n").split(",") for line in file]


def write_table(folder, name, header, rows):
    os.makedirs(folder, exist_ok=True)
    with open(f"{folder}/{name}.csv", "w") as file:
        file.writelines(",".join(map(str, row)) + "\n" for row in [header, *rows])


def grid(rows, columns, cell):
    """Returns cell(row, column) for each pair, asking a row at a time."""
    return {row: {column: cell(row, column) for column in columns} for row in rows}


def write_grid(folder, name, corner, cells):
    columns = list(next(iter(cells.values())))
    rows = [[row, *(cells[row][column] for column in columns)] for row in cells]
    write_table(folder, name, [corner, *columns], rows)


def write_weeks(folder, minutes):
    write_table(folder, "weeks", ["week", "minutes"], minutes.items())


def write_line(folder, products, minutes, demand, changeovers):
    """Writes the four tables, with their rows and columns in the order given.

    The products are rows of PRODUCT_COLUMNS, and may leave off the last. The minutes are by week,
    and the other two are grids.
    """
    write_table(folder, "products", PRODUCT_COLUMNS[: len(products[0])], products)
    write_weeks(folder, minutes)
    write_grid(folder, "demand", "product", demand)
    write_grid(folder, "changeovers", "from", changeovers)


def write_firm(folder, rows):
    write_table(folder, "firm", ["week", "product", "batches"], rows)


def add_unordered_product(folder, name, batch_size, holding_cost, changeover):
    """Adds a product that has no demand and no stock, so no plan makes or holds any."""
    products, demand, times = (read_rows(folder, t) for t in ("products", "demand", "changeovers"))
    products.append([name, 1500, batch_size, 26, holding_cost, 0])
    demand.append([name, *(0 for _ in demand[0][1:])])
    times = [[*times[0], name], *([*row, changeover] for row in times[1:])]
    times.append([name, *(changeover for _ in times[1:]), 0])
    for table, rows in ("products", products), ("demand", demand), ("changeovers", times):
        write_table(folder, table, rows[0], rows[1:])


def copy_drinks(folder, minutes=None, **other_weeks):
    """Copies examples/drinks. Any `minutes` are for every week, but for those named, as in W07=0."""
    shutil.copytree(f"{EXAMPLES}/drinks", folder)
    if minutes is not None:
        write_weeks(folder, {week: other_weeks.get(week, minutes) for week in DRINKS_WEEKS})


def write_drinks_cycle(folder):
    """Writes drinks with ample time, and "never" but within a family or to the next in one cycle."""
    copy_drinks(folder, 7200)
    header, *rows = read_rows(folder, "changeovers")
    for a, row in enumerate(rows):
        row[1:] = [9999 if (b // 5 - a // 5) % 6 > 1 else time for b, time in enumerate(row[1:])]
    write_table(folder, "changeovers", header, rows)


def command(folder, hourly_cost, *options, set_up_for=None, freeze_through=None):
    words = [os.environ["PROGRAM"], folder, "--changeover-cost", str(hourly_cost), *options]
    if set_up_for:
        words += ["--set-up-for", set_up_for]
    if freeze_through:
        words += ["--freeze-through", freeze_through]
    return words


def run(folder, hourly_cost, *options, **names):
    """Returns what the program prints."""
    return subprocess.check_output(command(folder, hourly_cost, *options, **names), text=True)


def run_for_csv(folder, report, last_week, hourly_cost, *options, **names):
    """Returns the bytes that --csv-through prints, once both its streams agree with the report."""
    words = command(folder, hourly_cost, *options, "--csv-through", last_week, **names)
    done = subprocess.run(words, capture_output=True)
    outcome = done.returncode, done.stdout.decode(), done.stderr.decode()
    wanted = 0, next_firm(folder, report, last_week), alerts(report)
    assert outcome == wanted, (outcome, wanted)
    return done.stdout


def plan(folder, hourly_cost, *options, set_up_for=None, freeze_through=None):
    """Returns the audited plan's lateness and its cost."""
    report = run(folder, hourly_cost, *options, set_up_for=set_up_for, freeze_through=freeze_through)
    return audit(folder, hourly_cost, set_up_for, report, freeze_through)
