# Production run planner

This command plans one filling line. You give it the weekly demand, the opening stock, the line's speeds
and the time that it takes to clean between products, which is called a changeover. It decides how much
of each product to make in each week, and in what order.

It looks first for the least lateness, then for the least cost of changeovers plus holding stock, and
then for the fewest changeover minutes. Every plan is checked before it's printed, as described under
[What is proved and what is only tested](#what-is-proved-and-what-is-only-tested).

## Your first plan
Build the program, and plan the small example, with an hour of changeover costing 120:

    stet build -o tmp/run-planner
    tmp/run-planner examples/small --changeover-cost 120

It prints this report, shown here without the other two products' stock:

    RUN LIST (times are line minutes from the start of the week)
    week  product   batches  units  changeover  start  end
    W1    lemonade        3  1,500           0      0  150
    W1    smoothie        3    600          30    180  300
    W1    cola            3  3,000         150    450  750
    W2    cola            4  4,000           0      0  400
    W2    smoothie       11  2,200          60    460  900
    W3    smoothie       12  2,400           0      0  480

    LINE TIME (minutes)
    week  runs  filling  changeover  idle  available
    W1       3      570         180   150        900
    W2       2      840          60     0        900
    W3       1      480           0     0        480

    PROJECTED STOCK (units)
    product   week  opening   made  shipped  closing  demand  overdue
    ...
    smoothie  W1          0    600      400      200     400        0
    smoothie  W2        200  2,200      600    1,800     600        0
    smoothie  W3      1,800  2,400    4,200        0   4,200        0

    LATE DEMAND
    None.

    TOTALS
    runs                     6
    late unit-weeks          0
    changeover minutes     240
    changeover cost     480.00
    holding cost        330.00
    total cost          810.00

- **The run list** says what to make, in order. In W1, the line fills lemonade until minute 150, cleans
  for 30 minutes, and starts the smoothie at minute 180.
- **Line time** shows how full each week is. W2 and W3 have no time to spare.
- **Projected stock** follows each product through the weeks. W3 only has time for 2,400 of its 4,200
  smoothies, so the other 1,800 are ready by the end of W2. `overdue` is demand that's still waiting.
- **Late demand** lists any order that misses its week, and the weeks in which it will ship.
- **The totals** count lateness in unit-weeks: one for each unit that's overdue at the end of each week.

The folder examples/drinks has a line of full size, with 30 products and 13 weeks.

## Planning your own line
Copy examples/small, and put your own numbers in its comma-separated files. Each has a header row, and
rows and columns are matched by their exact names.

| File | What it holds |
|-|-|
| products.csv | It has a row for each product, with the columns below. |
| weeks.csv | It has `week` (any name) and `minutes` (the line's available time), in calendar order. Give a closed week 0 minutes. |
| demand.csv | It has a row for each product and a column for each week, in whole units. A blank is 0. |
| changeovers.csv | It has the whole minutes from the row's product to the column's. Leave the diagonal blank. |
| firm.csv | This one is optional. See [Firm runs and frozen weeks](#firm-runs-and-frozen-weeks). |

| Column of products.csv | Meaning |
|-|-|
| `product` | Its name. |
| `units_per_hour` | The line's speed, with up to 2 decimals. |
| `batch_size` | The units in one batch. |
| `shelf_life_weeks` | The weeks in which a unit may ship, counting the one it's made in. So 1 means that same week. |
| `holding_cost` | The cost of each unit that's in stock at the end of a week, with up to 6 decimals. |
| `opening_stock` | The units on hand at the start. |
| `opening_weeks_left` | Optional. The weeks in which the opening stock may still ship. The default is the whole shelf life. |

To rule out a changeover, give it more minutes than any week has, such as 9999. The plan may then make
a batch of other products early, just to get from one run to the next.

| Option | Meaning |
|-|-|
| `--changeover-cost COST` | This is what an hour of changeover costs, and is required. Raise it for fewer, longer runs. |
| `--set-up-for PRODUCT` | This is the product that the line last ran. Without it, the line starts clean. |
| `--effort N` | This sets how long to search. The default, 10000, takes about 4 s on four cores for examples/drinks. |
| `--freeze-through WEEK` | See [Firm runs and frozen weeks](#firm-runs-and-frozen-weeks). |
| `--csv-through WEEK` | See [Freezing the first weeks of a plan](#freezing-the-first-weeks-of-a-plan). |

The command exits with 0 even if demand is late, with 2 if it refuses the input, and with 3 if the
output couldn't be written.

## Firm runs and frozen weeks
A row of firm.csv fixes exactly how many batches of a product are made in a week, and 0 forbids a run.
The file has just these three columns, and may have no rows:

    week,product,batches
    W02,milk-whole,3
    W02,soda-cola,6
    W05,tea-green,0

Everything else is planned around those rows, including each firm run's place in its week. The run list
gains a last column, `firm`, which says `yes` or `no`.

With `--freeze-through W02`, that week and all before it have only their firm runs, in the order of
their rows, even if that leaves orders late beside idle time. The option needs a firm.csv, in which rows
of different weeks may be mixed.

## Freezing the first weeks of a plan
Once you're happy with a report, run the same command with `--csv-through`, which prints the next
firm.csv in place of the report. Save that under another name, keep a copy of any firm.csv that you
have, move the new one into its place, and replan with `--freeze-through`:

    cp -r examples/drinks tmp/line
    tmp/run-planner tmp/line --changeover-cost 150 --set-up-for milk-whole
    tmp/run-planner tmp/line --changeover-cost 150 --set-up-for milk-whole \
      --csv-through W03 > tmp/next.csv &&
      if [ -e tmp/line/firm.csv ]; then
        cp tmp/line/firm.csv "tmp/line/firm-$(date +%Y%m%d-%H%M%S).csv"
      fi &&
      mv tmp/next.csv tmp/line/firm.csv
    tmp/run-planner tmp/line --changeover-cost 150 --set-up-for milk-whole --freeze-through W03

Never send the output straight to firm.csv, since the shell would empty that file before it's read.
A refusal prints no CSV, so the `&&` keeps an empty file from replacing yours.

The option plans all the weeks exactly as usual. It needs no firm.csv, freezes nothing and writes no
file. It prints the header `week,product,batches`, even if no row follows. Next comes each run in that
week and those before it, firm or not, in the run list's order. Last comes the rest of your firm.csv, in
its own order: the rows of 0, and those for later weeks.

Read standard error before you freeze the plan. It gets all the report's warnings and, if anything is
late, its LATE DEMAND heading and table, in the report's words and order and with no blank lines. With
neither, it stays empty. The exit code is still 0, but if they can't be written, it's 3, with no CSV.

## Rules and limits
### How good a plan is
The same input and options always give the same plan. It comes from a search, so it's good but may not
be the best. Another effort gives another plan, whose cost usually differs by a few percent either way,
and on a small line by a tenth or more.

**Even a small line, or one with idle time, can be later than the best plan.** So before you accept a
late plan, try a higher `--effort` or another cost, or make a run firm.

A plan still keeps two promises:
- **Pricing the cleaning adds no lateness.** At any cost, the plan has no more late unit-weeks than the
  same files and other options give at cost 0. To make sure of that, a line that comes out late is planned
  again with free cleaning, so it usually takes two to three times as long, and sometimes more.
- **No run has a quicker place.** At any effort, and even when cleaning is free, moving one run to
  another place in its week never gives a plan that fits and has fewer changeover minutes, unless that
  week is frozen.

### Leftovers
The plan may end with part of a batch left over, or more after firm runs. If average demand wouldn't sell
a run's leftovers in date, a warning under the projected stock says how much would expire.

A run's expected sales are the product's total demand, times the weeks after the plan in which that run
may still ship, divided by the weeks in the plan, and rounded down, less what the product's older
leftovers are expected to sell. Opening stock that's still in date counts as the oldest of those, with
its own weeks left, but gets no such warning itself.

### The files
Minutes go up to 10,080, which is a whole week, and other numbers up to a billion.

Blank rows are ignored, even as commas above the header, and so is any column after the first that has
neither a heading nor a value. Any other unknown column in products.csv is refused, so that a misspelled
`opening_weeks_left` isn't ignored.

Write numbers without commas. A stray one, as in 1,200, is refused because its row has an extra cell.
But **it goes unnoticed if every row has one and ends in a blank,** which is likely only with one product.
Under `product,W1,W2`, the row `cola,1,200,` is read as 1 in W1 and 200 in W2.

In what `--csv-through` prints, batches are plain digits, and each line ends with a line feed. A name is
in double quotes only if it holds a comma, a double quote or a line break, and its own quotes are doubled.

### Firm runs
Firm runs may exceed demand. An early order still gets its batch, even if a later firm run covers the
total, unless that batch would leave a firm run to expire. Then the order is late.

Apart from a mistake in the file, firm runs are refused in just two cases:
- **They don't fit.** They're judged alone, each week's in row order, with the changeovers from
  `--set-up-for` and from earlier weeks' firm runs. So they're refused even where another sequence might
  fit, and putting the rows in that order may be all that's needed.
- **They would partly expire** during the plan, with nothing else made.

Firm runs that fill a week can keep the line idle before it, since any other product would bring a
changeover. They're accepted, but the late list ends with a warning for each week, in order, where:
- its firm runs, in row order, wouldn't fit after even the shortest changeover from another product
  (so a line with one product never gets it),
- the week before it isn't frozen, and
- an order that's due in an earlier week is late.

### Replanning
**A replan can come out late on a nearly full line, though the earlier plan was on time,** since it
doesn't start from that plan. Making more weeks firm can cure that. In the commands above, use
`--csv-through W07`, and still `--freeze-through W03`. Those weeks have to come from the earlier plan,
so first put back the copy of the old firm.csv, or remove the new one if there was none.

**A replan can refuse a printed firm.csv,** since it's judged like any other:
- A later week that your firm runs nearly fill may no longer fit, if it now has a longer changeover
  from the last saved run. Put back the copy of the old firm.csv, and save through that week.
- A run of over a billion batches is printed too, but a row of firm.csv may not have that many.

## What is proved and what is only tested
### Proved
These hold of the projected stock, for any amounts made (src/stock.stet):
- Opening stock plus production minus shipments equals closing stock, and the next week opens with
  that. Stock is never negative.
- Nothing ships before its week of demand, and expired opening stock never ships.
- Each unit of demand has either shipped or is counted as overdue, and none waits while there's
  stock in date for it.

These hold of the late list, for any plan (src/late.stet and src/report.stet):
- It has every product and week whose demand doesn't all ship in that week, once each, and nothing
  else. The late units, and the weeks in which they ship, are right if older orders ship first.
- The late table is given a row for each of those, with its week, product and late units. That table
  is in the report, and in the text for standard error that goes with a CSV.

These hold of the rows that are chosen for `--csv-through` (src/next_firm.stet):
- The runs for the weeks that are saved are exactly the plan's, in its order.
- Every firm row is kept, with its batches unchanged, and is kept once if it was given once.

If the command reads the files and exits with 0, it prints one report or CSV and nothing else on standard
output, and makes that from a checked plan for the problem that it read. With a CSV, it has also written
the same plan's text for standard error, unless that's empty (src/main.stet).

### Checked on every run
The check is proved to pass only a plan that obeys these rules (src/plan.stet). If it failed, the program
would stop and print no plan.
- Runs are whole batches, and the production in the projected stock is just what those runs make.
- Runs and changeovers fit each week's minutes, including the changeover from an earlier week.
- A product has at most one run in a week.
- With the oldest stock shipped first, nothing that's made expires during the plan. What's left at
  the end is only sure to be in date for one more week.
- The program adds no batch that the demand doesn't need. With one batch fewer in any run that isn't
  firm, there would be more late unit-weeks.
- The firm rows and the frozen weeks are kept exactly.

The promise that pricing the cleaning adds no lateness is partly proved and partly checked on every run
(src/planner.stet). Where the cost-0 plan is less late, the program takes that and makes it cheaper, and
would stop and print no plan if that added lateness.

### Where the proofs stop
- They start from the problem as it was read, and don't say that it matches the files.
- They end at the plan's numbers and the rows above. Apart from the late table's rows, they don't say
  that the printed report or CSV shows those correctly, or leaves none out.
- They don't say that the program finishes, or that the check accepts a good plan.
- They don't say that any demand is met, even on a line with time to spare. A plan that made only the
  firm runs, and listed the rest as late, would pass.

### Only tested
- **Reading the files and options** is only tested. That includes refusing a firm.csv that repeats a week
  and product, refusing just the firm runs described above, and giving all others a plan.
- **The rest of the report** is only tested, including the warnings, the totals and the sum of late
  unit-weeks that plans are compared by. A separate program (test/audit.py) takes each printed run's week,
  product and batches, and works out every line of the report from those and the input. It's run at full
  size, on extreme numbers and on 3,000 small lines, which include `opening_weeks_left`, `--set-up-for`,
  firm runs and frozen weeks. It isn't run on your plans.
- **That `--csv-through` prints the chosen rows** and no others is only tested. So are its last week, the
  order of the rest of firm.csv, the quoting, and that the plan is the same as without the option. The
  audit works out the whole CSV and standard error from the report, for the small lines, drinks and a year
  of firm rows.
- **That no run has a quicker place** is tested by trying every such move, on each audited plan and on
  generated lines at any cost.
- **The check** is tested to accept good plans. Its rules about stock are compared with a model that
  dates each unit.
- **The search** is tested to pass the check, to repeat, and to match the best of every possible plan on
  tiny problems. On larger lines, the tests expect these things:
  - A huge changeover time or holding cost doesn't spoil a plan that has no use for it.
  - One nearly full line is on time at a fair cost when cleaning is dear.
  - Drinks, with its first two weeks frozen as they were planned, is on time and at most 5% dearer.
  - Thirty products are well sequenced where holding outweighs cleaning, or cleaning is free.
  - About 200 drawn lines with ample time and few allowed changeovers are on time, and so is drinks with
    its families in one cycle. slow/every_cycle.py, which is run by hand, tries that from every setup.

NOTES.md has the rules that must always hold, and the smaller decisions that the specification left open.
