# Production run planner

Decides how much of each product one filling line should make each week, and in what order. It merges
small runs, pulls work forward out of overloaded weeks and sequences the rest. It looks first for the
least lateness, then for the least cost of changeovers plus holding stock, and then for the fewest
changeover minutes. So it avoids needless cleaning even when that's free.

    stet build -o tmp/run-planner
    tmp/run-planner examples/small --changeover-cost 120
    tmp/run-planner examples/drinks --changeover-cost 150 --set-up-for milk-whole

It prints the run list, each week's use of the line, the projected stock, any late demand with the
week that it will ship in, and the totals. It exits with 0 even if demand is late, with 2 for a
mistake in the input, and with 3 if the output couldn't be written.

| Option | Meaning |
|-|-|
| `--changeover-cost COST` | What an hour of changeover costs. Raise it for fewer, longer runs. Required. |
| `--set-up-for PRODUCT` | The product that the line last ran. Without it, the line starts clean. |
| `--freeze-through WEEK` | Gives that week and all before it only their firm runs, in row order. It needs a firm.csv. |
| `--csv-through WEEK` | Prints only the next firm.csv, with every run of that week and all before it. See "Freezing the first weeks". |
| `--effort N` | How long to search. The default, 10000, takes about 4 s on four cores for 30 products and 13 weeks. |

The plan comes from a search, so it's good but may not be the best. Another effort gives another plan,
whose cost usually differs by a few percent either way, and on a small line by a tenth or more. The
same input and options always give the same plan. At any cost or effort, moving one run to another
place in its week never gives a plan that fits and has fewer changeover minutes, unless that week is
frozen.

At any `--changeover-cost`, the plan has no more late unit-weeks than the same files and other options
give at cost 0. To make sure of that, a line that comes out late is planned again with free cleaning,
so it usually takes two to three times as long, and sometimes more. That limit may not be the least
possible lateness. **Even a small line, or one with idle time, can be later than the best plan.** So
before you accept a late plan, try a higher `--effort` or another cost, or make a run firm.

To rule out a changeover, give it more minutes than any week has, such as 9999. The plan may then make
a batch of other products early, just to get from one run to the next.

The plan may end with part of a batch left over, or more after firm runs. If average demand wouldn't sell
a run's leftovers in date, a warning under the projected stock says how much would expire. A run's
expected sales are the product's total demand, times the weeks after the plan in which that run may
still ship, divided by the weeks in the plan, and rounded down, less what the product's older leftovers
are expected to sell. Opening stock that's still in date counts as the oldest of those, with its own
weeks left, but gets no such warning itself.

## Input
The folder holds these comma-separated files, each with a header row. Rows and columns are matched by
their exact names. examples/small is one to copy. Blank rows are ignored, even as commas above the
header, and so is any column after the first that has neither a heading nor a value.

| File | Holds |
|-|-|
| products.csv | A row for each product, with the columns below. |
| weeks.csv | `week` (any name) and `minutes` (the line's available time), in calendar order. Give a closed week 0 minutes. |
| demand.csv | A row for each product and a column for each week, in whole units. A blank is 0. |
| changeovers.csv | Whole minutes from the row's product to the column's. Leave the diagonal blank. |
| firm.csv | Optional. Just `week`, `product` and `batches`, with a row for each run that you fix. It may have no rows. |

| Column of products.csv | Meaning |
|-|-|
| `product` | Its name. |
| `units_per_hour` | The line's speed, with up to 2 decimals. |
| `batch_size` | The units in one batch. |
| `shelf_life_weeks` | The weeks in which a unit may ship, counting the one it's made in. So 1 means that same week. |
| `holding_cost` | The cost of each unit that's in stock at the end of a week, with up to 6 decimals. |
| `opening_stock` | The units on hand at the start. |
| `opening_weeks_left` | Optional. The weeks in which the opening stock may still ship. The default is the whole shelf life. |

Any other column in products.csv is refused, so that a misspelled `opening_weeks_left` isn't ignored.

Write numbers without commas. A stray one, as in 1,200, is refused because its row has an extra cell.
But **it goes unnoticed if every row has one and ends in a blank,** which is likely only with one product.
Under `product,W1,W2`, the row `cola,1,200,` is read as 1 in W1 and 200 in W2.

Minutes go up to 10,080, which is a whole week, and other numbers up to a billion.

## Firm runs and frozen weeks
A row of firm.csv fixes exactly how many batches of a product are made in a week, and 0 forbids a run.
Everything else is planned around those, including each firm run's place in its week. The run list
gains a last column, `firm`, of `yes` or `no`.

    week,product,batches
    W02,milk-whole,3
    W02,soda-cola,6
    W05,tea-green,0

With `--freeze-through W02`, that week and all before it have only their firm runs, in the order of
their rows, even if that leaves orders late beside idle time. Rows of different weeks may be mixed.

Firm runs may exceed demand. An early order still gets its batch, even if a later firm run covers the
total, unless that batch would leave a firm run to expire. Then the order is late.

Firm runs that fill a week can keep the line idle before it, since any other product would bring a
changeover. They're accepted, but the late list ends with a warning for each week, in order, where:
- its firm runs, in row order, wouldn't fit after even the shortest changeover from another product
  (so a line with one product never gets it),
- the week before it isn't frozen, and
- an order that's due in an earlier week is late.

Besides a mistake in the file, two things are refused, with exit code 2:
- **Firm runs that don't fit.** They're judged alone, each week's in row order, with the changeovers
  from `--set-up-for` and from earlier weeks' firm runs. So they're refused even where another sequence
  might fit, and putting the rows in that order may be all that's needed.
- **Firm runs that would partly expire** during the plan, with nothing else made.

## Freezing the first weeks
Once you're happy with a report, run the same command with `--csv-through`. Save what it prints under
another name, keep a copy of any firm.csv that you have, move the new one into its place, and replan
with `--freeze-through`:

    cp -r examples/drinks tmp/line
    tmp/run-planner tmp/line --changeover-cost 150 --set-up-for milk-whole
    tmp/run-planner tmp/line --changeover-cost 150 --set-up-for milk-whole \
      --csv-through W03 > tmp/next.csv &&
      if [ -e tmp/line/firm.csv ]; then
        cp tmp/line/firm.csv "tmp/line/firm-$(date +%Y%m%d-%H%M%S).csv"
      fi &&
      mv tmp/next.csv tmp/line/firm.csv
    tmp/run-planner tmp/line --changeover-cost 150 --set-up-for milk-whole --freeze-through W03

Never send the output straight to firm.csv, since the shell would empty that file before it's read.
A refusal prints no CSV, so the `&&` keeps an empty file from replacing yours.

`--csv-through` plans all the weeks exactly as it would without it. It needs no firm.csv, freezes
nothing and writes no file. In place of the report, it prints:
1. The header `week,product,batches`, even if no row follows.
2. Each run in that week and those before it, firm or not, in the run list's order.
3. The rest of your firm.csv, in its own order: the rows of 0, and those for later weeks.

Batches are plain digits. A name is in double quotes only if it holds a comma, a double quote or a line
break, and its own quotes are doubled. Each line ends with a line feed.

Standard error gets all the report's warnings and, if anything is late, its LATE DEMAND heading and
table, in the report's words and order and with no blank lines. With neither, it stays empty. The exit
code is still 0, so read them before you freeze the plan. If they can't be written, it's 3, with no CSV.

**A replan can come out late on a nearly full line, though the earlier plan was on time,** since it
doesn't start from that plan. Making more weeks firm can cure that. Five of fifteen drinks replans were
late with two weeks frozen. With six weeks firm and two frozen, those five were on time. For that, use
`--csv-through W07` above, and still `--freeze-through W03`. Those weeks have to come from the earlier
plan, so first put back the copy of the old firm.csv, or remove the new one if there was none.

**The replan can refuse a printed firm.csv,** with exit code 2, since it's judged like any other:
- A later week that your firm runs nearly fill may no longer fit, if it now has a longer changeover
  from the last saved run. Put back the copy of the old firm.csv, and save through that week.
- A run of over a billion batches is printed too, but a row of firm.csv may not have that many.

## How far it can be trusted
Lateness is counted in unit-weeks: one for each unit that's overdue at the end of each week.

**Proved** of the projected stock, for any amounts made (src/stock.stet):
- Opening stock plus production minus shipments equals closing stock, and the next week opens with
  that. Stock is never negative.
- Nothing ships before its week of demand, and expired opening stock never ships.
- Each unit of demand has either shipped or is counted as overdue, and none waits while there's
  stock in date for it.

**Proved** of the late list, for any plan (src/late.stet):
- It has every product and week whose demand doesn't all ship in that week, once each, and nothing
  else. The late units, and the weeks in which they ship, are right if older orders ship first.
- The late table is given a row for each of those, with its week, product and late units. That table
  is in the report, and in the text for standard error that goes with a CSV (src/report.stet).

**Proved** of the rows that are chosen for `--csv-through` (src/next_firm.stet):
- The runs for the weeks that are saved are exactly the plan's, in its order.
- Every firm row is kept, with its batches unchanged, and is kept once if it was given once. Refusing
  a firm.csv that repeats a week and product is only tested.

**Checked on every run,** before anything is printed. The check is proved to pass only a plan that
obeys these rules (src/plan.stet). If it failed, the program would stop and print no plan.
- Runs are whole batches, and the production in the projected stock is just what those runs make.
- Runs and changeovers fit each week's minutes, including the changeover from an earlier week.
- A product has at most one run in a week.
- With the oldest stock shipped first, nothing that's made expires during the plan. What's left at
  the end is only sure to be in date for one more week.
- The program adds no batch that the demand doesn't need. With one batch fewer in any run that isn't
  firm, there would be more late unit-weeks.
- Every firm row is kept exactly, and a frozen week has just its firm runs, in the order of their rows.

**Partly proved, and partly checked on every run:** a plan has no more late unit-weeks than the same
files and options give at cost 0 (src/planner.stet). Where the cost-0 plan is less late, the program
takes that and makes it cheaper, and would stop and print no plan if that added lateness. Adding up a
plan's late unit-weeks, for this rule and for the totals, is only tested.

**Proved** of the command, if it reads the files and exits with 0 (src/main.stet): it prints one report
or CSV and nothing else on standard output, and makes that from a checked plan for the problem that it
read. With a CSV, it has also written the same plan's text for standard error, unless that's empty.

**Where the proofs stop.**
- They start from the problem as it was read, and don't say that it matches the files.
- They end at the plan's numbers and the rows above. Apart from the late table's rows, they don't say
  that the printed report or CSV shows those correctly, or leaves none out.
- They don't say that the program finishes, or that the check accepts a good plan.
- They don't say that any demand is met, even on a line with time to spare. A plan that made only the
  firm runs, and listed the rest as late, would pass.

**Only tested:**
- Reading the files and options, and the rest of the report: the run list, line time, projected stock,
  the late table's other columns, the warnings, the totals and the layout. A separate program
  (test/audit.py) takes each printed run's week, product and batches, and works out every line of the
  report from those and the input. It's run at full size, on extreme numbers and on 3,000 small lines,
  which include `opening_weeks_left`, `--set-up-for`, firm runs and frozen weeks. It isn't run on your
  plans.
- That `--csv-through` prints the rows above, through the week that you named, and no others. Also the
  order of the rest of firm.csv, and that the plan is the same as without the option. The audit works
  out the whole CSV from the report, for the small lines, the drinks example and a year of firm rows.
  Quoting has its own tests. On each of those runs, standard error has to have just the report's
  warnings and late list.
- That no run has a place in its unfrozen week that fits and takes less cleaning. The audit tries every
  such move on each plan that it's given, and so does a test on generated lines, at any cost.
- That just the firm runs described above are refused, and that all others get a plan.
- That the check accepts good plans. Its rules about stock are compared with a model that dates each
  unit.
- The search: that its plans pass the check, that it repeats, and that its plans are good, by
  comparing them with every possible plan on tiny problems. On larger ones, that a huge changeover
  time or holding cost doesn't spoil a plan that has no use for it, and that one nearly full line is
  on time at a fair cost when cleaning is dear. And that the drinks example, with its first two weeks
  frozen as they were planned, is on time and at most 5% dearer.
- That thirty products are well sequenced where holding outweighs cleaning, or cleaning is free.
- That lines with ample time and few allowed changeovers are on time: about 200 drawn ones, and drinks
  with its families in one cycle. slow/every_cycle.py, which is run by hand, tries that from every setup.

NOTES.md has the decisions that the specification left open.
