# Notes

## Rules that must always hold
1. The stock adds up: opening stock plus production minus shipments is closing stock, for every
   product and week, and I never ship what I don't have or what nobody has ordered yet.
2. Every run is a whole number of batches.
3. Each week's runs and changeovers fit in its minutes, including the changeover from the last
   product of an earlier week. That goes for firm runs too.
4. Nothing that's made expires during the plan, whether its run is firm or not.
5. Nothing is hidden, with or without `--csv-through`: each unit ordered either ships in its week or is
   on the late list, and I'm given every warning.
6. The program adds no batch that the demand doesn't need: with one batch fewer in that run, there
   would be more late unit-weeks. There's no safety stock, but my firm runs may exceed demand.
7. A product has at most one run in a week.
8. Putting a price on cleaning never gives me more late unit-weeks than free cleaning does.
9. If average demand wouldn't sell a run's leftovers in date, after all older stock, I'm told how much.
10. Blank rows, and columns after the first with neither a heading nor a value, never change the report.
11. Every row of firm.csv is kept exactly, and 0 forbids a run. With `--csv-through`, each comes out
    once, with its batches unchanged.
12. A frozen week has just my firm runs, in the order of their rows.
13. The runs that `--csv-through` prints for its weeks are exactly those that the report would list,
    in its order.
14. At any cost, moving one run to another place in its unfrozen week never gives a plan that fits and
    has fewer changeover minutes.

## Other rules
The owner has decided these:
- No part of a batch is thrown away, and the oldest stock ships first, even if that leaves an order unmet.
- Opening stock stays in closing stock once it has expired.
- Every late unit counts the same. So a line that's short of time favors its faster products, and may
  leave a slow product's demand waiting for the whole plan.
- A changeover is done in its run's week. That, or rule 7, can leave an order unmet on a line with
  idle time.
- Links out of the folder are refused, and so is a repeated heading, even on a column that's ignored.
- There's no warning when an order is late because its batch would leave a firm run to expire.
- A firm.csv with no header is refused as empty.
- Drinks with 7,200 minutes a week, whose families may only run in one cycle, is on time at the default
  effort, from any setup, at costs 0, 50, 150 and 500.

These fill in the rest:
- Demand is due by the end of its week.
- Late demand is never canceled. It ships as soon as there's stock, oldest first, and may ship in
  parts. What never ships counts as late to the end of the plan.
- A run takes whole minutes, rounded up, and stays within one week.
- The line keeps its setup through idle time and closed weeks, and a clean line needs no changeover.
- Holding is charged on the last week's closing stock too, and on any that has expired.
- Every pair of products needs a changeover time.
- weeks.csv may have other columns, which are ignored even if their heading is blank. The other files
  refuse a value with no heading.
- Apart from blank rows, all the rows under a header need the same number of cells. The header may
  differ from them only by blank columns.
- A warning names any opening stock that expires unsold, up to the end of the last week. Each batch
  that can't be made on time because part of it would expire gets one too, and so does a product
  whose batch is needed but takes longer than every week has.
- A batch that's far too large is still made as the plan ends, if it's in date in the week after.
- Rule 9's warnings follow all those about opening stock, in the order of products.csv, with one for
  each run that has such leftovers, oldest first.
- A firm row of 0 isn't a run, so it takes no changeover and isn't in the run list.
- If firm runs both don't fit and would expire, the refusal is for the week that doesn't fit. Of
  several that would expire, it names the earliest of the first such product in products.csv.
- In the CSV, a line break is a line feed or a carriage return. Apart from its quotes, a name is
  printed as it was read, even if it has control characters or starts with =.
- An unknown week for `--csv-through` is refused after any other mistake, and before the search.
