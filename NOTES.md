# Notes

## Open questions for the owner
None.

## Rules that must always hold
1. The stock adds up: opening stock plus production minus shipments is closing stock, for every
   product and week, and I never ship what I don't have or what nobody has ordered yet.
2. Every run is a whole number of batches.
3. Each week's runs and changeovers fit in its minutes, including the changeover from the last
   product of an earlier week. That goes for firm runs too.
4. Nothing that's made expires during the plan, whether its run is firm or not.
5. No late demand is hidden: each unit ordered either ships in its week or is on the late list.
6. The program adds no batch that the demand doesn't need: with one batch fewer in that run, there
   would be more late unit-weeks. There's no safety stock, but my firm runs may exceed demand.
7. A product has at most one run in a week.
8. Putting a price on cleaning never gives me more late unit-weeks than free cleaning does.
9. If average demand wouldn't sell a run's leftovers in date, after all older stock, I'm told how much.
10. Blank rows, and columns after the first with neither a heading nor a value, never change the report.
11. Every row of firm.csv is kept exactly, and 0 forbids a run.
12. A frozen week has just my firm runs, in the order of their rows.
13. The runs that `--csv-through` prints for its weeks are exactly those that the report would list,
    in its order.
14. With `--csv-through`, every row of my firm.csv comes out once, with its batches unchanged.
15. With or without `--csv-through`, I'm told of every late order and given every warning.
16. At any cost, moving one run to another place in its unfrozen week never gives a plan that fits and
    has fewer changeover minutes.

## Other rules
The owner has decided these:
- No part of a batch is thrown away, and the oldest stock ships first, even if that leaves an order unmet.
- Opening stock is fresh unless the planner says otherwise, and stays in closing stock once it has
  expired. It never ships after that.
- Every late unit counts the same. So a line that's short of time favors its faster products, and may
  leave a slow product's demand waiting for the whole plan.
- A changeover is done in its run's week, and a product runs at most once a week. Either can leave an
  order unmet on a line with idle time.
- Links out of the folder, repeated headings and unknown columns of products.csv are refused.
- A late line may take over three times as long as one search, where rule 8 needs it.
- An early order gets its batch even if a later firm run covers the total. But no batch is added that
  would leave a firm run to expire, even if the order is then late. That gets no warning.
- A frozen week gets no other run, even if that leaves orders late beside idle time.
- Firm runs are refused if, with nothing else made, they don't fit in row order or would partly expire.
  All others get a plan, even if they leave no time to change over and so idle the weeks before them.
  README.md says when that gets a warning.
- A firm.csv with no header is refused as empty. One with just the header has no rows.
- A replan doesn't start from the earlier plan, so it may be late where that one was on time.
- `--csv-through` plans as usual, freezes nothing and prints only CSV on standard output.
- A firm.csv that `--csv-through` printed is judged like any other, so the replan may refuse it.
- Even a small line, or one with idle time, may be later than the best plan.
- A stray comma goes unnoticed if every row has one and ends in a blank.
- Drinks with 7,200 minutes a week, whose families may only run in one cycle, is on time at the default
  effort, from any setup, at costs 0, 50, 150 and 500.

These fill in the rest:
- Demand is due by the end of its week, and what's made in a week can ship in that week.
- Late demand is never canceled. It ships as soon as there's stock, oldest first, and may ship in
  parts. What never ships counts as late to the end of the plan.
- A run takes whole minutes, rounded up, and stays within one week.
- The line keeps its setup through idle time and closed weeks, and a clean line needs no changeover.
- Holding is charged on all closing stock, including the last week's and any that has expired.
- Every product needs a row in demand.csv, and every pair of products a changeover time.
- weeks.csv may have other columns, which are ignored even if their heading is blank. The other files
  refuse a value with no heading. No heading may be repeated, even on a column that's ignored.
- Apart from blank rows, all the rows under a header need the same number of cells, since a stray
  comma, as in 1,200, would shift one's values. The header may differ from them only by blank columns.
- A warning names any opening stock that expires unsold, up to the end of the last week. Each batch
  that can't be made on time because part of it would expire gets one too, and so does a product
  whose batch is needed but takes longer than every week has.
- The plan may end with less than one batch of a product left from its runs, or more if it has firm
  runs, if that's still in date in the week after the plan. So a batch that's far too large is still
  made as the plan ends. Rule 9's warnings follow all those about opening stock, in the order of
  products.csv, with one for each run that has such leftovers, oldest first.
- A firm row of 0 isn't a run, so it takes no changeover and isn't in the run list.
- If firm runs both don't fit and would expire, the refusal is for the week that doesn't fit. Of
  several that would expire, it names the earliest of the first such product in products.csv.
- In the CSV, a line break is a line feed or a carriage return. Apart from its quotes, a name is
  printed as it was read, even if it has control characters or starts with =.
- An unknown week for `--csv-through` is refused after any other mistake, and before the search.
