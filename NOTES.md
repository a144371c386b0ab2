# Notes

## Open questions for the owner
- **May the tail of a batch be thrown away to ship an order on time?** The spec says that nothing is
  made so early that it expires, and its stock equation has no waste. So the answer here is no: a
  batch waits until all of it can ship in date, even if that makes demand late or leaves it unmet.
- **What happens after the last week?** No demand is known there. The plan may end with less than
  one batch of a product left from its runs, if that is still in date in the week after the plan.
- **How old is the opening stock?** The spec doesn't say. It counts as made in the first week, unless
  the planner says how long it keeps. What expires is never shipped, but stays in closing stock,
  since the stock equation has no write-off.
- **Is any customer or product more urgent than another?** None is here. Lateness is counted in units
  times weeks, and no saving in cost is worth any more of it.

## Rules that must always hold
1. The stock adds up: opening stock plus production minus shipments is closing stock, for every
   product and week, and I never ship what I don't have or what nobody has ordered yet.
2. Every run is a whole number of batches.
3. Each week's runs and changeovers fit in its minutes, including the changeover from the last
   product of an earlier week.
4. Nothing is made so early that it expires before it ships.
5. No late demand is hidden: each unit ordered either ships in its week or is on the late list.
