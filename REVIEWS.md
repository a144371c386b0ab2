# Reviews

## 2027-01-07, at 4a2ef84

### Bug: with "never" changeovers, orders come out late while the line stands idle
**Input.** Copy examples/drinks, and give every week 7200 minutes (five days, round the clock). Let the
families run only in the cycle water, soda, tea, juice, oat, milk, water. That is, in changeovers.csv
keep the times within a family and to the next one, and write 9999 for the rest, as
test/full_size.py does for "never". From the project's top:

    stet build && cp -r examples/drinks tmp/cycle
    awk -F, -v OFS=, 'NR > 1 { $2 = 7200 } 1' examples/drinks/weeks.csv > tmp/cycle/weeks.csv
    awk -F, -v OFS=, '{ from = int((NR - 2) / 5) }
      NR > 1 { for (i = 2; i <= NF; i++) if ((int((i - 2) / 5) - from + 6) % 6 > 1) $i = 9999 } 1' \
      examples/drinks/changeovers.csv > tmp/cycle/changeovers.csv
    tmp/main tmp/cycle --changeover-cost 150 --set-up-for soda-cola

**Right answer.** Nothing late, since lateness comes before cost and there's ample time. The same
command with `--effort 30000` prints such a plan.

**What it did.** W02 gets one run of 13 minutes, and is idle for 7,177 of its 7,200. Seven W02 orders
are listed as late, 3,810 units in all, with no warning that says why. Costs of 0 and 50 are just as
late, and 500 is on time. Three of the six setups that I tried, one from each family, came out late:
soda-cola, oat-plain (3,100) and water-still (190). More time can make it worse: with 3000 minutes a
week, soda-cola has only 250 late.

README.md doesn't promise the least lateness, but it tells a planner to doubt a late plan only on a
line that's nearly full. This one has over three times the minutes that it uses. The plan breaks none of
the checked rules, and the late orders are all listed.

### Known gaps that could hurt, for the owner to decide
1. **A firm run that will all expire behind opening stock gets no warning.** Take cola at 100 an hour,
   with batches of 100, a life of 8 weeks and 1,000 in stock. Demand is 100 in each of three 600-minute
   weeks, and firm.csv has `W1,cola,5`. The 700 left of the opening stock ship first, so at that demand
   all 500 expire. The report says nothing, though with eight such weeks the row is refused as expiring.
   README.md says "Opening stock isn't counted", but rule 9 in NOTES.md has no such exception. Should it
   be counted?
2. **Small lines can be later than they need be, too.** Two products have a life of 2 weeks, no stock
   and no holding cost, with 30 minutes between them either way. p0 fills 200 an hour in batches of 500,
   and its demand is 0, 436, 0, 500, 130. p1 fills 100 an hour in batches of 100, and its demand is 100,
   0, 0, 0, 100. The weeks have 218, 0, 0, 167 and 167 minutes. At cost 150, set up for p0, no p0 is ever
   made and W4 is idle: 2,874 late unit-weeks, even at ten times the effort. A batch of p0 in each of W4
   and W5, and no p1, gives 1,974.
3. **The routine for freezing can replace a good firm.csv with one that's refused** (the open question
   in NOTES.md). I saw it with two products at 100 an hour in batches of 100, 15 minutes from water to
   cola, and weeks of 600, 600 and 120 minutes. Demand is 100 of water in W1, and 100 and 200 of cola in
   W2 and W3. firm.csv has `W3,cola,2`, and I saved through W1, which exits with 0. After the `mv`, the
   cure in README.md, `--csv-through W3`, is refused as well. It needs the old firm.csv back, and the
   commands in README.md keep no copy, though the text advises one.
4. **`--csv-through` gives no sign that its plan is late,** as decided. It exits with 0 and writes
   nothing to standard error, so a planner who changes a file or an option after reading the report can
   freeze a late plan unawares.

### What I tried
- 20,000 random lines of up to 7 products and 12 weeks, with firm rows, frozen weeks and the largest
  numbers. Each was audited by test/audit.py, compared with cost 0, saved by `--csv-through` and
  replanned. There was no panic or wrong line. The only refused replans were the two kinds in NOTES.md.
- 1,593 small lines against an exact search of my own. Ten were later than the best, as in gap 2, and
  one was over a tenth dearer. All 453 that could be on time were.
- 324 lines of 4 to 30 products, built from a known on-time plan with 10% or 20% of time to spare. One
  was late, by 89 units, and ten times the effort cured it. Twelve more with firm rows were on time.
- Drinks with seven patterns of "never". Only the cycle above came out late.
- Odd names, out through the CSV and back. Byte-order marks, line endings, other encodings, odd numbers,
  stray commas, blank rows and columns, and files cut short. Links, a pipe for firm.csv and a full disk.
  Nothing went wrong that the program could have noticed. With `> firm.csv`, the shell empties that
  file, as README.md warns, and the program refuses it.
- Thirty products for 52 weeks took 10 s, or 50 s when far short of time, and 104 weeks took 17 s.

## 2027-01-07, at e760f41

The code is the same as in the review above, so its bug and gaps are still open.

### Bug: where stock is dear to hold, the runs are badly sequenced, with three times the cleaning
**Input.** Thirty products each have an order for one batch of 10,000 in each of thirteen weeks of 7,200
minutes. Holding costs 0.50 a unit, and an hour of changeover 50. Changeovers take 10 to 240 minutes,
depending on the pair, and from each product to the seventh after it they take 10. From the project's top:

    stet build
    mkdir -p tmp/dear && (cd tmp/dear && awk 'BEGIN {
      P = "products.csv"; W = "weeks.csv"; D = "demand.csv"; C = "changeovers.csv"
      print "product,units_per_hour,batch_size,shelf_life_weeks,holding_cost,opening_stock" > P
      print "week,minutes" > W
      for (w = 1; w <= 13; w++) { print "W" w ",7200" > W; weeks = weeks ",W" w; due = due ",10000" }
      for (i = 0; i < 30; i++) names = names ",p" i
      print "product" weeks > D; print "from" names > C
      for (i = 0; i < 30; i++) {
        print "p" i ",12000,10000,8,0.5,0" > P; print "p" i due > D; row = "p" i
        for (j = 0; j < 30; j++)
          row = row "," (i == j ? 0 : j == (i + 7) % 30 ? 10 : 10 + (7*i*i + 13*j*j + 31*i*j) % 47 * 5)
        print row > C
      } }')
    tmp/main tmp/dear --changeover-cost 50

**Right answer.** 3,770 changeover minutes and a total cost of 3,141.67, or near that. Holding a batch
for a week costs 5,000, so each is made in its own week, and only the order is left to choose. No week
can do better than 29 changeovers of 10 minutes. The program accepts that plan, and prints those totals:

    cp -r tmp/dear tmp/best && awk 'BEGIN { print "week,product,batches"
      for (w = 0; w < 13; w++) for (k = 0; k < 30; k++) print "W" w + 1 ",p" 7 * (29 * w + k) % 30 ",1"
      }' > tmp/best/firm.csv
    tmp/main tmp/best --changeover-cost 50 --freeze-through W13

**What it did.** It made the same 390 runs, in an order with 11,675 changeover minutes, for 9,729.17.
That's 132 hours of needless cleaning, and nothing is late or held to show for it. Ten times the effort
gives 9,685 minutes, and thirty times gives 9,420. Just swapping neighboring groups of runs within each
printed week, until no swap helps, gives 5,955. The holding cost changes the answer, though nothing is
held: 5,660 minutes at 0.05, 7,455 at 0.20 and 12,400 at 1.

README.md doesn't promise the best plan, but it calls the plan good, and says that another effort
usually moves the cost by a few percent. SPEC.md makes sequencing one of the command's three jobs.

It doesn't need a planted order, or demand in whole batches. I gave drinks 7,200 minutes a week, random
changeovers of 10 to 240 minutes, twenty times its units and speeds, and ten times its holding costs. At
cost 20 it cleaned for 12,105 minutes, where the same runs reordered need 8,160. There the waste is only
0.2% of the total cost. With drinks' own table of changeovers, which is in families, I didn't see it.

### Known gaps that could hurt, for the owner to decide
1. **A firm run that fills a later week can idle every week before it, with no warning.** Add a product
   `launch` to drinks: 1,500 an hour, batches of 250, a life of 26 weeks, holding 0.02, no stock and 45
   minutes to or from any other. Its demand is 10,000 a week from W09. Put `W09,launch,240` in firm.csv,
   which is all of W09's 2,400 minutes, and plan at cost 150 with no `--set-up-for`. The row is accepted,
   as a clean line needs no changeover. But any earlier run would bring one, so nothing is made in W02 to
   W08, and there are 1,574,720 late unit-weeks. With 235 batches there are 4,790. This follows the rules
   in NOTES.md, but nothing points to the row as the cause. Should it be refused, or get a warning?
2. **At cost 0, the order of the runs can be far worse than it need be.** Drinks with 7,200 minutes a
   week cleans for 31,750 minutes. At cost 1 it cleans for 7,715, with the same holding cost. Cleaning is
   free, as asked, but nobody would run that list. Should fewer minutes break a tie in cost?
3. **A stray comma is misread if every row has one and ends in a blank,** which is likely only with one
   product. Under `product,W1,W2`, the row `cola,1,200,` is planned as 1 in W1 and 200 in W2, and not as
   1,200 and none. It has a cell more than its header, but NOTES.md allows that.

### What I tried
- Cost, on 60 lines with ample time and equal changeovers, against the best lot sizes for each product
  alone. They had batches of 1, free holding, dormant products and widely spread costs. None was even 1%
  dearer. Then reordering the printed runs of 40 lines, which found the bug.
- 64 nearly full lines with short lives, where a peak has to be passed back through up to ten weeks.
  One was late, by 600 unit-weeks.
- Drinks with one more product whose batch takes 25% to 96% of a week, 51 ways. One was late, by 130
  unit-weeks, and making that batch firm cured it. Ten with a firm run that nearly fills W09 were on time.
- Rolling drinks forward a week at a time, from its closing stock. Two of six plans were late, by 300
  and 250 unit-weeks, and ten times the effort cured both. README.md warns of that on a nearly full line.
- 40,000 damaged files, with stray quotes, separators, control characters and mixed line endings. There
  was no panic, and each refusal was one line with no plan. Odd and repeated options, odd folder names, a
  closed output and a slow pipe showed nothing either. The plan is the same on one, two and four cores.
- A million blank rows, or 16,000 blank columns, took under a second. Drinks in batches of 1, with a
  hundred times the units, took 5 s, or 12 s when short of time. 100 products for 52 weeks took 25 s.
