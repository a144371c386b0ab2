# Reviews

## 2027-01-07, at 4a2ef84

### Bug: with "never" changeovers, orders come out late while the line stands idle
**Input.** Copy examples/drinks, and give every week 7200 minutes (five days, round the clock). Let the
families run only in the cycle water, soda, tea, juice, oat, milk, water. That is, in changeovers.csv
keep the times within a family and to the next one, and write 9999 for the rest, as
test/full_size.py does for "never". From the project's top:

    stet build && cp -r examples/drinks tmp/cycle
    awk -F, -v OFS=, 'NR > 1 { $2 = 7200 } 1' examples/drinks/weeks.csv > tmp/cycle/weeks.csv
    awk -F, -v OFS=, '{ from = int((NR - 2) / 5) }
      NR > 1 { for (i = 2; i <= NF; i++) if ((int((i - 2) / 5) - from + 6) % 6 > 1) $i = 9999 } 1' \
      examples/drinks/changeovers.csv > tmp/cycle/changeovers.csv
    tmp/main tmp/cycle --changeover-cost 150 --set-up-for soda-cola

**Right answer.** Nothing late, since lateness comes before cost and there's ample time. The same
command with `--effort 30000` prints such a plan.

**What it did.** W02 gets one run of 13 minutes, and is idle for 7,177 of its 7,200. Seven W02 orders
are listed as late, 3,810 units in all, with no warning that says why. Costs of 0 and 50 are just as
late, and 500 is on time. Three of the six setups that I tried, one from each family, came out late:
soda-cola, oat-plain (3,100) and water-still (190). More time can make it worse: with 3000 minutes a
week, soda-cola has only 250 late.

README.md doesn't promise the least lateness, but it tells a planner to doubt a late plan only on a
line that's nearly full. This one has over three times the minutes that it uses. The plan breaks none of
the checked rules, and the late orders are all listed.

### Known gaps that could hurt, for the owner to decide
1. **A firm run that will all expire behind opening stock gets no warning.** Take cola at 100 an hour,
   with batches of 100, a life of 8 weeks and 1,000 in stock. Demand is 100 in each of three 600-minute
   weeks, and firm.csv has `W1,cola,5`. The 700 left of the opening stock ship first, so at that demand
   all 500 expire. The report says nothing, though with eight such weeks the row is refused as expiring.
   README.md says "Opening stock isn't counted", but rule 9 in NOTES.md has no such exception. Should it
   be counted?
2. **Small lines can be later than they need be, too.** Two products have a life of 2 weeks, no stock
   and no holding cost, with 30 minutes between them either way. p0 fills 200 an hour in batches of 500,
   and its demand is 0, 436, 0, 500, 130. p1 fills 100 an hour in batches of 100, and its demand is 100,
   0, 0, 0, 100. The weeks have 218, 0, 0, 167 and 167 minutes. At cost 150, set up for p0, no p0 is ever
   made and W4 is idle: 2,874 late unit-weeks, even at ten times the effort. A batch of p0 in each of W4
   and W5, and no p1, gives 1,974.
3. **The routine for freezing can replace a good firm.csv with one that's refused** (the open question
   in NOTES.md). I saw it with two products at 100 an hour in batches of 100, 15 minutes from water to
   cola, and weeks of 600, 600 and 120 minutes. Demand is 100 of water in W1, and 100 and 200 of cola in
   W2 and W3. firm.csv has `W3,cola,2`, and I saved through W1, which exits with 0. After the `mv`, the
   cure in README.md, `--csv-through W3`, is refused as well. It needs the old firm.csv back, and the
   commands in README.md keep no copy, though the text advises one.
4. **`--csv-through` gives no sign that its plan is late,** as decided. It exits with 0 and writes
   nothing to standard error, so a planner who changes a file or an option after reading the report can
   freeze a late plan unawares.

### What I tried
- 20,000 random lines of up to 7 products and 12 weeks, with firm rows, frozen weeks and the largest
  numbers. Each was audited by test/audit.py, compared with cost 0, saved by `--csv-through` and
  replanned. There was no panic or wrong line. The only refused replans were the two kinds in NOTES.md.
- 1,593 small lines against an exact search of my own. Ten were later than the best, as in gap 2, and
  one was over a tenth dearer. All 453 that could be on time were.
- 324 lines of 4 to 30 products, built from a known on-time plan with 10% or 20% of time to spare. One
  was late, by 89 units, and ten times the effort cured it. Twelve more with firm rows were on time.
- Drinks with seven patterns of "never". Only the cycle above came out late.
- Odd names, out through the CSV and back. Byte-order marks, line endings, other encodings, odd numbers,
  stray commas, blank rows and columns, and files cut short. Links, a pipe for firm.csv and a full disk.
  Nothing went wrong that the program could have noticed. With `> firm.csv`, the shell empties that
  file, as README.md warns, and the program refuses it.
- Thirty products for 52 weeks took 10 s, or 50 s when far short of time, and 104 weeks took 17 s.
