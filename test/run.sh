#!/bin/sh
# Runs the built program, $PROGRAM, on the small example, on a folder that isn't there, on a
# firm.csv that can't be read, and with a standard error that can't be written.
set -eu
examples=$(dirname "$0")/../examples

"$PROGRAM" "$examples/small" --changeover-cost 120 > out
for heading in 'RUN LIST' 'PROJECTED STOCK' 'LATE DEMAND'; do grep -q "^$heading" out; done

code=0
"$PROGRAM" missing --changeover-cost 120 > out 2> err || code=$?
test "$code" = 2
test ! -s out
grep -q 'no such file or folder' err

expect_firm_is_refused() {
  code=0
  "$PROGRAM" line --changeover-cost 120 > out 2> err || code=$?
  test "$code" = 2
  test ! -s out
  grep -q 'firm.csv' err
  rm -r line/firm.csv
}

mkdir line
cp "$examples"/small/*.csv line
mkdir line/firm.csv
expect_firm_is_refused
printf 'week,product,batches\n\377' > line/firm.csv
expect_firm_is_refused
ln -s nowhere.csv line/firm.csv
expect_firm_is_refused
echo 'week,product,batches' > outside.csv
ln -s ../outside.csv line/firm.csv
expect_firm_is_refused

# Every week is closed, so there's late demand to tell of.
sed 's/,[0-9][0-9]*$/,0/' "$examples/small/weeks.csv" > line/weeks.csv
week=$(sed -n '2s/,.*//p' line/weeks.csv)
"$PROGRAM" line --changeover-cost 120 --csv-through "$week" > out 2> err
grep -q '^LATE DEMAND' err
code=0
"$PROGRAM" line --changeover-cost 120 --csv-through "$week" > out 2> /dev/full || code=$?
test "$code" = 3
test ! -s out
