#!/bin/sh
# Runs the built program, $PROGRAM, on the small example and on a folder that isn't there.
set -eu
examples=$(dirname "$0")/../examples

"$PROGRAM" "$examples/small" --changeover-cost 120 > out
for heading in 'RUN LIST' 'PROJECTED STOCK' 'LATE DEMAND'; do grep -q "^$heading" out; done

code=0
"$PROGRAM" missing --changeover-cost 120 > out 2> err || code=$?
test "$code" = 2
test ! -s out
grep -q 'no such file or folder' err
